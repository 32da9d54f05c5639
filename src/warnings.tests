test "warnings come back as they were added" (drawn: List<(u32, u32, u16, List<u8>, Bool)>) {
  var warnings = Warnings.new(), added = List<Text>(), visited = List<Text>()
  for (line_number, column, encoding, character, is_last) in drawn {
    found = Backslash { encoding, column, character, is_last }
    problem: Problem = if column == 0 { :no_encoding } else { :false_backslash(found) }
    warnings.add(line_number, problem)
    added.push("{line_number} {problem}")
  }

  warnings.each((line_number, problem) => visited.push("{line_number} {problem}"))
  expect visited == added
}
