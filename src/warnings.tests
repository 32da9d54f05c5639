test "warnings come back as they were added" (drawn: List<(u32, u32, u16, List<u8>, Bool)>) {
  var warnings = Warnings.new(), added = List<Text>(), visited = List<Text>()
  for (line_number, column, encoding, character, is_last) in drawn {
    found = Backslash { encoding, column, character, is_last }
    problem: Problem = if column == 0 { :no_encoding } else { :false_backslash(found) }
    warnings.add(line_number, problem)
    added.push("{line_number} {problem}")
  }

  warnings.each((line_number, problem) => visited.push("{line_number} {problem}"))
  expect visited == added
}

test "warnings that are moved come after those that were there" {
  var first = Warnings(), second = Warnings(), numbers = List<Size>()
  for line_number in [1, 200] {
    first.take_all(edit second)
    second.add(line_number, :no_encoding)
    first.take_all(edit second)
  }

  first.each((line_number, _) => numbers.push(line_number))
  expect numbers == [1, 200] and second.is_empty()
}
