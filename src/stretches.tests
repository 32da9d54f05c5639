import ./plain

// Gives the lines that aren't ASCII these encodings. Those in encoding 1 are doubtful.
fn stretches_of(text: Str, encodings: [Size?]) -> List<Stretch> {
  all_lines = plain.lines_of(text)
  non_ascii = all_lines.filter(line => not text.bytes[line.start..line.end].is_ascii())
  runs = List.filled_by(non_ascii.size, i => Run {
    encoding: encodings[i],
    first: Place { number: non_ascii[i].number, start: non_ascii[i].start },
    non_ascii_count: 1,
    doubtful_count: Int(encodings[i] == 1),
  })

  divide(Layout { size: text.size, line_count: all_lines.size, runs })
}

test "an empty file has no stretch, and an ASCII file has one" {
  expect stretches_of("", []) == []
  expect stretches_of("a\nb", [])
    == [Stretch { label: :ascii, first_line: 1, last_line: 2, start: 0, end: 3 }]
}

test "ASCII lines join the stretch before them, or the first" {
  stretches = stretches_of("a\né\nb\né\nc\né\nd\né\ne\n", [0, 0, none, 1])
  expect stretches.map(s => s.label) == [:encoding(0), :unknown, :encoding(1)]
  expect stretches.map(s => (s.first_line, s.last_line)) == [(1, 5), (6, 7), (8, 9)]
  expect stretches.map(s => (s.start, s.end)) == [(0, 12), (12, 17), (17, 22)]
  expect stretches.map(s => (s.non_ascii_count, s.doubtful_count)) == [(2, 0), (1, 0), (1, 1)]
}
