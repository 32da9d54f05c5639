fn plain_find(text: [u8]) -> Layout {
  var layout = Layout { size: text.size, line_count: 0, non_ascii: [] }
  var start: Size = 0
  for at, byte in text {
    is_ending = byte == '\n' or (byte == '\r' and text.get(at + 1) != '\n')
    if not is_ending and at + 1 < text.size { continue }

    layout.line_count += 1
    if text[start..at + 1].find_where(b => b > 0x7f) is some(column) {
      layout.non_ascii.push(Line {
        number: layout.line_count,
        start,
        first_non_ascii: start + column,
        end: at + 1,
      })
    }

    start = at + 1
  }

  layout
}

test "each kind of line ending is counted once" {
  expect find("a\r\nbé\r\rc\né") == Layout {
    size: 12,
    line_count: 5,
    non_ascii: [
      Line { number: 2, start: 3, first_non_ascii: 4, end: 7 },
      Line { number: 5, start: 10, first_non_ascii: 10, end: 12 },
    ],
  }

  expect find("").line_count == 0
  expect find(each("a", "\n", "a\r", "a\r\n")).line_count == 1
}

table Kind | byte: u8 {
  low      | 0x7f
  high     | 0x80
  feed     | '\n'
  cr       | '\r'
}

test "agrees with a plain search on runs of each kind of byte" (runs: List<(Kind, u8)>) {
  text = runs.flat_map(((kind, size)) => List.filled(size, kind.byte))
  expect find(text) == plain_find(text)
}

test "agrees with a plain search on any bytes" (text: List<u8>) {
  expect find(text) == plain_find(text)
}

test "agrees with a plain search on every four bytes around the end of a block" {
  for start in 60..=65 {
    for choice in 0..256 {
      var text = List.filled(start, u8('a'))
      for place in 0..4 { text.push(Kind.all[(choice >> (2 * place)) & 3].byte) }
      expect find(text) == plain_find(text)
    }
  }
}
