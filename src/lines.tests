import ./inputs

data Line { number: Size, start: Size, first_non_ascii: Size, end: Size }
data Layout { size: Size, line_count: Size, non_ascii: List<Line> }

// Asks for everything about each line that's found.
fn find(text: [u8]) -> Layout {
  var layout = Layout { size: text.size, line_count: 0, non_ascii: [] }
  var lines = Lines()
  _ = inputs.each_chunk(text, 700, 1 << 20, chunk => {
    lines.find(chunk)
    for first in lines.firsts() {
      layout.non_ascii.push(Line {
        number: layout.line_count + lines.count_before(first) + 1,
        start: chunk.offset + lines.start_of(first),
        first_non_ascii: chunk.offset + first,
        end: min(chunk.offset + lines.end_of(first), text.size),
      })
    }

    layout.line_count += lines.count_before(chunk.size)
  })

  layout
}

fn plain_find(text: [u8]) -> Layout {
  var layout = Layout { size: text.size, line_count: 0, non_ascii: [] }
  var start: Size = 0
  for at, byte in text {
    is_ending = byte == '\n' or (byte == '\r' and text.get(at + 1) != '\n')
    if not is_ending and at + 1 < text.size { continue }

    layout.line_count += 1
    if text[start..at + 1].find_where(b => b > 0x7f) is some(column) {
      layout.non_ascii.push(Line {
        number: layout.line_count,
        start,
        first_non_ascii: start + column,
        end: at + 1,
      })
    }

    start = at + 1
  }

  layout
}

test "each kind of line ending is counted once" {
  expect find("a\r\nbé\r\rc\né") == Layout {
    size: 12,
    line_count: 5,
    non_ascii: [
      Line { number: 2, start: 3, first_non_ascii: 4, end: 7 },
      Line { number: 5, start: 10, first_non_ascii: 10, end: 12 },
    ],
  }

  expect find("").line_count == 0
  expect find(each("a", "\n", "a\r", "a\r\n")).line_count == 1
}

table Kind | byte: u8 {
  low      | 0x7f
  high     | 0x80
  feed     | '\n'
  cr       | '\r'
}

test "agrees with a plain search on runs of each kind of byte" (runs: List<(Kind, u8)>) {
  text = runs.flat_map(((kind, size)) => List.filled(size, kind.byte))
  expect find(text) == plain_find(text)
}

test "agrees with a plain search on any bytes" (text: List<u8>) {
  expect find(text) == plain_find(text)
}

test "agrees with a plain search on every four bytes around the end of a block" {
  for start in 60..=65 {
    for choice in 0..256 {
      var text = List.filled(start, u8('a'))
      for place in 0..4 { text.push(Kind.all[(choice >> (2 * place)) & 3].byte) }
      expect find(text) == plain_find(text)
    }
  }
}

test "agrees with a plain search when every line is as short as it can be" {
  parity = each(0, 1)
  text = List.filled_by(1500, i => if i % 2 == parity { u8(0x80) } else { '\n' })
  expect find(text) == plain_find(text)
}
