import ./inputs
import ./plain

table Kind | byte: u8 {
  letter   | 'a'
  feed     | '\n'
  cr       | '\r'
}

test "the chunks have the file's lines, however it's read" (kinds: List<Kind>, a: u8, b: u8) {
  text = kinds.map(kind => kind.byte)
  var joined = List<u8>(), starts = List<Size>()
  size = inputs.each_chunk(text, 1 + Int(a % 8), 1 + Int(b % 8), chunk => {
    expect chunk.offset == joined.size and chunk.bytes[chunk.size - 1] is '\n' | '\r'
    joined.extend(chunk.bytes[..chunk.size])
    starts.extend(plain.lines_of(chunk.bytes[..chunk.size]).map(line => chunk.offset + line.start))
  })

  expect size == text.size
  expect joined == if (text.last() else '\n') == '\n' { text } else { text + ['\n'] }
  expect starts == plain.lines_of(text).map(line => line.start)
}

test "reading stops at the limit if no line has ended by then" {
  text = List.filled(100, u8('a'))
  var buffer = Buffer(8), at: Size = 0
  buffer.advance(20, (edit into) => inputs.read(text, edit at, edit into))
  expect (buffer.chunk().size, buffer.reached(), buffer.is_done()) == (0, 24, false)
}
