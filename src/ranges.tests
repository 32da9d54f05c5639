import sim
import ./inputs { Form, shift_jis }

fn size_of_first(source: Str, text: [u8]) -> Size? { Ranges.parse(source).char_size(text, 0) }

test "a character is as long as its first byte says" {
  expect size_of_first(shift_jis, "ab") == 1
  expect size_of_first(shift_jis, [0xb1, 0x5c]) == 1
  expect size_of_first(shift_jis, [0x95, 0x5c, 0x5c]) == 2
  expect size_of_first("8F A1-FE A1-FE", [0x8f, 0xa1, 0xfe]) == 3
}

test "a range includes both its ends, and nothing beyond them" (first: u8, second: u8) {
  is_valid = first < 0x80
    or 0xa1 <= first <= 0xdf
    or (first is 0x81..=0x9f | 0xe0..=0xfc and second is 0x40..=0x7e | 0x80..=0xfc)
  expect (size_of_first(shift_jis, [first, second]) is not none) == is_valid
}

test "a character that's cut off is invalid" {
  expect size_of_first(shift_jis, [0x95]) is none
  expect size_of_first("8F A1-FE A1-FE", [0x8f, 0xa1]) is none
}

test "a ranges file may have a byte-order mark, CR LF, blank lines and comments in any encoding" {
  source = concat(["\u{feff}ff\t00-09 # ", [0x95, 0x5c], "\r\n\r\n#80\r\n"])
  ranges = Ranges.parse(source)
  expect ranges.char_size([0xff, 0x00], 0) == 2
  expect ranges.char_size([0x80], 0) is none
}

test "each mistake is reported with its line" {
  expect Ranges.parse(
    each("8", "800", "8G", "80-", "80,", "80-81-82", "+8", "0x80")
  ) fails BadLine { number: 1, mistake: :bad_range }
  expect Ranges.parse("\n9F-81") fails BadLine { number: 2, mistake: :backward_range }
  expect Ranges.parse("7F-80") fails BadLine { number: 1, mistake: :ascii_first }
  expect Ranges.parse("80-90\n90 40") fails BadLine { number: 2, mistake: :repeated_first }
  expect Ranges.parse(each("80 0A", "80 40 0B-FF")) fails BadLine {
    number: 1,
    mistake: :line_end_follows,
  }
}

test "a lone CR ends a line of ranges, and its comment" {
  expect size_of_first("A1-FE A1-FE # kanji\r8E A1-DF # katakana\r", [0x8e, 0xb1]) == 2
  expect size_of_first("A1-DF\r81-9F 40-7E\r", [0xb1]) == 1
}

// Writes a line for each form, and returns the number of the line after them too.
fn any_layout_of(forms: [Form]) -> (Text, Int) {
  var lines = List<Text>()
  for form in forms {
    if Sim.below(4) == 0 { lines.push(sim.one_of([" ", "# 80"])) }
    words = form.map(((low, high)) => "{low.hex(2)}-{high.hex(2)}")
    lines.push(words.join(sim.one_of([" ", "\t", "  "])) + sim.one_of(["", " ", "#", " # 41 42"]))
  }

  (lines.map(line => line + sim.one_of(["\n", "\r\n", "\r"])).join(""), lines.size + 1)
}

test "any forms are read as they were written, however they're laid out" (_seed: u8) {
  forms = inputs.any_forms()
  (source, next_line) = any_layout_of(forms)
  ranges = Ranges.parse(source)
  for first in 128..256 {
    form = forms.first_where(each => each[0].0 <= first <= each[0].1)
    expect ranges.following[first] == form.map(each => each[1..].map(range => set_of(range)))
  }

  expect Ranges.parse(source + "8") fails BadLine { number: next_line, mistake: :bad_range }
}

fn set_of(range: (Int, Int)) -> ByteSet {
  var set = [false; 256]
  for byte in range.0..=range.1 { set[byte] = true }
  set
}
