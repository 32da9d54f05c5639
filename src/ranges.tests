fn size_of_first(source: Str, text: [u8]) -> Size? { Ranges.parse(source).char_size(text, 0) }

const shift_jis = "A1-DF\n81-9F,E0-FC 40-7E,80-FC"

test "a character is as long as its first byte says" {
  expect size_of_first(shift_jis, "ab") == 1
  expect size_of_first(shift_jis, [0xb1, 0x5c]) == 1
  expect size_of_first(shift_jis, [0x95, 0x5c, 0x5c]) == 2
  expect size_of_first("8F A1-FE A1-FE", [0x8f, 0xa1, 0xfe]) == 3
}

test "a range includes both its ends, and nothing beyond them" (first: u8, second: u8) {
  is_valid = first < 0x80
    or 0xa1 <= first <= 0xdf
    or (first is 0x81..=0x9f | 0xe0..=0xfc and second is 0x40..=0x7e | 0x80..=0xfc)
  expect (size_of_first(shift_jis, [first, second]) is not none) == is_valid
}

test "a character that's cut off is invalid" {
  expect size_of_first(shift_jis, [0x95]) is none
  expect size_of_first("8F A1-FE A1-FE", [0x8f, 0xa1]) is none
}

test "a ranges file may have a byte-order mark, CR LF, blank lines and comments in any encoding" {
  source = concat(["\u{feff}ff\t00-09 # ", [0x95, 0x5c], "\r\n\r\n#80\r\n"])
  ranges = Ranges.parse(source)
  expect ranges.char_size([0xff, 0x00], 0) == 2
  expect ranges.char_size([0x80], 0) is none
}

test "each mistake is reported with its line" {
  expect Ranges.parse(
    each("8", "800", "8G", "80-", "80,", "80-81-82", "+8", "0x80")
  ) fails BadLine { number: 1, mistake: :bad_range }
  expect Ranges.parse("\n9F-81") fails BadLine { number: 2, mistake: :backward_range }
  expect Ranges.parse("7F-80") fails BadLine { number: 1, mistake: :ascii_first }
  expect Ranges.parse("80-90\n90 40") fails BadLine { number: 2, mistake: :repeated_first }
  expect Ranges.parse(each("80 0A", "80 40 0B-FF")) fails BadLine {
    number: 1,
    mistake: :line_end_follows,
  }
}

test "a lone CR ends a line of ranges, and its comment" {
  expect size_of_first("A1-FE A1-FE # kanji\r8E A1-DF # katakana\r", [0x8e, 0xb1]) == 2
  expect size_of_first("A1-DF\r81-9F 40-7E\r", [0xb1]) == 1
}
