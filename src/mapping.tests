import ./inputs

fn parse(source: [u8]) -> Mapping { Mapping.parse(source, Ranges.parse(inputs.shift_jis)) }

test "a map gives the characters that it lists, and no others" {
  mapping = parse("955C 8868\nb1 ff71\n8140 20BB7\n8141 00008868")
  expect mapping.get([0x95, 0x5c]) == '表'
  expect mapping.get([0xb1]) == 'ｱ'
  expect mapping.get([0x81, 0x40]) == '𠮷'
  expect mapping.get([0x81, 0x41]) == '表'
  expect mapping.get([0x81, 0x42]) is none
  expect mapping.get("表") is none
}

test "a map is laid out as a ranges file is" {
  ending = each("\n", "\r\n", "\r")
  lines = concat(["\u{feff} B1\t FF71# ", [0x95, 0x5c], ending, ending, "#B2 FF72", ending])
  mapping = parse(concat([lines, "B3 FF73"]))
  expect [u8(0xb1), 0xb2, 0xb3].map(byte => mapping.get([byte])) == ['ｱ', none, 'ｳ']
  expect parse(concat([lines, "B3"])) fails BadLine { number: 4, mistake: :malformed }
}

test "each mistake in a map is reported with its line" {
  expect parse(
    each("955C", "95 5C 8868", "955 8868", "95G0 8868", "955C U+8868", "955C +8868", "955C 0x8868")
  ) fails BadLine { number: 1, mistake: :malformed }
  expect parse(
    "\n{each("5C", "41B1", "80", "95", "9520", "955C5C", "B1B1", "00955C")} 8868"
  ) fails BadLine { number: 2, mistake: :not_a_character }
  expect parse("955C 8868\nB1 FF71\n955c {each("8868", "8869")}") fails BadLine {
    number: 3,
    mistake: :repeated,
  }
}

test "a code point is any of Unicode's that isn't ASCII" {
  expect parse(
    "B1 {each("0", "A", "5C", "007F", "D800", "DFFF", "110000", "100008868")}"
  ) fails BadLine { number: 1, mistake: :bad_code_point }
  expect parse("B1 10000000000008868") fails BadLine { number: 1, .. }

  number = each(0x80, 0xd7ff, 0xe000, 0x10ffff)
  expect parse("B1 {number.hex(1)}").get([0xb1]).map(char => Int(char)) == number
}

test "without a map, only UTF-8 has characters" {
  expect Mapping.implied_by(each("Shift_JIS", "utf-8", "UTF8")).get("表") is none
  char = each('\u{80}', '表', '\u{feff}', '\u{10ffff}')
  expect Mapping.implied_by("UTF-8").get("{char}") == char
}

test "UTF-8 has just its well-formed characters" {
  // These are overlong, a surrogate, above 10FFFF, cut off, and two characters.
  hex = each("c19c", "e0819c", "eda080", "f4908080", "e8a1", "c58d5c")
  expect Mapping.implied_by("UTF-8").get(codec.from_hex(hex) else panic("it's hex")) is none
}

test "the supplied maps are whole, and agree with each other" {
  (euc, sjis) = (inputs.japanese_mappings[0], inputs.japanese_mappings[1])
  expect (euc.listed.size, sjis.listed.size) == (15_078, 9_667)
  expect (euc.get([0xa1, 0xc1]), sjis.get([0x81, 0x60])) == (some('\u{ff5e}'), some('\u{ff5e}'))
  expect (euc.get([0xad, 0xa1]), sjis.get([0x87, 0x40])) == (some('①'), some('①'))
  expect Set.of(euc.listed.values()).has_all(Set.of(sjis.listed.values()))
}
