import ./inputs { shift_jis }

fn offsets(source: Str, line: [u8]) -> List<Size> {
  find(Ranges.parse(source), line, 0, line.size).map(found => found.at)
}

test "the second byte of a character is found, with its character" {
  expect find(Ranges.parse(shift_jis), ['a', 0x95, '\\', '\n'], 0, 4)
    == [FalseBackslash { at: 2, char_start: 1, char_end: 3 }]
  expect offsets(shift_jis, [0x83, '\\', 0x95, '\\']) == [1, 3]
}

test "a real backslash isn't, whatever comes before it" {
  expect offsets(shift_jis, `\a\\`) == []
  expect offsets(shift_jis, [0xb1, '\\']) == []
  expect offsets(shift_jis, [0x95, 0x95, '\\', 'n']) == []
  expect offsets(shift_jis, [0x95, '\\', '\\']) == [1]
}

test "any following byte of a longer character is found" {
  expect offsets("80 40-7E 40-7E", [0x80, '\\', '\\', '\\']) == [1, 2]
}
