import ./inputs
import ./matcher { Matcher }
import ./survey { Surveyor }

const japanese = Matcher(inputs.japanese)

fn errors_of(bytes: [u8]) -> List<Text> {
  var surveyor = Surveyor(japanese), out = List<u8>()
  original = Original(bytes, japanese, inputs.japanese_mappings, edit surveyor)
  each_error(original, message => message.add_to(edit out, "f"))
  out.utf8_lossy().lines().map(line => "{line}")
}

test "each unknown line and each unmapped character gets an error" {
  ending = each("\n", "\r\n", "\r")
  lines: List<List<u8>> = [
    [],
    [0xff, 0xff],
    ['a'],
    [0x85, 0x40, 0xff],
    ['a', 0x85, 0x40, 0x95, '\\', 0x85, '\\'],
    [0xa4, 0xb9, 0xa4, 0xeb, 0x8f, 0xa1, 0xa1],
  ]

  expect errors_of(lines.join(ending.bytes)) == [
    "f:2: error: this line is valid in none of the encodings",
    "f:4: error: this line is valid in none of the encodings",
    "f:5:2: error: Shift_JIS character 8540 has no mapping",
    "f:5:6: error: Shift_JIS character 855C has no mapping",
    "f:6:5: error: EUC-JP character 8FA1A1 has no mapping",
  ]
}

test "a file that can be converted has no errors" {
  expect errors_of(each("", "a\n", "表示\r")).is_empty()
}
