import ./inputs

const japanese = Matcher(inputs.japanese)

fn converted(bytes: [u8], unescape: Bool = false) -> Text? {
  var surveyor = Surveyor(japanese)
  Original(bytes, japanese, inputs.japanese_mappings, edit surveyor).to_utf8(unescape)
}

const sjis_table: List<u8> = [0x95, 0x5c, 0x8e, 0xa6]                         // 表示
const euc_words: List<u8> = [0xc9, 0xbd, 0xbc, 0xa8, 0xa4, 0xb9, 0xa4, 0xeb]  // 表示する

test "each line is read in its own encoding, and keeps its ending" {
  bytes = concat(["a\\~\r\n", sjis_table, "\\n\r", euc_words, "\n\n", "\u{feff}値\u{0}"])
  expect converted(bytes) == "a\\~\r\n表示\\n\r表示する\n\n\u{feff}値\u{0}"
}

test "plain ASCII stays as it is" (bytes: List<u8>) {
  ascii = bytes.map(byte => byte % 128)
  expect converted(ascii)?.into_bytes() == ascii
}

test "one unknown line or unmapped character leaves nothing" {
  expect converted(concat([sjis_table, "\n", [0xff], "\n", euc_words])) is none
  expect converted(concat([euc_words, "\n", sjis_table, [0x85, 0x40]])) is none
}

test "unescaping drops one backslash after a character that ends in 5C, and no other" {
  bytes = concat([[0x95, '\\'], `\\n`, [0x95, '\\'], sjis_table, `\n\\`, [0x95, '\\'], `\`])
  expect converted(bytes) == `表\\n表表示\n\\表\`
  expect converted(bytes, unescape: true) == `表\n表表示\n\\表`
  expect converted(concat([`\\`, euc_words, "\\\n値\\"]), unescape: true) == "\\\\表示する\\\n値\\"
}
