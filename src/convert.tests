import ./inputs { japanese, japanese_mappings }
import ./phrases { euc_table, euc_verb, sjis_table, table_char }

fn converted(bytes: [u8], unescape: Bool = false) -> Text? {
  var surveyor = Surveyor(japanese)
  Original(bytes, japanese, japanese_mappings, edit surveyor).to_utf8(unescape)
}

test "each line is read in its own encoding, and keeps its ending" {
  bytes = concat(["a\\~\r\n", sjis_table, "\\n\r", euc_table, euc_verb, "\n\n", "\u{feff}値\u{0}"])
  expect converted(bytes) == "a\\~\r\n表示\\n\r表示する\n\n\u{feff}値\u{0}"
}

test "plain ASCII stays as it is" (bytes: List<u8>) {
  ascii = bytes.map(byte => byte % 128)
  expect converted(ascii)?.into_bytes() == ascii
}

test "one unknown line or unmapped character leaves nothing" {
  expect converted(concat([sjis_table, "\n", [0xff], "\n", euc_table, euc_verb])) is none
  expect converted(concat([euc_table, euc_verb, "\n", sjis_table, [0x85, 0x40]])) is none
}

test "unescaping drops one backslash after a character that ends in 5C, and no other" {
  bytes = concat([table_char, `\\n`, table_char, sjis_table, `\n\\`, table_char, `\`])
  expect converted(bytes) == `表\\n表表示\n\\表\`
  expect converted(bytes, unescape: true) == `表\n表表示\n\\表`
  expect converted(concat([`\\`, euc_table, euc_verb, "\\\n値\\"]), unescape: true)
    == "\\\\表示する\\\n値\\"
}
