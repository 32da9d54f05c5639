fn pairs_from(sample: [u8]) -> Encoding {
  Encoding.learn("pairs", Ranges.parse("80-FE 40-FE"), sample)
}

// Has 96 characters. With the added halves, 80 is 96.5 of 160 first bytes, and so is 81 of the
// following bytes.
fn repeated_pair() -> Encoding {
  pairs_from(List.filled_by(192, i => if i % 2 == 0 { u8(0x80) } else { 0x81 }))
}

test "a byte costs the logarithm of its rarity, in the place where it stands" {
  encoding = repeated_pair()
  expect encoding.weigh([0x80, 0x81]) == 3 + 3   // Each is 0.73 bits.
  expect encoding.weigh([0x80, 0x80]) == 3 + 33  // An unseen byte is 8.3 bits.
  expect encoding.weigh([0x81, 0x80]) == 33 + 33
}

test "ASCII costs nothing, and teaches nothing" {
  expect repeated_pair().weigh("plain") == 0
  expect repeated_pair().weigh([0x80, 'a']) == 3

  with_code = pairs_from(concat(["int main()", [0x80, 0x81]]))
  expect with_code.costs == pairs_from([0x80, 0x81]).costs
}

test "a run of singles costs less than the same singles apart" {
  kana = Encoding.learn("kana", Ranges.parse("A1-DF"), [0xa1, 0xa2, 0xa2, 0xa2])
  expect kana.weigh([0xa1, 0xa2]) == 22 + 17
  expect kana.weigh([0xa1, ' ', 0xa2]) == 22 + 28
}

test "an invalid line has no cost" {
  expect repeated_pair().weigh([0x80, 0x81, 0x80]) is none
  expect repeated_pair().weigh([0x80, '\n']) is none
  expect repeated_pair().weigh(['a', 0xff, 'a']) is none
}

test "a sample has to be valid, and have something to learn from" {
  expect pairs_from(['a', 0x80, 0x81, 0x80, ' ']) fails :invalid_at(3)
  expect pairs_from(each("", "plain")) fails :only_ascii
}
