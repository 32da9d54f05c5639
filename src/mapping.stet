// Which Unicode character each of an encoding's characters stands for.
//
// A map has a line for each character, with its bytes and its code point:
//
//     955C 8868   # 表
//
// ASCII isn't listed, since it stays as it is.
import codec
import ./encoding { utf8_name }
import ./ranges { Ranges, first_non_ascii, uncommented_lines }

pub type Mapping { listed: Map<List<u8>, Char> = Map(), is_utf8: Bool = false }
  claim every _, char in @listed { u32(char) >= first_non_ascii }

pub table Mistake | message: Str {
  malformed       | "expected a character's bytes and its code point in hexadecimal, such as 955C 8868"
  not_a_character | "the bytes aren't exactly one non-ASCII character of this encoding"
  repeated        | "an earlier line has these bytes"
  bad_code_point  | "a code point has to be from 80 to 10FFFF, and not a surrogate"
}

pub data BadLine { number: Int, mistake: Mistake }

// The mapping of an encoding that has no map.
pub fn Mapping.implied_by(name: Str) -> Mapping { Mapping { is_utf8: name == utf8_name } }

pub fn Mapping.parse(source: [u8], ranges: Ranges) -> Mapping fails BadLine {
  var mapping = Mapping {}
  for index, line in uncommented_lines(source) {
    mapping.add(line, ranges) catch mistake { fail BadLine { number: index + 1, mistake } }
  }

  mapping
}

fn Mapping.add(edit self, line: [u8], ranges: Ranges) fails Mistake {
  words = line.words().list()
  if words.is_empty() { return }
  [hex_bytes, hex_number] = words else fail :malformed
  bytes = codec.from_hex(hex_bytes) else fail :malformed
  number = hex_number.parse_digits(16) else fail :malformed

  if bytes[0] < first_non_ascii or ranges.char_size(bytes, 0) != bytes.size {
    fail :not_a_character
  }

  if @listed.has(bytes) { fail :repeated }
  if number < first_non_ascii { fail :bad_code_point }
  @listed[bytes] = Char.of(u32.of(number) else fail :bad_code_point) else fail :bad_code_point
}

// Takes the bytes of one character that isn't ASCII. Returns none if it has no mapping.
pub fn Mapping.get(self, character: [u8]) -> Char? {
  // So a mapping can't make a backslash or a line end.
  claim if result is some(char) { u32(char) >= 128 }
  claim never panics
  claim terminates

  if not @is_utf8 { return @listed.get(character) }

  // The ranges are the user's, so they may permit more than UTF-8 does, or divide it differently.
  (char, size) = try character.decode_char(0)
  if size == character.size and u32(char) >= first_non_ascii { char } else { none }
}

// What the map turns this character into, if that's a private-use one. Copied UTF-8 has none.
pub fn Mapping.private_use(self, character: [u8]) -> Char? {
  char = try @listed.get(character)
  if 0xe000 <= Int(char) <= 0xf8ff or Int(char) >= 0xf0000 { char } else { none }
}

// A quick test, which is true of any text that has a private-use character. In UTF-8, those begin
// with EE, EF 80 to EF A3, F3 or F4.
pub simd fn may_have_private_use(text: Str) -> Bool {
  bytes = text.bytes
  var found = false
  for at in 1..bytes.size {
    first = bytes[at - 1]
    found |= (first == 0xee) | (first >= 0xf3) | ((first == 0xef) & (bytes[at] <= 0xa3))
  }

  found
}
