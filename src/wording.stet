// The pieces that reports and messages are both made of.
import error
import system

// Long output is written in pieces of about this many bytes.
pub const piece_size = 32 * 1024

// The name of a file or an encoding, with escapes for whatever can't be printed as it is. No two
// names are shown alike.
pub fn shown(name: Str) -> Text { error.printable(name, system.no_limit) }

const hex_digits = "0123456789ABCDEF"

pub inline fn add_character(edit out: List<u8>, encoding: Str, character: [u8]) {
  out.extend(encoding)
  out.extend(" character ")
  for byte in character {
    out.push(hex_digits[byte >> 4])
    out.push(hex_digits[byte & 15])
  }
}

pub inline fn add_number(edit out: List<u8>, before: Str, number: Int) {
  out.extend(before)
  out.extend_number(number, 10)
}
