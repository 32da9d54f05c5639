// The words that the claims are written in: what a line is, and where its characters are. None of
// them is compiled, or calls any of the program's code.
//
// Each function is about the byte at offset `at` of a text.
part proofs/model

import ./ranges { Ranges }

// A parameter that names a file's bytes, for a function's claims to speak of. They're proved
// whatever it is, so only a caller that has claims of its own needs to pass one.
pub type File = ProofOnly<List<u8>>

pub fn any_file() -> File { proof_only([]) }

// A file's text. Its last line has an ending, even if the file stops short of one.
pub spec fn with_ending(file: [u8]) -> [u8] {
  if file.size == 0 or file[file.size - 1] == '\n' { file } else { file + ['\n'] }
}

pub spec fn is_break(byte: u8) -> Bool { byte == '\n' or byte == '\r' }

// Whether it's the last byte of a line ending, which is LF, CR LF or CR.
pub spec fn is_ending(text: [u8], at: Int) -> Bool {
  0 <= at < text.size
    and (text[at] == '\n' or (text[at] == '\r' and (at + 1 == text.size or text[at + 1] != '\n')))
}

pub spec fn starts_line(text: [u8], at: Int) -> Bool { at == 0 or is_ending(text, at - 1) }

pub spec fn line_start(text: [u8], at: Int) -> Int {
  claim 0 <= result <= max(at, 0), starts_line(text, result)
  claim every p in result..at { not is_ending(text, p) }

  if at <= 0 { 0 } else if is_ending(text, at - 1) { at } else { line_start(text, at - 1) }
}

// The offset just past its line's ending.
pub spec fn line_end(text: [u8], at: Int) -> Int {
  decreases text.size - at
  claim result <= text.size, result == text.size or is_ending(text, result - 1)
  claim if at < text.size { at < result }
  claim every p in at..result - 1 { not is_ending(text, p) }

  if at >= text.size { return text.size }
  if is_ending(text, at) { at + 1 } else { line_end(text, at + 1) }
}

// How many lines end before it.
pub spec fn lines_before(text: [u8], at: Int) -> Int {
  claim 0 <= result <= max(at, 0)

  if at <= 0 { 0 } else { lines_before(text, at - 1) + Int(is_ending(text, at - 1)) }
}

pub spec fn is_ascii(text: [u8], from: Int, to: Int) -> Bool {
  0 <= from and to <= text.size and every at in from..to { text[at] < 128 }
}

// Whether its line is anything but plain ASCII.
pub spec fn has_non_ascii(text: [u8], at: Int) -> Bool {
  opaque
  0 <= at < text.size and not is_ascii(text, line_start(text, at), line_end(text, at))
}

// Whether it has only line endings, and what GCC skips between a backslash and one of those: NUL,
// tab, vertical tab, form feed and space.
pub spec fn is_blank(text: [u8], from: Int, to: Int) -> Bool {
  0 <= from and to <= text.size and every at in from..to {
    is_break(text[at]) or text[at] is 0x00 | 0x09 | 0x0b | 0x0c | 0x20
  }
}

// Whether it's the first byte of its line that isn't ASCII.
pub spec fn is_first(text: [u8], at: Int) -> Bool {
  0 <= at < text.size and text[at] >= 128 and is_ascii(text, line_start(text, at), at)
}

// Where its character begins, if each one in the line is as long as its first byte says.
pub spec fn char_start(ranges: Ranges, text: [u8], at: Int) -> Int {
  require 0 <= at <= text.size
  claim 0 <= result <= at

  if at == 0 or is_break(text[at - 1]) { return at }
  start = char_start(ranges, text, at - 1)
  if at < start + size_of_char(ranges, text[start]) { start } else { at }
}

pub spec fn size_of_char(ranges: Ranges, first: u8) -> Int {
  if ranges.following[first] is some(sets) { 1 + sets.size } else { 1 }
}

// Whether the ranges permit it at its place in its character.
pub spec fn is_permitted(ranges: Ranges, text: [u8], at: Int) -> Bool {
  require 0 <= at < text.size

  start = char_start(ranges, text, at)
  ranges.following[text[start]] is some(sets)
    and (at == start or (at - start <= sets.size and sets[at - start - 1][text[at]]))
}

pub spec fn are_permitted(ranges: Ranges, text: [u8], from: Int, to: Int) -> Bool {
  0 <= from and to <= text.size and every at in from..to { is_permitted(ranges, text, at) }
}

// Whether its line is valid. If a character is cut off, it's the ending that isn't permitted.
pub spec fn is_valid(ranges: Ranges, text: [u8], at: Int) -> Bool {
  are_permitted(ranges, text, line_start(text, at), line_end(text, at))
}

// The same, for the rest of its line.
pub spec fn is_valid_from(ranges: Ranges, text: [u8], at: Int) -> Bool {
  are_permitted(ranges, text, at, line_end(text, at))
}

// Whether it has a backslash's value, but is part of a character that began before it.
pub spec fn is_false_backslash(ranges: Ranges, text: [u8], at: Int) -> Bool {
  0 <= at < text.size and text[at] == '\\' and char_start(ranges, text, at) < at
}

pub spec fn has_no_false_backslash(ranges: Ranges, text: [u8], from: Int, to: Int) -> Bool {
  every at in from..to { not is_false_backslash(ranges, text, at) }
}
