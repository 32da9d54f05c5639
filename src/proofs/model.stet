// Lemmas about lines and characters.
part of model

// The bytes of a character are those that its first byte calls for, if it isn't cut off.
proof fn spans_char(ranges: Ranges, text: [u8], start: Int, to: Int) {
  require 0 <= start <= to <= text.size, start < text.size
  require char_start(ranges, text, start) == start, to <= start + size_of_char(ranges, text[start])
  require every at in start..to - 1 { not is_break(text[at]) }
  claim every at in start..to { char_start(ranges, text, at) == start }
  claim if to == start + size_of_char(ranges, text[start]) { char_start(ranges, text, to) == to }
}

// A character's bytes are permitted just if they're in the sets that its first byte calls for.
pub proof fn reads_char(ranges: Ranges, text: [u8], start: Int) {
  require 0 <= start < text.size, char_start(ranges, text, start) == start

  spec end = start + size_of_char(ranges, text[start])
  claim if is_char(ranges, text, start) {
    are_permitted(ranges, text, start, end)
      and char_start(ranges, text, end) == end
      and every at in start..end { char_start(ranges, text, at) == start }
  } else {
    not are_permitted(ranges, text, start, min(end, text.size))
      or char_start(ranges, text, text.size) < text.size
  }

  if is_char(ranges, text, start) {
    spans_char(ranges, text, start, end)
  } else {
    if are_permitted(ranges, text, start, min(end, text.size)) {
      prove every at in start..min(end, text.size + 1) { char_start(ranges, text, at) == start }
    }
  }
}

pub spec fn is_char(ranges: Ranges, text: [u8], start: Int) -> Bool {
  require 0 <= start < text.size

  ranges.following[text[start]] is some(sets)
    and start + sets.size < text.size
    and every i, set in sets { set[text[start + 1 + i]] }
}

// After a line's first CR or LF there's at most an LF, which is a valid character.
pub proof fn ends_at_break(ranges: Ranges, text: [u8], from: Int, to: Int) {
  require 0 <= from <= to < text.size,
    is_break(text[to]),
    every at in from..to { not is_break(text[at]) }
  claim to < line_end(text, from), char_start(ranges, text, to + 1) == to + 1
  claim are_permitted(ranges, text, to + 1, line_end(text, from))
  claim has_no_false_backslash(ranges, text, to + 1, line_end(text, from))
}

// The ASCII that a line starts with is valid, and has no false backslash.
pub proof fn skips_ascii(ranges: Ranges, text: [u8], first: Int) {
  require is_first(text, first)

  spec start = line_start(text, first)
  claim char_start(ranges, text, first) == first
  claim is_valid(ranges, text, first) == is_valid_from(ranges, text, first)
  claim has_no_false_backslash(ranges, text, start, first)

  prove every at in start..first + 1 { char_start(ranges, text, at) == at }
}

// The same bytes have the same characters, wherever they are.
pub proof fn same_chars(ranges: Ranges, a: [u8], from: Int, to: Int, b: [u8], shift: Int) {
  require 0 <= from <= to <= a.size, 0 <= from + shift, to + shift <= b.size
  require every at in from..to { a[at] == b[at + shift] }
  require char_start(ranges, a, from) == from, char_start(ranges, b, from + shift) == from + shift
  claim every at in from..to + 1 {
    from <= char_start(ranges, a, at)
      and char_start(ranges, b, at + shift) == char_start(ranges, a, at) + shift
  }

  claim are_permitted(ranges, a, from, to) == are_permitted(ranges, b, from + shift, to + shift)
}

pub proof fn lines_grow(text: [u8], a: Int, b: Int) {
  require a <= b
  decreases b - a
  claim lines_before(text, a) <= lines_before(text, b)
  claim if 0 <= a < b and starts_line(text, b) { lines_before(text, a) < lines_before(text, b) }

  if a < b { lines_grow(text, a, b - 1) }
}

pub proof fn false_is_non_ascii(ranges: Ranges, text: [u8], at: Int) {
  require is_false_backslash(ranges, text, at)
  claim has_non_ascii(text, at)

  spec start = line_start(text, at)
  if is_ascii(text, start, at) {
    prove every p in start..at + 1 { char_start(ranges, text, p) == p }
  }
}

// Permitted bytes between the starts of two characters begin with a whole one.
pub proof fn has_whole_char(ranges: Ranges, text: [u8], start: Int, to: Int) {
  require start < to, are_permitted(ranges, text, start, to)
  require char_start(ranges, text, start) == start, char_start(ranges, text, to) == to

  spec end = start + size_of_char(ranges, text[start])
  claim end <= to and is_char(ranges, text, start)

  prove every at in start..min(end, to + 1) { char_start(ranges, text, at) == start }
}

// So a byte among them is in a character that's wholly among them.
pub proof fn is_in_whole_char(ranges: Ranges, text: [u8], from: Int, at: Int, to: Int) {
  require from <= at < to, are_permitted(ranges, text, from, to)
  require char_start(ranges, text, from) == from, char_start(ranges, text, to) == to

  spec start = char_start(ranges, text, at)
  spec end = start + size_of_char(ranges, text[start])
  claim from <= start, at < end <= to, char_start(ranges, text, end) == end
  claim every p in start..end { char_start(ranges, text, p) == start }
  claim every p in start + 1..end { not is_break(text[p]) }

  prove every p in from..at + 1 {
    spec its_start = char_start(ranges, text, p)
    from <= its_start and char_start(ranges, text, its_start) == its_start
  }

  has_whole_char(ranges, text, start, to)
  reads_char(ranges, text, start)
}

// Whether `a[from..to]` is whole lines, which `b` has too, `shift` bytes further on.
pub spec fn is_copy(a: [u8], from: Int, to: Int, b: [u8], shift: Int) -> Bool {
  0 <= from <= to <= a.size
    and 0 <= shift
    and to + shift <= b.size
    and starts_line(a, from)
    and starts_line(b, from + shift)
    and starts_line(a, to)
    and starts_line(b, to + shift)
    and every at in from..to { a[at] == b[at + shift] }
}

pub proof fn same_endings(a: [u8], from: Int, to: Int, b: [u8], shift: Int) {
  require is_copy(a, from, to, b, shift)
  claim every at in from..to + 1 {
    starts_line(a, at) == starts_line(b, at + shift)
      and lines_before(b, at + shift) - lines_before(a, at)
        == lines_before(b, from + shift) - lines_before(a, from)
  }
}

pub proof fn same_bytes(a: [u8], from: Int, to: Int, b: [u8], shift: Int) {
  require 0 <= from <= to <= a.size,
    0 <= shift,
    to + shift <= b.size,
    every at in from..to { a[at] == b[at + shift] }
  claim a[from..to] == b[from + shift..to + shift],
    is_blank(a, from, to) == is_blank(b, from + shift, to + shift)
}

// Lines with no first non-ASCII byte have none at all.
pub proof fn has_no_first(text: [u8], from: Int, to: Int) {
  require 0 <= from <= to <= text.size,
    starts_line(text, from),
    every at in from..to { not is_first(text, at) }
  decreases to - from
  claim is_ascii(text, from, to)

  if from < to { has_no_first(text, from, to - 1) }
}
