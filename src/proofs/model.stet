// Lemmas about lines and characters.
part of model

// The bytes of a character are those that its first byte calls for, if it isn't cut off.
proof fn spans_char(ranges: Ranges, text: [u8], start: Int, to: Int) {
  require 0 <= start <= to <= text.size, start < text.size
  require char_start(ranges, text, start) == start, to <= start + size_of_char(ranges, text[start])
  require every at in start..to - 1 { not is_break(text[at]) }
  claim every at in start..to { char_start(ranges, text, at) == start }
  claim if to == start + size_of_char(ranges, text[start]) { char_start(ranges, text, to) == to }
}

// A character's bytes are permitted just if they're in the sets that its first byte calls for.
pub proof fn reads_char(ranges: Ranges, text: [u8], start: Int) {
  require 0 <= start < text.size, char_start(ranges, text, start) == start

  spec end = start + size_of_char(ranges, text[start])
  claim if is_char(ranges, text, start) {
    are_permitted(ranges, text, start, end)
      and char_start(ranges, text, end) == end
      and every at in start..end { char_start(ranges, text, at) == start }
  } else {
    not are_permitted(ranges, text, start, min(end, text.size))
      or char_start(ranges, text, text.size) < text.size
  }

  if is_char(ranges, text, start) {
    prove every at in start + 1..end { not is_break(text[at]) } by {
      if ranges.following[text[start]] is some(sets) { prove sets[at - start - 1][text[at]] }
    }

    spans_char(ranges, text, start, end)
  } else {
    if are_permitted(ranges, text, start, min(end, text.size)) {
      prove is_permitted(ranges, text, start)
      prove every at in start..min(end, text.size + 1) {
        char_start(ranges, text, at) == start
      } by {
        if at > start { prove is_permitted(ranges, text, at - 1) }
      }

      if ranges.following[text[start]] is some(sets) and end <= text.size {
        prove every i, set in sets { set[text[start + 1 + i]] } by {
          prove is_permitted(ranges, text, start + 1 + i)
        }
      }
    }
  }
}

spec fn is_char(ranges: Ranges, text: [u8], start: Int) -> Bool {
  require 0 <= start < text.size

  ranges.following[text[start]] is some(sets)
    and start + sets.size < text.size
    and every i, set in sets { set[text[start + 1 + i]] }
}
