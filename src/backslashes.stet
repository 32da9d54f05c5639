// Finds the bytes that have a backslash's value, but are really part of a character.
import ./model { are_permitted, char_start, is_false_backslash, size_of_char }
import ./ranges { Ranges }

// The offsets of the byte, and of the start and the end of its character.
pub data FalseBackslash { at: Size, char_start: Size, char_end: Size }

// Whether a backslash still joins two lines if this byte comes after it. GCC skips more than
// `is_space` does.
pub inline fn is_skipped(byte: u8) -> Bool { byte is '\t'..='\r' | ' ' | 0 }

// Whether `found` has each false backslash in `text[from..to]` once, in order, and nothing else.
pub spec fn lists(found: [FalseBackslash], ranges: Ranges, text: [u8], from: Int, to: Int) -> Bool {
  (every each in found { from <= each.at < to and is_right(each, ranges, text) })
    and (every j in 0..found.size {
      every i in 0..j { found[i].at < found[j].at }
    })
    and every at in from..to {
      if is_false_backslash(ranges, text, at) { found.any(each => each.at == at) }
    }
}

pub spec fn is_right(found: FalseBackslash, ranges: Ranges, text: [u8]) -> Bool {
  is_false_backslash(ranges, text, found.at)
    and found.char_start == char_start(ranges, text, found.at)
    and found.char_end == found.char_start + size_of_char(ranges, text[found.char_start])
}

// Decodes `text[from..to]`, which has to be whole, valid characters.
pub fn find(ranges: Ranges, text: [u8], from: Size, to: Size) -> List<FalseBackslash> {
  proved require from <= to, are_permitted(ranges, text, from, to)
  proved require char_start(ranges, text, from) == from, char_start(ranges, text, to) == to
  claim lists(result, ranges, text, from, to)
  claim never panics

  var found = List<FalseBackslash>()

  // Most lines have no such byte at all, and none needs decoding past its last.
  last = from + (text[from..to].find_last('\\') else return found)
  var start = from
  while start < last {
    invariant from <= start <= to and char_start(ranges, text, start) == start

    proof model.has_whole_char(ranges, text, start, to)
    end = start + (ranges.char_size(text, start) else never)
    for at in start + 1..end {
      invariant lists(found, ranges, text, from, at) and found.size <= at

      if text[at] == '\\' {
        found.push(FalseBackslash { at, char_start: start, char_end: end })
      }
    }

    start = end
  }

  found
}

// There's no false backslash between one that's listed and the one before it.
pub proof fn lists_all(
  found: [FalseBackslash],
  ranges: Ranges,
  text: [u8],
  from: Int,
  to: Int,
  n: Int,
) {
  require lists(found, ranges, text, from, to), from <= to, 0 <= n <= found.size

  spec start = if n == 0 { from } else { found[n - 1].at + 1 }
  spec end = if n == found.size { to } else { found[n].at }
  claim from <= start <= end <= to, model.has_no_false_backslash(ranges, text, start, end)
}
