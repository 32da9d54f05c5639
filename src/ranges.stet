// Which bytes make up an encoding's characters, and a plain decoder for them.
//
// A ranges file has a line for each form of character. Its first word has the permitted first
// bytes, and each later word has those permitted for the next byte:
//
//     A1-DF                      # one byte
//     81-9F,E0-FC  40-7E,80-FC   # two bytes
//
// ASCII isn't listed, since it's the same in every encoding.
import ./model { are_permitted, char_start }

pub const first_non_ascii: u8 = 0x80

// Whether each byte is in the set.
pub type ByteSet = [Bool; 256]

pub type Ranges {
  // For each first byte, what has to follow it, or none if no character begins with it.
  pub readonly following: [List<ByteSet>?; 256],
}
  // An ASCII byte is a whole character, and no character goes past the end of a line.
  claim every byte in 0..first_non_ascii { @following[byte] is some(sets) and sets.is_empty() }
  claim every form in @following {
    if form is some(sets) {
      every set in sets { not set['\n'] and not set['\r'] }
    }
  }

pub table Mistake  | message: Str {
  bad_range        | "expected hexadecimal bytes or ranges, such as 40-7E,80-FC"
  backward_range   | "a range ends below its start"
  ascii_first      | "a first byte has to be 80 or above"
  repeated_first   | "an earlier line has one of these first bytes"
  line_end_follows | "a following byte can't be 0A or 0D, which end a line"
}

pub data BadLine { number: Int, mistake: Mistake }

pub fn Ranges.parse(source: [u8]) -> Ranges fails BadLine {
  var ranges = Ranges { following: [none; 256] }
  for byte in 0..first_non_ascii { ranges.following[byte] = some([]) }

  for index, line in uncommented_lines(source) {
    ranges.add_form(line) catch mistake { fail BadLine { number: index + 1, mistake } }
  }

  ranges
}

// The lines of a ranges file or a map. Comments are cut off as bytes, so they may be in any
// encoding.
pub fn uncommented_lines(source: [u8]) -> List<List<u8>> {
  without_mark = source.strip_prefix("\u{feff}") else source
  with_feeds = without_mark.replace("\r\n", "\n").replace("\r", "\n")
  with_feeds.split('\n').map(line => copy line.cut('#').0)
}

fn Ranges.add_form(edit self, line: [u8]) fails Mistake {
  sets = line.words().map(word => parse_set(word))
  first = sets.first() else return
  following = sets[1..]
  if first[..first_non_ascii].has(true) { fail :ascii_first }
  if following.any(set => set['\n'] or set['\r']) { fail :line_end_follows }

  for byte, is_first in first {
    if not is_first { continue }
    if @following[byte] is not none { fail :repeated_first }
    @following[byte] = some(copy following)
  }
}

// Reads a word such as "40-7E,80".
fn parse_set(word: [u8]) -> ByteSet fails Mistake {
  var set = [false; 256]
  for range in word.split(',') {
    (before, after) = range.cut('-')
    low = parse_byte(before)
    high = parse_byte(after else before)
    if high < low { fail :backward_range }
    for byte in low..=high { set[byte] = true }
  }

  set
}

fn parse_byte(digits: [u8]) -> u8 fails Mistake {
  if digits.size != 2 { fail :bad_range }
  u8(digits.parse_digits(16) else fail :bad_range)
}

// Returns the size of the character that begins at `at`, or none if no valid one does.
pub fn Ranges.char_size(self, text: [u8], at: Size) -> Size? {
  require at < text.size
  claim if result is some(size) {
    @following[text[at]] is some(sets) and size == 1 + sets.size and size <= text.size - at
  }

  claim (result is not none) == model.is_char(self, text, at)

  // Where a character begins, it's read just if its bytes are all there and permitted.
  claim if char_start(self, text, at) == at {
    match result {
      some(size) => are_permitted(self, text, at, at + size)
        and char_start(self, text, at + size) == at + size
        and every p in at..at + size { char_start(self, text, p) == at }
      none => not are_permitted(self, text, at, text.size)
        or char_start(self, text, text.size) < text.size
    }
  }

  proof if char_start(self, text, at) == at { model.reads_char(self, text, at) }
  following = try @following[text[at]]
  if following.size >= text.size - at { return none }
  for i, set in following {
    if not set[text[at + 1 + i]] { return none }
  }

  1 + following.size
}

// Whether the line, which has no ending, would be valid but that its last character lacks some of
// its final bytes.
pub fn Ranges.is_cut_short(self, line: [u8]) -> Bool {
  var rest = line
  while not rest.is_empty() and @char_size(rest, 0) is some(size) { rest = rest[size..] }
  following = @following[rest.first() else return false] else return false
  rest.size <= following.size and every i in 1..rest.size { following[i - 1][rest[i]] }
}

// Whether any character but ASCII has just one byte.
pub fn Ranges.has_singles(self) -> Bool {
  @following[first_non_ascii..].any(form => form is some(sets) and sets.is_empty())
}
