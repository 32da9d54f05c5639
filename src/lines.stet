// Finds the lines that aren't plain ASCII, 64 bytes at a time. The others are only counted.
//
// A line ends with LF, CR LF or CR, or at the end of the file.
import masks
import ./ranges { first_non_ascii }

const block_size = 64

// Lines are numbered from 1. The offsets are into the file, and `end` is past the line's ending.
pub data Line { number: Size, start: Size, first_non_ascii: Size, end: Size }

pub data Layout { size: Size, line_count: Size, non_ascii: List<Line> }

// Bit k of each mask is about byte k of a block. Only the last byte of a line ending is marked.
data Marks { non_ascii: u64, endings: u64 }

// The line that the search has reached.
data Current { number: Size = 1, start: Size = 0, first_non_ascii: Size? = none }

pub simd fn find(text: [u8]) -> Layout {
  claim result.size == text.size

  var found = List<Line>(), current = Current {}
  var at: Size = 0
  while at + block_size < text.size {
    current.advance(at, mark(text[at..at + block_size + 1]), edit found)
    at += block_size
  }

  // Zeros are ASCII and end no line, so the padding adds no marks.
  var last = [u8(0); block_size + 1]
  last[..text.size - at].copy_from(text[at..])
  current.advance(at, mark(last), edit found)

  if current.start < text.size { current.end_line(text.size, edit found) }
  Layout { size: text.size, line_count: current.number - 1, non_ascii: found }
}

// Takes a block and the byte after it, which says whether a CR at its end is half of a CR LF.
inline fn mark(bytes: [u8]) -> Marks {
  require bytes.size == block_size + 1

  feeds = masks.bitmask_x64(k => bytes[k] == '\n')
  returns = masks.bitmask_x64(k => bytes[k] == '\r')
  before_feeds = (feeds >> 1) | (u64(Int(bytes[block_size] == '\n')) << 63)
  Marks {
    non_ascii: masks.bitmask_x64(k => bytes[k] >= first_non_ascii),
    endings: feeds | (returns & ~before_feeds),
  }
}

// Goes through the block at offset `at`, with one pass for each line that isn't plain ASCII.
inline fn Current.advance(edit self, at: Size, marks: Marks, edit found: List<Line>) {
  var non_ascii = marks.non_ascii, endings = marks.endings
  loop {
    if @first_non_ascii is none {
      before = bits_below_first(non_ascii)
      @skip_lines(at, endings & before)
      if non_ascii == 0 { return }
      @first_non_ascii = at + masks.first_set_bit(non_ascii)
      endings &= ~before
    }

    if endings == 0 { return }
    @end_line(at + masks.first_set_bit(endings) + 1, edit found)
    non_ascii &= ~bits_below_first(endings)
    endings = masks.clear_first_set_bit(endings)
  }
}

inline fn Current.skip_lines(edit self, at: Size, endings: u64) {
  @number += endings.count_ones()
  @start = if endings == 0 { @start } else { at + endings.bit_width() }
}

inline fn Current.end_line(edit self, end: Size, edit found: List<Line>) {
  if @first_non_ascii is some(first) {
    found.push(Line { number: @number, start: @start, first_non_ascii: first, end })
  }

  self = Current { number: @number + 1, start: end }
}

// Returns all the bits if none is set.
inline fn bits_below_first(mask: u64) -> u64 { ~mask & (mask -% 1) }
