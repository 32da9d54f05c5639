// Finds the bytes that have a backslash's value, but are really part of a character.
import ./ranges { Ranges }

// The offsets in the line of the byte, and of the start and the end of its character.
pub data FalseBackslash { at: Size, char_start: Size, char_end: Size }

// The line has to be valid in these ranges.
pub fn find(ranges: Ranges, line: [u8]) -> List<FalseBackslash> {
  var found = List<FalseBackslash>()

  // Most lines have no such byte at all, and none needs decoding past its last.
  last = line.find_last('\\') else return found
  var start: Size = 0
  while start < last {
    end = start + (ranges.char_size(line, start) else panic("a line is valid in its encoding"))
    for at in start + 1..end {
      if line[at] == '\\' {
        found.push(FalseBackslash { at, char_start: start, char_end: end })
      }
    }

    start = end
  }

  found
}
