// Finds the bytes that have a backslash's value, but are really part of a character.
import ./ranges { Ranges }

// The offsets in the line of the byte, and of the start and the end of its character.
pub data FalseBackslash { at: Size, char_start: Size, char_end: Size }

// The line has to be valid in these ranges.
pub fn find(ranges: Ranges, line: [u8]) -> List<FalseBackslash> {
  // No false backslash is missed.
  claim every at in 0..line.size {
    if line[at] == '\\' and start_of_char(ranges, line, at) < at {
      result.any(each => each.at == at)
    }
  }

  // No real backslash, and no other byte, is reported.
  claim every each in result {
    each.char_start < each.at < each.char_end <= line.size
      and line[each.at] == '\\'
      and each.char_start == start_of_char(ranges, line, each.at)
  }

  var found = List<FalseBackslash>()

  // Most lines have no such byte at all, and none needs decoding past its last.
  last = line.find_last('\\') else return found
  var start: Size = 0
  while start < last {
    invariant start <= line.size
      and (start == line.size or start_of_char(ranges, line, start) == start)

    end = start + (ranges.char_size(line, start) else panic("a line is valid in its encoding"))
    prove every at in start..end { start_of_char(ranges, line, at) == start }
    for at in start + 1..end {
      if line[at] == '\\' {
        found.push(FalseBackslash { at, char_start: start, char_end: end })
      }
    }

    start = end
  }

  found
}

// Where the character that has the byte at `at` begins, if each is as long as its first byte says.
spec fn start_of_char(ranges: Ranges, line: [u8], at: Int) -> Int {
  require 0 <= at < line.size
  claim 0 <= result <= at

  if at == 0 { return 0 }
  start = start_of_char(ranges, line, at - 1)
  following = ranges.following[line[start]] else return at
  if at <= start + following.size { start } else { at }
}
