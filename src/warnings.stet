// A file's warnings have to wait until its stretches have been printed, and by then its text is
// gone. So each has all that its message needs, packed into about seven bytes.
import leb128

pub type Problem = no_encoding | false_backslash(Backslash)

// `is_last` says that the rest of the line is blank. C compilers join lines even then.
pub data Backslash { encoding: Size, column: Size, character: [u8], is_last: Bool }

pub type Warnings { packed: List<u8> = [] }

pub fn Warnings.new() -> Warnings { Warnings {} }

pub fn Warnings.byte_count(self) -> Size { @packed.size }

pub fn Warnings.clear(edit self) { @packed.clear() }

// Columns count from 1, so 0 stands for the whole line.
pub fn Warnings.add(edit self, line_number: Size, problem: Problem) {
  require if problem is :false_backslash(found) { found.column > 0 }

  leb128.put(edit @packed, u64(line_number))
  :false_backslash(found) = problem else return @packed.push(0)
  leb128.put(edit @packed, u64(found.column))
  leb128.put(edit @packed, u64(2 * found.encoding + Int(found.is_last)))
  leb128.put(edit @packed, u64(found.character.size))
  for byte in found.character { @packed.push(byte) }
}

// Visits each warning's line number and problem, in the order in which they were added.
pub fn Warnings.each<E>(self, visit: fn(Size, Problem) fails E) {
  var at = 0
  while at < @packed.size {
    line_number = @read(edit at)
    column = @read(edit at)
    if column == 0 {
      visit(line_number, :no_encoding)
      continue
    }

    tag = @read(edit at)
    size = @read(edit at)
    character = @packed[at..at + size]
    at += size
    found = Backslash { encoding: tag / 2, column, character, is_last: tag % 2 == 1 }
    visit(line_number, :false_backslash(found))
  }
}

inline fn Warnings.read(self, edit at: Int) -> Size {
  Int(leb128.read(@packed, edit at) else panic("`add` wrote a number here"))
}
