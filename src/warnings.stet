// A file's warnings have to wait until its stretches have been printed, and by then its text is
// gone. So each has all that its message needs, packed into about seven bytes.
part proofs/warnings

import leb128

pub type Problem = no_encoding | false_backslash(Backslash)

// `is_last` says that the rest of the line is blank. C compilers join lines even then.
pub data Backslash { encoding: Size, column: Size, character: [u8], is_last: Bool }

// It has room for the offset of a chunk plus one inside it.
pub type Offset = Int where 0 <= it <= 1 << 57

// A warning as the claims see it. It's about the byte at offset `at` of the file. If it has no
// encoding, that's its line's first non-ASCII byte, and its last three fields are empty.
pub spec data Warning {
  at: Offset,
  line_number: Int,
  encoding: Size?,
  column: Int,
  character: List<u8>,
  is_last: Bool,
}

pub spec fn Warning.says(self, line_number: Int, problem: Problem) -> Bool {
  @line_number == line_number and match problem {
    :no_encoding => @encoding is none and @column == 0 and @character.is_empty() and not @is_last
    :false_backslash(found) => @encoding == found.encoding
      and @column == found.column
      and @character == found.character
      and @is_last == found.is_last
  }
}

pub type Warnings {
  packed: List<u8> = [],
  pub readonly added: ProofOnly<List<Warning>> = proof_only([]),
}
  claim @packed == pack_all(@added), every each in @added { each.fits() }

pub fn Warnings.new() -> Warnings {
  claim result.added.is_empty()

  Warnings {}
}

pub fn Warnings.byte_count(self) -> Size { @packed.size }

pub inline fn Warnings.is_empty(self) -> Bool {
  claim result == @added.is_empty()

  @packed.is_empty()
}

pub fn Warnings.clear(edit self) {
  claim @added.is_empty()

  @packed.clear()
  @added = proof_only([])
}

// Columns count from 1, so 0 stands for the whole line.
pub fn Warnings.add(
  edit self,
  line_number: Size,
  problem: Problem,
  _at: ProofOnly<Offset> = nowhere(),
) {
  require if problem is :false_backslash(found) { found.column > 0 }
  claim @added.size == old @added.size + 1, @added == old @added + [@added[@added.size - 1]]
  claim @added[@added.size - 1].says(line_number, problem), @added[@added.size - 1].at == _at

  spec warning = warning_of(_at, line_number, problem)
  leb128.put(edit @packed, u64(line_number))
  match problem {
    :no_encoding => leb128.put(edit @packed, 0)
    :false_backslash(found) => {
      leb128.put(edit @packed, u64(found.column))
      leb128.put(edit @packed, u64(2 * found.encoding + Int(found.is_last)))
      leb128.put(edit @packed, u64(found.character.size))
      spec before = @packed
      for i, byte in found.character {
        invariant @packed == before + found.character[..i]

        @packed.push(byte)
      }
    }
  }

  prove @packed == old @packed + warning.pack()
  @added = proof_only(@added + [warning])
}

fn nowhere() -> ProofOnly<Offset> { proof_only(0) }

// Moves the others to the end of these. One line may have so many that a copy would matter.
pub inline fn Warnings.take_all(edit self, edit others: Warnings) {
  claim @added == old @added + old others.added, others.added.is_empty()

  if others.is_empty() { return }
  if @is_empty() { return swap(edit self, edit others) }
  @packed.extend(others.packed)
  @added = proof_only(@added + others.added)
  others.clear()
}

// Where the next warning to be read is, and how many are before it.
pub type Cursor { at: Int = 0, pub readonly index: Size = 0 }

pub fn Cursor.new() -> Cursor { Cursor {} }

pub spec fn Cursor.is_in(self, warnings: Warnings) -> Bool {
  @index <= warnings.added.size and @at == pack_all(warnings.added[..@index]).size
}

pub inline fn Warnings.has_next(self, cursor: Cursor) -> Bool {
  proved require cursor.is_in(self)
  claim result == (cursor.index < @added.size)

  cursor.at < @packed.size
}

// Returns the next warning's line number and problem, just as they were added.
pub inline fn Warnings.next(self, edit cursor: Cursor) -> (Size, Problem) {
  from self

  proved require cursor.is_in(self), cursor.index < @added.size
  claim cursor.is_in(self), cursor.index == old cursor.index + 1
  claim @added[old cursor.index].says(result.0, result.1)

  spec warning = @added[cursor.index]
  proof finds_packed(@added, cursor.index)
  cursor.index += 1
  line_number = read(@packed, edit cursor.at, proof_only(warning.line_number))
  column = read(
    @packed,
    edit cursor.at,
    proof_only(if warning.encoding is none { 0 } else { warning.column }),
  )
  if column == 0 { return (line_number, :no_encoding) }

  tag = read(@packed, edit cursor.at, proof_only(warning.tag()))
  size = read(@packed, edit cursor.at, proof_only(warning.character.size))
  character = @packed[cursor.at..cursor.at + size]
  cursor.at += size
  found = Backslash { encoding: tag / 2, column, character, is_last: tag % 2 == 1 }
  (line_number, :false_backslash(found))
}

inline fn read(packed: [u8], edit at: Int, _number: ProofOnly<Int>) -> Size {
  proved require has_number(packed, at, _number)
  claim result == _number, at == old at + leb128.encoding(_number).size

  Int(leb128.read(packed, edit at) else never)
}

// Visits each warning's line number and problem, in the order in which they were added.
pub fn Warnings.each<E>(self, visit: fn(Size, Problem) fails E) {
  var cursor = Cursor()
  while @has_next(cursor) {
    (line_number, problem) = @next(edit cursor)
    visit(line_number, problem)
  }
}
