// The packed form of a warning, and why it reads back.
part of warnings

spec fn warning_of(at: Offset, line_number: Size, problem: Problem) -> Warning {
  match problem {
    :no_encoding => Warning {
      at,
      line_number,
      encoding: none,
      column: 0,
      character: [],
      is_last: false,
    }
    :false_backslash(found) => Warning {
      at,
      line_number,
      encoding: found.encoding,
      column: found.column,
      character: found.character,
      is_last: found.is_last,
    }
  }
}

spec fn Warning.fits(self) -> Bool {
  0 <= @line_number <= 1 << 56
    and if @encoding is none {
      @column == 0 and @character.is_empty() and not @is_last
    } else {
      0 < @column <= 1 << 56 and @character.size <= 1 << 56
    }
}

spec fn Warning.tag(self) -> Int { 2 * (@encoding else 0) + Int(@is_last) }

spec fn number(n: Int) -> [u8] { leb128.encoding(max(n, 0)) }

spec fn Warning.pack(self) -> [u8] {
  claim result.size > 0

  if @encoding is none { return number(@line_number) + number(0) }
  number(@line_number) + number(@column) + number(@tag()) + number(@character.size) + @character
}

spec fn pack_all(warnings: [Warning]) -> [u8] {
  claim (result.size == 0) == (warnings.size == 0)

  if warnings.size == 0 { return [] }
  pack_all(warnings[..warnings.size - 1]) + warnings[warnings.size - 1].pack()
}

proof fn packs_joined(a: [Warning], b: [Warning]) {
  claim pack_all(a + b) == pack_all(a) + pack_all(b)

  if b.size > 0 { packs_joined(a, b[..b.size - 1]) }
}

spec fn has_bytes(packed: [u8], at: Int, bytes: [u8]) -> Bool {
  0 <= at and at + bytes.size <= packed.size and packed[at..at + bytes.size] == bytes
}

spec fn has_number(packed: [u8], at: Int, n: Int) -> Bool {
  0 <= n < 1 << 60 and has_bytes(packed, at, number(n))
}

proof fn finds_packed(warnings: [Warning], index: Int) {
  require 0 <= index < warnings.size, warnings[index].fits()

  spec packed = pack_all(warnings)
  spec warning = warnings[index]
  spec at = pack_all(warnings[..index]).size
  spec column_at = at + number(warning.line_number).size
  spec tag_at = column_at + number(warning.column).size
  spec size_at = tag_at + number(warning.tag()).size
  claim pack_all(warnings[..index + 1]).size == at + warning.pack().size
  claim has_number(packed, at, warning.line_number)
  claim if warning.encoding is none {
    has_number(packed, column_at, 0)
  } else {
    has_number(packed, column_at, warning.column)
      and has_number(packed, tag_at, warning.tag())
      and has_number(packed, size_at, warning.character.size)
      and has_bytes(packed, size_at + number(warning.character.size).size, warning.character)
  }

  packs_joined(warnings[..index + 1], warnings[index + 1..])
}
