// How the rules carry from one batch to the next, across chunks and the cuts between parts.
part of survey

// Like `is_right`, for a scan that has reached the offset `at` of a chunk and has no last cut.
spec fn Scan.is_inside(self, file: [u8], encodings: [Encoding], chunk: Chunk, at: Int) -> Bool {
  spec source = source_of(file, encodings, @first_cut else 0)
  chunk.is_in(source.text)
    and @has_cuts_in(file, encodings)
    and if @first_cut is none {
      chunk.offset < @start or starts_line(source.text, chunk.offset)
    } else {
      is_numbered(chunk, @line_count, source, at) and @ledger.is_right(source, chunk.offset + at)
    }
}

proof fn starts_right(scan: Scan, file: [u8], encodings: [Encoding]) {
  require scan.ledger.is_new(encodings.size), scan.last_cut is none, scan.line_count == 0
  require scan.first_cut == if scan.start == 0 { some(0) } else { none }
  claim scan.is_right(file, encodings, read_from(scan.start))
}

// The ASCII lines that a chunk begins with change nothing.
proof fn enters_chunk(scan: Scan, file: [u8], encodings: [Encoding], chunk: Chunk, lines: Lines) {
  require lines.text == chunk.bytes, lines.size == chunk.size, scan.last_cut is none
  require chunk.is_in(with_ending(file)), scan.is_right(file, encodings, chunk.offset)
  claim scan.is_inside(file, encodings, chunk, lines.bound(0))

  if scan.first_cut is some(cut) {
    spec source = source_of(file, encodings, cut)
    spec to = chunk.offset + lines.bound(0)
    lines.starts_with_ascii()
    numbers_on(chunk, scan.line_count, source, 0, lines.bound(0))
    prove every at in chunk.offset..to { source.text[at] < 128 } by {
      prove chunk.bytes[at - chunk.offset] < 128
    }

    prove every at in chunk.offset..to { not has_non_ascii(source.text, at) } by {
      model.in_ascii_lines(source.text, chunk.offset, at, to)
    }

    scan.ledger.skips_ascii(source, chunk.offset, to)
  }
}

proof fn begins_part(found: Tested, i: Int, ledger: Ledger, file: [u8]) {
  spec source = source_of(file, found.matcher.encodings, found.offset(i))

  require 0 <= i < found.firsts.size,
    found.chunk.is_in(source.text),
    ledger.is_new(source.encodings.size)
  require found.offset(i) > found.chunk.offset or starts_line(source.text, found.chunk.offset)
  require found.lines_before_chunk == -lines_before(found.chunk.bytes, found.firsts[i])

  claim found.is_in(source, i),
    ledger.is_right(source, found.offset(i)),
    found.offset(i) < file.size

  found.lines.has_line(found.from + i)
  model.in_line(found.chunk.bytes, found.firsts[i])
  prove found.is_in(source, i)
  ends_part(found, source, i, file)
}

proof fn ends_part(found: Tested, source: Source, i: Int, file: [u8]) {
  require 0 <= i < found.firsts.size, found.is_in(source, i), source.text == with_ending(file)
  claim found.offset(i) < file.size
  claim found.lines_before_chunk + lines_before(found.chunk.bytes, found.firsts[i]) + 1
    == source.line_number(found.offset(i))

  copies_line(found, source, i)
  model.in_line(found.chunk.bytes, found.firsts[i])
}
