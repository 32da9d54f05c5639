// What's true of a batch's lines in their chunk is true of them in the file.
part of survey

spec fn Tested.is_place(self, i: Int, line: Place) -> Bool {
  0 <= i < @firsts.size
    and line.start == @offset(i)
    and line.number == @lines_before_chunk + lines_before(@chunk.bytes, @firsts[i]) + 1
}

// The numbering that's right at one line is right at each later one.
proof fn numbers_on(chunk: Chunk, count: Int, source: Source, at: Int, later: Int) {
  require is_numbered(chunk, count, source, at),
    at <= later <= chunk.size,
    starts_line(chunk.bytes, later)
  claim is_numbered(chunk, count, source, later)

  model.same_endings(chunk.bytes, at, chunk.size, source.text, chunk.offset)
}

proof fn moves_on(found: Tested, source: Source, i: Int, later: Int) {
  require found.is_in(source, i), 0 <= i <= later <= found.firsts.size
  claim found.is_in(source, later), found.offset(i) <= found.offset(later)

  numbers_on(
    found.chunk,
    found.lines_before_chunk,
    source,
    found.lines.bound(found.from + i),
    found.lines.bound(found.from + later),
  )
}

// Line i is a line of the source, and only ASCII comes between it and the next.
proof fn copies_line(found: Tested, source: Source, i: Int) {
  require found.is_in(source, i), 0 <= i < found.firsts.size

  spec bytes = found.chunk.bytes
  spec shift = found.chunk.offset
  spec first = found.firsts[i]
  spec start = line_start(bytes, first)
  spec end = line_end(bytes, first)
  claim is_first(bytes, first),
    found.offset(i) == shift + start,
    shift + end <= found.offset(i + 1) <= source.text.size
  claim model.is_copy(bytes, start, end, source.text, shift), is_first(source.text, shift + first)
  claim line_start(source.text, shift + first) == shift + start,
    line_end(source.text, shift + first) == shift + end
  claim is_ascii(source.text, shift + end, found.offset(i + 1)),
    starts_line(source.text, found.offset(i + 1))

  found.lines.has_line(found.from + i)
}

// Which of the bytes up to the next line are in this one.
proof fn locates(found: Tested, source: Source, i: Int, at: Int) {
  require found.is_in(source, i),
    0 <= i < found.firsts.size,
    found.offset(i) <= at < found.offset(i + 1)

  spec first = found.chunk.offset + found.firsts[i]
  claim has_non_ascii(source.text, at) == (at < line_end(source.text, first))
  claim if has_non_ascii(source.text, at) { line_start(source.text, at) == found.offset(i) }

  copies_line(found, source, i)
}

proof fn is_line(found: Tested, source: Source, i: Int, line: Place) {
  require found.is_in(source, i), found.is_place(i, line)
  claim source.has_only(line, found.offset(i + 1))

  copies_line(found, source, i)
}

proof fn tests_line(found: Tested, source: Source, i: Int) {
  require found.is_in(source, i), 0 <= i < found.firsts.size
  claim every index in 0..source.encodings.size {
    found.batch.accepts(i, index) == source.is_valid_in(index, found.offset(i))
  }

  spec bytes = found.chunk.bytes
  spec first = found.firsts[i]
  copies_line(found, source, i)
  prove every index in 0..source.encodings.size {
    found.batch.accepts(i, index) == source.is_valid_in(index, found.offset(i))
  } by {
    model.same_chars(
      source.encodings[index].ranges,
      bytes,
      line_start(bytes, first),
      line_end(bytes, first),
      source.text,
      found.chunk.offset,
    )
  }
}

proof fn gives_line(found: Tested, source: Source, i: Int, encoding: Size, at: Int) {
  require found.is_in(source, i), 0 <= i < found.firsts.size, found.batch.accepts(i, encoding)
  require found.offset(i) <= at < found.offset(i + 1), has_non_ascii(source.text, at)
  claim source.may_give(encoding, at)

  tests_line(found, source, i)
  locates(found, source, i, at)
}

proof fn gives_lines(found: Tested, source: Source, from: Int, to: Int, encoding: Size) {
  require found.is_in(source, from), 0 <= from < to <= found.firsts.size
  require every i in from..to { found.batch.accepts(i, encoding) }
  decreases to - from
  claim found.is_in(source, to), found.offset(from) < found.offset(to)
  claim every at in found.offset(from)..found.offset(to) {
    if has_non_ascii(source.text, at) { source.may_give(encoding, at) }
  }

  moves_on(found, source, from, from + 1)
  if from + 1 < to { gives_lines(found, source, from + 1, to, encoding) }
  prove every at in found.offset(from)..found.offset(from + 1) {
    if has_non_ascii(source.text, at) { source.may_give(encoding, at) }
  } by {
    gives_line(found, source, from, encoding, at)
  }
}

// A warning is due in the file just where the chunk has a false backslash in this line.
proof fn finds_due(found: Tested, source: Source, i: Int, encoding: Size, at: Int) {
  require found.is_in(source, i), 0 <= i < found.firsts.size, found.batch.accepts(i, encoding)
  require found.offset(i) <= at < found.offset(i + 1)

  spec bytes = found.chunk.bytes
  spec first = found.firsts[i]
  spec ranges = found.matcher.encodings[encoding].ranges
  spec inside = at - found.chunk.offset
  claim source.is_due(encoding, at)
    == (first <= inside < line_end(bytes, first) and is_false_backslash(ranges, bytes, inside))

  copies_line(found, source, i)
  if inside < line_end(bytes, first) {
    model.same_chars(
      ranges,
      bytes,
      line_start(bytes, first),
      line_end(bytes, first),
      source.text,
      found.chunk.offset,
    )
    prove is_false_backslash(ranges, bytes, inside) == is_false_backslash(ranges, source.text, at)
  } else {
    if source.is_due(encoding, at) { rules.due_is_non_ascii(source, encoding, at) }
  }
}

// Passes over some of line i, by offsets into the chunk.
proof fn skips_bytes(
  found: Tested,
  source: Source,
  i: Int,
  encoding: Size,
  added: [Warning],
  since: Int,
  from: Int,
  to: Int,
) {
  require found.is_in(source, i), 0 <= i < found.firsts.size, found.batch.accepts(i, encoding)

  spec bytes = found.chunk.bytes
  spec shift = found.chunk.offset

  require found.offset(i) <= shift + from, from <= to <= line_end(bytes, found.firsts[i])
  require model.has_no_false_backslash(found.matcher.encodings[encoding].ranges, bytes, from, to)
  require source.has_warnings_in(encoding, added, since, shift + from)

  claim source.has_warnings_in(encoding, added, since, shift + to)

  prove every at in shift + from..shift + to { not source.is_due(encoding, at) } by {
    finds_due(found, source, i, encoding, at)
  }
}

// Passes over the ASCII lines after line i.
proof fn skips_rest(
  found: Tested,
  source: Source,
  i: Int,
  encoding: Size,
  added: [Warning],
  since: Int,
) {
  require found.is_in(source, i), 0 <= i < found.firsts.size, found.batch.accepts(i, encoding)

  spec end = found.chunk.offset + line_end(found.chunk.bytes, found.firsts[i])

  require source.has_warnings_in(encoding, added, since, end)

  claim source.has_warnings_in(encoding, added, since, found.offset(i + 1))

  prove every at in end..found.offset(i + 1) { not source.is_due(encoding, at) } by {
    finds_due(found, source, i, encoding, at)
  }
}

// Passes over lines that `may_warn` leaves out.
proof fn skips_lines(
  found: Tested,
  source: Source,
  encoding: Size,
  added: [Warning],
  since: Int,
  from: Int,
  to: Int,
) {
  require found.is_in(source, from), 0 <= from <= to <= found.firsts.size
  require every i in from..to {
    found.batch.accepts(i, encoding) and not found.batch.flags(i, encoding)
  }

  require source.has_warnings_in(encoding, added, since, found.offset(from))
  decreases to - from
  claim found.is_in(source, to), found.offset(from) <= found.offset(to)
  claim source.has_warnings_in(encoding, added, since, found.offset(to))

  if from < to {
    moves_on(found, source, from, from + 1)
    prove every at in found.offset(from)..found.offset(from + 1) {
      not source.is_due(encoding, at)
    } by {
      finds_due(found, source, from, encoding, at)
    }

    skips_lines(found, source, encoding, added, since, from + 1, to)
  }
}

proof fn describes(
  found: Tested,
  source: Source,
  i: Int,
  line: Place,
  encoding: Size,
  each: FalseBackslash,
  warning: Warning,
) {
  require found.is_in(source, i), found.is_place(i, line), found.batch.accepts(i, encoding)

  spec bytes = found.chunk.bytes
  spec shift = found.chunk.offset
  spec ranges = found.matcher.encodings[encoding].ranges
  spec start = line_start(bytes, found.firsts[i])
  spec end = line_end(bytes, found.firsts[i])

  require found.firsts[i] <= each.at < end,
    backslashes.is_right(each, ranges, bytes),
    each.char_end <= bytes.size
  require warning.at == shift + each.at,
    warning.line_number == line.number,
    warning.encoding == encoding
  require warning.column == warning.at - line.start + 1,
    warning.character == bytes[each.char_start..each.char_end]
  require warning.is_last == model.is_blank(bytes, each.at + 1, end)

  claim source.has_warning(warning)

  copies_line(found, source, i)
  is_line(found, source, i, line)
  rules.gives_whole_line(source, encoding, warning.at)
  model.is_in_whole_char(ranges, bytes, start, each.at, end)
  model.same_chars(ranges, bytes, start, end, source.text, shift)
  model.same_bytes(bytes, each.at + 1, end, source.text, shift)
}
