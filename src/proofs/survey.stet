// How the rules carry from one batch to the next, across chunks and the cuts between parts.
part of survey

// Like `is_right`, for a scan that has reached the offset `at` of a chunk and has no last cut.
spec fn Scan.is_inside(self, file: [u8], encodings: [Encoding], chunk: Chunk, at: Int) -> Bool {
  spec source = source_of(file, encodings, @first_cut else 0)
  chunk.is_in(source.text)
    and @has_cuts_in(file, encodings)
    and if @first_cut is none {
      chunk.offset < @start or starts_line(source.text, chunk.offset)
    } else {
      is_numbered(chunk, @line_count, source, at) and @ledger.is_right(source, chunk.offset + at)
    }
}

proof fn starts_right(scan: Scan, file: [u8], encodings: [Encoding]) {
  require scan.ledger.is_new(encodings.size), scan.last_cut is none, scan.line_count == 0
  require scan.first_cut == if scan.start == 0 { some(0) } else { none }
  claim scan.is_right(file, encodings, read_from(scan.start))
}

// The ASCII lines that a chunk begins with change nothing.
proof fn enters_chunk(scan: Scan, file: [u8], encodings: [Encoding], chunk: Chunk, lines: Lines) {
  require lines.text == chunk.bytes, lines.size == chunk.size, scan.last_cut is none
  require chunk.is_in(with_ending(file)), scan.is_right(file, encodings, chunk.offset)
  claim scan.is_inside(file, encodings, chunk, lines.bound(0))

  if scan.first_cut is some(cut) {
    spec source = source_of(file, encodings, cut)
    spec to = chunk.offset + lines.bound(0)
    lines.starts_with_ascii()
    numbers_on(chunk, scan.line_count, source, 0, lines.bound(0))
    prove every at in chunk.offset..to { source.text[at] < 128 } by {
      prove chunk.bytes[at - chunk.offset] < 128
    }

    prove every at in chunk.offset..to { not has_non_ascii(source.text, at) } by {
      model.in_ascii_lines(source.text, chunk.offset, at, to)
    }

    scan.ledger.skips_ascii(source, chunk.offset, to)
  }
}

proof fn begins_part(found: Tested, i: Int, ledger: Ledger, file: [u8]) {
  spec source = source_of(file, found.matcher.encodings, found.offset(i))

  require 0 <= i < found.firsts.size,
    found.chunk.is_in(source.text),
    ledger.is_new(source.encodings.size)
  require found.offset(i) > found.chunk.offset or starts_line(source.text, found.chunk.offset)
  require found.lines_before_chunk == -lines_before(found.chunk.bytes, found.firsts[i])

  claim found.is_in(source, i),
    ledger.is_right(source, found.offset(i)),
    found.offset(i) < file.size

  found.lines.has_line(found.from + i)
  model.in_line(found.chunk.bytes, found.firsts[i])
  prove found.is_in(source, i)
  ends_part(found, source, i, file)
}

proof fn ends_part(found: Tested, source: Source, i: Int, file: [u8]) {
  require 0 <= i < found.firsts.size, found.is_in(source, i), source.text == with_ending(file)
  claim found.offset(i) < file.size
  claim found.lines_before_chunk + lines_before(found.chunk.bytes, found.firsts[i]) + 1
    == source.line_number(found.offset(i))

  copies_line(found, source, i)
  model.in_line(found.chunk.bytes, found.firsts[i])
}

// Where the last part that isn't empty ends.
spec fn end_of(parts: [Part]) -> Int {
  last = parts.last() else return 0
  if last.start == last.end { end_of(parts[..parts.size - 1]) } else { last.end }
}

spec fn meet(parts: [Part]) -> Bool {
  every i, part in parts { part.start == part.end or part.start == end_of(parts[..i]) }
}

// Whether the layout and the warnings keep the rules for `file[..end]`.
spec fn is_joined(
  file: [u8],
  encodings: [Encoding],
  layout: Layout,
  added: [Warning],
  end: Int,
) -> Bool {
  spec source = source_of(file, encodings, 0)
  spec to = text_offset(file, end)
  layout.line_count == lines_before(source.text, to)
    and source.has_runs(layout.runs, 0, to)
    and source.has_warnings(added, layout.runs, 0, to)
}

spec fn is_renumbered(run: Run, earlier: Int, moved: Run) -> Bool {
  moved.encoding == run.encoding
    and moved.first.start == run.first.start
    and moved.first.number == earlier + run.first.number
}

// `all` is `before`, and then runs that begin where those of `added` do, in the same encodings.
proof fn finds_encoding(before: [Run], added: [Run], all: [Run], earlier: Int, at: Int) {
  require all.size == before.size + added.size, all[..before.size] == before
  require every k, run in added { is_renumbered(run, earlier, all[before.size + k]) }
  decreases added.size
  claim if added.size > 0 and added[0].first.start <= at {
    encoding_at(all, at) == encoding_at(added, at)
  }

  claim if every run in added { at < run.first.start } {
    encoding_at(all, at) == encoding_at(before, at)
  }

  if added.size > 0 {
    prove is_renumbered(added[added.size - 1], earlier, all[all.size - 1])
    finds_encoding(before, added[..added.size - 1], all[..all.size - 1], earlier, at)
  }
}

// Only the numbers of lines depend on where a source starts.
proof fn starts_anywhere(a: Source, b: Source, encoding: Size?, at: Int) {
  require a.text == b.text, a.encodings == b.encodings
  claim a.may_give(encoding, at) == b.may_give(encoding, at),
    a.is_due(encoding, at) == b.is_due(encoding, at)

  unfold a.may_give(encoding, at)
  unfold b.may_give(encoding, at)
  unfold a.is_due(encoding, at)
  unfold b.is_due(encoding, at)
}

proof fn renumbers_warning(own: Source, source: Source, warning: Warning) {
  require own.text == source.text,
    own.encodings == source.encodings,
    source.start == 0,
    own.has_warning(warning)
  claim source.has_warning(Warning {
    ..warning,
    line_number: lines_before(own.text, own.start) + warning.line_number,
  })

  starts_anywhere(own, source, warning.encoding, warning.at)
  unfold own.has_details(
    warning.encoding, warning.at, warning.column, warning.character, warning.is_last,
  )
  unfold source.has_details(
    warning.encoding, warning.at, warning.column, warning.character, warning.is_last,
  )
}

proof fn joins_runs(own: Source, source: Source, before: [Run], added: [Run], all: [Run], to: Int) {
  require own.text == source.text,
    own.encodings == source.encodings,
    source.start == 0,
    0 <= own.start <= to

  spec earlier = lines_before(own.text, own.start)

  require source.has_runs(before, 0, own.start), own.has_runs(added, own.start, to)
  require all.size == before.size + added.size, all[..before.size] == before
  require every k, run in added { is_renumbered(run, earlier, all[before.size + k]) }

  claim every at in 0..own.start { encoding_at(all, at) == encoding_at(before, at) }
  claim every at in own.start..to {
    if has_non_ascii(own.text, at) { encoding_at(all, at) == encoding_at(added, at) }
  }

  claim source.has_runs(all, 0, to)

  prove every at in 0..own.start { encoding_at(all, at) == encoding_at(before, at) } by {
    finds_encoding(before, added, all, earlier, at)
  }

  prove every at in own.start..to {
    if has_non_ascii(own.text, at) {
      encoding_at(all, at) == encoding_at(added, at) and source.may_give(encoding_at(all, at), at)
    }
  } by {
    finds_encoding(before, added, all, earlier, at)
    starts_anywhere(own, source, encoding_at(added, at), at)
  }

  prove every k, run in all {
    if k < before.size {
      run == before[k]
    } else {
      is_renumbered(added[k - before.size], earlier, run)
    }
  }
}

proof fn renumbers_warnings(
  own: Source,
  source: Source,
  added: [Warning],
  runs: [Run],
  all: [Run],
  to: Int,
) {
  require own.text == source.text, own.encodings == source.encodings, source.start == 0
  require own.has_warnings(added, runs, own.start, to)
  require every at in own.start..to {
    if has_non_ascii(own.text, at) { encoding_at(all, at) == encoding_at(runs, at) }
  }

  spec moved = renumbered(added, lines_before(own.text, own.start))
  claim source.has_warnings(moved, all, own.start, to)

  prove every k, warning in moved {
    source.has_warning(warning) and warning.encoding == encoding_at(all, warning.at)
  } by {
    renumbers_warning(own, source, added[k])
    rules.due_is_non_ascii(own, added[k].encoding, added[k].at)
  }

  prove every at in own.start..to {
    if source.is_due(encoding_at(all, at), at) { warns_of(moved, encoding_at(all, at), at) }
  } by {
    rules.due_is_non_ascii(source, encoding_at(all, at), at)
    starts_anywhere(own, source, encoding_at(all, at), at)
    prove warns_of(added, encoding_at(all, at), at)
    if added.find_where(warning => warning.at == at and warning.encoding == encoding_at(all, at))
        is some(k) {
      prove moved[k].at == at and moved[k].encoding == encoding_at(all, at)
    }
  }
}

proof fn joins_part(
  file: [u8],
  encodings: [Encoding],
  before: Layout,
  warned: [Warning],
  part: Part,
  after: Layout,
) {
  require part.start != part.end,
    part.is_right(file, encodings),
    is_joined(file, encodings, before, warned, part.start)
  require after.line_count == before.line_count + part.line_count
  require after.runs.size == before.runs.size + part.runs.size,
    after.runs[..before.runs.size] == before.runs
  require every k, run in part.runs {
    is_renumbered(run, before.line_count, after.runs[before.runs.size + k])
  }

  spec moved = renumbered(part.warnings.added, before.line_count)
  claim is_joined(file, encodings, after, warned + moved, part.end)

  spec own = source_of(file, encodings, part.start)
  spec source = source_of(file, encodings, 0)
  spec to = text_offset(file, part.end)
  joins_runs(own, source, before.runs, part.runs, after.runs, to)
  renumbers_warnings(own, source, part.warnings.added, part.runs, after.runs, to)
  rules.joins_warnings(source, warned, before.runs, moved, after.runs, 0, part.start, to)
}

proof fn divides_right(
  file: [u8],
  encodings: [Encoding],
  layout: Layout,
  added: [Warning],
  found: [Stretch],
) {
  require is_joined(file, encodings, layout, added, file.size), found.is_empty() == (file.size == 0)
  require stretches.are_end_to_end(found)
  require if found.last() is some(last) {
    last.end == file.size and last.last_line == layout.line_count
  }

  require every stretch in found {
    stretch.follows(layout.runs) and (stretch.label is :ascii) == layout.runs.is_empty()
  }

  require every s in 1..found.size {
    any run in layout.runs { stretches.begins_at(found[s], run.first) }
  }

  spec source = source_of(file, encodings, 0)
  claim source.has_survey(file.size, found, added)

  spec text = source.text
  prove every s in 0..found.size { found[s].end <= file.size } by { ends_in_order(found, s) }
  prove source.is_covered_by(found, file.size)
  prove layout.runs.is_empty() == is_ascii(text, 0, text.size) by {
    if layout.runs.is_empty() {
      prove every at in 0..text.size { text[at] < 128 } by { unfold has_non_ascii(text, at) }
    } else {
      unfold has_non_ascii(text, layout.runs[0].first.start)
    }
  }

  prove every warning in added { has_non_ascii(text, warning.at) and warning.at < file.size } by {
    rules.due_is_non_ascii(source, warning.encoding, warning.at)
    unfold source.is_due(warning.encoding, warning.at)
  }

  prove every stretch in found { source.has_encoding_of(stretch) }
  prove every stretch in found {
    every at in stretch.start..stretch.end {
      if source.is_due(stretch.label.encoding_of(), at) {
        warns_of(added, stretch.label.encoding_of(), at)
      }
    }
  } by {
    rules.due_is_non_ascii(source, stretch.label.encoding_of(), at)
  }
}

proof fn ends_in_order(found: [Stretch], s: Int) {
  require stretches.are_end_to_end(found), 0 <= s < found.size
  decreases found.size - s
  claim found[s].end <= found[found.size - 1].end

  if s + 1 < found.size { ends_in_order(found, s + 1) }
}
