// How the rules carry from one batch to the next, across chunks and the cuts between parts.
part of survey

// Like `is_right`, for a scan that has reached the offset `at` of a chunk and has no last cut.
spec fn Scan.is_inside(self, file: [u8], encodings: [Encoding], chunk: Chunk, at: Int) -> Bool {
  spec source = source_of(file, encodings, @first_cut else 0)
  chunk.is_in(source.text)
    and @has_cuts_in(file, encodings)
    and if @first_cut is none {
      chunk.offset < @start or starts_line(source.text, chunk.offset)
    } else {
      is_numbered(chunk, @line_count, source, at) and @ledgers.are_right(source, chunk.offset + at)
    }
}

// The ASCII lines that a chunk begins with change nothing.
proof fn enters_chunk(scan: Scan, file: [u8], encodings: [Encoding], chunk: Chunk, lines: Lines) {
  require lines.text == chunk.bytes, lines.size == chunk.size, scan.last_cut is none
  require chunk.is_in(with_ending(file)), scan.is_right(file, encodings, chunk.offset)
  claim scan.is_inside(file, encodings, chunk, lines.bound(0))

  if scan.first_cut is some(cut) {
    spec source = source_of(file, encodings, cut)
    spec to = chunk.offset + lines.bound(0)
    lines.starts_with_ascii()
    numbers_on(chunk, scan.line_count, source, 0, lines.bound(0))

    scan.ledgers.guessed.skips_ascii(source, chunk.offset, to)
  }
}

proof fn begins_part(found: Tested, i: Int, scan: Scan, file: [u8]) {
  spec source = source_of(file, found.matcher.encodings, found.offset(i))

  require 0 <= i < found.firsts.size,
    found.chunk.is_in(source.text),
    scan.ledgers.are_new(source.encodings.size)
  require found.offset(i) > found.chunk.offset or starts_line(source.text, found.chunk.offset)
  require found.lines_before_chunk == -lines_before(found.chunk.bytes, found.firsts[i])

  claim found.is_in(source, i),
    scan.ledgers.are_right(source, found.offset(i)),
    found.offset(i) < file.size
}

proof fn ends_part(found: Tested, source: Source, i: Int, file: [u8]) {
  require 0 <= i < found.firsts.size, found.is_in(source, i), source.text == with_ending(file)
  claim found.offset(i) < file.size
  claim found.lines_before_chunk + lines_before(found.chunk.bytes, found.firsts[i]) + 1
    == source.line_number(found.offset(i))
}

// Where the last part that isn't empty ends.
spec fn end_of(parts: [Part]) -> Int {
  last = parts.last() else return 0
  if last.start == last.end { end_of(parts[..parts.size - 1]) } else { last.end }
}

spec fn meet(parts: [Part]) -> Bool {
  every i, part in parts { part.start == part.end or part.start == end_of(parts[..i]) }
}

// Whether the layout and the warnings keep the rules for `file[..end]`.
spec fn is_joined(
  file: [u8],
  encodings: [Encoding],
  layout: Layout,
  added: [Warning],
  end: Int,
) -> Bool {
  spec source = source_of(file, encodings, 0)
  spec to = text_offset(file, end)
  layout.line_count == lines_before(source.text, to)
    and source.has_runs(layout.runs, 0, to)
    and source.has_warnings(added, layout.runs, 0, to)
}

spec fn is_renumbered(run: Run, earlier: Int, moved: Run) -> Bool {
  moved.encoding == run.encoding
    and moved.first.start == run.first.start
    and moved.first.number == earlier + run.first.number
}

// `all` is `before`, and then runs that begin where those of `added` do, in the same encodings.
proof fn finds_encoding(before: [Run], added: [Run], all: [Run], earlier: Int, at: Int) {
  require all.size == before.size + added.size, all[..before.size] == before
  require every k, run in added { is_renumbered(run, earlier, all[before.size + k]) }
  decreases added.size
  claim if added.size > 0 and added[0].first.start <= at {
    encoding_at(all, at) == encoding_at(added, at)
  }

  claim if every run in added { at < run.first.start } {
    encoding_at(all, at) == encoding_at(before, at)
  }

  if added.size > 0 {
    finds_encoding(before, added[..added.size - 1], all[..all.size - 1], earlier, at)
  }
}

proof fn joins_runs(own: Source, source: Source, before: [Run], added: [Run], all: [Run], to: Int) {
  require own.text == source.text,
    own.encodings == source.encodings,
    source.start == 0,
    0 <= own.start <= to

  spec earlier = lines_before(own.text, own.start)

  require source.has_runs(before, 0, own.start), own.has_runs(added, own.start, to)
  require all.size == before.size + added.size, all[..before.size] == before
  require every k, run in added { is_renumbered(run, earlier, all[before.size + k]) }

  claim every at in 0..own.start { encoding_at(all, at) == encoding_at(before, at) }
  claim every at in own.start..to {
    if has_non_ascii(own.text, at) { encoding_at(all, at) == encoding_at(added, at) }
  }

  claim source.has_runs(all, 0, to)

  prove every at in 0..own.start { encoding_at(all, at) == encoding_at(before, at) } by {
    finds_encoding(before, added, all, earlier, at)
  }

  prove every at in own.start..to {
    if has_non_ascii(own.text, at) {
      encoding_at(all, at) == encoding_at(added, at) and source.may_give(encoding_at(all, at), at)
    }
  } by {
    finds_encoding(before, added, all, earlier, at)
  }
}

proof fn renumbers_warnings(
  own: Source,
  source: Source,
  added: [Warning],
  runs: [Run],
  all: [Run],
  to: Int,
) {
  require own.text == source.text, own.encodings == source.encodings, source.start == 0
  require own.has_warnings(added, runs, own.start, to)
  require every at in own.start..to {
    if has_non_ascii(own.text, at) { encoding_at(all, at) == encoding_at(runs, at) }
  }

  spec moved = renumbered(added, lines_before(own.text, own.start))
  claim source.has_warnings(moved, all, own.start, to)

  prove every k, warning in moved {
    source.has_warning(warning) and warning.encoding == encoding_at(all, warning.at)
  } by {
    rules.due_is_non_ascii(own, added[k].encoding, added[k].at)
  }
}

proof fn joins_part(
  file: [u8],
  encodings: [Encoding],
  before: Layout,
  warned: [Warning],
  part: Part,
  after: Layout,
) {
  require part.start != part.end,
    part.is_right(file, encodings),
    is_joined(file, encodings, before, warned, part.start)
  require after.line_count == before.line_count + part.line_count
  require after.runs.size == before.runs.size + part.reading.runs.size,
    after.runs[..before.runs.size] == before.runs
  require every k, run in part.reading.runs {
    is_renumbered(run, before.line_count, after.runs[before.runs.size + k])
  }

  spec moved = renumbered(part.reading.warnings.added, before.line_count)
  claim is_joined(file, encodings, after, warned + moved, part.end)

  spec own = source_of(file, encodings, part.start)
  spec source = source_of(file, encodings, 0)
  spec to = text_offset(file, part.end)
  joins_runs(own, source, before.runs, part.reading.runs, after.runs, to)
  renumbers_warnings(own, source, part.reading.warnings.added, part.reading.runs, after.runs, to)
  rules.joins_warnings(source, warned, before.runs, moved, after.runs, 0, part.start, to)
}

proof fn divides_right(
  file: [u8],
  encodings: [Encoding],
  layout: Layout,
  added: [Warning],
  found: [Stretch],
) {
  require is_joined(file, encodings, layout, added, file.size), found.is_empty() == (file.size == 0)
  require stretches.are_end_to_end(found)
  require if found.last() is some(last) {
    last.end == file.size and last.last_line == layout.line_count
  }

  require every stretch in found {
    stretch.follows(layout.runs) and (stretch.label is :ascii) == layout.runs.is_empty()
  }

  require every s in 1..found.size {
    found[s].label != found[s - 1].label
      and any run in layout.runs { stretches.begins_at(found[s], run.first) }
  }

  require if found.size > 1 {
    layout.runs.size > 0 and layout.runs[0].first.start < found[0].end
  }

  spec source = source_of(file, encodings, 0)
  claim source.has_survey(file.size, found, added)

  spec text = source.text
  prove layout.runs.is_empty() == is_ascii(text, 0, text.size)

  prove every warning in added { has_non_ascii(text, warning.at) and warning.at < file.size } by {
    rules.due_is_non_ascii(source, warning.encoding, warning.at)
  }
}
