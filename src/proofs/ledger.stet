// What the ledger knows of the lines that are waiting, and why recording them keeps the rules.
part of ledger

// Where waiting line i starts, or `to` if it's past the last.
spec fn start_of(waiting: [Place], i: Int, to: Int) -> Int {
  if 0 <= i < waiting.size { waiting[i].start } else { to }
}

// Whether they're all the non-ASCII lines up to `to`, and the settler knows where each is valid.
spec fn are_waiting(waiting: [Place], settler: Settler, source: Source, to: Int) -> Bool {
  (waiting.is_empty() or settler.line_count() == waiting.size)
    and (every j in 0..waiting.size {
      waiting[j].start < to and every i in 0..j { waiting[i].start < waiting[j].start }
    })
    and every i, line in waiting {
      source.has_only(line, start_of(waiting, i + 1, to))
        and every index in 0..source.encodings.size {
          settler.is_valid(i, index) == source.is_valid_in(index, line.start)
        }
    }
}

// Whether each waiting line that has an assumed encoding is valid in it.
spec fn are_valid(assumed: [Size?], waiting: [Place], source: Source) -> Bool {
  assumed.size <= waiting.size and every i, encoding in assumed {
    if encoding is some(index) { source.is_valid_in(index, waiting[i].start) }
  }
}

// Whether the run was added, or else joined to the last one, which has its encoding.
spec fn is_recorded(before: [Run], run: Run, after: [Run]) -> Bool {
  if before.last() is some(last) and last.encoding == run.encoding {
    after.size == before.size
      and after[..after.size - 1] == before[..before.size - 1]
      and after[after.size - 1].encoding == last.encoding
      and after[after.size - 1].first == last.first
  } else {
    after == before + [run]
  }
}

proof fn records_run(source: Source, before: [Run], run: Run, after: [Run], to: Int) {
  spec from = run.first.start

  require source.start <= from,
    source.has_runs(before, source.start, from),
    source.has_run(run, to),
    is_recorded(before, run, after)

  claim every at in source.start..to {
    encoding_at(after, at) == if at < from { encoding_at(before, at) } else { run.encoding }
  }

  claim source.has_runs(after, source.start, to)
}

// A verdict that's sound for the settler is sound for the whole of its line.
proof fn settles_line(
  source: Source,
  waiting: [Place],
  settler: Settler,
  i: Int,
  run: Run,
  to: Int,
) {
  require are_waiting(waiting, settler, source, to), 0 <= i < waiting.size, run.first == waiting[i]
  require match run.encoding {
    some(index) => index < source.encodings.size and settler.is_valid(i, index)
    none => every index in 0..source.encodings.size { not settler.is_valid(i, index) }
  }

  claim source.has_run(run, start_of(waiting, i + 1, to))
}

// Whether the runs give the first `count` waiting lines their verdicts.
spec fn have_verdicts(
  runs: [Run],
  waiting: [Place],
  verdicts: [Verdict],
  count: Int,
  to: Int,
) -> Bool {
  count <= waiting.size and count <= verdicts.size and every i in 0..count {
    every at in waiting[i].start..start_of(waiting, i + 1, to) {
      encoding_at(runs, at) == verdicts[i].encoding
    }
  }
}

// Whether going by the warnings' line numbers finds the encodings that the runs give them.
spec fn are_numbered(
  warnings: [Warning],
  lines: [Place],
  verdicts: [Verdict],
  runs: [Run],
) -> Bool {
  verdicts.size == lines.size
    and (every j in 0..lines.size {
      every i in 0..j { lines[i].number < lines[j].number }
    })
    and (every j in 0..warnings.size {
      every i in 0..j { warnings[i].line_number <= warnings[j].line_number }
    })
    and every warning in warnings {
      any i in 0..lines.size {
        lines[i].number == warning.line_number
          and verdicts[i].encoding == encoding_at(runs, warning.at)
      }
    }
}

// The last waiting line that starts at this offset or before it.
spec fn line_at(waiting: [Place], at: Int) -> Int {
  require waiting.size > 0, waiting[0].start <= at
  claim 0 <= result < waiting.size, waiting[result].start <= at
  claim result + 1 == waiting.size or at < waiting[result + 1].start

  last = waiting.size - 1
  if waiting[last].start <= at { last } else { line_at(waiting[..last], at) }
}

proof fn numbers_lines(
  source: Source,
  waiting: [Place],
  settler: Settler,
  verdicts: [Verdict],
  runs: [Run],
  possible: [Warning],
  to: Int,
) {
  require are_waiting(waiting, settler, source, to),
    source.has_all(possible, start_of(waiting, 0, to), to)
  require verdicts.size == waiting.size, have_verdicts(runs, waiting, verdicts, waiting.size, to)
  claim are_numbered(possible, waiting, verdicts, runs)

  prove every j in 0..waiting.size {
    every i in 0..j { waiting[i].number < waiting[j].number }
  } by {
    model.lines_grow(source.text, waiting[i].start, waiting[j].start)
  }

  prove every warning in possible {
    any i in 0..waiting.size {
      waiting[i].number == warning.line_number
        and verdicts[i].encoding == encoding_at(runs, warning.at)
    }
  } by {
    spec line = line_at(waiting, warning.at)
    rules.due_is_non_ascii(source, warning.encoding, warning.at)
    rules.gives_whole_line(source, warning.encoding, warning.at)
    prove source.has_only(waiting[line], start_of(waiting, line + 1, to))
    prove waiting[line].number == warning.line_number
      and verdicts[line].encoding == encoding_at(runs, warning.at)
  }
}

spec fn kept(possible: [Warning], runs: [Run]) -> [Warning] {
  possible.filter(warning => warning.encoding == encoding_at(runs, warning.at))
}

proof fn keeps_due(source: Source, possible: [Warning], runs: [Run], from: Int, to: Int) {
  require source.has_possible(possible, from, to)
  claim source.has_warnings(kept(possible, runs), runs, from, to)
}

// The ledger needn't be told of plain ASCII lines.
pub proof fn Ledger.skips_ascii(self, source: Source, from: Int, to: Int) {
  require @is_right(source, from),
    from <= to,
    every at in from..to { not has_non_ascii(source.text, at) }
  claim @is_right(source, to)

  prove every at in from..to {
    every encoding: Size? { not source.is_due(encoding, at) }
  } by {
    rules.due_is_non_ascii(source, encoding, at)
  }
}
