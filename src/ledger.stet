// Collects the encodings and the warnings of a file's non-ASCII lines, which it's given in order.
//
// Most lines can't be swayed by what comes after them, and are recorded at once. The others wait
// for the next such line, and are then settled as they would be with the whole file in view.
// An assumption replaces a line's guess after that, so that it can't sway the line's neighbors.
part proofs/ledger

import ./encoding { Cost }
import ./model { has_non_ascii }
import ./rules { Source }
import ./settle { Settler, Verdict }
import ./stretches { Place, Run, encoding_at }
import ./warnings { Cursor, Warning, Warnings }

// One way to read some lines: the encodings that they're given, and their warnings in those.
pub data Reading { runs: List<Run> = [], warnings: Warnings = Warnings.new() }

// Whether it keeps the rules for all the lines from the source's start up to `to`.
pub spec fn Reading.is_right(self, source: Source, to: Int) -> Bool {
  source.has_runs(@runs, source.start, to)
    and source.has_warnings(@warnings.added, @runs, source.start, to)
}

// About how much memory it takes.
pub fn Reading.byte_count(self) -> Size { 48 * @runs.size + @warnings.byte_count() }

pub type Ledger {
  recorded: Reading = Reading {},

  // The encoding of the last line that was guessed to be in one.
  last_encoding: Size? = none,

  // The lines that the settler has, and the warnings that each would get in each encoding.
  settler: Settler,
  waiting: List<Place> = [],
  possible_warnings: Warnings = Warnings.new(),

  // The encodings that those lines take in place of their guesses. It stops at the last that has
  // one, so that it costs nothing without `--assume`.
  assumed: List<Size?> = [],
}

// Whether it has kept the rules for all the lines from the source's start up to `to`.
pub spec fn Ledger.is_right(self, source: Source, to: Int) -> Bool {
  spec settled = start_of(@waiting, 0, to)
  source.start <= settled <= to
    and @settler.encoding_count == source.encodings.size
    and @recorded.is_right(source, settled)
    and are_waiting(@waiting, @settler, source, to)
    and are_valid(@assumed, @waiting, source)
    and source.has_possible(@possible_warnings.added, settled, to)
}

pub spec fn Ledger.is_new(self, encoding_count: Int) -> Bool {
  @settler.encoding_count == encoding_count
    and @recorded.runs.is_empty()
    and @waiting.is_empty()
    and @assumed.is_empty()
    and @recorded.warnings.added.is_empty()
    and @possible_warnings.added.is_empty()
}

pub fn Ledger.new(encoding_count: Size) -> Ledger {
  claim result.is_new(encoding_count)

  Ledger { settler: Settler(encoding_count) }
}

// If the next line is cheaper in this encoding than in any other, that settles it.
pub fn Ledger.favorite(self) -> Size? {
  if @waiting.is_empty() { @last_encoding } else { none }
}

// Adds lines that the caller has given an encoding for good. That counts as their guess, so it
// settles the lines that are waiting, and becomes the favorite. The next line will be at `to`.
pub inline fn Ledger.add_settled(
  edit self,
  run: Run,
  edit found: Warnings,
  source: ProofOnly<Source>,
  to: ProofOnly<Int>,
) {
  require run.encoding is not none
  spec from = run.first.start
  spec is_true = (old self).is_right(source, from)
    and source.has_run(run, to)
    and source.has_warnings_in(run.encoding, old found.added, from, to)
  claim if is_true { @is_right(source, to) }

  @settle_waiting(run.encoding, source, proof_only(from))
  @last_encoding = run.encoding
  spec before = @recorded.runs
  record(edit @recorded.runs, run)
  proof if is_true { records_run(source, before, run, @recorded.runs, to) }

  @recorded.warnings.take_all(edit found)
}

// Adds any line, by its cost in each encoding and the warnings that it would get in each. If it has
// an assumed encoding, it has to be valid in that.
pub inline fn Ledger.add(
  edit self,
  line: Place,
  costs: [Cost?],
  assumed: Size?,
  edit possible: Warnings,
  source: ProofOnly<Source>,
  to: ProofOnly<Int>,
) {
  spec is_true = (old self).is_right(source, line.start)
    and source.has_only(line, to)
    and (every index, cost in costs { (cost is not none) == source.is_valid_in(index, line.start) })
    and (if assumed is some(index) { source.is_valid_in(index, line.start) })
    and source.has_possible(old possible.added, line.start, to)
  claim if is_true { @is_right(source, to) }

  if @waiting.is_empty() { @settler.restart(after: @last_encoding) }
  @settler.add(costs)
  proof if is_true {
    rules.joins_possible(
      source,
      @possible_warnings.added,
      possible.added,
      start_of(@waiting, 0, line.start),
      line.start,
      to,
    )
  }

  keep_assumed(edit @assumed, @waiting.size, assumed)
  @waiting.push(line)
  @possible_warnings.take_all(edit possible)

  // An unknown line needs no neighbors, but mustn't overtake lines that do.
  is_unknown = costs.all(cost => cost is none)
  if @settler.has_clear_leader() or (is_unknown and @waiting.size == 1) {
    @settle_waiting(none, source, to)
  }
}

// `next` is the encoding of the line after these, if that's settled.
pub fn Ledger.finish(
  take self,
  next: Size?,
  source: ProofOnly<Source>,
  to: ProofOnly<Int>,
) -> Reading {
  claim if @is_right(source, to) { result.is_right(source, to) }

  @settle_waiting(next, source, to)
  take @recorded
}

inline fn Ledger.settle_waiting(
  edit self,
  next: Size?,
  source: ProofOnly<Source>,
  to: ProofOnly<Int>,
) {
  claim @waiting.is_empty(), if (old self).is_right(source, to) { @is_right(source, to) }

  if not @waiting.is_empty() { @record_waiting(next, source, to) }
}

fn Ledger.record_waiting(edit self, next: Size?, source: ProofOnly<Source>, to: ProofOnly<Int>) {
  spec was_right = (old self).is_right(source, to)
  claim @waiting.is_empty(), if was_right { @is_right(source, to) }

  spec from = start_of(@waiting, 0, to)
  var verdicts = @settler.verdicts(next)
  for guess in verdicts { @last_encoding = guess.encoding else @last_encoding }
  overrule(edit verdicts, @assumed)

  for i, verdict in verdicts {
    invariant if was_right {
      source.has_runs(@recorded.runs, source.start, start_of(@waiting, i, to))
        and (every at in source.start..from {
          encoding_at(@recorded.runs, at) == encoding_at(old @recorded.runs, at)
        })
        and have_verdicts(@recorded.runs, @waiting, verdicts, i, to)
    }

    run = Run {
      encoding: verdict.encoding,
      first: @waiting[i],
      non_ascii_count: 1,
      doubtful_count: Int(verdict.is_doubtful),
    }

    spec before = @recorded.runs
    record(edit @recorded.runs, run)
    proof if was_right {
      settles_line(source, @waiting, @settler, i, run, to)
      records_run(source, before, run, @recorded.runs, start_of(@waiting, i + 1, to))
    }
  }

  proof if was_right {
    numbers_lines(
      source, @waiting, @settler, verdicts, @recorded.runs, @possible_warnings.added, to,
    )
  }

  keep_warnings(
    @possible_warnings,
    @waiting,
    verdicts,
    edit @recorded.warnings,
    proof_only(@recorded.runs),
  )
  proof if was_right {
    keeps_due(source, @possible_warnings.added, @recorded.runs, from, to)
    rules.joins_warnings(
      source,
      old @recorded.warnings.added,
      old @recorded.runs,
      kept(@possible_warnings.added, @recorded.runs),
      @recorded.runs,
      source.start,
      from,
      to,
    )
  }

  @possible_warnings.clear()
  @waiting.clear()
  @assumed.clear()
}

spec fn assumed_at(assumed: [Size?], line: Int) -> Size? {
  if 0 <= line < assumed.size { assumed[line] } else { none }
}

// Keeps the assumed encoding of the next line to wait, if it has one.
inline fn keep_assumed(edit assumed: List<Size?>, line: Size, encoding: Size?) {
  claim if old assumed.size <= line {
    assumed.size <= line + 1 and every i in 0..line + 1 {
      assumed_at(assumed, i) == if i == line { encoding } else { assumed_at(old assumed, i) }
    }
  }

  if encoding is none { return }
  assumed.grow_to(line, none)
  assumed.push(encoding)
}

// Gives each line its assumed encoding, if it has one.
inline fn overrule(edit verdicts: [Verdict], assumed: [Size?]) {
  require assumed.size <= verdicts.size

  // Every other line keeps its guess.
  claim every i, verdict in verdicts {
    if assumed_at(assumed, i) is some(index) {
      verdict.encoding == index and not verdict.is_doubtful
    } else {
      verdict == (old verdicts)[i]
    }
  }

  for i, encoding in assumed {
    if encoding is not none { verdicts[i] = Verdict { encoding, is_doubtful: false } }
  }
}

// Adds the possible warnings that are in the encodings that their lines were given.
fn keep_warnings(
  possible: Warnings,
  lines: [Place],
  verdicts: [Verdict],
  edit out: Warnings,
  runs: ProofOnly<List<Run>>,
) {
  spec is_true = are_numbered(possible.added, lines, verdicts, runs)
  claim if is_true { out.added == old out.added + kept(possible.added, runs) }

  var cursor = Cursor(), i: Size = 0
  while possible.has_next(cursor) {
    invariant if is_true {
      out.added == old out.added + kept(possible.added[..cursor.index], runs)
        and every later in possible.added[cursor.index..] {
          i == 0 or lines[i - 1].number < later.line_number
        }
    }

    spec warning = possible.added[cursor.index]
    (line_number, problem) = possible.next(edit cursor)
    while lines[i].number < line_number {
      invariant i <= lines.size and if is_true { i == 0 or lines[i - 1].number < line_number }

      i += 1
    }

    encoding: Size? = if problem is :false_backslash(found) { found.encoding } else { none }
    if encoding == verdicts[i].encoding { out.add(line_number, problem, proof_only(warning.at)) }
  }
}

inline fn record(edit runs: List<Run>, run: Run) {
  claim is_recorded(old runs, run, runs)

  if edit runs.last() is some(last) and last.encoding == run.encoding {
    last.non_ascii_count += run.non_ascii_count
    last.doubtful_count += run.doubtful_count
  } else {
    runs.push(run)
  }
}
