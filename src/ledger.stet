// Collects the encodings and the warnings of a file's non-ASCII lines, which it's given in order.
//
// Most lines can't be swayed by what comes after them, and are recorded at once. The others wait
// for the next such line, and are then settled as they would be with the whole file in view.
import ./encoding { Cost }
import ./settle { Settler }
import ./stretches { Place, Run }
import ./warnings { Warnings }

pub type Ledger {
  runs: List<Run> = [],
  warnings: Warnings = Warnings.new(),

  // The encoding of the last line that was settled in one.
  last_encoding: Size? = none,

  // The lines that the settler has, and the warnings that each would get in each encoding.
  settler: Settler,
  waiting: List<Place> = [],
  possible_warnings: Warnings = Warnings.new(),
}

pub fn Ledger.new(encoding_count: Size) -> Ledger { Ledger { settler: Settler(encoding_count) } }

// If the next line is cheaper in this encoding than in any other, that settles it.
pub fn Ledger.favorite(self) -> Size? {
  if @waiting.is_empty() { @last_encoding } else { none }
}

// Adds lines that need no waiting: each is valid in the run's encoding alone, or is cheapest in it
// and comes after such a line, or after the ledger's favorite. `warn` adds their warnings.
pub inline fn Ledger.add_settled(edit self, run: Run, warn: fn(edit Warnings)) {
  require run.encoding is not none

  @settle_waiting(run.encoding)
  @last_encoding = run.encoding
  @record(run)
  warn(edit @warnings)
}

// Adds any line, by its cost in each encoding. `warn` adds the warnings that it has in one of them.
pub inline fn Ledger.add(edit self, line: Place, costs: [Cost?], warn: fn(Size, edit Warnings)) {
  if @waiting.is_empty() { @settler.restart(after: @last_encoding) }
  @settler.add(costs)
  @waiting.push(line)
  for encoding, cost in costs {
    if cost is not none { warn(encoding, edit @possible_warnings) }
  }

  is_unknown = costs.all(cost => cost is none)
  if is_unknown { @possible_warnings.add(line.number, :no_encoding) }

  // An unknown line needs no neighbors, but mustn't overtake lines that do.
  if @settler.has_clear_leader() or (is_unknown and @waiting.size == 1) { @settle_waiting(none) }
}

// `next` is the encoding of the line after these, if that's settled.
pub fn Ledger.finish(take self, next: Size?) -> (List<Run>, Warnings) {
  @settle_waiting(next)
  (take @runs, take @warnings)
}

inline fn Ledger.settle_waiting(edit self, next: Size?) {
  if not @waiting.is_empty() { @record_waiting(next) }
}

fn Ledger.record_waiting(edit self, next: Size?) {
  verdicts = @settler.verdicts(next)
  for i, verdict in verdicts {
    @last_encoding = verdict.encoding else @last_encoding
    @record(Run {
      encoding: verdict.encoding,
      first: @waiting[i],
      non_ascii_count: 1,
      doubtful_count: Int(verdict.is_doubtful),
    })
  }

  var i = 0
  @possible_warnings.each((line_number, problem) => {
    while @waiting[i].number < line_number { i += 1 }
    applies = match problem {
      :no_encoding => true
      :false_backslash(found) => verdicts[i].encoding == found.encoding
    }

    if applies { @warnings.add(line_number, problem) }
  })

  @possible_warnings.clear()
  @waiting.clear()
}

inline fn Ledger.record(edit self, run: Run) {
  if edit @runs.last() is some(last) and last.encoding == run.encoding {
    last.non_ascii_count += run.non_ascii_count
    last.doubtful_count += run.doubtful_count
  } else {
    @runs.push(run)
  }
}
