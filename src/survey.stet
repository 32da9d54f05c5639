// Surveys one file: which stretches are in which encoding, and what to warn about.
//
// A large file can be surveyed in parts, which need nothing from each other. They're cut just
// before a *sure* line, which is valid in one encoding only. No choice on one side of it affects
// the other.
import masks
import system
import ./backslashes { FalseBackslash }
import ./buffer { Buffer, Chunk }
import ./encoding { Cost }
import ./ledger { Ledger }
import ./lines { Lines, bits_below }
import ./matcher { Batch, Matcher, batch_size, first_lines }
import ./model { is_first, line_end, line_start }
import ./rules
import ./shape { is_set, take_first }
import ./stretches { Layout, Place, Run, Stretch }
import ./warnings { Backslash, Problem, Warnings }

// The survey of the bytes in `start..end`. Its lines are numbered from 1.
pub data Part { start: Size, end: Size, line_count: Size, runs: List<Run>, warnings: Warnings }

// Whether the parts cover the file exactly once. They may not if it changed as they were read.
pub fn cover(parts: [Part], size: Size) -> Bool {
  var at = 0
  for part in parts {
    if part.start == part.end { continue }
    if part.start != at { return false }
    at = part.end
  }

  at == size
}

// Everything is in the order of the file. Each part's warnings come with the lines before that
// part.
pub type Survey { pub readonly stretches: List<Stretch>, warnings: List<(Size, Warnings)> }

pub fn Survey.join(size: Size, take parts: List<Part>) -> Survey {
  require cover(parts, size)

  var layout = Layout { size, line_count: 0, runs: [] }, all_warnings = List<(Size, Warnings)>()
  for part in take parts {
    for run in part.runs {
      first = Place { ..run.first, number: layout.line_count + run.first.number }
      layout.runs.push(Run { ..run, first })
    }

    if part.warnings.byte_count() > 0 { all_warnings.push((layout.line_count, take part.warnings)) }
    layout.line_count += part.line_count
  }

  Survey { stretches: stretches.divide(layout), warnings: all_warnings }
}

// Visits each warning's line number and problem.
pub fn Survey.each_warning<E>(self, visit: fn(Size, Problem) fails E) {
  for (lines_before, of_part) in @warnings {
    of_part.each((number, problem) => visit(lines_before + number, problem))
  }
}

pub fn Survey.size(self) -> Size { @stretches.last()?.end else 0 }

pub fn Survey.has_warnings(self) -> Bool { not @warnings.is_empty() }

// About how much memory it takes.
pub fn Survey.byte_count(self) -> Size {
  64 * @stretches.size + @warnings.sum(((_, of_part)) => of_part.byte_count())
}

pub fn Part.byte_count(self) -> Size { 48 * @runs.size + @warnings.byte_count() }

// Has the memory that one survey after another works in.
pub type Surveyor { buffer: Buffer, lines: Lines = Lines(), batch: Batch, scratch: Scratch }

// What's being gathered for the ledger's next entry.
data Scratch {
  costs: List<Cost?>,
  warnings: Warnings = Warnings(),
  backslashes: List<FalseBackslash> = [],
}

pub fn Surveyor.new(matcher: Matcher, chunk_size: Size = 64 * 1024) -> Surveyor {
  scratch = Scratch { costs: List.filled(matcher.encodings.size, none) }
  Surveyor { buffer: Buffer(chunk_size), batch: Batch(matcher), scratch }
}

// `read` puts the file's next bytes in its argument and returns their number, or 0 at the end.
pub fn Surveyor.survey<E>(
  edit self,
  matcher: Matcher,
  read: fn(edit [u8]) -> Size fails E,
) -> Survey {
  whole = @scan(matcher, 0, system.no_limit, read)
  size = whole.end
  Survey.join(size, [whole])
}

// A sure line is usually near, so this much is read past a part's end at first.
const look_ahead = 2048

// Surveys from the first sure line that starts at `start` or later, up to the first that starts at
// `end` or later. The file's start and end count as such lines. `read` is given an offset too.
pub fn Surveyor.survey_part<E>(
  edit self,
  matcher: Matcher,
  start: Size,
  end: Size,
  read: fn(Size, edit [u8]) -> Size fails E,
) -> Part {
  require start < end

  var at = read_from(start)
  @scan(matcher, start, end, (edit into) => {
    wanted = min(into.size, max(end + look_ahead - at, at - end))
    count = read(at, edit into[..wanted])
    at += count
    count
  })
}

// The byte before a part says whether a line starts with it.
fn read_from(start: Size) -> Size { max(start - 1, 0) }

fn Surveyor.scan<E>(
  edit self,
  matcher: Matcher,
  start: Size,
  end: Size,
  read: fn(edit [u8]) -> Size fails E,
) -> Part {
  var ledger = Ledger(matcher.encodings.size), next: Size? = none
  var first_cut: Size? = if start == 0 { 0 } else { none }, last_cut: Size? = none

  // The part's lines before the chunk. It's negative if the part begins inside the chunk.
  var line_count = 0
  @buffer.restart(read_from(start))

  // A part that's all inside one line is empty, however long that line is.
  var limit = if start == 0 { system.no_limit } else { end }
  while last_cut is none and not @buffer.is_done() {
    @buffer.advance(limit, read)
    limit = system.no_limit
    chunk = @buffer.chunk()
    if chunk.size == 0 { break }

    @lines.find(chunk)
    for from in 0..@lines.firsts().size by batch_size {
      firsts = @lines.firsts()[from..].first_items(batch_size)
      @batch.test(matcher, chunk, @lines, firsts)
      var found = Tested {
        matcher,
        chunk,
        lines: @lines,
        lines_before: line_count,
        batch: @batch,
        firsts,
      }

      var begin: Size = 0
      if first_cut is none {
        i = found.first_sure_from(start) else continue
        line_count = -@lines.count_before(firsts[i])
        found.lines_before = line_count
        begin = i
        first_cut = found.start_of(i)
      }

      if found.first_sure_from(end) is some(i) {
        found.add_to(edit ledger, begin, max(begin, i), edit @scratch)
        line_count += @lines.count_before(firsts[i])
        last_cut = found.start_of(i)
        next = @batch.first_valid(i)
        break
      }

      found.add_to(edit ledger, begin, firsts.size, edit @scratch)
    }

    if first_cut is none {
      if chunk.offset + chunk.size >= end { break }
    } else if last_cut is none {
      line_count += @lines.count_before(chunk.size)
    }
  }

  (runs, found_warnings) = ledger.finish(next, rules.any_source(), proof_only(0))
  part_end = last_cut else @buffer.reached()
  Part { start: first_cut else part_end, end: part_end, line_count, runs, warnings: found_warnings }
}

// A batch of lines that have been tested, and where they're from.
type Tested {
  matcher: read Matcher,
  chunk: Chunk,
  lines: read Lines,
  lines_before: Int,
  batch: read Batch,
  firsts: [Size],
}
  claim @lines.text == @chunk.bytes, @lines.size == @chunk.size, @firsts.size <= batch_size
  claim every first in @firsts { is_first(@chunk.bytes, first) }
  claim @batch.is_right(@matcher.encodings, @chunk.bytes, @firsts)

// The first sure line that starts at this offset in the file, or later.
inline fn Tested.first_sure_from(self, offset: Size) -> masks.Lane64? {
  if @chunk.offset + @firsts[@firsts.size - 1] < offset { return none }
  var sure = @batch.known & ~@batch.doubtful
  while sure != 0 {
    i = masks.first_set_bit(sure)
    if @start_of(i) >= offset { return i }
    sure = masks.clear_first_set_bit(sure)
  }

  none
}

// Adds the lines in `from..to`. Those that are settled in the same encoding go in together.
simd fn Tested.add_to(self, edit ledger: Ledger, from: Size, to: Size, edit scratch: Scratch) {
  require to <= @firsts.size

  var i = from
  while i < to {
    likely = if is_set(@batch.doubtful, i) { ledger.favorite() } else { @batch.first_valid(i) }
    cheapest = likely.map(encoding => @batch.cheapest_in(encoding)) else 0
    next = min(masks.first_set_bit(~cheapest & ~bits_below(i)), to)
    if likely is some(encoding) and next > i {
      prove every k in i..next { has_bit(cheapest, k) } by { prove has_bit(~bits_below(i), k) }
      run = Run {
        encoding,
        first: @place(i),
        non_ascii_count: next - i,
        doubtful_count: (bits_between(i, next) & @batch.doubtful).count_ones(),
      }

      @warn(i, next, encoding, edit scratch)
      ledger.add_settled(run, edit scratch.warnings, rules.any_source(), proof_only(0))
      i = next
    } else {
      line = @place(i)
      @batch.costs(i, edit scratch.costs)
      for encoding in 0..scratch.costs.size {
        if scratch.costs[encoding] is not none { @warn(i, i + 1, encoding, edit scratch) }
      }

      if scratch.costs.all(cost => cost is none) { scratch.warnings.add(line.number, :no_encoding) }
      ledger.add(line, scratch.costs, edit scratch.warnings, rules.any_source(), proof_only(0))
      i += 1
    }
  }
}

inline fn bits_between(from: Size, to: Size) -> u64 {
  require from < to <= batch_size
  claim every k in 0..64 { has_bit(result, k) == (from <= k < to) } by bits

  first_lines(to) & ~bits_below(from)
}

// The offset in the file at which line i starts.
inline fn Tested.start_of(self, i: masks.Lane64) -> Size {
  @chunk.offset + @lines.start_of(@firsts[i])
}

inline fn Tested.place(self, i: masks.Lane64) -> Place {
  Place { number: @lines_before + @lines.count_before(@firsts[i]) + 1, start: @start_of(i) }
}

// Adds the warnings that the lines in `from..to` get in an encoding that they're all valid in.
simd fn Tested.warn(self, from: Size, to: Size, encoding: Size, edit scratch: Scratch) {
  proved require from < to <= @firsts.size, every i in from..to { @batch.accepts(i, encoding) }

  text = @chunk.bytes
  var rest = bits_between(from, to) & @batch.may_warn(encoding)
  while rest != 0 {
    invariant every i in 0..64 {
      if has_bit(rest, i) { from <= i < to }
    }

    i = take_first(edit rest)
    line = @place(i)
    end = @lines.end_of(@firsts[i])
    var at = @firsts[i]
    proof model.skips_ascii(@matcher.encodings[encoding].ranges, text, at)
    while at < end {
      invariant at == end
        or shape.is_rest_of_line(@matcher.encodings[encoding].ranges, text, at, end)

      at = @matcher.find_false_backslashes(encoding, text, at, end, edit scratch.backslashes)
      for found in scratch.backslashes {
        scratch.warnings.add(line.number, :false_backslash(Backslash {
          encoding,
          column: @chunk.offset + found.at - line.start + 1,
          character: text[found.char_start..found.char_end],
          is_last: text[found.at + 1..end].all(byte => byte.is_space()),
        }))
      }
    }
  }
}
