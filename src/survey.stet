// Surveys one file: which stretches are in which encoding, and what to warn about.
//
// A large file can be surveyed in parts, which need nothing from each other. They're cut just
// before a *sure* line, which is valid in one encoding only. No choice on one side of it affects
// the other.
part tested, proofs/tested

import masks
import system
import ./backslashes { FalseBackslash }
import ./buffer { Buffer, Chunk }
import ./encoding { Cost }
import ./ledger { Ledger }
import ./lines { Lines, bits_below }
import ./matcher { Batch, Matcher, batch_size, first_lines }
import ./model { has_non_ascii, is_ascii, is_false_backslash, is_first, line_end, line_start }
import ./model { lines_before, starts_line }
import ./rules { Source, warns_of }
import ./shape { is_set, take_first }
import ./stretches { Layout, Place, Run, Stretch }
import ./warnings { Backslash, Problem, Warning, Warnings }

// The survey of the bytes in `start..end`. Its lines are numbered from 1.
pub data Part { start: Size, end: Size, line_count: Size, runs: List<Run>, warnings: Warnings }

// Whether the parts cover the file exactly once. They may not if it changed as they were read.
pub fn cover(parts: [Part], size: Size) -> Bool {
  var at = 0
  for part in parts {
    if part.start == part.end { continue }
    if part.start != at { return false }
    at = part.end
  }

  at == size
}

// Everything is in the order of the file. Each part's warnings come with the lines before that
// part.
pub type Survey { pub readonly stretches: List<Stretch>, warnings: List<(Size, Warnings)> }

pub fn Survey.join(size: Size, take parts: List<Part>) -> Survey {
  require cover(parts, size)

  var layout = Layout { size, line_count: 0, runs: [] }, all_warnings = List<(Size, Warnings)>()
  for part in take parts {
    for run in part.runs {
      first = Place { ..run.first, number: layout.line_count + run.first.number }
      layout.runs.push(Run { ..run, first })
    }

    if part.warnings.byte_count() > 0 { all_warnings.push((layout.line_count, take part.warnings)) }
    layout.line_count += part.line_count
  }

  Survey { stretches: stretches.divide(layout), warnings: all_warnings }
}

// Visits each warning's line number and problem.
pub fn Survey.each_warning<E>(self, visit: fn(Size, Problem) fails E) {
  for (earlier, of_part) in @warnings {
    of_part.each((number, problem) => visit(earlier + number, problem))
  }
}

pub fn Survey.size(self) -> Size { @stretches.last()?.end else 0 }

pub fn Survey.has_warnings(self) -> Bool { not @warnings.is_empty() }

// About how much memory it takes.
pub fn Survey.byte_count(self) -> Size {
  64 * @stretches.size + @warnings.sum(((_, of_part)) => of_part.byte_count())
}

pub fn Part.byte_count(self) -> Size { 48 * @runs.size + @warnings.byte_count() }

// Has the memory that one survey after another works in.
pub type Surveyor { buffer: Buffer, lines: Lines = Lines(), batch: Batch, scratch: Scratch }

pub fn Surveyor.new(matcher: Matcher, chunk_size: Size = 64 * 1024) -> Surveyor {
  scratch = Scratch { costs: List.filled(matcher.encodings.size, none) }
  Surveyor { buffer: Buffer(chunk_size), batch: Batch(matcher), scratch }
}

// `read` puts the file's next bytes in its argument and returns their number, or 0 at the end.
pub fn Surveyor.survey<E>(
  edit self,
  matcher: Matcher,
  read: fn(edit [u8]) -> Size fails E,
) -> Survey {
  whole = @scan(matcher, 0, system.no_limit, read)
  size = whole.end
  Survey.join(size, [whole])
}

// A sure line is usually near, so this much is read past a part's end at first.
const look_ahead = 2048

// Surveys from the first sure line that starts at `start` or later, up to the first that starts at
// `end` or later. The file's start and end count as such lines. `read` is given an offset too.
pub fn Surveyor.survey_part<E>(
  edit self,
  matcher: Matcher,
  start: Size,
  end: Size,
  read: fn(Size, edit [u8]) -> Size fails E,
) -> Part {
  require start < end

  var at = read_from(start)
  @scan(matcher, start, end, (edit into) => {
    wanted = min(into.size, max(end + look_ahead - at, at - end))
    count = read(at, edit into[..wanted])
    at += count
    count
  })
}

// The byte before a part says whether a line starts with it.
fn read_from(start: Size) -> Size { max(start - 1, 0) }

fn Surveyor.scan<E>(
  edit self,
  matcher: Matcher,
  start: Size,
  end: Size,
  read: fn(edit [u8]) -> Size fails E,
) -> Part {
  var ledger = Ledger(matcher.encodings.size), next: Size? = none
  var first_cut: Size? = if start == 0 { 0 } else { none }, last_cut: Size? = none

  // The part's lines before the chunk. It's negative if the part begins inside the chunk.
  var line_count = 0
  @buffer.restart(read_from(start))

  // A part that's all inside one line is empty, however long that line is.
  var limit = if start == 0 { system.no_limit } else { end }
  while last_cut is none and not @buffer.is_done() {
    @buffer.advance(limit, read)
    limit = system.no_limit
    chunk = @buffer.chunk()
    if chunk.size == 0 { break }

    @lines.find(chunk)
    for from in 0..@lines.firsts().size by batch_size {
      firsts = @lines.firsts()[from..].first_items(batch_size)
      @batch.test(matcher, chunk, @lines, firsts)
      var found = Tested {
        matcher,
        chunk,
        lines: @lines,
        lines_before_chunk: line_count,
        batch: @batch,
        from,
        firsts,
      }

      var begin: Size = 0
      if first_cut is none {
        i = found.first_sure_from(0, start) else continue
        line_count = -@lines.count_before(firsts[i])
        found.lines_before_chunk = line_count
        begin = i
        first_cut = found.start_of(i)
      }

      if found.first_sure_from(begin, end) is some(i) {
        found.add_to(edit ledger, begin, i, edit @scratch, rules.any_source())
        line_count += @lines.count_before(firsts[i])
        last_cut = found.start_of(i)
        next = @batch.first_valid(i)
        break
      }

      found.add_to(edit ledger, begin, firsts.size, edit @scratch, rules.any_source())
    }

    if first_cut is none {
      if chunk.offset + chunk.size >= end { break }
    } else if last_cut is none {
      line_count += @lines.count_before(chunk.size)
    }
  }

  (runs, found_warnings) = ledger.finish(next, rules.any_source(), proof_only(0))
  part_end = last_cut else @buffer.reached()
  Part { start: first_cut else part_end, end: part_end, line_count, runs, warnings: found_warnings }
}
