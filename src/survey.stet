// Surveys one file: which stretches are in which encoding, and what to warn about.
//
// A large file can be surveyed in parts, which need nothing from each other. They're cut just
// before a *sure* line, which is valid in one encoding only. No choice on one side of it affects
// the other.
part ledgers, tested, proofs/tested, proofs/survey

import masks
import system
import ./assumptions { Assumptions, Unmet }
import ./backslashes { FalseBackslash }
import ./buffer { Buffer, Chunk, Input }
import ./encoding { Cost, Encoding, find_utf8 }
import ./ledger { Ledger, Reading }
import ./lines { Lines, bits_below }
import ./matcher { Batch, Matcher, batch_size, first_lines }
import ./model {
  File, has_non_ascii, is_ascii, is_false_backslash, is_first, line_end, line_start, lines_before,
  starts_line, with_ending,
}
import ./rules { Source, warns_of }
import ./shape { is_set, take_first }
import ./stretches { Layout, Place, Run, Stretch, encoding_at }
import ./warnings { Backslash, Problem, Warning, Warnings }

// The survey of the bytes in `start..end`. Its lines are numbered from 1.
pub data Part {
  start: Size,
  end: Size,
  line_count: Size,
  reading: Reading,
  unmet: List<Unmet> = [],

  // What replaces the reading if the whole file is valid UTF-8. It's none if this part isn't.
  as_utf8: Reading? = none,
}

// Whether it keeps the rules for its share of the file, which is whole lines.
pub spec fn Part.is_right(self, file: [u8], encodings: [Encoding]) -> Bool {
  spec source = source_of(file, encodings, @start)
  spec to = text_offset(file, @end)
  @start == @end
    or (@start < @end <= file.size
      and starts_line(source.text, @start)
      and starts_line(source.text, to)
      and @line_count + 1 == source.line_number(to)
      and @reading.is_right(source, to)
      and if @as_utf8 is some(other) { other.is_right(source, to) })
}

// The part as it is in a file that's all valid UTF-8.
fn Part.into_utf8(take self, file: File, encodings: ProofOnly<List<Encoding>>) -> Part {
  claim result.start == @start, result.end == @end
  claim if @is_right(file, encodings) { result.is_right(file, encodings) }

  reading = take @as_utf8.take() else return self
  Part { ..self, reading }
}

spec fn source_of(file: [u8], encodings: [Encoding], start: Int) -> Source {
  Source { text: with_ending(file), encodings, start }
}

// The end of a file stands for the end of its text, which may have an ending that the file lacks.
spec fn text_offset(file: [u8], at: Int) -> Int {
  if at == file.size { with_ending(file).size } else { at }
}

// Whether the parts cover the file exactly once. They may not if it changed as they were read.
pub fn cover(parts: [Part], size: Size) -> Bool {
  claim if result { meet(parts) and end_of(parts) == size }

  var at = 0
  for i, part in parts {
    invariant meet(parts[..i]) and at == end_of(parts[..i])

    if part.start == part.end { continue }
    if part.start != at { return false }
    at = part.end
  }

  at == size
}

// Everything is in the order of the file. Each part's warnings come with the lines before that
// part.
pub type Survey {
  pub readonly stretches: List<Stretch>,
  warnings: List<(Size, Warnings)>,
  pub readonly unmet: List<Unmet>,
  pub readonly is_all_utf8: Bool,
}
  claim every (_, of_part) in @warnings { not of_part.added.is_empty() }

// Whether it keeps every rule for this file.
pub spec fn Survey.is_right(self, file: [u8], encodings: [Encoding]) -> Bool {
  source_of(file, encodings, 0).has_survey(file.size, @stretches, in_file(@warnings))
}

// The warnings of all the parts, with their lines numbered as in the file.
spec fn in_file(parts: [(Size, Warnings)]) -> [Warning] {
  (earlier, of_part) = parts.last() else return []
  in_file(parts[..parts.size - 1]) + renumbered(of_part.added, earlier)
}

spec fn renumbered(added: [Warning], earlier: Int) -> [Warning] {
  added.map(warning => Warning { ..warning, line_number: earlier + warning.line_number })
}

// If each part is right for a file, so is the whole. The last two parameters are only for that
// claim.
pub fn Survey.join(
  size: Size,
  take parts: List<Part>,
  file: File = model.any_file(),
  encodings: ProofOnly<List<Encoding>> = any_encodings(),
) -> Survey {
  require cover(parts, size)
  spec are_right = size == file.size and every part in old parts { part.is_right(file, encodings) }
  claim if are_right { result.is_right(file, encodings) }

  spec all = parts
  var layout = Layout { size, line_count: 0, runs: [] }, all_warnings = List<(Size, Warnings)>()
  var unmet = List<Unmet>()
  is_all_utf8 = parts.all(part => part.start == part.end or part.as_utf8 is not none)
  for i, guessed in take parts {
    invariant if are_right {
      is_joined(file, encodings, layout, in_file(all_warnings), end_of(all[..i]))
    }

    if guessed.start == guessed.end { continue }
    part = if is_all_utf8 { guessed.into_utf8(file, encodings) } else { guessed }
    spec before = layout
    spec warned = in_file(all_warnings)
    spec whole = part
    for n, run in part.reading.runs {
      invariant layout.runs.size == before.runs.size + n
        and layout.runs[..before.runs.size] == before.runs

      first = Place { ..run.first, number: layout.line_count + run.first.number }
      layout.runs.push(Run { ..run, first })
    }

    for line in part.unmet {
      unmet.push(Unmet { ..line, line_number: layout.line_count + line.line_number })
    }

    if not part.reading.warnings.is_empty() {
      all_warnings.push((layout.line_count, take part.reading.warnings))
    }

    layout.line_count += part.line_count
    proof if are_right { joins_part(file, encodings, before, warned, whole, layout) }
  }

  found = stretches.divide(layout)
  proof if are_right {
    divides_right(file, encodings, layout, in_file(all_warnings), found)
  }

  Survey { stretches: found, warnings: all_warnings, unmet, is_all_utf8 }
}

fn any_encodings() -> ProofOnly<List<Encoding>> { proof_only([]) }

// Visits each warning's line number and problem.
pub fn Survey.each_warning<E>(self, visit: fn(Size, Problem) fails E) {
  for (earlier, of_part) in @warnings {
    of_part.each((number, problem) => visit(earlier + number, problem))
  }
}

pub fn Survey.size(self) -> Size { @stretches.last()?.end else 0 }

pub fn Survey.has_warnings(self) -> Bool {
  claim result == not in_file(@warnings).is_empty()

  not @warnings.is_empty()
}

// About how much memory it takes.
pub fn Survey.byte_count(self) -> Size {
  64 * @stretches.size + @warnings.sum(((_, of_part)) => of_part.byte_count())
}

pub fn Part.byte_count(self) -> Size { @reading.byte_count() + (@as_utf8?.byte_count() else 0) }

// Has the memory that one survey after another works in.
pub type Surveyor { buffer: Buffer, lines: Lines = Lines(), batch: Batch, scratch: Scratch }

pub fn Surveyor.new(matcher: Matcher, chunk_size: Size = 64 * 1024) -> Surveyor {
  scratch = Scratch { costs: List.filled(matcher.encodings.size, none) }
  Surveyor { buffer: Buffer(chunk_size), batch: Batch(matcher), scratch }
}

// What `read` gave in the last survey.
pub spec fn Surveyor.input(self) -> Input { @buffer.input }

// `read` puts the file's next bytes in its argument and returns their number, or 0 at the end.
pub fn Surveyor.survey<E>(
  edit self,
  matcher: Matcher,
  read: fn(edit [u8]) -> Size fails E,
  assumptions: Assumptions = Assumptions(),
  file: File = model.any_file(),
) -> Survey {
  // The survey keeps every rule for the bytes that `read` gave, whatever is assumed.
  claim @input().start == 0
  claim if succeeds and @input().is_from(file) and file.size <= system.no_limit {
    result.is_right(file, matcher.encodings)
  }

  whole = @scan(matcher, assumptions, 0, system.no_limit, file, read)
  size = whole.end
  Survey.join(size, [whole], file, proof_only(matcher.encodings))
}

// A sure line is usually near, so this much is read past a part's end at first.
const look_ahead = 2048

// Surveys from the first sure line that starts at `start` or later, up to the first that starts at
// `end` or later. The file's start and end count as such lines. `read` is given an offset too.
// A part doesn't know its lines' numbers in the file, so nothing can be assumed of them.
pub fn Surveyor.survey_part<E>(
  edit self,
  matcher: Matcher,
  start: Size,
  end: Size,
  read: fn(Size, edit [u8]) -> Size fails E,
  file: File = model.any_file(),
) -> Part {
  require start < end
  claim @input().start == max(start - 1, 0)
  claim if succeeds and start <= file.size and @input().is_from(file) {
    result.is_right(file, matcher.encodings)
  }

  var at = read_from(start)
  @scan(matcher, Assumptions(), start, end, file, (edit into) => {
    wanted = min(into.size, max(end + look_ahead - at, at - end))
    count = read(at, edit into[..wanted])
    at += count
    count
  })
}

// The byte before a part says whether a line starts with it.
fn read_from(start: Size) -> Size { max(start - 1, 0) }

fn Surveyor.scan<E>(
  edit self,
  matcher: Matcher,
  assumptions: Assumptions,
  start: Size,
  end: Size,
  file: File,
  read: fn(edit [u8]) -> Size fails E,
) -> Part {
  claim @input().start == read_from(start)
  claim if succeeds and start <= file.size and @input().is_from(file) {
    result.is_right(file, matcher.encodings)
      and if start == 0 and file.size <= end { result.start == 0 and result.end == file.size }
  }

  var scan = Scan(start, end, matcher.encodings, assumptions)
  @buffer.restart(read_from(start))

  // A part that's all inside one line is empty, however long that line is.
  var limit: Size? = if start == 0 { none } else { end }
  while scan.last_cut is none and not @buffer.is_done() {
    invariant limit is none or scan.first_cut is none
    invariant if start <= file.size and @input().is_from(file) {
      scan.is_right(file, matcher.encodings, @buffer.chunk_end())
        and (not @buffer.is_done() or @buffer.is_at_chunk_of(file))
    }

    @buffer.advance(limit, read, file)
    limit = none
    chunk = @buffer.chunk()
    if chunk.size == 0 { break }

    @lines.find(chunk)
    scan.add_chunk(matcher, chunk, @lines, edit @batch, edit @scratch, file)
    if scan.first_cut is none and chunk.offset + chunk.size >= end { break }
  }

  scan.finish(@buffer.reached(), file, proof_only(matcher.encodings))
}

// A survey that's under way, of the part between two cuts.
data Scan {
  start: Size,
  end: Size,
  first_cut: Size?,
  last_cut: Size? = none,
  ledgers: Ledgers,

  // The part's lines before the chunk. It's negative if the part begins inside the chunk.
  line_count: Int = 0,

  // The encoding of the line at the last cut.
  next: Size? = none,
}

fn Scan.new(start: Size, end: Size, encodings: [Encoding], take assumptions: Assumptions) -> Scan {
  claim result.start == start, result.end == end, result.line_count == 0, result.last_cut is none
  claim result.first_cut == (if start == 0 { some(0) } else { none })
  claim result.ledgers.are_new(encodings.size)

  first_cut: Size? = if start == 0 { 0 } else { none }
  Scan { start, end, first_cut, ledgers: Ledgers(encodings, assumptions) }
}

// Whether it has kept the rules from its first cut up to its last, or else up to `at`.
spec fn Scan.is_right(self, file: [u8], encodings: [Encoding], at: Int) -> Bool {
  spec source = source_of(file, encodings, @first_cut else 0)
  spec to = @last_cut else at
  @has_cuts_in(file, encodings)
    and if @first_cut is none {
      at < @start or starts_line(source.text, at)
    } else {
      starts_line(source.text, to)
        and @line_count + 1 == source.line_number(to)
        and @ledgers.are_right(source, to)
    }
}

spec fn Scan.has_cuts_in(self, file: [u8], encodings: [Encoding]) -> Bool {
  cut = @first_cut else return @start > 0 and @last_cut is none and @ledgers.are_new(encodings.size)
  (if @start == 0 { cut == 0 } else { cut < file.size })
    and starts_line(with_ending(file), cut)
    and if @last_cut is some(last) { @end <= last < file.size }
}

fn Scan.add_chunk(
  edit self,
  matcher: Matcher,
  chunk: Chunk,
  lines: Lines,
  edit batch: Batch,
  edit scratch: Scratch,
  file: File,
) {
  proved require lines.text == chunk.bytes, lines.size == chunk.size, @last_cut is none
  spec was_right =
    chunk.is_in(with_ending(file)) and (old self).is_right(file, matcher.encodings, chunk.offset)
  claim @start == old @start, @end == old @end
  claim if was_right {
    @is_right(file, matcher.encodings, chunk.offset + chunk.size)
  }

  proof if was_right { enters_chunk(self, file, matcher.encodings, chunk, lines) }
  var from: Size = 0
  while from < lines.firsts().size {
    invariant if was_right {
      @is_inside(file, matcher.encodings, chunk, lines.bound(from))
    }

    firsts = lines.firsts()[from..min(from + batch_size, lines.firsts().size)]
    batch.test(matcher, chunk, lines, firsts)
    @add_batch(
      Tested { matcher, chunk, lines, lines_before_chunk: @line_count, batch, from, firsts },
      edit scratch,
      file,
    )
    if @last_cut is not none { return }
    from += firsts.size
  }

  if @first_cut is not none { @line_count += lines.count_before(chunk.size) }
}

inline fn Scan.add_batch(edit self, given: Tested, edit scratch: Scratch, file: File) {
  proved require @last_cut is none, given.lines_before_chunk == @line_count
  spec encodings = given.matcher.encodings
  spec was_right = (old self).is_inside(file, encodings, given.chunk, given.lines.bound(given.from))
  claim @start == old @start, @end == old @end
  claim if was_right and @last_cut is none {
    @is_inside(file, encodings, given.chunk, given.lines.bound(given.from + given.firsts.size))
  }

  claim if was_right and @last_cut is not none {
    @is_right(file, encodings, given.chunk.offset + given.chunk.size)
  }

  var found = copy given, begin: Size = 0
  if @first_cut is none {
    begin = found.first_sure_from(0, @start) else return
    @first_cut = found.start_of(begin)
    @line_count = -found.lines.count_before(found.firsts[begin])
    found.lines_before_chunk = @line_count
    proof if was_right { begins_part(found, begin, self, file) }
  }

  spec source = source_of(file, encodings, @first_cut else 0)
  last = found.first_sure_from(begin, @end)
  to = last else found.firsts.size
  @ledgers.add(found, begin, to, edit scratch, proof_only(source))
  if last is some(i) {
    @line_count += found.lines.count_before(found.firsts[i])
    @last_cut = found.start_of(i)
    @next = found.batch.first_valid(i)
    proof if was_right { ends_part(found, source, i, file) }
  }
}

// `reached` is where the part ends if it has no last cut.
fn Scan.finish(take self, reached: Size, file: File, encodings: ProofOnly<List<Encoding>>) -> Part {
  claim if @first_cut is none
      or ((@last_cut is not none or reached == file.size)
        and @is_right(file, encodings, with_ending(file).size)) {
    result.is_right(file, encodings)
  }

  claim result.end == (@last_cut else reached), result.start == (@first_cut else result.end)

  end = @last_cut else reached
  spec source = source_of(file, encodings, @first_cut else 0)
  spec to = min(@last_cut else source.text.size, 1 << 57)
  Ledgers { guessed, as_utf8: utf8, unmet, .. } = take @ledgers
  reading = guessed.finish(@next, proof_only(source), proof_only(to))
  as_utf8 = (take utf8)?.ledger.finish(none, proof_only(source), proof_only(to))
  Part { start: @first_cut else end, end, line_count: @line_count, reading, unmet, as_utf8 }
}
