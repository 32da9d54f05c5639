// Hands a batch's lines to the ledger, with their places in the file and their warnings.
part of survey

// A batch of lines that have been tested. Its line 0 is the chunk's non-ASCII line number `from`.
type Tested {
  matcher: read Matcher,
  chunk: Chunk,
  lines: read Lines,
  lines_before_chunk: Int,
  batch: read Batch,
  from: Size,
  firsts: [Size],
}
  claim @lines.text == @chunk.bytes, @lines.size == @chunk.size, @firsts.size <= batch_size
  claim @from + @firsts.size <= @lines.count(),
    every i, first in @firsts { first == @lines.first(@from + i) }
  claim @batch.is_right(@matcher.encodings, @chunk.bytes, @firsts)

// What's being gathered for the ledger's next entry.
data Scratch {
  costs: List<Cost?>,
  backslashes: List<FalseBackslash> = [],
  warnings: Warnings = Warnings(),
  possible: Warnings = Warnings(),
}

// The offset in the file at which line i starts. After the chunk's last line, it's the chunk's end.
spec fn Tested.offset(self, i: Int) -> Int { @chunk.offset + @lines.bound(@from + i) }

// Whether the lines from i on are the source's, and are numbered as it numbers them.
spec fn Tested.is_in(self, source: Source, i: Int) -> Bool {
  source.encodings == @matcher.encodings
    and is_numbered(@chunk, @lines_before_chunk, source, @lines.bound(@from + i))
}

// Whether the chunk is in the source, and they agree that a line starts at `at`, and on its number.
spec fn is_numbered(chunk: Chunk, lines_before_chunk: Int, source: Source, at: Int) -> Bool {
  chunk.is_in(source.text)
    and 0 <= at <= chunk.size
    and starts_line(chunk.bytes, at)
    and starts_line(source.text, chunk.offset + at)
    and lines_before_chunk + lines_before(chunk.bytes, at) + 1
      == source.line_number(chunk.offset + at)
}

// The first sure line, from line `begin` on, that starts at this offset in the file or later.
inline fn Tested.first_sure_from(self, begin: masks.Lane64, offset: Size) -> masks.Lane64? {
  claim if result is some(i) { begin <= i < @firsts.size and @offset(i) >= offset }

  if @chunk.offset + @firsts[@firsts.size - 1] < offset { return none }
  var sure = @batch.known & ~@batch.doubtful & bits_between(begin, batch_size)
  while sure != 0 {
    invariant every k in 0..begin { not has_bit(sure, k) }

    i = take_first(edit sure)
    if @start_of(i) >= offset { return i }
  }

  none
}

// Adds the lines in `from..to` as they're guessed. Those that are settled in the same encoding go
// in together. Assumed lines go one by one, since their guesses still have to sway their neighbors.
simd fn Tested.add_to(
  self,
  edit ledger: Ledger,
  from: Size,
  to: Size,
  assumed: Size?,
  edit scratch: Scratch,
  source: ProofOnly<Source>,
) {
  require from <= to <= @firsts.size
  proved require every i in from..to {
    if assumed is some(index) { @batch.accepts(i, index) }
  }

  spec was_right = @is_in(source, from) and (old ledger).is_right(source, @offset(from))
  claim if was_right { @is_in(source, to) and ledger.is_right(source, @offset(to)) }

  var i = from
  while i < to {
    // The ledger has kept the rules for every line before this one.
    invariant if was_right { @is_in(source, i) and ledger.is_right(source, @offset(i)) }

    likely = if assumed is not none {
      none
    } else if is_set(@batch.doubtful, i) {
      ledger.favorite()
    } else {
      @batch.first_valid(i)
    }

    cheapest = likely.map(encoding => @batch.cheapest_in(encoding)) else 0
    next = min(masks.first_set_bit(~cheapest & bits_between(i, batch_size)), to)
    if likely is some(encoding) and next > i {
      prove every k in i..next { has_bit(cheapest, k) }
      @add_settled(edit ledger, i, next, encoding, @batch.doubtful, edit scratch, source)
      i = next
    } else {
      @add_one(edit ledger, i, assumed, edit scratch, source)
      i += 1
    }
  }
}

// `doubtful` has the batch's lines that count as such.
inline fn Tested.add_settled(
  self,
  edit ledger: Ledger,
  from: Size,
  to: Size,
  encoding: Size,
  doubtful: u64,
  edit scratch: Scratch,
  source: ProofOnly<Source>,
) {
  proved require from < to <= @firsts.size, every i in from..to { @batch.accepts(i, encoding) }
  spec was_right = @is_in(source, from) and (old ledger).is_right(source, @offset(from))
  claim if was_right { @is_in(source, to) and ledger.is_right(source, @offset(to)) }

  run = Run {
    encoding,
    first: @place(from),
    non_ascii_count: to - from,
    doubtful_count: (bits_between(from, to) & doubtful).count_ones(),
  }

  @warn(from, to, encoding, edit scratch, source)
  proof if was_right {
    is_line(self, source, from, run.first)
    gives_lines(self, source, from, to, encoding)
  }

  ledger.add_settled(run, edit scratch.warnings, source, proof_only(@offset(to)))
}

// Adds a line that may have to wait, with the warnings that it would get in each encoding.
inline fn Tested.add_one(
  self,
  edit ledger: Ledger,
  i: masks.Lane64,
  assumed: Size?,
  edit scratch: Scratch,
  source: ProofOnly<Source>,
) {
  proved require i < @firsts.size, if assumed is some(index) { @batch.accepts(i, index) }
  spec was_right = @is_in(source, i) and (old ledger).is_right(source, @offset(i))
  claim if was_right {
    @is_in(source, i + 1) and ledger.is_right(source, @offset(i + 1))
  }

  line = @place(i)
  spec to = @offset(i + 1)
  proof if was_right {
    is_line(self, source, i, line)
    moves_on(self, source, i, i + 1)
    tests_line(self, source, i)
  }

  @batch.costs(i, edit scratch.costs)
  scratch.possible.clear()
  for encoding in 0..scratch.costs.size {
    invariant scratch.costs.size == @matcher.encodings.size

    if scratch.costs[encoding] is none {
      proof if was_right {
        rules.skips_encoding(source, line, to, scratch.possible.added, encoding)
      }

      continue
    }

    @warn(i, i + 1, encoding, edit scratch, source)
    proof if was_right {
      rules.adds_encoding(
        source, line, to, scratch.possible.added, encoding, scratch.warnings.added,
      )
    }

    scratch.possible.take_all(edit scratch.warnings)
  }

  if scratch.costs.all(cost => cost is none) {
    scratch.possible.clear()
    scratch.possible.add(line.number, :no_encoding, proof_only(@chunk.offset + @firsts[i]))
    proof if was_right {
      copies_line(self, source, i)
      rules.is_unknown(source, line, to, scratch.possible.added[0])
    }
  } else {
    proof if was_right { rules.is_known(source, line, to, scratch.possible.added) }
  }

  ledger.add(line, scratch.costs, assumed, edit scratch.possible, source, proof_only(to))
}

inline fn bits_between(from: Size, to: Size) -> u64 {
  require from < to <= batch_size
  claim every k in 0..64 { has_bit(result, k) == (from <= k < to) } by bits

  first_lines(to) & ~bits_below(from)
}

inline fn Tested.start_of(self, i: masks.Lane64) -> Size {
  claim i < @firsts.size, result == @offset(i)

  @chunk.offset + @lines.start_of(@firsts[i])
}

inline fn Tested.place(self, i: masks.Lane64) -> Place {
  claim @is_place(i, result)

  Place { number: @number_of(i), start: @start_of(i) }
}

inline fn Tested.number_of(self, i: masks.Lane64) -> Size {
  claim i < @firsts.size, result == @lines_before_chunk + lines_before(@chunk.bytes, @firsts[i]) + 1

  @lines_before_chunk + @lines.count_before(@firsts[i]) + 1
}

// Sets `scratch.warnings` to those of the lines in `from..to`, in an encoding that accepts them
// all.
simd fn Tested.warn(
  self,
  from: Size,
  to: Size,
  encoding: Size,
  edit scratch: Scratch,
  source: ProofOnly<Source>,
) {
  proved require from < to <= @firsts.size, every i in from..to { @batch.accepts(i, encoding) }
  spec is_true = @is_in(source, from)
  claim if is_true {
    source.has_warnings_in(encoding, scratch.warnings.added, @offset(from), @offset(to))
  }

  claim scratch.costs == old scratch.costs, scratch.possible.added == old scratch.possible.added

  scratch.warnings.clear()
  may_warn = @batch.may_warn(encoding)
  var rest = bits_between(from, to) & may_warn
  spec var done = from
  while rest != 0 {
    invariant from <= done <= to
    invariant every k in 0..64 {
      has_bit(rest, k) == (done <= k < to and @batch.flags(k, encoding))
    }

    // The warnings are complete up to line `done`.
    invariant if is_true {
      @is_in(source, done)
        and @offset(from) <= @offset(done)
        and source.has_warnings_in(encoding, scratch.warnings.added, @offset(from), @offset(done))
    }

    i = take_first(edit rest)
    proof if is_true {
      skips_lines(self, source, encoding, scratch.warnings.added, @offset(from), done, i)
    }

    @warn_of_line(
      i,
      encoding,
      edit scratch.backslashes,
      edit scratch.warnings,
      source,
      proof_only(@offset(from)),
    )
    proof if is_true { moves_on(self, source, i, i + 1) }
    spec done = i + 1
  }

  proof if is_true {
    skips_lines(self, source, encoding, scratch.warnings.added, @offset(from), done, to)
  }
}

// Adds line i's warnings to those that `out` has, which go back to the offset `since`.
inline fn Tested.warn_of_line(
  self,
  i: masks.Lane64,
  encoding: Size,
  edit found: List<FalseBackslash>,
  edit out: Warnings,
  source: ProofOnly<Source>,
  since: ProofOnly<Int>,
) {
  proved require i < @firsts.size, @batch.accepts(i, encoding)
  spec is_true = @is_in(source, i)
    and since <= @offset(i)
    and source.has_warnings_in(encoding, old out.added, since, @offset(i))
  claim if is_true {
    source.has_warnings_in(encoding, out.added, since, @offset(i + 1))
  }

  text = @chunk.bytes
  line = @place(i)
  end = @lines.end_of(@firsts[i])
  spec ranges = @matcher.encodings[encoding].ranges
  var at = @firsts[i]
  proof model.skips_ascii(ranges, text, at)
  proof if is_true {
    skips_bytes(self, source, i, encoding, out.added, since, @lines.bound(@from + i), at)
  }

  while at < end {
    invariant @firsts[i] <= at <= end
      and (at == end or shape.is_rest_of_line(ranges, text, at, end))

    next = @matcher.find_false_backslashes(encoding, text, at, end, edit found)
    for n, each in found {
      spec done = if n == 0 { at } else { found[n - 1].at + 1 }

      invariant if is_true {
        source.has_warnings_in(encoding, out.added, since, @chunk.offset + done)
      }

      spec before = out.added
      backslash = Backslash {
        encoding,
        column: @chunk.offset + each.at - line.start + 1,
        character: text[each.char_start..each.char_end],
        is_last: text[each.at + 1..end].all(byte => backslashes.is_skipped(byte)),
      }

      out.add(line.number, :false_backslash(backslash), proof_only(@chunk.offset + each.at))
      proof if is_true {
        spec warning = out.added[out.added.size - 1]
        backslashes.lists_all(found, ranges, text, at, next, n)
        skips_bytes(self, source, i, encoding, before, since, done, each.at)
        describes(self, source, i, line, encoding, each, warning)
        rules.adds_warning(source, before, since, warning)
      }
    }

    proof if is_true {
      skips_bytes(
        self,
        source,
        i,
        encoding,
        out.added,
        since,
        if found.is_empty() { at } else { found[found.size - 1].at + 1 },
        next,
      )
    }

    at = next
  }

  proof if is_true { skips_rest(self, source, i, encoding, out.added, since) }
}
