// Records a part's lines under the two rules that outrank a guess. A line takes the encoding that's
// assumed for it, if it's valid in that. Otherwise it takes UTF-8, if the whole file is valid in
// that.
//
// Only the end of a file shows whether it's all valid UTF-8, and by then its text is gone. So until
// a line isn't, each is recorded twice: as it's guessed, and as UTF-8. Whether a line can take its
// assumed encoding doesn't depend on which of those is kept. So that's decided once, for both, and
// the lines that can't are listed in neither.
part of survey

data Ledgers {
  assumptions: Assumptions,
  unmet: List<Unmet> = [],
  guessed: Ledger,

  // It's none once a line is invalid in UTF-8, or if no encoding has that name.
  as_utf8: Utf8Ledger?,
}

data Utf8Ledger { encoding: Size, ledger: Ledger }

fn Ledgers.new(encodings: [Encoding], take assumptions: Assumptions) -> Ledgers {
  claim result.are_new(encodings.size)

  Ledgers {
    assumptions,
    guessed: Ledger(encodings.size),
    as_utf8: if find_utf8(encodings) is some(encoding) {
      Utf8Ledger { encoding, ledger: Ledger(encodings.size) }
    } else {
      none
    },
  }
}

spec fn Ledgers.are_new(self, encoding_count: Int) -> Bool {
  @guessed.is_new(encoding_count)
    and if @as_utf8 is some(utf8) { utf8.ledger.is_new(encoding_count) }
}

spec fn Ledgers.are_right(self, source: Source, to: Int) -> Bool {
  @guessed.is_right(source, to) and if @as_utf8 is some(utf8) { utf8.ledger.is_right(source, to) }
}

// Adds the batch's lines in `from..to`. Those that take the same assumed encoding, or none, go in
// together.
simd fn Ledgers.add(
  edit self,
  found: Tested,
  from: Size,
  to: Size,
  edit scratch: Scratch,
  source: ProofOnly<Source>,
) {
  require from <= to <= found.firsts.size
  spec was_right = found.is_in(source, from) and (old self).are_right(source, found.offset(from))
  claim if was_right {
    found.is_in(source, to) and @are_right(source, found.offset(to))
  }

  if @assumptions.is_empty() {
    return @add_alike(found, from, to, none, edit scratch, source)
  }

  var start = from, assumed: Size? = none
  for i in from..to {
    // The lines since `start` are alike, and are still to be added.
    invariant start <= i and every k in start..i { assumed == found.assumed_for(k, @assumptions) }
    invariant if was_right {
      found.is_in(source, start) and @are_right(source, found.offset(start))
    }

    next = found.apply_assumptions(i, @assumptions, edit @unmet)
    if next != assumed {
      @add_alike(found, start, i, assumed, edit scratch, source)
      (start, assumed) = (i, next)
    }
  }

  @add_alike(found, start, to, assumed, edit scratch, source)
}

// Returns the encoding that's assumed for line i. If the line is invalid in that, it's listed as
// unmet instead.
inline fn Tested.apply_assumptions(
  self,
  i: masks.Lane64,
  assumptions: Assumptions,
  edit unmet: List<Unmet>,
) -> Size? {
  claim result == @assumed_for(i, assumptions)

  line_number = @number_of(i)
  encoding = try assumptions.encoding_of(line_number)
  if is_set(@batch.valid_in(encoding), i) { return encoding }
  unmet.push(Unmet { line_number, encoding })
  none
}

// The encoding of the range that has line i, if the line is valid in it.
spec fn Tested.assumed_for(self, i: Int, assumptions: Assumptions) -> Size? {
  number = try Size.of(@lines_before_chunk + lines_before(@chunk.bytes, try @firsts.get(i)) + 1)
  index = try assumptions.encoding_of(number)
  if @batch.accepts(i, index) { index } else { none }
}

inline fn Ledgers.add_alike(
  edit self,
  found: Tested,
  from: Size,
  to: Size,
  assumed: Size?,
  edit scratch: Scratch,
  source: ProofOnly<Source>,
) {
  require from <= to <= found.firsts.size

  // Each line is recorded with just what's assumed of it.
  proved require every i in from..to { assumed == found.assumed_for(i, @assumptions) }
  spec was_right = found.is_in(source, from) and (old self).are_right(source, found.offset(from))
  claim if was_right {
    found.is_in(source, to) and @are_right(source, found.offset(to))
  }

  claim @assumptions == old @assumptions

  if from == to { return }
  found.add_to(edit @guessed, from, to, assumed, edit scratch, source)

  edit utf8 = @as_utf8 else return
  if (bits_between(from, to) & ~found.batch.valid_in(utf8.encoding)) != 0 {
    @as_utf8 = none
    return
  }

  encoding = assumed else utf8.encoding
  doubtful = if assumed is none { found.batch.doubtful } else { 0 }
  found.add_settled(edit utf8.ledger, from, to, encoding, doubtful, edit scratch, source)
}
