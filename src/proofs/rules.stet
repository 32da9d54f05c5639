// How what's true of two neighboring pieces of a text is true of both together.
part of rules

// Only lines that aren't plain ASCII get warnings.
pub proof fn due_is_non_ascii(source: Source, encoding: Size?, at: Int) {
  require source.is_due(encoding, at)
  claim has_non_ascii(source.text, at), source.may_give(encoding, at)
  claim if encoding is some(index) { index < source.encodings.size }

  unfold source.is_due(encoding, at)
  if encoding is some(index) {
    model.false_is_non_ascii(source.encodings[index].ranges, source.text, at)
  }

  unfold has_non_ascii(source.text, at)
}

// All of a line's bytes may be given the same encodings.
pub proof fn gives_whole_line(source: Source, encoding: Size?, at: Int) {
  require has_non_ascii(source.text, at)

  spec start = line_start(source.text, at)
  claim source.may_give(encoding, at) == source.may_give(encoding, start)
  claim source.line_number(at) == source.line_number(start)

  unfold has_non_ascii(source.text, at)
  model.in_line(source.text, at)
  unfold source.may_give(encoding, at)
  unfold source.may_give(encoding, start)
}

pub proof fn joins_all(
  source: Source,
  a: [Warning],
  b: [Warning],
  from: Int,
  middle: Int,
  to: Int,
) {
  require from <= middle <= to, source.has_all(a, from, middle), source.has_all(b, middle, to)
  claim source.has_all(a + b, from, to)

  prove every x in a {
    every y in b { is_before(x, y) }
  } by {
    model.lines_grow(source.text, x.at, y.at)
  }
}

pub proof fn joins_possible(
  source: Source,
  a: [Warning],
  b: [Warning],
  from: Int,
  middle: Int,
  to: Int,
) {
  require from <= middle <= to,
    source.has_possible(a, from, middle),
    source.has_possible(b, middle, to)
  claim source.has_possible(a + b, from, to)

  joins_all(source, a, b, from, middle, to)
}

// `later` has more runs than `earlier`, but they only differ from `middle` on.
pub proof fn joins_warnings(
  source: Source,
  a: [Warning],
  earlier: [Run],
  b: [Warning],
  later: [Run],
  from: Int,
  middle: Int,
  to: Int,
) {
  require from <= middle <= to,
    every at in from..middle { encoding_at(later, at) == encoding_at(earlier, at) }
  require source.has_warnings(a, earlier, from, middle), source.has_warnings(b, later, middle, to)
  claim source.has_warnings(a + b, later, from, to)

  joins_all(source, a, b, from, middle, to)
}
