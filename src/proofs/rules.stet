// How what's true of two neighboring pieces of a text is true of both together.
part of rules

// Only lines that aren't plain ASCII get warnings.
pub proof fn due_is_non_ascii(source: Source, encoding: Size?, at: Int) {
  require source.is_due(encoding, at)
  claim has_non_ascii(source.text, at), source.may_give(encoding, at)
  claim if encoding is some(index) { index < source.encodings.size }

  if encoding is some(index) {
    model.false_is_non_ascii(source.encodings[index].ranges, source.text, at)
  }
}

// All of a line's bytes may be given the same encodings.
pub proof fn gives_whole_line(source: Source, encoding: Size?, at: Int) {
  require has_non_ascii(source.text, at)

  spec start = line_start(source.text, at)
  claim source.may_give(encoding, at) == source.may_give(encoding, start)
  claim source.line_number(at) == source.line_number(start)
}

pub proof fn joins_possible(
  source: Source,
  a: [Warning],
  b: [Warning],
  from: Int,
  middle: Int,
  to: Int,
) {
  require from <= middle <= to,
    source.has_possible(a, from, middle),
    source.has_possible(b, middle, to)
  claim source.has_possible(a + b, from, to)
}

// `later` has more runs than `earlier`, but they only differ from `middle` on.
pub proof fn joins_warnings(
  source: Source,
  a: [Warning],
  earlier: [Run],
  b: [Warning],
  later: [Run],
  from: Int,
  middle: Int,
  to: Int,
) {
  require from <= middle <= to,
    every at in from..middle { encoding_at(later, at) == encoding_at(earlier, at) }
  require source.has_warnings(a, earlier, from, middle), source.has_warnings(b, later, middle, to)
  claim source.has_warnings(a + b, later, from, to)
}

pub proof fn adds_warning(source: Source, added: [Warning], from: Int, warning: Warning) {
  require from <= warning.at,
    source.has_warnings_in(warning.encoding, added, from, warning.at),
    source.has_warning(warning)
  claim source.has_warnings_in(warning.encoding, added + [warning], from, warning.at + 1)
}

// Whether these are just the warnings that are due in each of the first `count` encodings.
pub spec fn Source.has_possible_below(
  self,
  count: Int,
  warnings: [Warning],
  from: Int,
  to: Int,
) -> Bool {
  @has_all(warnings, from, to)
    and (every warning in warnings { warning.encoding is some(index) and index < count })
    and every at in from..to {
      every encoding: Size? {
        if encoding is some(index) and index < count and @is_due(encoding, at) {
          warns_of(warnings, encoding, at)
        }
      }
    }
}

proof fn is_due_in_line(source: Source, line: Place, to: Int, encoding: Size?, at: Int) {
  require source.has_only(line, to), line.start <= at < to, source.is_due(encoding, at)
  claim line_start(source.text, at) == line.start, source.line_number(at) == line.number
  claim match encoding {
    some(index) => source.is_valid_in(index, line.start)
    none => is_first(source.text, at)
      and every index in 0..source.encodings.size { not source.is_valid_in(index, line.start) }
  }

  due_is_non_ascii(source, encoding, at)
}

pub proof fn skips_encoding(source: Source, line: Place, to: Int, added: [Warning], index: Size) {
  require source.has_only(line, to), source.has_possible_below(index, added, line.start, to)
  require not source.is_valid_in(index, line.start)
  claim source.has_possible_below(index + 1, added, line.start, to)

  prove every at in line.start..to { not source.is_due(index, at) } by {
    is_due_in_line(source, line, to, index, at)
  }
}

pub proof fn adds_encoding(
  source: Source,
  line: Place,
  to: Int,
  added: [Warning],
  index: Size,
  more: [Warning],
) {
  require source.has_only(line, to), source.has_possible_below(index, added, line.start, to)
  require source.has_warnings_in(index, more, line.start, to)
  claim source.has_possible_below(index + 1, added + more, line.start, to)

  prove every warning in added + more { warning.line_number == line.number } by {
    is_due_in_line(source, line, to, warning.encoding, warning.at)
  }
}

pub proof fn is_known(source: Source, line: Place, to: Int, added: [Warning]) {
  require source.has_only(line, to),
    source.has_possible_below(source.encodings.size, added, line.start, to)
  require any index in 0..source.encodings.size { source.is_valid_in(index, line.start) }
  claim source.has_possible(added, line.start, to)
}

// A line that's valid in no encoding gets one warning.
pub proof fn is_unknown(source: Source, line: Place, to: Int, warning: Warning) {
  require source.has_only(line, to),
    every index in 0..source.encodings.size { not source.is_valid_in(index, line.start) }
  require is_first(source.text, warning.at),
    line_start(source.text, warning.at) == line.start,
    warning.at < to
  require warning.encoding is none, warning.line_number == line.number
  claim source.has_possible([warning], line.start, to)

  prove every at in line.start..to {
    every encoding: Size? {
      if source.is_due(encoding, at) { encoding is none and at == warning.at }
    }
  } by {
    is_due_in_line(source, line, to, encoding, at)
  }
}
