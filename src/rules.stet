// What the rules in NOTES.md ask of runs, warnings and stretches. It's only for claims.
part proofs/rules

import ./encoding { Encoding }
import ./model {
  char_start, has_non_ascii, is_false_backslash, is_first, is_valid, line_end, line_start,
  lines_before, size_of_char, starts_line,
}
import ./stretches { Place, Run, Stretch, are_end_to_end, encoding_at }
import ./warnings { Warning }

// A file's text and the encodings that it may be in. Lines are numbered from the one at `start`.
pub spec data Source { text: List<u8>, encodings: List<Encoding>, start: Int = 0 }

// For callers that have no claims of their own. A claim is proved whatever source it's given.
pub fn any_source() -> ProofOnly<Source> { proof_only(Source { text: [], encodings: [] }) }

// All the rules at once, for a file of `size` bytes. This is what a survey is proved to satisfy.
pub spec fn Source.has_survey(self, size: Int, stretches: [Stretch], warnings: [Warning]) -> Bool {
  @is_covered_by(stretches, size)
    and @has_changes_of(stretches)
    and (every stretch in stretches {
      @has_encoding_of(stretch) and @has_warnings_of(stretch, warnings)
    })
    and @has_all(warnings, 0, size)
}

// Rule 5: the stretches are whole lines, with their true numbers, and cover the file exactly once.
pub spec fn Source.is_covered_by(self, stretches: [Stretch], size: Int) -> Bool {
  are_end_to_end(stretches)
    and (every stretch in stretches {
      starts_line(@text, stretch.start) and stretch.first_line == @line_number(stretch.start)
    })
    and match stretches.last() {
      some(last) => last.end == size and last.last_line == lines_before(@text, @text.size)
      none => size == 0
    }
}

// Rule 4: a stretch only ends where the label changes, from one line that isn't plain ASCII to
// another. So the ASCII lines at the top of a file can't be a stretch of their own either.
pub spec fn Source.has_changes_of(self, stretches: [Stretch]) -> Bool {
  (every s in 1..stretches.size {
    stretches[s].label != stretches[s - 1].label and has_non_ascii(@text, stretches[s].start)
  })
    and if stretches.size > 1 {
      any at in 0..stretches[0].end { has_non_ascii(@text, at) }
    }
}

// Whether each of its non-ASCII lines may be given its label, which is only "ASCII" if the file is.
pub spec fn Source.has_encoding_of(self, stretch: Stretch) -> Bool {
  (stretch.label is :ascii) == model.is_ascii(@text, 0, @text.size)
    and every at in stretch.start..stretch.end {
      if has_non_ascii(@text, at) { @may_give(stretch.label.encoding_of(), at) }
    }
}

// Whether the warnings in a stretch are in its own encoding, and none that's due is missing.
pub spec fn Source.has_warnings_of(self, stretch: Stretch, warnings: [Warning]) -> Bool {
  spec encoding = stretch.label.encoding_of()
  (every warning in warnings {
    if stretch.start <= warning.at < stretch.end { warning.encoding == encoding }
  })
    and every at in stretch.start..stretch.end {
      if @is_due(encoding, at) { warns_of(warnings, encoding, at) }
    }
}

pub spec fn Source.line_number(self, at: Int) -> Int {
  lines_before(@text, at) - lines_before(@text, @start) + 1
}

pub spec fn Source.is_valid_in(self, index: Int, at: Int) -> Bool {
  0 <= index < @encodings.size and is_valid(@encodings[index].ranges, @text, at)
}

// Rules 1 and 3: a line may be given an encoding that it's valid in, or none if there's no such.
pub spec fn Source.may_give(self, encoding: Size?, at: Int) -> Bool {
  opaque
  match encoding {
    some(index) => @is_valid_in(index, at)
    none => every index in 0..@encodings.size { not @is_valid_in(index, at) }
  }
}

// Rules 4 and 5: it's the true start and number of a line that isn't plain ASCII.
pub spec fn Source.has_line(self, line: Place) -> Bool {
  starts_line(@text, line.start)
    and has_non_ascii(@text, line.start)
    and line.number == @line_number(line.start)
}

// Whether the runs begin at such lines, in order, and give every such line an encoding that it may
// have. Like the others below, it's about `text[from..to]`.
pub spec fn Source.has_runs(self, runs: [Run], from: Int, to: Int) -> Bool {
  (every run in runs { from <= run.first.start < to and @has_line(run.first) })
    and (every j in 0..runs.size {
      every i in 0..j { runs[i].first.start < runs[j].first.start }
    })
    and every at in from..to {
      if has_non_ascii(@text, at) {
        runs.size > 0 and runs[0].first.start <= at and @may_give(encoding_at(runs, at), at)
      }
    }
}

// Rule 6: whether this byte gets a warning, if its line is given this encoding.
pub spec fn Source.is_due(self, encoding: Size?, at: Int) -> Bool {
  opaque
  @may_give(encoding, at) and match encoding {
    some(index) =>
      index < @encodings.size and is_false_backslash(@encodings[index].ranges, @text, at)
    none => is_first(@text, at)
  }
}

// Whether the warning is due, and all that it says is true.
pub spec fn Source.has_warning(self, warning: Warning) -> Bool {
  @is_due(warning.encoding, warning.at)
    and warning.line_number == @line_number(warning.at)
    and @has_details(
      warning.encoding, warning.at, warning.column, warning.character, warning.is_last,
    )
}

pub spec fn Source.has_details(
  self,
  encoding: Size?,
  at: Int,
  column: Int,
  character: [u8],
  is_last: Bool,
) -> Bool {
  opaque
  index = encoding else return true
  if index >= @encodings.size or at < 0 or at >= @text.size { return false }
  ranges = @encodings[index].ranges
  start = char_start(ranges, @text, at)
  end = start + size_of_char(ranges, @text[start])
  column == at - line_start(@text, at) + 1
    and end <= @text.size
    and character == @text[start..end]
    and is_last == model.is_blank(@text, at + 1, line_end(@text, at))
}

// Whether they're all true, none is repeated, and they're in the order of their lines.
pub spec fn Source.has_all(self, warnings: [Warning], from: Int, to: Int) -> Bool {
  (every warning in warnings { from <= warning.at < to and @has_warning(warning) })
    and every j in 0..warnings.size {
      every i in 0..j { is_before(warnings[i], warnings[j]) }
    }
}

pub spec fn is_before(a: Warning, b: Warning) -> Bool {
  a.line_number <= b.line_number and (a.encoding != b.encoding or a.at < b.at)
}

pub spec fn warns_of(warnings: [Warning], encoding: Size?, at: Int) -> Bool {
  warnings.any(warning => warning.at == at and warning.encoding == encoding)
}

// Whether these are just the warnings that are due in one encoding.
pub spec fn Source.has_warnings_in(
  self,
  encoding: Size?,
  warnings: [Warning],
  from: Int,
  to: Int,
) -> Bool {
  @has_all(warnings, from, to)
    and (every warning in warnings { warning.encoding == encoding })
    and every at in from..to {
      if @is_due(encoding, at) { warns_of(warnings, encoding, at) }
    }
}

// The same, in the encodings that the runs give.
pub spec fn Source.has_warnings(
  self,
  warnings: [Warning],
  runs: [Run],
  from: Int,
  to: Int,
) -> Bool {
  @has_all(warnings, from, to)
    and (every warning in warnings { warning.encoding == encoding_at(runs, warning.at) })
    and every at in from..to {
      if @is_due(encoding_at(runs, at), at) { warns_of(warnings, encoding_at(runs, at), at) }
    }
}

// The same, in every encoding at once, for lines that haven't been given one yet.
pub spec fn Source.has_possible(self, warnings: [Warning], from: Int, to: Int) -> Bool {
  @has_all(warnings, from, to) and every at in from..to {
    every encoding: Size? {
      if @is_due(encoding, at) { warns_of(warnings, encoding, at) }
    }
  }
}

// Whether these lines may all be given the run's encoding, from its first line up to `to`.
pub spec fn Source.has_run(self, run: Run, to: Int) -> Bool {
  @has_line(run.first) and run.first.start < to and every at in run.first.start..to {
    if has_non_ascii(@text, at) { @may_give(run.encoding, at) }
  }
}

// Whether all the lines after this one are plain ASCII, up to `to`.
pub spec fn Source.has_only(self, line: Place, to: Int) -> Bool {
  @has_line(line) and line.start < to and every at in line.start..to {
    if has_non_ascii(@text, at) { line_start(@text, at) == line.start }
  }
}
