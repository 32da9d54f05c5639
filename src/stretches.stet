// Turns runs of non-ASCII lines into stretches that cover the whole file.

// A line's number, counting from 1, and the offset of its start.
pub data Place { number: Size, start: Size }

// Non-ASCII lines that were given the same encoding, or none, with only ASCII lines among them.
pub data Run { encoding: Size?, first: Place, non_ascii_count: Size, doubtful_count: Size }

// The encoding of the last run that begins at this offset or before it.
pub spec fn encoding_at(runs: [Run], at: Int) -> Size? {
  last = runs.last() else return none
  if last.first.start <= at { last.encoding } else { encoding_at(runs[..runs.size - 1], at) }
}

pub data Layout { size: Size, line_count: Size, runs: List<Run> }

// Whether the runs are inside the file and in order.
pub fn Layout.is_orderly(self) -> Bool {
  (@size == 0) == (@line_count == 0)
    and @runs.all(run => 1 <= run.first.number <= @line_count and run.first.start < @size)
    and every i in 1..@runs.size {
      @runs[i - 1].first.number < @runs[i].first.number
        and @runs[i - 1].first.start < @runs[i].first.start
    }
}

// A stretch is only `ascii` if the whole file is.
pub type Label = ascii | unknown | encoding(Size)

pub spec fn Label.encoding_of(self) -> Size? {
  if self is :encoding(index) { index } else { none }
}

// It includes its last line, and ends just before the offset `end`.
pub data Stretch {
  label: Label,
  first_line: Size,
  last_line: Size,
  start: Size,
  end: Size,
  non_ascii_count: Size = 0,
  doubtful_count: Size = 0,
}

// ASCII lines join the stretch before them, or the first one.
pub fn divide(layout: Layout) -> List<Stretch> {
  require layout.is_orderly()

  // The stretches cover every byte and every line exactly once.
  claim result.is_empty() == (layout.size == 0)
  claim are_end_to_end(result)
  claim if result.last() is some(last) {
    last.end == layout.size and last.last_line == layout.line_count
  }

  // Each run begins in a stretch with its own label.
  claim every run in layout.runs {
    any stretch in result { holds(stretch, run.first) and stretch.label == label_of(run) }
  }

  // So does every later byte, up to the next run.
  claim every stretch in result {
    stretch.follows(layout.runs) and (stretch.label is :ascii) == layout.runs.is_empty()
  }

  // A new stretch only begins where a run does, and with a new label.
  claim every s in 1..result.size {
    result[s].label != result[s - 1].label
      and any run in layout.runs { begins_at(result[s], run.first) }
  }

  // The first stretch has the first run.
  claim if result.size > 1 {
    layout.runs.size > 0 and layout.runs[0].first.start < result[0].end
  }

  if layout.size == 0 { return [] }

  // The open stretch runs to the end of the file, until a change of label cuts it short.
  var closed = List<Stretch>()
  var open = rest_of(layout, layout.runs.first().map(first => label_of(first)) else :ascii, 1, 0)
  for i, run in layout.runs {
    invariant are_end_to_end(closed + [open])
    invariant open.end == layout.size and open.last_line == layout.line_count
    invariant if i == 0 {
      closed.is_empty() and (layout.runs.is_empty() or open.label == label_of(layout.runs[0]))
    } else {
      open.start <= layout.runs[i - 1].first.start
        and open.first_line <= layout.runs[i - 1].first.number
    }

    invariant every j in 0..i {
      earlier = layout.runs[j]
      closed.any(stretch => holds(stretch, earlier.first) and stretch.label == label_of(earlier))
        or (holds(open, earlier.first) and open.label == label_of(earlier))
    }

    invariant every j in 0..i {
      layout.runs[j].first.start <= layout.runs[i - 1].first.start
        and layout.runs[j].first.number <= layout.runs[i - 1].first.number
    }

    invariant every stretch in closed + [open] {
      stretch.follows(layout.runs[..i]) and (stretch.label is :ascii) == layout.runs.is_empty()
    }

    invariant every stretch in closed { stretch.end <= open.start }

    prove every at: Int {
      encoding_at(layout.runs[..i + 1], at)
        == if run.first.start <= at { run.encoding } else { encoding_at(layout.runs[..i], at) }
    }

    label = label_of(run)
    if label != open.label {
      closed.push(Stretch { ..open, last_line: run.first.number - 1, end: run.first.start })
      open = rest_of(layout, label, run.first.number, run.first.start)
    }

    open.non_ascii_count += run.non_ascii_count
    open.doubtful_count += run.doubtful_count
  }

  closed.push(open)
  closed
}

// None is empty, the first is at the start of the file, and each begins where the one before ends.
pub spec fn are_end_to_end(stretches: [Stretch]) -> Bool {
  every s, stretch in stretches {
    stretch.start < stretch.end
      and stretch.first_line <= stretch.last_line
      and stretch.start == (if s == 0 { 0 } else { stretches[s - 1].end })
      and stretch.first_line == (if s == 0 { 1 } else { stretches[s - 1].last_line + 1 })
  }
}

// Whether its bytes all have its own encoding, apart from any that are before the first run.
pub spec fn Stretch.follows(self, runs: [Run]) -> Bool {
  runs.is_empty() or every at in max(@start, runs[0].first.start)..@end {
    encoding_at(runs, at) == @label.encoding_of()
  }
}

spec fn holds(stretch: Stretch, line: Place) -> Bool {
  stretch.start <= line.start < stretch.end
    and stretch.first_line <= line.number <= stretch.last_line
}

pub spec fn begins_at(stretch: Stretch, line: Place) -> Bool {
  stretch.start == line.start and stretch.first_line == line.number
}

fn rest_of(layout: Layout, label: Label, first_line: Size, start: Size) -> Stretch {
  Stretch { label, first_line, last_line: layout.line_count, start, end: layout.size }
}

fn label_of(run: Run) -> Label {
  claim result is not :ascii
  claim if result is :encoding(index) { run.encoding == index } else { run.encoding is none }

  if run.encoding is some(index) { :encoding(index) } else { :unknown }
}
