// Joins lines of the same encoding into stretches.
import ./lines { Layout, Line }
import ./settle { Verdict }

// A stretch is only `ascii` if the whole file is.
pub type Label = ascii | unknown | encoding(Size)

// It includes its last line, and ends just before the offset `end`.
pub data Stretch {
  label: Label,
  first_line: Size,
  last_line: Size,
  start: Size,
  end: Size,
  non_ascii_count: Size = 0,
  doubtful_count: Size = 0,
}

// Takes a verdict for each line that isn't plain ASCII. The others join the stretch before them, or
// the first one.
pub fn divide(layout: Layout, verdicts: [Verdict]) -> List<Stretch> {
  require verdicts.size == layout.non_ascii.size, layout.is_orderly()

  // The stretches cover every byte and every line exactly once.
  claim result.is_empty() == (layout.size == 0)
  claim are_end_to_end(result)
  claim if result.last() is some(last) {
    last.end == layout.size and last.last_line == layout.line_count
  }

  // Each line that isn't plain ASCII lies wholly in a stretch with its own label.
  claim every i, line in layout.non_ascii {
    any stretch in result {
      holds(stretch, line) and stretch.label == label_of(verdicts[i])
    }
  }

  // A new stretch only begins at such a line, and with a new label.
  claim every s in 1..result.size {
    result[s].label != result[s - 1].label
      and any line in layout.non_ascii { begins_at(result[s], line) }
  }

  if layout.size == 0 { return [] }

  // The open stretch runs to the end of the file, until a change of label cuts it short.
  var closed = List<Stretch>()
  var open = rest_of(layout, verdicts.first().map(first => label_of(first)) else :ascii, 1, 0)
  for i, line in layout.non_ascii {
    invariant are_end_to_end(closed + [open])
    invariant open.end == layout.size and open.last_line == layout.line_count
    invariant if i == 0 {
      closed.is_empty() and (verdicts.is_empty() or open.label == label_of(verdicts[0]))
    } else {
      open.start <= layout.non_ascii[i - 1].start
        and open.first_line <= layout.non_ascii[i - 1].number
    }

    invariant every j in 0..i {
      earlier = layout.non_ascii[j]
      closed.any(stretch => holds(stretch, earlier) and stretch.label == label_of(verdicts[j]))
        or (holds(open, earlier) and open.label == label_of(verdicts[j]))
    }

    invariant every j in 0..i {
      layout.non_ascii[j].end <= layout.non_ascii[i - 1].end
        and layout.non_ascii[j].number <= layout.non_ascii[i - 1].number
    }

    label = label_of(verdicts[i])
    if label != open.label {
      closed.push(Stretch { ..open, last_line: line.number - 1, end: line.start })
      open = rest_of(layout, label, line.number, line.start)
    }

    open.non_ascii_count += 1
    open.doubtful_count += Int(verdicts[i].is_doubtful)
  }

  closed.push(open)
  closed
}

// None is empty, the first is at the start of the file, and each begins where the one before ends.
spec fn are_end_to_end(stretches: [Stretch]) -> Bool {
  every s, stretch in stretches {
    stretch.start < stretch.end
      and stretch.first_line <= stretch.last_line
      and stretch.start == (if s == 0 { 0 } else { stretches[s - 1].end })
      and stretch.first_line == (if s == 0 { 1 } else { stretches[s - 1].last_line + 1 })
  }
}

spec fn holds(stretch: Stretch, line: Line) -> Bool {
  stretch.start <= line.start
    and line.end <= stretch.end
    and stretch.first_line <= line.number <= stretch.last_line
}

spec fn begins_at(stretch: Stretch, line: Line) -> Bool {
  stretch.start == line.start and stretch.first_line == line.number
}

fn rest_of(layout: Layout, label: Label, first_line: Size, start: Size) -> Stretch {
  Stretch { label, first_line, last_line: layout.line_count, start, end: layout.size }
}

fn label_of(verdict: Verdict) -> Label {
  claim result is not :ascii
  claim if result is :encoding(index) {
    verdict.encoding == index
  } else {
    verdict.encoding is none
  }

  if verdict.encoding is some(index) { :encoding(index) } else { :unknown }
}
