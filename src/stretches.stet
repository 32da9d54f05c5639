// Joins lines of the same encoding into stretches.
import ./lines { Layout }
import ./settle { Verdict }

// A stretch is only `ascii` if the whole file is.
pub type Label = ascii | unknown | encoding(Size)

// It includes its last line, and ends just before the offset `end`.
pub data Stretch {
  label: Label,
  first_line: Size,
  last_line: Size,
  start: Size,
  end: Size,
  non_ascii_count: Size = 0,
  doubtful_count: Size = 0,
}

// Takes a verdict for each line that isn't plain ASCII. The others join the stretch before them, or
// the first one.
pub fn divide(layout: Layout, verdicts: [Verdict]) -> List<Stretch> {
  require verdicts.size == layout.non_ascii.size

  if layout.size == 0 { return [] }

  // The open stretch runs to the end of the file, until a change of label cuts it short.
  var closed = List<Stretch>()
  var open = rest_of(layout, verdicts.first().map(first => label_of(first)) else :ascii, 1, 0)
  for i, line in layout.non_ascii {
    label = label_of(verdicts[i])
    if label != open.label {
      closed.push(Stretch { ..open, last_line: line.number - 1, end: line.start })
      open = rest_of(layout, label, line.number, line.start)
    }

    open.non_ascii_count += 1
    open.doubtful_count += Int(verdicts[i].is_doubtful)
  }

  closed.push(open)
  closed
}

fn rest_of(layout: Layout, label: Label, first_line: Size, start: Size) -> Stretch {
  Stretch { label, first_line, last_line: layout.line_count, start, end: layout.size }
}

fn label_of(verdict: Verdict) -> Label {
  if verdict.encoding is some(index) { :encoding(index) } else { :unknown }
}
