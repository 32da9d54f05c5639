// The plain version of the whole survey, which the fast one is compared with. It takes a line at a
// time, decodes it in every encoding, and settles the whole file at once.
import codec
import ./backslashes
import ./encoding { Encoding }
import ./settle { Settler, Verdict }

// `end` is past the line's ending.
pub data Line { number: Size, start: Size, end: Size }

pub fn lines_of(text: [u8]) -> List<Line> {
  var found = List<Line>(), start: Size = 0
  for at, byte in text {
    is_ending = byte == '\n' or (byte == '\r' and text.get(at + 1) != '\n')
    if is_ending or at + 1 == text.size {
      found.push(Line { number: found.size + 1, start, end: at + 1 })
      start = at + 1
    }
  }

  found
}

data Stretch { label: Text, first: Line, last: Line, verdicts: List<Verdict> = [] }

pub fn report(file: Str, text: [u8], encodings: [Encoding]) -> Text {
  all_lines = lines_of(text)
  first = all_lines.first() else return ""
  non_ascii = all_lines.filter(line => not text[line.start..line.end].is_ascii())
  var settler = Settler(encodings.size)
  for line in non_ascii {
    settler.add(encodings.map(e => e.weigh(text[line.start..line.end])))
  }

  var stretches: List<Stretch> = [Stretch { label: "ASCII", first, last: first }], warnings = ""
  for i, verdict in settler.verdicts() {
    line = non_ascii[i]
    label = if verdict.encoding is some(index) { encodings[index].name } else { "unknown" }
    if i == 0 { stretches[0].label = label }
    if label != stretches[stretches.size - 1].label {
      stretches[stretches.size - 1].last = all_lines[line.number - 2]
      stretches.push(Stretch { label, first: line, last: line })
    }

    stretches[stretches.size - 1].verdicts.push(verdict)
    place = "{file}:{line.number}"
    if verdict.encoding is some(index) {
      warnings.add(backslash_warnings(place, text[line.start..line.end], encodings[index]))
    } else {
      warnings.add("{place}: warning: this line is valid in none of the encodings\n")
    }
  }

  stretches[stretches.size - 1].last = all_lines[all_lines.size - 1]
  stretches.map(stretch => stretch_line(file, stretch)).join("") + warnings
}

fn stretch_line(file: Str, stretch: Stretch) -> Text {
  var line = "{file}:{stretch.first.number}-{stretch.last.number}: {stretch.label}"
  line.add(", bytes {stretch.first.start}-{stretch.last.end - 1}")
  count = stretch.verdicts.size
  if count > 0 {
    line.add(", {count} non-ASCII {if count == 1 { "line" } else { "lines" }}")
  }

  doubtful_count = stretch.verdicts.count(verdict => verdict.is_doubtful)
  if doubtful_count > 0 { line.add(", {doubtful_count} doubtful") }
  line + "\n"
}

fn backslash_warnings(place: Str, line: [u8], encoding: Encoding) -> Text {
  var warnings = ""
  for found in backslashes.find(encoding.ranges, line, 0, line.size) {
    character = codec.hex(line[found.char_start..found.char_end]).upper_ascii()
    is_last = line[found.at + 1..].all(byte => " \t\u{b}\u{c}\u{0}\r\n".has(byte))
    danger = if is_last { ", and may join the next line to this one" } else { "" }
    warnings.add("{place}:{found.at + 1}: warning: part of {encoding.name} character {character}")
    warnings.add(" looks like a backslash{danger}\n")
  }

  warnings
}
