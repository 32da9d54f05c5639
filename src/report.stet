// Words a survey. Each line begins with FILE:LINE, as a compiler's messages do, so that an editor
// can jump to it.
import codec
import ./encoding { Encoding }
import ./stretches { Stretch }
import ./survey { Warning }

pub fn stretch_line(file: Str, stretch: Stretch, encodings: [Encoding]) -> Text {
  name = match stretch.label {
    :ascii => "ASCII"
    :unknown => "unknown"
    :encoding(index) => encodings[index].name
  }

  var line = "{file}:{stretch.first_line}-{stretch.last_line}: {name}"
  line.add(", bytes {stretch.start}-{stretch.end - 1}")
  if stretch.non_ascii_count > 0 {
    noun = if stretch.non_ascii_count == 1 { "line" } else { "lines" }
    line.add(", {stretch.non_ascii_count} non-ASCII {noun}")
  }

  if stretch.doubtful_count > 0 { line.add(", {stretch.doubtful_count} doubtful") }
  line + "\n"
}

// `text` is the whole file.
pub fn warning_line(file: Str, warning: Warning, text: [u8], encodings: [Encoding]) -> Text {
  line = warning.line
  :false_backslash(index, found) = warning.problem
    else return "{file}:{line.number}: warning: this line is valid in none of the encodings\n"

  bytes = text[line.start..line.end]
  character = codec.hex(bytes[found.char_start..found.char_end]).upper_ascii()

  // C compilers join lines even if there are blanks after the backslash.
  is_last = bytes[found.at + 1..].all(byte => byte.is_space())
  danger = if is_last { ", and may join the next line to this one" } else { "" }
  "{file}:{line.number}:{found.at + 1}: warning: part of {encodings[index].name} character "
    + "{character} looks like a backslash{danger}\n"
}
