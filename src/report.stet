// Words a survey. Each line begins with FILE:LINE, as a compiler's messages do, so that an editor
// can jump to it.
import ./encoding { Encoding, ascii_label, unknown_label }
import ./stretches { Stretch }
import ./survey { Survey }
import ./warnings { Problem }
import ./wording { add_character, add_number, piece_size }

// Adds the file's stretches and then its warnings to `out`. Whenever that's long, `flush` gets a
// chance to write it and clear it.
pub fn add<E>(
  edit out: List<u8>,
  file: Str,
  found: Survey,
  encodings: [Encoding],
  flush: fn(edit List<u8>) fails E,
) {
  for stretch in found.stretches {
    add_stretch(edit out, file, stretch, encodings)
    if out.size >= piece_size { flush(edit out) }
  }

  found.each_warning((line_number, problem) => {
    add_warning(edit out, file, line_number, problem, encodings)
    if out.size >= piece_size { flush(edit out) }
  })
}

fn add_stretch(edit out: List<u8>, file: Str, stretch: Stretch, encodings: [Encoding]) {
  out.extend(file)
  add_number(edit out, ":", stretch.first_line)
  add_number(edit out, "-", stretch.last_line)
  out.extend(": ")
  out.extend(match stretch.label {
    :ascii => ascii_label
    :unknown => unknown_label
    :encoding(index) => encodings[index].name[..]
  })

  add_number(edit out, ", bytes ", stretch.start)
  add_number(edit out, "-", stretch.end - 1)
  if stretch.non_ascii_count > 0 {
    add_number(edit out, ", ", stretch.non_ascii_count)
    out.extend(" non-ASCII line")
    if stretch.non_ascii_count > 1 { out.push('s') }
  }

  if stretch.doubtful_count > 0 {
    add_number(edit out, ", ", stretch.doubtful_count)
    out.extend(" doubtful")
  }

  out.push('\n')
}

fn add_warning(
  edit out: List<u8>,
  file: Str,
  line_number: Size,
  problem: Problem,
  encodings: [Encoding],
) {
  out.extend(file)
  add_number(edit out, ":", line_number)
  :false_backslash(found) =
    problem else return out.extend(": warning: this line is valid in none of the encodings\n")

  add_number(edit out, ":", found.column)
  out.extend(": warning: part of ")
  add_character(edit out, encodings[found.encoding].name, found.character)
  out.extend(" looks like a backslash")
  if found.is_last { out.extend(", and may join the next line to this one") }
  out.push('\n')
}
