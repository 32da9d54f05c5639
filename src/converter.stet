// Converts files one at a time, and prints or saves each with its messages.
import io
import system { Setting }
import ./assumptions { Assumptions }
import ./convert { Original }
import ./copies { Destination, Refusal }
import ./diagnostics
import ./links
import ./mapping { Mapping }
import ./matcher { Matcher }
import ./messages { failed, has_warnings, no_warnings, print_notes, report_error, report_refusal }
import ./survey { Surveyor }

pub type Converter {
  matcher: Matcher,
  mappings: List<Mapping>,
  assumptions: Assumptions,
  unescape: Bool,
  surveyor: Surveyor,
}

pub fn Converter.new(
  take matcher: Matcher,
  take mappings: List<Mapping>,
  take assumptions: Assumptions,
  unescape: Bool,
) -> Converter {
  surveyor = Surveyor(matcher)
  Converter { matcher, mappings, assumptions, unescape, surveyor }
}

// Returns the exit code. It only fails if output is lost.
pub fn Converter.print(edit self, file: Setting) -> u8 {
  bytes = read(file) catch e { return report_error("{e}") }
  @convert(file, bytes, text => io.with_stdout(add => add(text)))
}

// Writes each file to FOLDER/FILE, and returns the highest exit code.
pub fn Converter.save_all(edit self, files: [Setting], folder: Path) -> u8 {
  var exit_code = no_warnings
  for file in files {
    exit_code = max(exit_code, @save(file, folder) catch e { report_error("{e}") })
  }

  exit_code
}

fn Converter.save(edit self, file: Setting, folder: Path) -> u8 {
  destination = Destination(folder, file) catch Refusal(refusal) {
    return report_refusal(file, refusal.reason)
  }

  links.check(folder, "{file}")  // The file may be in the folder too.
  (bytes, mode) = copies.read_with_mode("{file}")
  @convert(file, bytes, text => destination.save(text, mode))
}

// `write` is given all of the text, or isn't called. Returns the exit code.
fn Converter.convert<E>(edit self, file: Setting, bytes: [u8], write: fn(Str) fails E) -> u8 {
  original = Original(bytes, @matcher, @mappings, edit @surveyor, @assumptions)
  print_notes(file, original.unmet, original.encodings)
  text = original.to_utf8(@unescape) else {
    _ = messages.print_all(file, visit => diagnostics.each_error(original, visit))
    return failed
  }

  write(text)
  is_warned =
    messages.print_all(file, visit => diagnostics.each_warning(original, text, @unescape, visit))
  if is_warned { has_warnings } else { no_warnings }
}

fn read(file: Setting) -> List<u8> {
  if file == "-" { io.read_stdin() } else { io.read("{file}") }
}
