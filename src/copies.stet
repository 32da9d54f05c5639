// Converts files one at a time, and writes their copies.
import error
import io
import system { Setting }
import unix { Stderr }
import ./convert { Original }
import ./diagnostics { Message }
import ./mapping { Mapping }
import ./matcher { Matcher }
import ./report
import ./survey { Surveyor }
import ./work { failed, has_warnings, no_warnings, report_error }

pub type Copier { matcher: Matcher, mappings: List<Mapping>, unescape: Bool, surveyor: Surveyor }

pub fn Copier.new(take matcher: Matcher, take mappings: List<Mapping>, unescape: Bool) -> Copier {
  surveyor = Surveyor(matcher)
  Copier { matcher, mappings, unescape, surveyor }
}

// Returns the exit code. It only fails if output is lost.
pub fn Copier.print(edit self, file: Setting) -> u8 {
  bytes = read(file) catch e { return report_error("{e}") }
  original = Original(bytes, @matcher, @mappings, edit @surveyor)
  text = original.to_utf8(@unescape) else {
    _ = print_messages(file, visit => diagnostics.each_error(original, visit))
    return failed
  }

  io.with_stdout(add => add(text))
  is_warned = print_messages(file, visit => diagnostics.each_warning(original, @unescape, visit))
  if is_warned { has_warnings } else { no_warnings }
}

fn read(file: Setting) -> List<u8> {
  if file == "-" { io.read_stdin() } else { io.read("{file}") }
}

// Returns whether there were any.
fn print_messages(file: Setting, each: fn(fn(Message))) -> Bool {
  name = error.printable(file, system.no_limit)
  var out = List<u8>(), has_any = false
  each(message => {
    has_any = true
    message.add_to(edit out, name)
    if out.size >= report.piece_size { flush(edit out) }
  })

  flush(edit out)
  has_any
}

// If standard error can't be written, the exit code still says that there were messages.
fn flush(edit out: List<u8>) {
  if not out.is_empty() { _ = Stderr.write(out) }
  out.clear()
}
