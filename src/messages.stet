// Prints errors, warnings and notes on standard error, and has the exit codes that go with them.
import io
import system
import unix { Stderr }
import ./assumptions { Unmet }
import ./diagnostics { Message }
import ./encoding { Encoding }
import ./wording { piece_size, shown }

// A run exits with the highest code that any file gave.
pub const no_warnings: u8 = 0
pub const has_warnings: u8 = 1
pub const failed: u8 = 2

pub fn report_error(message: Str) -> u8 {
  io.report(failed, "encsurvey: {system.unquoted_line(message)}")
}

pub fn report_refusal(file: Str, reason: Str) -> u8 {
  io.print_error("{shown(file)}: error: {reason}")
  failed
}

// Tells of each assumption that couldn't be followed. That leaves the exit code as it is.
pub fn print_notes(file: Str, unmet: [Unmet], encodings: [Encoding]) {
  if unmet.is_empty() { return }
  _ = print_all(file, visit => {
    for line in unmet {
      name = encodings[line.encoding].name
      visit(Message { line_number: line.line_number, column: none, problem: :unmet(name) })
    }
  })
}

// Prints the messages that `each` visits, many to a write. Returns whether there were any.
pub fn print_all(file: Str, each: fn(fn(Message))) -> Bool {
  name = shown(file)
  var out = List<u8>(), has_any = false
  each(message => {
    has_any = true
    message.add_to(edit out, name)
    if out.size >= piece_size { flush(edit out) }
  })

  flush(edit out)
  has_any
}

// If standard error can't be written, the exit code still says that there were messages.
fn flush(edit out: List<u8>) {
  if not out.is_empty() { _ = Stderr.write(out) }
  out.clear()
}
