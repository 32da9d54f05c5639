// Words and prints what goes to standard error, and has the exit codes that go with it.
import io
import system
import unix { Stderr }
import ./assumptions { Unmet }
import ./encoding { Encoding }
import ./wording { add_character, add_number, piece_size, shown }

// A run exits with the highest code that any file gave.
pub const no_warnings: u8 = 0
pub const has_warnings: u8 = 1
pub const failed: u8 = 2

pub fn report_error(message: Str) -> u8 {
  io.report(failed, "encsurvey: {system.unquoted_line(message)}")
}

pub fn report_refusal(file: Str, reason: Str) -> u8 {
  io.print_error("{shown(file)}: error: {reason}")
  failed
}

// An error, a warning or a note about a place in a file.
pub data Message { line_number: Size, column: Size?, remark: Remark }

pub type Remark =
  | unknown_line
  | unmapped(Character)
  | other_alone(given: Str, alone: Str)
  | cut_short(given: Str, other: Str)
  | private_use(Character, Char)
  | old_escape(Character)
  | lost_join(Character)
  | unmet(assumed: Str)

pub data Character { encoding: Str, bytes: [u8] }

// Tells of each assumption that couldn't be followed. That leaves the exit code as it is.
pub fn print_notes(file: Str, unmet: [Unmet], encodings: [Encoding]) {
  if unmet.is_empty() { return }
  _ = print_all(file, visit => {
    for line in unmet {
      name = encodings[line.encoding].name
      visit(Message { line_number: line.line_number, column: none, remark: :unmet(name) })
    }
  })
}

// Prints the messages that `each` visits, many to a write. Returns whether there were any.
pub fn print_all(file: Str, each: fn(fn(Message))) -> Bool {
  name = shown(file)
  var out = List<u8>(), has_any = false
  each(message => {
    has_any = true
    message.add_to(edit out, name)
    if out.size >= piece_size { flush(edit out) }
  })

  flush(edit out)
  has_any
}

// If standard error can't be written, the exit code still says that there were messages.
fn flush(edit out: List<u8>) {
  if not out.is_empty() { _ = Stderr.write(out) }
  out.clear()
}

// Adds the message to `out`, as a line.
pub fn Message.add_to(self, edit out: List<u8>, file: Str) {
  out.extend(file)
  add_number(edit out, ":", @line_number)
  if @column is some(column) { add_number(edit out, ":", column) }
  match @remark {
    :unknown_line => out.extend(": error: this line is valid in none of the encodings\n")
    :unmapped(character) => character.add_to(edit out, ": error: ", " has no mapping\n")
    :other_alone(given, alone) =>
      out.extend(": warning: converted as {given}, but alone this line looks like {alone}\n")
    :cut_short(given, other) => out.extend(
      ": warning: converted as {given}, but this line looks like {other} that was cut short\n"
    )
    :private_use(character, char) => {
      code_point = Int(char).hex(4).upper_ascii()
      character.add_to(
        edit out,
        ": warning: ",
        " becomes the private-use character U+{code_point}\n",
      )
    }
    :old_escape(character) =>
      character.add_to(edit out, ": warning: the backslash after ", " may be an old escape\n")
    :lost_join(character) =>
      character.add_to(edit out, ": warning: ", " no longer joins the next line to this one\n")
    :unmet(assumed) =>
      out.extend(": note: this line isn't valid in {assumed}, so --assume is ignored for it\n")
  }
}

inline fn Character.add_to(self, edit out: List<u8>, before: Str, after: Str) {
  out.extend(before)
  add_character(edit out, @encoding, @bytes)
  out.extend(after)
}
