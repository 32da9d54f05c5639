// Converts files one at a time, and writes their copies.
import error
import io
import system { Setting }
import unix { Stderr }
import ./assumptions { Assumptions }
import ./convert { Original }
import ./diagnostics { Message }
import ./mapping { Mapping }
import ./matcher { Matcher }
import ./report
import ./survey { Surveyor }
import ./work { failed, has_warnings, no_warnings, print_notes, report_error }

pub type Copier {
  matcher: Matcher,
  mappings: List<Mapping>,
  assumptions: Assumptions,
  unescape: Bool,
  surveyor: Surveyor,
}

pub fn Copier.new(
  take matcher: Matcher,
  take mappings: List<Mapping>,
  take assumptions: Assumptions,
  unescape: Bool,
) -> Copier {
  surveyor = Surveyor(matcher)
  Copier { matcher, mappings, assumptions, unescape, surveyor }
}

// Returns the exit code. It only fails if output is lost.
pub fn Copier.print(edit self, file: Setting) -> u8 {
  @convert(file, text => io.with_stdout(add => add(text)))
}

// Writes each file to FOLDER/FILE, and returns the highest exit code.
pub fn Copier.save_all(edit self, files: [Setting], folder: Path) -> u8 {
  var exit_code = no_warnings
  for file in files {
    exit_code = max(exit_code, @save(file, folder) catch e { report_error("{e}") })
  }

  exit_code
}

fn Copier.save(edit self, file: Setting, folder: Path) -> u8 {
  if file == "-" {
    return refuse(file, "standard input has no name to give a copy")
  }

  if file.starts_with("/") { return refuse(file, "with -o, a path can't be absolute") }
  names = file.split('/').filter(name => name != "" and name != ".")
  if names.has("..") { return refuse(file, "with -o, a path can't have a .. part") }
  target = folder.inside(names.join("/")) else return refuse(file, "it's a folder")
  if io.exists(target) {
    return refuse(file, "its copy {shown(target.display())} exists already")
  }

  @convert(file, text => {
    // Each level is made by itself, so that it's synced even if an interrupted run made it.
    for depth in 0..names.size {
      io.make_folders(folder.inside(names[..depth].join("/")) else folder)
    }

    // This fails too if something has taken the name meanwhile.
    io.save_new(target, text)
  })
}

fn refuse(file: Setting, reason: Str) -> u8 {
  io.print_error("{shown(file)}: error: {reason}")
  failed
}

// `write` is given all of the text, or isn't called. Returns the exit code.
fn Copier.convert<E>(edit self, file: Setting, write: fn(Str) fails E) -> u8 {
  bytes = read(file) catch e { return report_error("{e}") }
  original = Original(bytes, @matcher, @mappings, edit @surveyor, @assumptions)
  print_notes(file, original.unmet, original.encodings)
  text = original.to_utf8(@unescape) else {
    _ = print_messages(file, visit => diagnostics.each_error(original, visit))
    return failed
  }

  write(text)
  is_warned =
    print_messages(file, visit => diagnostics.each_warning(original, text, @unescape, visit))
  if is_warned { has_warnings } else { no_warnings }
}

fn read(file: Setting) -> List<u8> {
  if file == "-" { io.read_stdin() } else { io.read("{file}") }
}

// Returns whether there were any.
fn print_messages(file: Setting, each: fn(fn(Message))) -> Bool {
  name = shown(file)
  var out = List<u8>(), has_any = false
  each(message => {
    has_any = true
    message.add_to(edit out, name)
    if out.size >= report.piece_size { flush(edit out) }
  })

  flush(edit out)
  has_any
}

fn shown(name: Str) -> Text { error.printable(name, system.no_limit) }

// If standard error can't be written, the exit code still says that there were messages.
fn flush(edit out: List<u8>) {
  if not out.is_empty() { _ = Stderr.write(out) }
  out.clear()
}
