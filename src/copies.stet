// Converts files one at a time, and writes their copies.
import file_changes { PendingFile, SaveOptions }
import file_details
import io
import system { FsError, OpenFile, Setting }
import unix { FileControl, FileInfo }
import ./assumptions { Assumptions }
import ./convert { Original }
import ./diagnostics
import ./links
import ./mapping { Mapping }
import ./matcher { Matcher }
import ./messages { failed, has_warnings, no_warnings, print_notes, report_error, report_refusal }
import ./split_path { SplitPath }
import ./survey { Surveyor }
import ./wording { shown }

pub type Copier {
  matcher: Matcher,
  mappings: List<Mapping>,
  assumptions: Assumptions,
  unescape: Bool,
  surveyor: Surveyor,
}

pub fn Copier.new(
  take matcher: Matcher,
  take mappings: List<Mapping>,
  take assumptions: Assumptions,
  unescape: Bool,
) -> Copier {
  surveyor = Surveyor(matcher)
  Copier { matcher, mappings, assumptions, unescape, surveyor }
}

// Returns the exit code. It only fails if output is lost.
pub fn Copier.print(edit self, file: Setting) -> u8 {
  bytes = read(file) catch e { return report_error("{e}") }
  @convert(file, bytes, text => io.with_stdout(add => add(text)))
}

// Writes each file to FOLDER/FILE, and returns the highest exit code.
pub fn Copier.save_all(edit self, files: [Setting], folder: Path) -> u8 {
  var exit_code = no_warnings
  for file in files {
    exit_code = max(exit_code, @save(file, folder) catch e { report_error("{e}") })
  }

  exit_code
}

fn Copier.save(edit self, file: Setting, folder: Path) -> u8 {
  if file == "-" {
    return report_refusal(file, "standard input has no name to give a copy")
  }

  SplitPath { is_absolute, names } = SplitPath(file)
  if is_absolute {
    return report_refusal(file, "with -o, a path can't be absolute")
  }

  if names.has("..") {
    return report_refusal(file, "with -o, a path can't have a .. part")
  }

  target = folder.inside(names.join("/")) else return report_refusal(file, "it's a folder")
  links.check(folder, target, :keep_link)
  if io.exists(target) {
    return report_refusal(file, "its copy {shown(target.display())} exists already")
  }

  links.check(folder, "{file}")  // The file may be in the folder too.
  (bytes, mode) = read_with_mode("{file}")
  @convert(file, bytes, text => {
    // Each level is made by itself, so that it's synced even if an interrupted run made it.
    for depth in 0..names.size {
      io.make_folders(folder.inside(names[..depth].join("/")) else folder)
    }

    // This fails too if something has taken the name meanwhile.
    parent = folder.inside(names[..names.size - 1].join("/")) else folder
    save_new(parent, names[names.size - 1], text, mode)
  })
}

// The read, write and execute bits.
type Mode = Int where 0 <= it <= 0o777

// Only a regular file has a mode to pass on. It's that of the very file that was read.
fn read_with_mode(path: Path) -> (List<u8>, Mode?) {
  opened = io.open(path)
  bytes = opened.read_all()
  metadata = file_details.metadata_of(opened)
  (bytes, if metadata.kind is :file { metadata.mode & 0o777 } else { none })
}

// Like `io.save_new`, but the file has just this mode, whatever the umask is, and has it before any
// of its bytes are written. With no mode, it's like any new file.
pub fn save_new(folder: Path, name: Str, bytes: [u8], mode: Mode?) {
  claim never uses files except [
    files.read,
    io.Folder.open_to_edit,
    file_changes.with_uncommitted_file_in,
    set_mode,
    OpenFile.write_at,
    PendingFile.commit,
  ]

  // It replaces nothing, and nobody else can open the draft until it has its mode.
  claim before file_changes.with_uncommitted_file_in(_, _, options, _) {
    options.overwrite is :nothing and (mode is none or options.mode == 0o600)
  }

  claim before OpenFile.write_at(_, at, data) {
    at == 0
      and data == bytes
      and (mode is none or (last set_mode(_, bits) returned _ and bits == mode))
  }

  claim before PendingFile.commit(_) { OpenFile.write_at returned _ }

  parent = io.Folder.open_to_edit(folder)
  options = SaveOptions { mode: if mode is none { 0o666 } else { 0o600 }, overwrite: :nothing }
  file_changes.with_uncommitted_file_in(parent, name, options, draft => {
    {
      if mode is some(bits) { set_mode(draft.file, bits) }
      draft.file.write_at(0, bytes)
    } catch reason {
      fail parent.error(name, reason)
    }

    draft.commit()
  })
}

// Some disks, such as FAT, report success and keep a mode of their own.
fn set_mode(file: OpenFile, mode: Mode) fails FsError {
  claim never uses files except [files.read, FileControl.chmod_in]

  if FileControl.chmod_in(file, "", mode) is :failed(reason) { fail reason }
  match FileInfo.stat_of(file) {
    :ok(found) => if found.mode != mode { fail :unsupported }
    :failed(reason) => fail reason
  }
}

// `write` is given all of the text, or isn't called. Returns the exit code.
fn Copier.convert<E>(edit self, file: Setting, bytes: [u8], write: fn(Str) fails E) -> u8 {
  original = Original(bytes, @matcher, @mappings, edit @surveyor, @assumptions)
  print_notes(file, original.unmet, original.encodings)
  text = original.to_utf8(@unescape) else {
    _ = messages.print_all(file, visit => diagnostics.each_error(original, visit))
    return failed
  }

  write(text)
  is_warned =
    messages.print_all(file, visit => diagnostics.each_warning(original, text, @unescape, visit))
  if is_warned { has_warnings } else { no_warnings }
}

fn read(file: Setting) -> List<u8> {
  if file == "-" { io.read_stdin() } else { io.read("{file}") }
}
