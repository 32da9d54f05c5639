// Finds where `-o` puts a file's copy, and saves it there. No other module may change the disk.
import file_changes { PendingFile, SaveOptions }
import file_details
import io
import system { FsError, OpenFile }
import unix { FileControl, FileInfo }
import ./links
import ./split_path { SplitPath }
import ./wording { shown }

// Why a file can't have a copy.
pub data Refusal { reason: Text }

// A free name for a copy, in `folder` or in the subfolders below it. They may not exist yet.
pub type Destination { folder: Path, subfolders: List<Text>, name: Text }

// The copy of FILE is FOLDER/FILE.
pub fn Destination.new(folder: Path, file: Str) -> Destination {
  var names = names_of_copy(file)
  target = folder.inside(names.join("/")) else fail Refusal { reason: "it's a folder" }
  links.check(folder, target, :keep_link)
  if io.exists(target) {
    fail Refusal { reason: "its copy {shown(target.display())} exists already" }
  }

  name = names.pop() else panic("the target has a name")
  Destination { folder, subfolders: names, name }
}

fn names_of_copy(file: Str) -> List<Text> {
  if file == "-" {
    fail Refusal { reason: "standard input has no name to give a copy" }
  }

  SplitPath { is_absolute, names } = SplitPath(file)
  if is_absolute { fail Refusal { reason: "with -o, a path can't be absolute" } }
  if names.has("..") {
    fail Refusal { reason: "with -o, a path can't have a .. part" }
  }

  names
}

// It fails if something has taken the name meanwhile.
pub fn Destination.save(self, bytes: [u8], mode: Mode?) {
  // Each level is made by itself, so that it's synced even if an interrupted run made it.
  for depth in 0..=@subfolders.size { io.make_folders(@folder_at(depth)) }
  save_new(@folder_at(@subfolders.size), @name, bytes, mode)
}

fn Destination.folder_at(self, depth: Size) -> Path {
  @folder.inside(@subfolders[..depth].join("/")) else @folder
}

// The read, write and execute bits.
pub type Mode = Int where 0 <= it <= 0o777

// Only a regular file has a mode to pass on. It's that of the very file that was read.
pub fn read_with_mode(path: Path) -> (List<u8>, Mode?) {
  opened = io.open(path)
  bytes = opened.read_all()
  metadata = file_details.metadata_of(opened)
  (bytes, if metadata.kind is :file { metadata.mode & 0o777 } else { none })
}

// Like `io.save_new`, but the file has just this mode, whatever the umask is, and has it before any
// of its bytes are written. With no mode, it's like any new file.
pub fn save_new(folder: Path, name: Str, bytes: [u8], mode: Mode?) {
  claim never uses files except [
    files.read,
    io.Folder.open_to_edit,
    file_changes.with_uncommitted_file_in,
    set_mode,
    OpenFile.write_at,
    PendingFile.commit,
  ]

  // It replaces nothing, and nobody else can open the draft until it has its mode.
  claim before file_changes.with_uncommitted_file_in(_, _, options, _) {
    options.overwrite is :nothing and (mode is none or options.mode == 0o600)
  }

  claim before OpenFile.write_at(_, at, data) {
    at == 0
      and data == bytes
      and (mode is none or (last set_mode(_, bits) returned _ and bits == mode))
  }

  claim before PendingFile.commit(_) { OpenFile.write_at returned _ }

  parent = io.Folder.open_to_edit(folder)
  options = SaveOptions { mode: if mode is none { 0o666 } else { 0o600 }, overwrite: :nothing }
  file_changes.with_uncommitted_file_in(parent, name, options, draft => {
    {
      if mode is some(bits) { set_mode(draft.file, bits) }
      draft.file.write_at(0, bytes)
    } catch reason {
      fail parent.error(name, reason)
    }

    draft.commit()
  })
}

// Some disks, such as FAT, report success and keep a mode of their own.
fn set_mode(file: OpenFile, mode: Mode) fails FsError {
  claim never uses files except [files.read, FileControl.chmod_in]

  if FileControl.chmod_in(file, "", mode) is :failed(reason) { fail reason }
  match FileInfo.stat_of(file) {
    :ok(found) => if found.mode != mode { fail :unsupported }
    :failed(reason) => fail reason
  }
}
