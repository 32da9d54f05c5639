// encsurvey -e FOLDER [--assume LINES=NAME]... [--convert [--unescape] [-o FOLDER]] FILE...
import cli
import io
import system { Setting }
import ./assumptions { Assumptions }
import ./convert { Original }
import ./copies { Copier }
import ./folder
import ./links
import ./matcher { Matcher }
import ./messages { report_error }
import ./work

// Rule 8. A file is only ever written by a call that can't replace one, and that's given a whole
// conversion.
claim never uses files except [files.read, io.make_folders, copies.save_new]

claim before copies.save_new(_, _, bytes, _) {
  last Original.to_utf8 returned converted and converted is some(text) and bytes == text.bytes
}

// Divides files into stretches of different Japanese encodings, and warns wherever part of a
// character looks like a backslash. A FILE of - is standard input.
data Options {
  encodings: cli.File,  // a folder with NAME.ranges and NAME.sample for each encoding
  assume: List<Text>,   // read these lines of one FILE as NAME, as in 2=EUC-JP or 40-55=Shift_JIS
  convert: Bool,        // print FILE as UTF-8, using each NAME.map, and give no report
  unescape: Bool,       // drop a backslash that comes right after a character that ends in 5C
  out: cli.File?,       // write each converted FILE to FOLDER/FILE
  files: Files,
}
  where assume.is_empty() or files.size == 1, "--assume takes exactly one FILE",
    convert or out is none, "-o needs --convert",
    not convert or out is not none or files.size == 1, "converting several files needs -o",
    convert or not unescape, "--unescape needs --convert"

type Files = List<cli.FileOrDash> where it.size > 0

Options is cli.Cli {
  encodings as "-e --encodings FOLDER",
  assume as "--assume LINES=NAME",
  out as "-o FOLDER",
  files as "FILE"
}

fn main() -> u8 {
  // The parser takes 300 bytes for each argument, so the usual command line goes round it.
  args = Env.args()
  if is_usual(args) { return run("{args[1]}", args[2..]) }

  options = cli.read<Options>("encsurvey") catch e { return cli.report(e) }
  files: List<Setting> = options.files.map(file => file.file()?.setting() else "-")
  encodings_folder = options.encodings.path()
  if options.convert {
    return convert(encodings_folder, files, options.assume, options.unescape, options.out?.path())
  }

  if options.assume.is_empty() { return run(encodings_folder, files) }
  run_assuming(encodings_folder, files[0], options.assume)
}

// Whether the arguments are the option, its folder and some files, with no other dashes.
fn is_usual(args: [Setting]) -> Bool {
  args.size > 2
    and (args[0] == "-e" or args[0] == "--encodings")
    and args[1..].all(arg => not arg.is_empty() and not arg.starts_with("-"))
}

fn run(encodings_folder: Path, files: [Setting]) -> u8 {
  encodings = folder.load(encodings_folder) catch e { return report_error("{e}") }
  work.run(files, Matcher(encodings)) catch e { report_lost_output(e) }
}

fn run_assuming(encodings_folder: Path, file: Setting, assume: [Text]) -> u8 {
  encodings = folder.load(encodings_folder) catch e { return report_error("{e}") }
  assumptions = Assumptions.parse(assume, encodings) catch e { return report_error("{e}") }
  work.run_assuming(file, Matcher(encodings), assumptions) catch e { report_lost_output(e) }
}

fn convert(
  encodings_folder: Path,
  files: [Setting],
  assume: [Text],
  unescape: Bool,
  out: Path?,
) -> u8 {
  if out is some(out_folder) {
    links.check(out_folder, encodings_folder) catch e { return report_error("{e}") }
  }

  (encodings, mappings) = folder.load_with_maps(encodings_folder) catch e {
    return report_error("{e}")
  }

  assumptions = Assumptions.parse(assume, encodings) catch e { return report_error("{e}") }
  var copier = Copier(Matcher(encodings), mappings, assumptions, unescape)
  if out is some(out_folder) { return copier.save_all(files, out_folder) }
  copier.print(files[0]) catch e { report_lost_output(e) }
}

fn report_lost_output(e: io.Error) -> u8 { report_error("the output is incomplete: {e}") }
