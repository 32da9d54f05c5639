// encsurvey -e FOLDER [--assume LINES=NAME]... [--convert [--unescape] [-o FOLDER]] FILE...
import cli
import io
import system { Setting }
import ./assumptions { Assumptions }
import ./convert { Original }
import ./converter { Converter }
import ./copies
import ./folder
import ./links
import ./mapping { Mapping }
import ./matcher { Matcher }
import ./messages { report_error }
import ./work

// Rule 8. A file is only ever written by a call that can't replace one, and that's given a whole
// conversion.
claim never uses files except [files.read, io.make_folders, copies.save_new]

claim before copies.save_new(_, _, bytes, _) {
  last Original.to_utf8 returned converted and converted is some(text) and bytes == text.bytes
}

// Divides files into stretches of different Japanese encodings, and warns wherever part of a
// character looks like a backslash. A FILE of - is standard input.
data Options {
  encodings: cli.File,  // a folder with NAME.ranges and NAME.sample for each encoding
  assume: List<Text>,   // read these lines of one FILE as NAME, as in 2=EUC-JP or 40-55=Shift_JIS
  convert: Bool,        // print FILE as UTF-8, using each NAME.map, and give no report
  unescape: Bool,       // drop a backslash that comes right after a character that ends in 5C
  out: cli.File?,       // write each converted FILE to FOLDER/FILE
  files: Files,
}
  where assume.is_empty() or files.size == 1, "--assume takes exactly one FILE",
    convert or out is none, "-o needs --convert",
    not convert or out is not none or files.size == 1, "converting several files needs -o",
    convert or not unescape, "--unescape needs --convert"

type Files = List<cli.FileOrDash> where it.size > 0

Options is cli.Cli {
  encodings as "-e --encodings FOLDER",
  assume as "--assume LINES=NAME",
  out as "-o FOLDER",
  files as "FILE"
}

type Task = survey | convert(unescape: Bool, out: Path?)

pub fn main() -> u8 {
  // The parser takes 300 bytes for each argument, so the usual command line goes round it.
  args = Env.args()
  if is_usual(args) { return run(:survey, "{args[1]}", args[2..], assume: []) }

  options = cli.read<Options>("encsurvey") catch e { return cli.report(e) }
  files: List<Setting> = options.files.map(file => file.file()?.setting() else "-")
  task: Task = if options.convert {
    :convert(options.unescape, options.out?.path())
  } else {
    :survey
  }

  run(task, options.encodings.path(), files, options.assume)
}

// Whether the arguments are the option, its folder and some files, with no other dashes.
fn is_usual(args: [Setting]) -> Bool {
  args.size > 2
    and (args[0] == "-e" or args[0] == "--encodings")
    and args[1..].all(arg => not arg.is_empty() and not arg.starts_with("-"))
}

fn run(task: Task, encodings_folder: Path, files: [Setting], assume: [Text]) -> u8 {
  setup = load(task, encodings_folder, assume) catch e { return report_error("{e}") }
  carry_out(task, files, setup) catch e { report_error("the output is incomplete: {e}") }
}

// Only a conversion has mappings.
data Setup { matcher: Matcher, mappings: List<Mapping>, assumptions: Assumptions }

fn load(task: Task, encodings_folder: Path, assume: [Text]) -> Setup {
  // The encodings may be in the output folder.
  if task is :convert(_, some(out)) { links.check(out, encodings_folder) }

  (encodings, mappings) = folder.load(encodings_folder, with_maps: task is not :survey)
  assumptions = Assumptions.parse(assume, encodings)
  Setup { matcher: Matcher(encodings), mappings, assumptions }
}

// Returns the exit code. It only fails if output is lost.
fn carry_out(task: Task, files: [Setting], take setup: Setup) -> u8 {
  Setup { matcher, mappings, assumptions } = take setup
  match task {
    :survey if assumptions.is_empty() => work.run(files, matcher)
    :survey => work.run_assuming(files[0], matcher, assumptions)
    :convert(unescape, out) => {
      var converter = Converter(matcher, mappings, assumptions, unescape)
      if out is some(path) { converter.save_all(files, path) } else { converter.print(files[0]) }
    }
  }
}
