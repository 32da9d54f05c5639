// encsurvey --encodings FOLDER [--convert [--unescape]] FILE...
import cli
import io
import system { Setting }
import ./copies { Copier }
import ./folder
import ./matcher { Matcher }
import ./work { report_error }

// Divides files into stretches of different Japanese encodings, and warns wherever part of a
// character looks like a backslash. A FILE of - is standard input.
data Options {
  encodings: cli.File,  // a folder with NAME.ranges and NAME.sample for each encoding
  convert: Bool,        // print FILE as UTF-8, using each NAME.map, and give no report
  unescape: Bool,       // drop a backslash that comes right after a character that ends in 5C
  files: Files,
}
  where not convert or files.size == 1, "--convert takes one FILE",
    convert or not unescape, "--unescape needs --convert"

type Files = List<cli.FileOrDash> where it.size > 0

Options is cli.Cli { encodings as "-e --encodings FOLDER", files as "FILE" }

fn main() -> u8 {
  // The parser takes 300 bytes for each argument, so the usual command line goes round it.
  args = Env.args()
  if is_usual(args) { return run("{args[1]}", args[2..]) }

  options = cli.read<Options>("encsurvey") catch e { return cli.report(e) }
  files: List<Setting> = options.files.map(file => file.file()?.setting() else "-")
  if options.convert {
    return convert(options.encodings.path(), files, options.unescape)
  }

  run(options.encodings.path(), files)
}

// Whether the arguments are the option, its folder and some files, with no other dashes.
fn is_usual(args: [Setting]) -> Bool {
  args.size > 2
    and (args[0] == "-e" or args[0] == "--encodings")
    and args[1..].all(arg => not arg.is_empty() and not arg.starts_with("-"))
}

fn run(encodings_folder: Path, files: [Setting]) -> u8 {
  encodings = folder.load(encodings_folder) catch e { return report_error("{e}") }
  work.run(files, Matcher(encodings)) catch e { report_lost_output(e) }
}

fn convert(encodings_folder: Path, files: [Setting], unescape: Bool) -> u8 {
  (encodings, mappings) = folder.load_with_maps(encodings_folder) catch e {
    return report_error("{e}")
  }

  var copier = Copier(Matcher(encodings), mappings, unescape)
  copier.print(files[0]) catch e { report_lost_output(e) }
}

fn report_lost_output(e: io.Error) -> u8 { report_error("the output is incomplete: {e}") }
