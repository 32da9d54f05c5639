// encsurvey --encodings FOLDER FILE...
import cli
import io
import ./folder
import ./matcher { Matcher }
import ./work { report_error }

// Divides files into stretches of different Japanese encodings, and warns wherever part of a
// character looks like a backslash. A FILE of - is standard input.
data Options {
  encodings: cli.File,  // a folder with NAME.ranges and NAME.sample for each encoding
  files: Files,
}

type Files = List<cli.FileOrDash> where it.size > 0

Options is cli.Cli { encodings as "-e --encodings FOLDER", files as "FILE" }

fn main() -> u8 {
  options = cli.read<Options>("encsurvey") catch e { return cli.report(e) }
  encodings = folder.load(options.encodings.path()) catch e {
    return match e {
      folder.BadFolder(bad) => report_error(bad.message)
      io.Error(reason) => report_error("{reason}")
    }
  }

  work.run(options.files, Matcher(encodings)) catch e {
    report_error("the output is incomplete: {e}")
  }
}
