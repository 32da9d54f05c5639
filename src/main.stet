// encsurvey --encodings FOLDER FILE...
import cli
import io
import printf
import system
import ./folder
import ./matcher { Matcher }
import ./report
import ./survey { Survey, Surveyor }

// Divides files into stretches of different Japanese encodings, and warns wherever part of a
// character looks like a backslash. A FILE of - is standard input.
data Options {
  encodings: cli.File,  // a folder with NAME.ranges and NAME.sample for each encoding
  files: Files,
}

type Files = List<cli.FileOrDash> where it.size > 0

Options is cli.Cli { encodings as "-e --encodings FOLDER", files as "FILE" }

// A run exits with the highest code that any file gave.
const no_warnings: u8 = 0
const has_warnings: u8 = 1
const failed: u8 = 2

fn main() -> u8 {
  options = cli.read<Options>("encsurvey") catch e { return cli.report(e) }
  encodings = folder.load(options.encodings.path()) catch e {
    return match e {
      folder.BadFolder(bad) => report_error(bad.message)
      io.Error(reason) => report_error("{reason}")
    }
  }

  matcher = Matcher(encodings)
  var exit_code = no_warnings, surveyor = Surveyor(matcher)
  for file in options.files {
    code = survey_file(edit surveyor, file, matcher) catch e {
      return report_error("the output is incomplete: {e}")
    }

    exit_code = max(exit_code, code)
  }

  exit_code
}

// Prints the file's stretches and then its warnings. It only fails if output is lost.
fn survey_file(edit surveyor: Surveyor, file: cli.FileOrDash, matcher: Matcher) -> u8 {
  found = survey_stream(edit surveyor, io.reader_or_stdin(file.path()), matcher) catch e {
    return report_error("{e}")
  }

  name = printf.replace_control_chars(file.text())
  io.with_stdout(add => {
    var out = List<u8>()
    report.add(edit out, name, found, matcher.encodings, (edit piece) => {
      add(piece)
      piece.clear()
    })

    add(out)
  })

  if found.warnings.byte_count() == 0 { no_warnings } else { has_warnings }
}

fn survey_stream(edit surveyor: Surveyor, take from: io.Reader, matcher: Matcher) -> Survey {
  surveyor.survey(matcher, (edit into) => {
    count = min(from.fill(1), into.size)
    into[..count].copy_from(from.buffered()[..count])
    from.skip(count)
    count
  })
}

fn report_error(message: Str) -> u8 {
  io.report(failed, "encsurvey: {system.unquoted_line(message)}")
}
