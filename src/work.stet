// Surveys the files on all the cores, and prints their reports in order.
import cores
import io
import system { Setting }
import tasks
import ./assumptions { Assumptions }
import ./board { Board, LargeFile, Outcome }
import ./matcher { Matcher }
import ./messages { has_warnings, no_warnings, print_notes, report_error }
import ./report
import ./survey { Part, Survey, Surveyor }
import ./wording { shown }

// How the work is divided. The tests make these small.
pub data Sizes { files_per_job: Size = 32, bytes_per_job: Size = 1 << 20 }

locked port Jobs = Board {
  next,
  add_files,
  add_parts,
  finish_files,
  finish_part,
  printed,
  exit_code,
  has_work_to_share,
}

const changed = tasks.Notify.new()

// Returns the exit code. It only fails if output is lost.
pub fn run(files: [Setting], matcher: Matcher, sizes: Sizes = Sizes {}) -> u8 {
  with Jobs = Board(files.size, sizes.files_per_job, changed) {
    // Starting the other cores takes longer than a few small files do.
    if not work(files, matcher, sizes, until: () => Jobs.has_work_to_share()) {
      cores.each(cores.count(), _ => { _ = work(files, matcher, sizes, until: () => false) })
    }

    Jobs.exit_code()
  }
}

// The same, for a file with assumptions. It's read in one piece, so that its lines' numbers are
// known.
pub fn run_assuming(file: Setting, matcher: Matcher, assumptions: Assumptions) -> u8 {
  var worker = Worker([file], matcher)
  worker.print_in_turn(0, none, assumptions)
}

// What a core works with.
data Worker { files: [Setting], matcher: read Matcher, sizes: Sizes, surveyor: Surveyor }

fn Worker.new(files: [Setting], matcher: Matcher, sizes: Sizes = Sizes {}) -> Worker {
  from files, matcher

  Worker { files, matcher, sizes, surveyor: Surveyor(matcher) }
}

// Returns true if no work is left.
fn work(files: [Setting], matcher: Matcher, sizes: Sizes, until: fn() -> Bool) -> Bool {
  var worker = Worker(files, matcher, sizes)
  while not until() {
    // A core is only canceled when another has failed.
    :ok(job) = changed.wait_for_item(() => Jobs.next()) else return true
    match take job {
      :survey_files(from, to) => worker.survey_files(from, to)
      :survey_part(large, index) => Jobs.finish_part(large, index, worker.survey_part(large, index))
      :print(outcome) => Jobs.printed(worker.print(outcome))
      :stop => return true
    }
  }

  false
}

// Words the reports of as many of these files as make one job, and gives the others back.
fn Worker.survey_files(edit self, from: Size, to: Size) {
  var text = List<u8>(), exit_code = no_warnings, byte_count = 0, file = from, is_handed_on = false
  while file < to and byte_count < @sizes.bytes_per_job {
    match take @try_survey(file) {
      :surveyed(found) => {
        report.add(edit text, @name(file), found, @matcher.encodings, (edit _) => {})
        exit_code = max(exit_code, exit_code_of(found))
        byte_count += found.size()
        file += 1
        continue
      }
      :large(large) => Jobs.add_parts(large)
      :put_off(outcome) => Jobs.finish_files(file, file + 1, outcome)
    }

    is_handed_on = true
    break
  }

  // What's left may have files as large as these, so it's dealt out in smaller jobs.
  Jobs.add_files(file + Int(is_handed_on), to, max((file - from) / 2, 1))
  if file > from { Jobs.finish_files(from, file, :reports(text, exit_code)) }
}

type Attempt = surveyed(Survey) | large(LargeFile) | put_off(Outcome)

// A survey that's larger than this isn't worded until it can be printed.
const max_worded_bytes = 16 * 1024

// Only surveys an ordinary file that can be read. Anything else waits for its turn, so that
// standard input and pipes are read in order, and errors are reported in order.
fn Worker.try_survey(edit self, file: Size) -> Attempt {
  again: Attempt = :put_off(:read_in_turn(file, none))
  opened = io.open(@path(file) else return again) catch _ { return again }
  stat = opened.stat() catch _ { return again }

  // A pipe has to stay open, or its writer would find that it has no reader.
  if stat.kind is not :file { return :put_off(:read_in_turn(file, opened)) }

  if stat.size > 2 * @sizes.bytes_per_job {
    return :large(LargeFile { file, stat, part_count: stat.size.ceil_div(@sizes.bytes_per_job) })
  }

  // The files that the system makes up as they're read say that they're empty.
  found = (if stat.size == 0 {
    @survey_stream(opened.reader())
  } else {
    @survey_file(opened, stat.size)
  }) catch _ {
    return again
  }

  if found.byte_count() > max_worded_bytes {
    :put_off(:long_report(file, found))
  } else {
    :surveyed(found)
  }
}

fn Worker.survey_file(edit self, opened: io.File, size: Size) -> Survey {
  var at: Size = 0
  @surveyor.survey(@matcher, (edit into) => {
    count = read_at(opened, size, at, edit into)
    at += count
    count
  })
}

// Each part opens the file again, which may be long after the one before. It's none if that fails,
// or if the file has changed by the time that the part has been read.
fn Worker.survey_part(edit self, large: LargeFile, index: Size) -> Part? {
  start = index * @sizes.bytes_per_job
  {
    opened = io.open(try @path(large.file))
    part = @surveyor.survey_part(@matcher, start, start + @sizes.bytes_per_job, (at, edit into) => {
      read_at(opened, large.stat.size, at, edit into)
    })

    if opened.stat() != large.stat { return none }
    part
  } catch _ {
    none
  }
}

// If the file has grown, this stops at the size that it had. It fails if the file is shorter.
fn read_at(opened: io.File, size: Size, at: Size, edit into: [u8]) -> Size {
  count = min(into.size, size - at)
  if count > 0 and opened.read_at(at, edit into[..count]) < count { fail opened.error(:changed) }
  count
}

fn Worker.survey_stream(
  edit self,
  take from: io.Reader,
  assumptions: Assumptions = Assumptions(),
) -> Survey {
  @surveyor.survey(@matcher, (edit into) => {
    count = min(from.fill(1), into.size)
    into[..count].copy_from(from.buffered()[..count])
    from.skip(count)
    count
  }, assumptions)
}

// Returns the outcome's exit code.
fn Worker.print(edit self, take outcome: Outcome) -> u8 {
  match take outcome {
    :reports(text, exit_code) => {
      io.with_stdout(add => add(text))
      exit_code
    }
    :long_report(file, found) => @print_survey(file, found)
    :parts(large, parts) => @print_parts(large, parts)
    :read_in_turn(file, opened) => @print_in_turn(file, opened)
  }
}

// The file is read afresh if a part was given up, or if the parts don't meet. That can happen after
// a change that kept its size and time.
fn Worker.print_parts(edit self, large: LargeFile, take parts: List<Part?>) -> u8 {
  var all = List<Part>()
  for part in take parts {
    all.push(take part else return @print_in_turn(large.file, none))
  }

  if not survey.cover(all, large.stat.size) { return @print_in_turn(large.file, none) }
  @print_survey(large.file, Survey.join(large.stat.size, all))
}

fn Worker.print_in_turn(
  edit self,
  file: Size,
  take opened: io.File?,
  assumptions: Assumptions = Assumptions(),
) -> u8 {
  found = @survey_stream(@reader(file, opened), assumptions) catch e { return report_error("{e}") }
  print_notes(@files[file], found.unmet, @matcher.encodings)
  @print_survey(file, found)
}

fn Worker.reader(self, file: Size, take opened: io.File?) -> io.Reader {
  match take opened {
    some(each) => each.into_reader()
    none => io.reader_or_stdin(@path(file))
  }
}

fn Worker.print_survey(self, file: Size, found: Survey) -> u8 {
  io.with_stdout(add => {
    var text = List<u8>()
    report.add(edit text, @name(file), found, @matcher.encodings, (edit piece) => {
      add(piece)
      piece.clear()
    })

    add(text)
  })

  exit_code_of(found)
}

// Returns none for standard input.
fn Worker.path(self, file: Size) -> Path? {
  if @files[file] == "-" { return none }
  path: Path = "{@files[file]}"
  path
}

fn Worker.name(self, file: Size) -> Text { shown(@files[file]) }

fn exit_code_of(found: Survey) -> u8 {
  if found.has_warnings() { has_warnings } else { no_warnings }
}
