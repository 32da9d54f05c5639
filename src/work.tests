import sim
import server/scenarios { CommandResult, run_command, write_file }
import ./inputs { japanese }
import ./ledger { Reading }
import ./plain

// These jobs are so small that a few short files keep all the cores busy.
fn in_small_jobs() -> u8 { command(Sizes { files_per_job: 3, bytes_per_job: 400 }) }

fn command(sizes: Sizes) -> u8 {
  run(Env.args(), japanese, sizes) catch _ { 99 }
}

test "several cores print what the plain version does" (count: u8) with scenarios {
  var names = List<Text>(), expected = CommandResult {}, input = List<u8>()
  scenarios.run(in_small_jobs, autostart: false, () => {
    for i in 0..1 + Int(count % 12) {
      var text = inputs.any_japanese_file(sim.one_of([0, 2, 5, 30]))
      name = sim.one_of(["f{i}", "f{i}", "f{i}", "f{i}", "gone", "-"])
      match name {
        "gone" => {
          text = []
          expected.stderr.add("encsurvey: \"gone\": no such file or folder\n")
        }
        "-" => if names.has("-") { text = [] } else { input = text }
        else => write_file(name, text)
      }

      names.push(name)
      expected.stdout.add(plain.report(name, text, japanese.encodings))
    }

    expected.exit_code = if names.has("gone") {
      2
    } else {
      Int(expected.stdout.contains("warning"))
    }

    simulate(only: [], () => { expect run_command(names.join(" "), input) == expected })
  })
}

test "a report that's too long to hold is printed in its place" with scenarios {
  sizes = each(Sizes {}, Sizes { bytes_per_job: 1000 })
  scenarios.run(() => command(sizes), autostart: false, () => {
    long = List.filled_by(2 * max_worded_bytes / 5, i => if i % 2 == 0 { u8(0x95) } else { '\\' })
    write_file("long", long + [0x95, '\\', '\n', 0xff])
    write_file("a", "a")
    expect run_command("a long a").stdout
      == "a:1-1: ASCII, bytes 0-0\n"
        + plain.report("long", long + [0x95, '\\', '\n', 0xff], japanese.encodings)
        + "a:1-1: ASCII, bytes 0-0\n"
  })
}

test "a file is read afresh if its parts are missing or don't meet" with scenarios {
  is_missing = each(false, true)
  scenarios.run(
    () => {
      var worker = Worker(Env.args(), japanese)
      part = Part { start: 0, end: 1, line_count: 1, reading: Reading {} }
      {
        large = LargeFile { file: 0, stat: io.open("a").stat(), part_count: 1 }
        worker.print_parts(large, [if is_missing { none } else { part }])
      } catch _ {
        99
      }
    },
    autostart: false,
    () => {
      write_file("a", "a\nb\n")
      expect run_command("a") == CommandResult { stdout: "a:1-2: ASCII, bytes 0-3\n" }
    },
  )
}

type Change = unchanged | replaced | shortened | rewritten

// The proofs take it that each part reads the bytes of one and the same file.
test "a part is given up if its file has been replaced, cut short or rewritten" with scenarios {
  change = each(Change.all)
  scenarios.run(
    () => {
      var worker = Worker(Env.args(), japanese)
      {
        large = LargeFile { file: 0, stat: io.open("a").stat(), part_count: 1 }
        match change {
          :unchanged => {}
          :replaced => io.save("a", "c\nd\n")
          :shortened => io.open_to_write("a").resize(2)
          :rewritten => io.open_to_write("a").write_at(0, "c\nd\ne\n")
        }

        u8(Int(worker.survey_part(large, 0) is none))
      } catch _ {
        99
      }
    },
    autostart: false,
    () => {
      write_file("a", "a\nb\n")
      expect run_command("a").exit_code == Int(change is not :unchanged)
    },
  )
}

// Surveys the file in parts, and lets it become `after` once some of them have been read.
fn survey_as_it_changes(after: [u8]) -> u8 {
  var worker = Worker(Env.args(), japanese, Sizes { bytes_per_job: 8 })
  :large(large) = worker.try_survey(0) else panic("it has several parts")
  moment = Sim.below(large.part_count)
  var parts = List<Part?>()
  for index in 0..large.part_count {
    if index == moment {
      _ = tasks.sleep(1s)
      if Sim.below(4) == 0 { io.save("a", after) } else { overwrite("a", after) }
    }

    parts.push(worker.survey_part(large, index))
  }

  worker.print_parts(large, parts)
}

fn overwrite(path: Path, text: [u8]) {
  opened = io.open_to_write(path)
  opened.resize(0)
  opened.write_at(0, text)
}

// The lines are all as long, so that the parts of two such files can meet.
fn any_even_lines(count: Int) -> List<u8> {
  List
    .filled_by(count, _ => sim.one_of([[u8(0x95), '\\', '\n'], [0xa4, 0xfe, '\n']]))
    .flat_map(line => copy line[..])
}

test "a file that changes between parts is reported as it was or as it is" (n: u8) with scenarios {
  count = 6 + Int(n % 8)
  before = any_even_lines(count)
  after = any_even_lines(sim.one_of([count, Sim.below(2 * count)]))
  scenarios.run(() => survey_as_it_changes(after) catch _ { 99 }, autostart: false, () => {
    write_file("a", before)
    versions = [before, after].map(text => plain.report("a", text, japanese.encodings))
    expect versions.has(run_command("a").stdout)
  })
}
