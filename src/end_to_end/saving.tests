// Where `-o` puts copies, what it refuses, and the modes that they get.
import file_details
import io
import server/scenarios { CommandResult, read_file, run_command, write_file }
import ./machines { error_result, warned_result, with_toys }

test "-o writes each file that has no error, and its copy converts to itself" with scenarios {
  with_toys(() => {
    write_file("u/UTF-8.ranges", "C2-DF 80-BF\nE0-EF 80-BF 80-BF\nF0-F4 80-BF 80-BF 80-BF\n")
    write_file("u/UTF-8.sample", "値を表示する\n")
    write_file("bad.c", "// ā\n// 字\n")
    write_file("src/good.c", "// ōAō\\.\r\n// āī\r\n")
    expect run_command("-e e --convert -o out bad.c src/good.c")
      == error_result("bad.c:2: error: this line is valid in none of the encodings")
    expect read_file("out/bad.c") is none
    expect run_command("-e u --convert out/src/good.c")
      == CommandResult { stdout: "// 示表.\r\n// あう\r\n" }
  })
}

test "with -o, messages come in the order of the files, and the highest code wins" with scenarios {
  with_toys(() => {
    write_file("z", "ō\\")
    write_file("a", "")
    warning = "z:1:3: warning: Kanji character C58D5C no longer joins the next line to this one"
    expect run_command("-e e --convert -o one a") == CommandResult {}
    expect run_command("-e e --convert -o two z a") == warned_result("", warning)
    expect run_command("-e e --convert -o three gone z a")
      == error_result("encsurvey: \"gone\": no such file or folder\n{warning}")
    expect (read_file("three/z"), read_file("three/a")) == (some("表"), some(""))
  })
}

test "-o refuses a name that has no place in its folder, and no other" with scenarios {
  with_toys(() => {
    for name in ["f", "d/f", "d/..f.."] { write_file(name, "āē") }
    expect run_command("-e e --convert -o out - /f ../f d/../f .. . ./f d//..f..")
      == CommandResult {
        exit_code: 2,
        stderr: """
          -: error: standard input has no name to give a copy
          /f: error: with -o, a path can't be absolute
          ../f: error: with -o, a path can't have a .. part
          d/../f: error: with -o, a path can't have a .. part
          ..: error: with -o, a path can't have a .. part
          .: error: it's a folder

          """,
      }

    expect (read_file("out/f"), read_file("out/d/..f..")) == (some("あい"), some("あい"))
  })
}

test "-o never replaces a file" with scenarios {
  with_toys(() => {
    write_file("f", "āē")
    write_file("out/f", "mine")
    expect run_command("-e e --convert -o out f")
      == error_result("f: error: its copy out/f exists already")
    expect run_command("-e e --convert -o . f").exit_code == 2
    expect run_command("-e e --convert -o new f f")
      == error_result("f: error: its copy new/f exists already")
    expect ["f", "out/f", "new/f"].map(name => read_file(name)) == ["āē", "mine", "あい"]
  })
}

test "-o goes on after a refused name and a copy that exists" with scenarios {
  with_toys(() => {
    write_file("f", "āē\n")
    write_file("d/g", "ōA\n")
    write_file("out/f", "mine\n")
    expect run_command("-e e --convert -o out d/../f f ./d//g") == error_result("""
      d/../f: error: with -o, a path can't have a .. part
      f: error: its copy out/f exists already
      """)

    expect (read_file("out/f"), read_file("out/d/g")) == (some("mine\n"), some("示\n"))
    expect run_command("-e e out/f out/d/g") == CommandResult {
      exit_code: 1,
      stdout: """
        out/f:1-1: ASCII, bytes 0-4
        out/d/g:1-1: unknown, bytes 0-3, 1 non-ASCII line
        out/d/g:1: warning: this line is valid in none of the encodings

        """,
    }
  })
}

test "a copy can go in a folder that can be written but not listed" with scenarios {
  with_toys(() => {
    write_file("f", "āē")
    io.make_folders("out")
    file_details.chmod("out", 0o300)
    expect run_command("-e e --convert -o out f") == CommandResult {}
    expect read_file("out/f") == "あい"
  })
}

test "a copy is whole or absent, whatever fails" with scenarios {
  with_toys(() => {
    write_file("src/f", "āē\n".repeat(2000))
    scenarios.check_all_or_nothing("-e e --convert -o out src/f", reads: ["-e e out/src/f"])
  })
}

test "of two runs that want the same copy, only one writes it" with scenarios {
  with_toys(() => {
    write_file("a/f", "āē")
    write_file("f", "ōA")
    scenarios.check_concurrent("-e e --convert -o out a/f", "-e e --convert -o out/a f")
  })
}

fn mode_of(path: Path) -> Int? { file_details.metadata(path, follow: false)?.mode }

test "a private file's copy is private, and a script's can be run" with scenarios {
  with_toys(() => {
    mode = each(0o600, 0o755)
    write_file("f", "āē")
    file_details.chmod("f", mode)
    expect run_command("-e e --convert -o out f") == CommandResult {}
    expect mode_of("out/f") == mode
  })
}

type Mode = Int where 0 <= it <= 0o7777

// The simulated user is root, who can read a file of any mode.
test "a copy has just its file's nine bits, with any umask" (mode: Mode, umask: u8) with scenarios {
  with_toys(() => {
    scenarios.main_host().edit_disk(disk => {
      disk.ignores_modes = true
      disk.default_umask = Int(umask)
    })

    write_file("f", "āē")
    file_details.chmod("f", mode)
    expect run_command("-e e --convert -o out f") == CommandResult {}
    expect mode_of("out/f") == mode & 0o777
  })
}

test "a run that's killed leaves no open draft, and no copy of another mode" with scenarios {
  with_toys(() => {
    mode = each(0o600, 0o400, 0o775)
    write_file("f", "āē")
    file_details.chmod("f", mode)
    io.make_folders("out")
    simulate(only: [:crash], () => { _ = run_command("-e e --convert -o out f") })
    for name in io.list_names("out") {
      found = mode_of("out/{name}") else panic("it was listed")
      expect if name == "f" { found == mode } else { (found & 0o077 & ~mode) == 0 }
    }

    // The next attempt clears a draft away, even a read-only one.
    if read_file("out/f") is none { _ = run_command("-e e --convert -o out f") }
    expect io.list_names("out") == ["f"]
  })
}

test "a disk that can't keep a file's mode gets no copy of it" with scenarios {
  with_toys(() => {
    write_file("f", "āē")
    file_details.chmod("f", 0o600)
    io.make_folders("out")
    scenarios.main_host().edit_disk(disk => { disk.fixed_mode = 0o755 })
    expect run_command("-e e --convert -o out f")
      == error_result("encsurvey: \"out/f\": the disk or system doesn't support that")
    expect io.list_names("out").is_empty()
  })
}
