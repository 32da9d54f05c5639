// What `--assume` overrules, the notes that it gives, and the values that it refuses.
import server/scenarios { CommandResult, read_file, run_command, write_file }
import ./machines { error_result, warned_result, with_lookalikes, with_toys }

test "--assume changes a survey's stretches, counts and warnings" with scenarios {
  with_toys(() => {
    write_file("f", "āē\n// é\\\nx;\nīā\n")
    expect run_command("-e e --assume 2=Kanji f") == CommandResult {
      exit_code: 1,
      stdout: """
        f:1-1: Kana, bytes 0-4, 1 non-ASCII line
        f:2-3: Kanji, bytes 5-14, 1 non-ASCII line
        f:4-4: Kana, bytes 15-19, 1 non-ASCII line
        f:2:6: warning: part of Kanji character C3A95C looks like a backslash, and may join the next line to this one

        """,
    }

    write_file("f", "é\\.\r\né\\.\r\n")
    expect run_command("-e e --assume 1=Kana f") == CommandResult {
      exit_code: 1,
      stdout: """
        f:1-1: Kana, bytes 0-5, 1 non-ASCII line
        f:2-2: Kanji, bytes 6-11, 1 non-ASCII line, 1 doubtful
        f:2:3: warning: part of Kanji character C3A95C looks like a backslash

        """,
    }
  })
}

test "the later --assume wins, and lines past the end are ignored" with scenarios {
  with_toys(() => {
    write_file("f", "āē\néA\néA\néA\néA")
    expect run_command("-e e --assume 2-99=Kanji --assume 3=Kana f") == CommandResult {
      stdout: """
        f:1-1: Kana, bytes 0-4, 1 non-ASCII line
        f:2-2: Kanji, bytes 5-8, 1 non-ASCII line
        f:3-3: Kana, bytes 9-12, 1 non-ASCII line
        f:4-5: Kanji, bytes 13-19, 2 non-ASCII lines

        """,
    }

    expect run_command("-e e --assume 6=Kanji f") == run_command("-e e f")
    expect run_command("-e e --assume 1=Kanji -") == CommandResult {}
    expect run_command("-e e --assume 1=Kanji gone") == run_command("-e e gone")
  })
}

test "--assume overrules or confirms a conversion's guess" with scenarios {
  with_toys(() => {
    write_file("f", "āē\néA\nīā\n")
    expect run_command("-e e --convert --assume 2=Kanji f")
      == CommandResult { stdout: "あい\n値\nうあ\n" }
    expect run_command("-e e --convert --assume 2=Kana -", input: "āē\néA\nīā\n")
      == CommandResult { stdout: "あい\nえA\nうあ\n" }
  })
}

test "--assume overrules single lines of a file that's all valid UTF-8" with scenarios {
  with_lookalikes(() => {
    write_file("f", "// 作者\n// José\n// André\n// Renée\n// \u{e000}\n")
    expect run_command("-e e --convert --assume 3=EUC-JP f")
      == CommandResult { stdout: "// 作者\n// José\n// Andr辿\n// Renée\n// \u{e000}\n" }
  })
}

test "--assume works with --unescape and -o" with scenarios {
  with_toys(() => {
    write_file("f", "āē\n\"é\\\\n\"\nīā\n")
    expected = "あい\n\"能n\"\nうあ\n"
    expect run_command("-e e --convert --unescape --assume 2=Kanji f")
      == CommandResult { stdout: expected }
    expect run_command("-e e --convert --unescape --assume 2=Kanji -o out f") == CommandResult {}
    expect read_file("out/f") == expected
  })
}

test "a character that its assumed encoding doesn't map is an error" with scenarios {
  with_toys(() => {
    expect run_command("-e e --convert --assume 2=Kanji -", input: "āē\néB\nīā\n")
      == error_result("-:2:1: error: Kanji character C3A942 has no mapping")
  })
}

test "a line that's invalid in its assumed encoding keeps its guess, with a note" with scenarios {
  with_toys(() => {
    write_file("a\tb", "x;\néA\nāē\n{each("", "字\n")}")
    mode = each("", "--convert")
    guessed = run_command("-e e {mode} 'a\tb'")
    note = "a\\u\{9}b:3: note: this line isn't valid in Kanji, so --assume is ignored for it\n"
    expect run_command("-e e {mode} --assume 1=Kanji --assume 3=Kanji 'a\tb'")
      == CommandResult { ..guessed, stderr: note + guessed.stderr }
  })
}

test "each such line gets its own note, and the rest of its range is assumed" with scenarios {
  with_toys(() => {
    note = "note: this line isn't valid in Kanji, so --assume is ignored for it"
    expect run_command("-e e --convert --assume 1-600=Kanji -", input: "ā\néA\n".repeat(300))
      == CommandResult {
        stdout: "あ\n値\n".repeat(300),
        stderr: List.filled_by(300, i => "-:{2 * i + 1}: {note}\n").join(""),
      }
  })
}

test "a line that kept its guess gets its note, and then its warnings" with scenarios {
  with_toys(() => {
    write_file("f", "éAé\nx;\nōA\n")
    expect run_command("-e e --convert --assume 1=Kanji f") == warned_result(
      "えAえ\nx;\n示\n",
      """
        f:1: note: this line isn't valid in Kanji, so --assume is ignored for it
        f:1: warning: converted as Kana, but this line looks like Kanji that was cut short
        """,
    )
  })
}

test "a file that's all valid UTF-8 gets the notes of --assume too" with scenarios {
  with_lookalikes(() => {
    write_file("f", "// 作者\nx;\n// José\n// André\n")
    expect run_command("-e e --assume 1-3=EUC-JP f") == CommandResult {
      stdout: """
        f:1-2: UTF-8, bytes 0-12, 1 non-ASCII line
        f:3-3: EUC-JP, bytes 13-21, 1 non-ASCII line
        f:4-4: UTF-8, bytes 22-31, 1 non-ASCII line, 1 doubtful

        """,
      stderr: "f:1: note: this line isn't valid in EUC-JP, so --assume is ignored for it\n",
    }
  })
}

test "--assume is refused with several files or a bad value" with scenarios {
  with_toys(() => {
    for name in ["f", "g"] { write_file(name, "éA\n") }
    mode = each("", "--convert", "--convert -o out")
    for rest in [
      "1=kanji f",
      "1=Kanji f g",
      "1=Kanji f f",
      "0=Kanji f",
      "2-1=Kanji f",
      "1 f",
      "'' f",
      "-1=Kanji f",
      "-x=Kanji f",
      "x=Kanji --assume 1=Kanji f",
      "9=ASCII f",
    ] {
      result = run_command("-e e {mode} --assume {rest}")
      expect (rest, result.exit_code, result.stdout) == (rest, 2, "")
      expect result.stderr.contains("--assume")
    }

    expect read_file("out/f") is none
    expect run_command("-e e {mode} --assume 1=kanji f")
      == error_result("encsurvey: --assume 1=kanji: the folder has no encoding of that name")
  })
}

test "an assumed name is everything after the first =" with scenarios {
  with_toys(() => {
    write_file("e/z=1-2\t.ranges", "C3 80-BF")
    write_file("e/z=1-2\t.sample", "è")
    expect run_command("-e e '--assume=1=z=1-2\t' -", input: "éA")
      == CommandResult { stdout: "-:1-1: z=1-2\\u\{9}, bytes 0-2, 1 non-ASCII line\n" }
    expect run_command("-e e '--assume=1=z=1-2\\u\{9}' -", input: "éA").exit_code == 2
  })
}
