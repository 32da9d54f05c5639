// These tests run the real main on a simulated machine.
import file_details
import io
import server/scenarios { CommandResult, read_file, run_command, start_command, write_file }

const supplied = embed "../encodings/"

// Runs a test's commands on a machine that has the supplied encodings in the folder e.
fn with_tool(scene: fn()) {
  scenarios.run(main, autostart: false, () => {
    for (name, bytes) in supplied { write_file("e/{name}", bytes) }
    scene()
  })
}

fn mixed_file() -> List<u8> {
  concat([
    "int x;\r\n",
    concat(["puts(\"", [0x95, 0x5c, 0x8e, 0xa6], "\\n\");\r\n"]),             // 表示 in Shift_JIS
    concat(["// ", [0x89, 0xc2, 0x94, 0x5c], " \r\n"]),                       // 可能 in Shift_JIS
    concat(["// ", [0xc9, 0xbd, 0xbc, 0xa8, 0xa4, 0xb9, 0xa4, 0xeb], "\n"]),  // 表示する in EUC-JP
    "\n",
    [0xff, '\\', '\n'],
    "// 表示する",
  ])
}

const mixed_report = """
  old.c:1-3: Shift_JIS, bytes 0-34, 2 non-ASCII lines
  old.c:4-5: EUC-JP, bytes 35-47, 1 non-ASCII line
  old.c:6-6: unknown, bytes 48-50, 1 non-ASCII line
  old.c:7-7: UTF-8, bytes 51-65, 1 non-ASCII line, 1 doubtful
  old.c:2:8: warning: part of Shift_JIS character 955C looks like a backslash
  old.c:3:7: warning: part of Shift_JIS character 945C looks like a backslash, and may join the next line to this one
  old.c:6: warning: this line is valid in none of the encodings

  """

test "a mixed file gets its stretches, then its warnings, and exit code 1" with scenarios {
  with_tool(() => {
    write_file("old.c", mixed_file())
    expect run_command("-e e old.c") == CommandResult { exit_code: 1, stdout: mixed_report }
  })
}

test "standard input may be doubtful, ASCII or empty" with scenarios {
  with_tool(() => {
    expect run_command("-e e -", input: "東京\n").stdout
      == "-:1-1: UTF-8, bytes 0-6, 1 non-ASCII line, 1 doubtful\n"
    expect run_command("-e e -", input: "a\\\nb")
      == CommandResult { stdout: "-:1-2: ASCII, bytes 0-3\n" }
    expect run_command("-e e -") == CommandResult {}
  })
}

// These are the bytes that GCC skips between a backslash and the end of its line.
test "a false backslash may join lines if just blanks follow it" with scenarios {
  with_tool(() => {
    for byte in u8(0)..128 {
      report = run_command("-e e -", input: [0x95, '\\', byte, '\n', 'a']).stdout
      is_skipped = byte is ' ' | '\t' | 0x0b | 0x0c | 0x00 | '\r' | '\n'
      expect (byte, report.contains("may join the next line")) == (byte, is_skipped)
    }
  })
}

test "a file that can't be read doesn't stop the others, and the highest code wins" with scenarios {
  with_tool(() => {
    write_file("old.c", mixed_file())
    write_file("a", "a")
    expect run_command("-e e old.c a").exit_code == 1
    expect run_command("-e e gone old.c") == CommandResult {
      exit_code: 2,
      stdout: mixed_report,
      stderr: "encsurvey: \"gone\": no such file or folder\n",
    }
  })
}

fn expect_refusal(message: Str) {
  expect run_command("-e mine -")
    == CommandResult { exit_code: 2, stderr: "encsurvey: {message}\n" }
}

test "each fault in a folder of encodings is named" with scenarios {
  with_tool(() => {
    expect_refusal("\"mine\": no such file or folder")
    write_file("mine/README", "")
    expect_refusal("the folder of encodings has no .ranges file")
    write_file("mine/x.sample", "plain")
    expect_refusal("\"mine/x.ranges\": no such file or folder")
    write_file("mine/x.ranges", "# kana\nDF-A1")
    expect_refusal("x.ranges:2: a range ends below its start")
    write_file("mine/x.ranges", "A1-DF")
    expect_refusal("x.sample: it has nothing but ASCII to learn from")
    write_file("mine/x.sample", [0xa1, 0xe0])
    expect_refusal("x.sample: the character at byte 1 isn't in x.ranges")
    write_file("mine/x.sample", [0xa1])
    write_file("mine/y.ranges", "A1-DF")
    expect_refusal("\"mine/y.sample\": no such file or folder")
  })
}

test "an encoding can't have the label of a stretch that has none" with scenarios {
  with_tool(() => {
    name = each("ASCII", "unknown")
    write_file("mine/{name}.ranges", "80")
    write_file("mine/{name}.sample", [0x80])
    expect_refusal("an encoding can't be named {name}, which has its own meaning in a report")
  })
}

test "a tie goes to the name that sorts first" with scenarios {
  with_tool(() => {
    for name in ["a-b", "a"] {
      write_file("mine/{name}.ranges", "80")
      write_file("mine/{name}.sample", [0x80])
    }

    expect run_command("-e mine -", input: [0x80]).stdout.starts_with("-:1-1: a, ")
  })
}

test "the usual command line means what it does to the parser" with scenarios {
  with_tool(() => {
    write_file("old.c", mixed_file())
    write_file("help", "a")
    files = each("old.c", "help old.c old.c", "gone ./old.c", "old.c ''", "old.c -x", "old.c -")
    expect run_command("{each("-e", "--encodings")} e {files}")
      == run_command("--encodings=e {files}")
  })
}

test "it needs the encodings and a file" with scenarios {
  with_tool(() => {
    expect run_command(each("-e e", "old.c")).exit_code == 2
    expect run_command("--help").stdout.contains("usage")
  })
}

test "a reader that goes away ends the tool with 141" with scenarios {
  with_tool(() => {
    write_file("old.c", mixed_file())
    process = start_command("-e e old.c")
    process.close_output()
    expect process.wait_for_exit(1m) == 141
  })
}

// The folder e has two made-up encodings, whose characters can be written here as UTF-8. In Kanji,
// ō\ is 表, ōA is 示 and ōB is 𠮷. In Kana, ā, ē and ī are あ, い and う. éA is valid in both.
fn with_toys(scene: fn()) {
  scenarios.run(main, autostart: false, () => {
    write_file("e/Kanji.ranges", "C3,C5  80-BF  40-7E\n")
    write_file("e/Kanji.sample", "ōAōBō\\ōAéAéA\n")
    write_file(
      "e/Kanji.map",
      "# three bytes each\nC58D5C 8868\nC58D41 793A\r\nC58D42   20BB7  # beyond FFFF\nC3A941 5024\n",
    )
    write_file("e/Kana.ranges", "C3-C4  80-BF\n")
    write_file("e/Kana.sample", "āēāīāēāéāīāē\n")
    write_file("e/Kana.map", "C481 3042\nC493 3044\nC4AB 3046\nC3A9 3048\n")
    scene()
  })
}

fn error_result(message: Str) -> CommandResult {
  CommandResult { exit_code: 2, stderr: "{message}\n" }
}

test "--convert prints a file or standard input as UTF-8" with scenarios {
  with_toys(() => {
    text = "int x;\r\nputs(\"ō\\ōA\\n\");\n// āēī\r// ōB"
    expected = CommandResult { stdout: "int x;\r\nputs(\"表示\\n\");\n// あいう\r// 𠮷" }
    write_file("f", text)
    expect run_command("-e e --convert f") == expected
    expect run_command("-e e --convert -", input: text) == expected
    expect run_command("-e e --convert -") == CommandResult {}
  })
}

test "a file with an error gets no output and no warnings" with scenarios {
  with_toys(() => {
    write_file("f", "// āē\n// ōAōC\n")
    expect run_command("-e e --convert f")
      == error_result("f:2:7: error: Kanji character C58D43 has no mapping")
    write_file("a\tb", "ō\\\n字\n")
    expect run_command("-e e --convert 'a\tb'")
      == error_result("a\\u\{9}b:2: error: this line is valid in none of the encodings")
    expect run_command("-e e --convert gone")
      == error_result("encsurvey: \"gone\": no such file or folder")
  })
}

fn warned_result(stdout: Str, warning: Str) -> CommandResult {
  CommandResult { exit_code: 1, stdout, stderr: "{warning}\n" }
}

test "a warning doesn't stop a file from being written" with scenarios {
  with_toys(() => {
    expect run_command("-e e --convert -", input: "puts(\"ō\\\\ōA\");\n") == warned_result(
      "puts(\"表\\示\");\n",
      "-:1:9: warning: the backslash after Kanji character C58D5C may be an old escape",
    )

    write_file("f", "āē\nx;\néA\nīā\n")
    expect run_command("-e e --convert f") == warned_result(
      "あい\nx;\nえA\nうあ\n",
      "f:3: warning: converted as Kana, but alone this line looks like Kanji",
    )
  })
}

test "--unescape drops old escapes, and warns where one joined lines" with scenarios {
  with_toys(() => {
    write_file("f", "puts(\"ō\\\\ōAō\\\\\\n\");\n// ō\\\\ \nōA\\\n")
    expect run_command("-e e --convert --unescape f") == warned_result(
      "puts(\"表示表\\n\");\n// 表 \n示\\\n",
      "f:2:6: warning: Kanji character C58D5C no longer joins the next line to this one",
    )
  })
}

test "a bad map stops a conversion, but not a survey" with scenarios {
  with_toys(() => {
    write_file("f", "int x;\n")
    write_file("e/Kana.map", "C481 3042\n\nC493 5C\n")
    expect run_command("-e e --convert f") == error_result(
      "encsurvey: Kana.map:3: a code point has to be from 80 to 10FFFF, and not a surrogate"
    )
    expect run_command("-e e f") == CommandResult { stdout: "f:1-1: ASCII, bytes 0-6\n" }
  })
}

test "only UTF-8 can do without a map, and it follows one if it has one" with scenarios {
  with_toys(() => {
    for name in ["u/UTF-8", "v/Unicode"] {
      write_file("{name}.ranges", "E0-EF 80-BF 80-BF")
      write_file("{name}.sample", "値を表示する\n")
    }

    write_file("f", "\u{feff}表")
    write_file("u/stray.map", "no such encoding")
    expect run_command("-e u --convert f") == CommandResult { stdout: "\u{feff}表" }
    expect run_command("-e u --convert -", input: [0xe0, 0x81, 0x9c])
      == error_result("-:1:1: error: UTF-8 character E0819C has no mapping")
    expect run_command("-e v --convert -", input: "表")
      == error_result("-:1:1: error: Unicode character E8A1A8 has no mapping")

    write_file("u/UTF-8.map", "E8A1A8 793A")
    expect run_command("-e u --convert -", input: "表") == CommandResult { stdout: "示" }
    expect run_command("-e u --convert f")
      == error_result("f:1:1: error: UTF-8 character EFBBBF has no mapping")
  })
}

test "options that don't go together are a usage error" with scenarios {
  with_toys(() => {
    write_file("f", "a")
    result = run_command("-e e {each("--convert", "--convert f f", "--unescape f", "-o out f")}")
    expect (result.exit_code, result.stdout) == (2, "")
    expect result.stderr.contains("--help")
  })
}

test "-o writes each file that has no error, and its copy converts to itself" with scenarios {
  with_toys(() => {
    write_file("u/UTF-8.ranges", "C2-DF 80-BF\nE0-EF 80-BF 80-BF\nF0-F4 80-BF 80-BF 80-BF\n")
    write_file("u/UTF-8.sample", "値を表示する\n")
    write_file("bad.c", "// ā\n// 字\n")
    write_file("src/good.c", "// ōAō\\.\r\n// āī\r\n")
    expect run_command("-e e --convert -o out bad.c src/good.c")
      == error_result("bad.c:2: error: this line is valid in none of the encodings")
    expect read_file("out/bad.c") is none
    expect run_command("-e u --convert out/src/good.c")
      == CommandResult { stdout: "// 示表.\r\n// あう\r\n" }
  })
}

test "with -o, messages come in the order of the files, and the highest code wins" with scenarios {
  with_toys(() => {
    write_file("z", "ō\\")
    write_file("a", "")
    warning = "z:1:3: warning: Kanji character C58D5C no longer joins the next line to this one"
    expect run_command("-e e --convert -o one a") == CommandResult {}
    expect run_command("-e e --convert -o two z a") == warned_result("", warning)
    expect run_command("-e e --convert -o three gone z a")
      == error_result("encsurvey: \"gone\": no such file or folder\n{warning}")
    expect (read_file("three/z"), read_file("three/a")) == (some("表"), some(""))
  })
}

test "-o refuses a name that has no place in its folder, and no other" with scenarios {
  with_toys(() => {
    for name in ["f", "d/f", "d/..f.."] { write_file(name, "āē") }
    expect run_command("-e e --convert -o out - /f ../f d/../f .. . ./f d//..f..")
      == CommandResult {
        exit_code: 2,
        stderr: """
          -: error: standard input has no name to give a copy
          /f: error: with -o, a path can't be absolute
          ../f: error: with -o, a path can't have a .. part
          d/../f: error: with -o, a path can't have a .. part
          ..: error: with -o, a path can't have a .. part
          .: error: it's a folder

          """,
      }

    expect (read_file("out/f"), read_file("out/d/..f..")) == (some("あい"), some("あい"))
  })
}

test "-o never replaces a file" with scenarios {
  with_toys(() => {
    write_file("f", "āē")
    write_file("out/f", "mine")
    expect run_command("-e e --convert -o out f")
      == error_result("f: error: its copy out/f exists already")
    expect run_command("-e e --convert -o . f").exit_code == 2
    expect run_command("-e e --convert -o new f f")
      == error_result("f: error: its copy new/f exists already")
    expect ["f", "out/f", "new/f"].map(name => read_file(name)) == ["āē", "mine", "あい"]
  })
}

test "a copy is whole or absent, whatever fails" with scenarios {
  with_toys(() => {
    write_file("src/f", "āē\n".repeat(2000))
    scenarios.check_all_or_nothing("-e e --convert -o out src/f", reads: ["-e e out/src/f"])
  })
}

test "of two runs that want the same copy, only one writes it" with scenarios {
  with_toys(() => {
    write_file("a/f", "āē")
    write_file("f", "ōA")
    scenarios.check_concurrent("-e e --convert -o out a/f", "-e e --convert -o out/a f")
  })
}

// Here Kanji's map has é\ too, as 能.
fn with_more_toys(scene: fn()) {
  with_toys(() => {
    write_file("e/Kanji.map", "C58D5C 8868\nC58D41 793A\nC58D42 20BB7\nC3A941 5024\nC3A95C 80FD\n")
    scene()
  })
}

test "--assume changes a survey's stretches, counts and warnings" with scenarios {
  with_more_toys(() => {
    write_file("f", "āē\n// é\\\nx;\nīā\n")
    expect run_command("-e e --assume 2=Kanji f") == CommandResult {
      exit_code: 1,
      stdout: """
        f:1-1: Kana, bytes 0-4, 1 non-ASCII line
        f:2-3: Kanji, bytes 5-14, 1 non-ASCII line
        f:4-4: Kana, bytes 15-19, 1 non-ASCII line
        f:2:6: warning: part of Kanji character C3A95C looks like a backslash, and may join the next line to this one

        """,
    }

    write_file("f", "é\\.\r\né\\.\r\n")
    expect run_command("-e e --assume 1=Kana f") == CommandResult {
      exit_code: 1,
      stdout: """
        f:1-1: Kana, bytes 0-5, 1 non-ASCII line
        f:2-2: Kanji, bytes 6-11, 1 non-ASCII line, 1 doubtful
        f:2:3: warning: part of Kanji character C3A95C looks like a backslash

        """,
    }
  })
}

test "the later --assume wins, and lines past the end are ignored" with scenarios {
  with_more_toys(() => {
    write_file("f", "āē\néA\néA\néA\néA")
    expect run_command("-e e --assume 2-99=Kanji --assume 3=Kana f") == CommandResult {
      stdout: """
        f:1-1: Kana, bytes 0-4, 1 non-ASCII line
        f:2-2: Kanji, bytes 5-8, 1 non-ASCII line
        f:3-3: Kana, bytes 9-12, 1 non-ASCII line
        f:4-5: Kanji, bytes 13-19, 2 non-ASCII lines

        """,
    }

    expect run_command("-e e --assume 6=Kanji f") == run_command("-e e f")
    expect run_command("-e e --assume 1=Kanji -") == CommandResult {}
    expect run_command("-e e --assume 1=Kanji gone") == run_command("-e e gone")
  })
}

test "--assume overrules or confirms a conversion's guess" with scenarios {
  with_more_toys(() => {
    write_file("f", "āē\néA\nīā\n")
    expect run_command("-e e --convert --assume 2=Kanji f")
      == CommandResult { stdout: "あい\n値\nうあ\n" }
    expect run_command("-e e --convert --assume 2=Kana -", input: "āē\néA\nīā\n")
      == CommandResult { stdout: "あい\nえA\nうあ\n" }
  })
}

test "--assume works with --unescape and -o" with scenarios {
  with_more_toys(() => {
    write_file("f", "āē\n\"é\\\\n\"\nīā\n")
    expected = "あい\n\"能n\"\nうあ\n"
    expect run_command("-e e --convert --unescape --assume 2=Kanji f")
      == CommandResult { stdout: expected }
    expect run_command("-e e --convert --unescape --assume 2=Kanji -o out f") == CommandResult {}
    expect read_file("out/f") == expected
  })
}

test "a character that its assumed encoding doesn't map is an error" with scenarios {
  with_toys(() => {
    expect run_command("-e e --convert --assume 2=Kanji -", input: "āē\néB\nīā\n")
      == error_result("-:2:1: error: Kanji character C3A942 has no mapping")
  })
}

test "a line that's invalid in its assumed encoding keeps its guess, with a note" with scenarios {
  with_toys(() => {
    write_file("a\tb", "x;\néA\nāē\n{each("", "字\n")}")
    mode = each("", "--convert")
    guessed = run_command("-e e {mode} 'a\tb'")
    note = "a\\u\{9}b:3: note: this line isn't valid in Kanji, so --assume is ignored for it\n"
    expect run_command("-e e {mode} --assume 1=Kanji --assume 3=Kanji 'a\tb'")
      == CommandResult { ..guessed, stderr: note + guessed.stderr }
  })
}

test "each such line gets its own note, and the rest of its range is assumed" with scenarios {
  with_toys(() => {
    note = "note: this line isn't valid in Kanji, so --assume is ignored for it"
    expect run_command("-e e --convert --assume 1-600=Kanji -", input: "ā\néA\n".repeat(300))
      == CommandResult {
        stdout: "あ\n値\n".repeat(300),
        stderr: List.filled_by(300, i => "-:{2 * i + 1}: {note}\n").join(""),
      }
  })
}

test "--assume is refused with several files or a bad value" with scenarios {
  with_more_toys(() => {
    for name in ["f", "g"] { write_file(name, "éA\n") }
    mode = each("", "--convert", "--convert -o out")
    for rest in [
      "1=kanji f",
      "1=Kanji f g",
      "1=Kanji f f",
      "0=Kanji f",
      "2-1=Kanji f",
      "1 f",
      "'' f",
      "-1=Kanji f",
      "-x=Kanji f",
      "x=Kanji --assume 1=Kanji f",
      "9=ASCII f",
    ] {
      result = run_command("-e e {mode} --assume {rest}")
      expect (rest, result.exit_code, result.stdout) == (rest, 2, "")
      expect result.stderr.contains("--assume")
    }

    expect read_file("out/f") is none
    expect run_command("-e e {mode} --assume 1=kanji f")
      == error_result("encsurvey: --assume 1=kanji: the folder has no encoding of that name")
  })
}

test "an assumed name is everything after the first =" with scenarios {
  with_toys(() => {
    write_file("e/z=1-2\t.ranges", "C3 80-BF")
    write_file("e/z=1-2\t.sample", "è")
    expect run_command("-e e '--assume=1=z=1-2\t' -", input: "éA")
      == CommandResult { stdout: "-:1-1: z=1-2\\u\{9}, bytes 0-2, 1 non-ASCII line\n" }
    expect run_command("-e e '--assume=1=z=1-2\\u\{9}' -", input: "éA").exit_code == 2
  })
}

test "the help shows --assume" with scenarios {
  with_tool(() => {
    expect run_command("--help").stdout.contains("--assume LINES=NAME")
  })
}

test "good UTF-8 stays as it is, and so does a file that has been converted" with scenarios {
  with_tool(() => {
    text = each("/* Copyright © 2003 */\n", "// 温度の範囲\n// 0°C\n// 25°C\n// 40°C\n// 60°C\n")
    expect run_command("-e e --convert -", input: text) == CommandResult { stdout: text }
  })
}

// In this EUC-JP, UTF-8's © and é are common kanji. Its ġ isn't valid in this UTF-8.
fn with_lookalikes(scene: fn()) {
  scenarios.run(main, autostart: false, () => {
    write_file("e/EUC-JP.ranges", "A1-FE  A1-FE\n")
    write_file("e/EUC-JP.sample", "©é©é©é©é©é©é©é©é\n")
    write_file("e/EUC-JP.map", "C2A9 606F\nC3A9 8FBF\nC4A1 5E16\n")
    write_file("e/UTF-8.ranges", "C2-C3  80-BF\nE1-EF  80-BF  80-BF\n")
    write_file("e/UTF-8.sample", "値を表示する。設定を保存する。\n")
    scene()
  })
}

test "a file that's all valid UTF-8 is given that, and still counts doubtful lines" with scenarios {
  with_lookalikes(() => {
    write_file("f", "// 作者\n// José\n// André\n// Renée\n")
    expect run_command("-e e f")
      == CommandResult { stdout: "f:1-4: UTF-8, bytes 0-38, 4 non-ASCII lines, 3 doubtful\n" }

    text = "/* Copyright © 2003 */\nint x;\n"
    expect run_command("-e e --convert -", input: text) == CommandResult { stdout: text }
  })
}

test "--assume overrules single lines of a file that's all valid UTF-8" with scenarios {
  with_lookalikes(() => {
    write_file("f", "// 作者\n// José\n// André\n// Renée\n// \u{e000}\n")
    expect run_command("-e e --convert --assume 3=EUC-JP f")
      == CommandResult { stdout: "// 作者\n// José\n// Andr辿\n// Renée\n// \u{e000}\n" }
  })
}

test "in any other file, valid UTF-8 that's read as something else is warned of" with scenarios {
  with_lookalikes(() => {
    write_file("f", "// ġ\n// © 2003\n")
    expect run_command("-e e --convert f") == warned_result(
      "// 帖\n// 息 2003\n",
      "f:2: warning: converted as EUC-JP, but alone this line looks like UTF-8",
    )
  })
}

test "a line that's cut inside a character is warned of" with scenarios {
  with_tool(() => {
    // This is 値を読む and 設定を保存する in EUC-JP, without the last byte.
    input = concat([
      "// ",
      [0xc3, 0xcd, 0xa4, 0xf2, 0xc6, 0xc9, 0xa4, 0xe0],
      "\n// ",
      [0xc0, 0xdf, 0xc4, 0xea, 0xa4, 0xf2, 0xca, 0xdd, 0xc2, 0xb8, 0xa4, 0xb9, 0xa4],
    ])

    expect run_command("-e e --convert -", input) == warned_result(
      "// 値を読む\n// ﾀﾟﾄ熙\u{e201}ﾝﾂｸ､ｹ､",
      """
        -:2: warning: converted as Shift_JIS, but this line looks like EUC-JP that was cut short
        -:2:9: warning: Shift_JIS character F2CA becomes the private-use character U+E201
        """,
    )
  })
}

test "ASCII lines don't hide a cut line's neighbor, but an assumption confirms it" with scenarios {
  with_toys(() => {
    write_file("f", "// ōA\r\nx;\r\n// éAé\r\n")
    expect run_command("-e e --convert f") == warned_result(
      "// 示\r\nx;\r\n// えAえ\r\n",
      "f:3: warning: converted as Kana, but this line looks like Kanji that was cut short",
    )

    write_file("f", "éAé\nōA\nāē\néAé")
    expect run_command("-e e --convert --assume 1=Kana f")
      == CommandResult { stdout: "えAえ\n示\nあい\nえAえ" }
  })
}

test "a name that becomes private-use characters is warned of" with scenarios {
  with_tool(() => {
    // This is 髙橋と山﨑 in Windows's EUC-JP.
    write_file("f", concat(["// ", [0xfc, 0xe2, 0xb6, 0xb6, 0xa4, 0xc8, 0xbb, 0xb3, 0xf9, 0xf5]]))
    expect run_command("-e e --convert f") == warned_result(
      "// \u{e2d3}橋と山\u{e1cc}",
      """
        f:1:4: warning: EUC-JP character FCE2 becomes the private-use character U+E2D3
        f:1:12: warning: EUC-JP character F9F5 becomes the private-use character U+E1CC
        """,
    )
  })
}

test "the character just past the private-use ones isn't warned of" with scenarios {
  with_toys(() => {
    write_file("e/Kanji.map", "C58D42 E000\nC58D43 F900\n")
    write_file("f", "// ōCōB\n")
    expect run_command("-e e --convert f") == warned_result(
      "// \u{f900}\u{e000}\n",
      "f:1:7: warning: Kanji character C58D42 becomes the private-use character U+E000",
    )
  })
}

fn mode_of(path: Path) -> Int? { file_details.metadata(path, follow: false)?.mode }

test "a private file's copy is private, and a script's can be run" with scenarios {
  with_toys(() => {
    mode = each(0o600, 0o755)
    write_file("f", "āē")
    file_details.chmod("f", mode)
    expect run_command("-e e --convert -o out f") == CommandResult {}
    expect mode_of("out/f") == mode
  })
}

type Mode = Int where 0 <= it <= 0o7777

// The simulated user is root, who can read a file of any mode.
test "a copy has just its file's nine bits, with any umask" (mode: Mode, umask: u8) with scenarios {
  with_toys(() => {
    scenarios.main_host().edit_disk(disk => {
      disk.ignores_modes = true
      disk.default_umask = Int(umask)
    })

    write_file("f", "āē")
    file_details.chmod("f", mode)
    expect run_command("-e e --convert -o out f") == CommandResult {}
    expect mode_of("out/f") == mode & 0o777
  })
}

test "a run that's killed leaves no open draft, and no copy of another mode" with scenarios {
  with_toys(() => {
    mode = each(0o600, 0o400, 0o775)
    write_file("f", "āē")
    file_details.chmod("f", mode)
    io.make_folders("out")
    simulate(only: [:crash], () => { _ = run_command("-e e --convert -o out f") })
    for name in io.list_names("out") {
      found = mode_of("out/{name}") else panic("it was listed")
      expect if name == "f" { found == mode } else { (found & 0o077 & ~mode) == 0 }
    }

    // The next attempt clears a draft away, even a read-only one.
    if read_file("out/f") is none { _ = run_command("-e e --convert -o out f") }
    expect io.list_names("out") == ["f"]
  })
}

test "a copy can go in a folder that can be written but not listed" with scenarios {
  with_toys(() => {
    write_file("f", "āē")
    io.make_folders("out")
    file_details.chmod("out", 0o300)
    expect run_command("-e e --convert -o out f") == CommandResult {}
    expect read_file("out/f") == "あい"
  })
}

test "a disk that can't keep a file's mode gets no copy of it" with scenarios {
  with_toys(() => {
    write_file("f", "āē")
    file_details.chmod("f", 0o600)
    io.make_folders("out")
    scenarios.main_host().edit_disk(disk => { disk.fixed_mode = 0o755 })
    expect run_command("-e e --convert -o out f")
      == error_result("encsurvey: \"out/f\": the disk or system doesn't support that")
    expect io.list_names("out").is_empty()
  })
}

test "an ASCII, a missing, an empty and a mixed file each get their own answer" with scenarios {
  with_toys(() => {
    write_file("a", "x;\\\ny;")
    write_file("empty", "")
    write_file("f", "x;\nō\\;\n字\nx;\nāē\n")
    expect run_command("-e e a gone empty f") == CommandResult {
      exit_code: 2,
      stdout: """
        a:1-2: ASCII, bytes 0-5
        f:1-2: Kanji, bytes 0-7, 1 non-ASCII line
        f:3-4: unknown, bytes 8-14, 1 non-ASCII line
        f:5-5: Kana, bytes 15-19, 1 non-ASCII line
        f:2:3: warning: part of Kanji character C58D5C looks like a backslash
        f:3: warning: this line is valid in none of the encodings

        """,
      stderr: "encsurvey: \"gone\": no such file or folder\n",
    }
  })
}

test "a file that's all valid UTF-8 gets the notes of --assume too" with scenarios {
  with_lookalikes(() => {
    write_file("f", "// 作者\nx;\n// José\n// André\n")
    expect run_command("-e e --assume 1-3=EUC-JP f") == CommandResult {
      stdout: """
        f:1-2: UTF-8, bytes 0-12, 1 non-ASCII line
        f:3-3: EUC-JP, bytes 13-21, 1 non-ASCII line
        f:4-4: UTF-8, bytes 22-31, 1 non-ASCII line, 1 doubtful

        """,
      stderr: "f:1: note: this line isn't valid in EUC-JP, so --assume is ignored for it\n",
    }
  })
}

test "a line that kept its guess gets its note, and then its warnings" with scenarios {
  with_toys(() => {
    write_file("f", "éAé\nx;\nōA\n")
    expect run_command("-e e --convert --assume 1=Kanji f") == warned_result(
      "えAえ\nx;\n示\n",
      """
        f:1: note: this line isn't valid in Kanji, so --assume is ignored for it
        f:1: warning: converted as Kana, but this line looks like Kanji that was cut short
        """,
    )
  })
}

test "a line's characters are warned of by column, even if it's assumed" with scenarios {
  with_toys(() => {
    write_file("e/Kanji.map", "C58D5C 8868\nC58D42 F0000\n")
    expect run_command("-e e --convert --assume 1=Kanji -", input: "ō\\\\ōBō\\ \n")
      == warned_result(
        "表\\\u{f0000}表 \n",
        """
          -:1:3: warning: the backslash after Kanji character C58D5C may be an old escape
          -:1:5: warning: Kanji character C58D42 becomes the private-use character U+F0000
          -:1:10: warning: Kanji character C58D5C no longer joins the next line to this one
          """,
      )
  })
}

test "-o goes on after a refused name and a copy that exists" with scenarios {
  with_toys(() => {
    write_file("f", "āē\n")
    write_file("d/g", "ōA\n")
    write_file("out/f", "mine\n")
    expect run_command("-e e --convert -o out d/../f f ./d//g") == error_result("""
      d/../f: error: with -o, a path can't have a .. part
      f: error: its copy out/f exists already
      """)

    expect (read_file("out/f"), read_file("out/d/g")) == (some("mine\n"), some("示\n"))
    expect run_command("-e e out/f out/d/g") == CommandResult {
      exit_code: 1,
      stdout: """
        out/f:1-1: ASCII, bytes 0-4
        out/d/g:1-1: unknown, bytes 0-3, 1 non-ASCII line
        out/d/g:1: warning: this line is valid in none of the encodings

        """,
    }
  })
}

test "a fault in ranges whose lines end in CR is named by its line" with scenarios {
  with_toys(() => {
    write_file("e/Kana.ranges", "# kana\rC3-C4 80-BF\rC4 40-7E\r")
    expect run_command("-e e -", input: "x;\n")
      == error_result("encsurvey: Kana.ranges:3: an earlier line has one of these first bytes")
  })
}
