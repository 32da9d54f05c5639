// A survey's report and exit code.
import server/scenarios { CommandResult, run_command, start_command, write_file }
import ./machines { mixed_file, with_lookalikes, with_tool, with_toys }

const mixed_report = """
  old.c:1-3: Shift_JIS, bytes 0-34, 2 non-ASCII lines
  old.c:4-5: EUC-JP, bytes 35-47, 1 non-ASCII line
  old.c:6-6: unknown, bytes 48-50, 1 non-ASCII line
  old.c:7-7: UTF-8, bytes 51-65, 1 non-ASCII line, 1 doubtful
  old.c:2:8: warning: part of Shift_JIS character 955C looks like a backslash
  old.c:3:7: warning: part of Shift_JIS character 945C looks like a backslash, and may join the next line to this one
  old.c:6: warning: this line is valid in none of the encodings

  """

test "a mixed file gets its stretches, then its warnings, and exit code 1" with scenarios {
  with_tool(() => {
    write_file("old.c", mixed_file())
    expect run_command("-e e old.c") == CommandResult { exit_code: 1, stdout: mixed_report }
  })
}

test "standard input may be doubtful, ASCII or empty" with scenarios {
  with_tool(() => {
    expect run_command("-e e -", input: "東京\n").stdout
      == "-:1-1: UTF-8, bytes 0-6, 1 non-ASCII line, 1 doubtful\n"
    expect run_command("-e e -", input: "a\\\nb")
      == CommandResult { stdout: "-:1-2: ASCII, bytes 0-3\n" }
    expect run_command("-e e -") == CommandResult {}
  })
}

test "a file that's all valid UTF-8 is given that, and still counts doubtful lines" with scenarios {
  with_lookalikes(() => {
    write_file("f", "// 作者\n// José\n// André\n// Renée\n")
    expect run_command("-e e f")
      == CommandResult { stdout: "f:1-4: UTF-8, bytes 0-38, 4 non-ASCII lines, 3 doubtful\n" }

    text = "/* Copyright © 2003 */\nint x;\n"
    expect run_command("-e e --convert -", input: text) == CommandResult { stdout: text }
  })
}

test "a tie goes to the name that sorts first" with scenarios {
  with_tool(() => {
    for name in ["a-b", "a"] {
      write_file("mine/{name}.ranges", "80")
      write_file("mine/{name}.sample", [0x80])
    }

    expect run_command("-e mine -", input: [0x80]).stdout.starts_with("-:1-1: a, ")
  })
}

// These are the bytes that GCC skips between a backslash and the end of its line.
test "a false backslash may join lines if just blanks follow it" with scenarios {
  with_tool(() => {
    for byte in u8(0)..128 {
      report = run_command("-e e -", input: [0x95, '\\', byte, '\n', 'a']).stdout
      is_skipped = byte is ' ' | '\t' | 0x0b | 0x0c | 0x00 | '\r' | '\n'
      expect (byte, report.contains("may join the next line")) == (byte, is_skipped)
    }
  })
}

test "a file that can't be read doesn't stop the others, and the highest code wins" with scenarios {
  with_tool(() => {
    write_file("old.c", mixed_file())
    write_file("a", "a")
    expect run_command("-e e old.c a").exit_code == 1
    expect run_command("-e e gone old.c") == CommandResult {
      exit_code: 2,
      stdout: mixed_report,
      stderr: "encsurvey: \"gone\": no such file or folder\n",
    }
  })
}

test "an ASCII, a missing, an empty and a mixed file each get their own answer" with scenarios {
  with_toys(() => {
    write_file("a", "x;\\\ny;")
    write_file("empty", "")
    write_file("f", "x;\nō\\;\n字\nx;\nāē\n")
    expect run_command("-e e a gone empty f") == CommandResult {
      exit_code: 2,
      stdout: """
        a:1-2: ASCII, bytes 0-5
        f:1-2: Kanji, bytes 0-7, 1 non-ASCII line
        f:3-4: unknown, bytes 8-14, 1 non-ASCII line
        f:5-5: Kana, bytes 15-19, 1 non-ASCII line
        f:2:3: warning: part of Kanji character C58D5C looks like a backslash
        f:3: warning: this line is valid in none of the encodings

        """,
      stderr: "encsurvey: \"gone\": no such file or folder\n",
    }
  })
}

test "a reader that goes away ends the tool with 141" with scenarios {
  with_tool(() => {
    write_file("old.c", mixed_file())
    process = start_command("-e e old.c")
    process.close_output()
    expect process.wait_for_exit(1m) == 141
  })
}
