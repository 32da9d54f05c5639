// How a folder of encodings is read, and what's said of its faults.
import server/scenarios { CommandResult, run_command, write_file }
import ./machines { error_result, with_tool, with_toys }

test "each fault in a folder of encodings is named" with scenarios {
  with_tool(() => {
    expect run_command("-e mine -") == error_result("encsurvey: \"mine\": no such file or folder")
    write_file("mine/README", "")
    expect run_command("-e mine -")
      == error_result("encsurvey: the folder of encodings has no .ranges file")
    write_file("mine/x.sample", "plain")
    expect run_command("-e mine -")
      == error_result("encsurvey: \"mine/x.ranges\": no such file or folder")
    write_file("mine/x.ranges", "# kana\nDF-A1")
    expect run_command("-e mine -")
      == error_result("encsurvey: x.ranges:2: a range ends below its start")
    write_file("mine/x.ranges", "A1-DF")
    expect run_command("-e mine -")
      == error_result("encsurvey: x.sample: it has nothing but ASCII to learn from")
    write_file("mine/x.sample", [0xa1, 0xe0])
    expect run_command("-e mine -")
      == error_result("encsurvey: x.sample: the character at byte 1 isn't in x.ranges")
    write_file("mine/x.sample", [0xa1])
    write_file("mine/y.ranges", "A1-DF")
    expect run_command("-e mine -")
      == error_result("encsurvey: \"mine/y.sample\": no such file or folder")
  })
}

test "a fault in ranges whose lines end in CR is named by its line" with scenarios {
  with_toys(() => {
    write_file("e/Kana.ranges", "# kana\rC3-C4 80-BF\rC4 40-7E\r")
    expect run_command("-e e -", input: "x;\n")
      == error_result("encsurvey: Kana.ranges:3: an earlier line has one of these first bytes")
  })
}

test "an encoding can't have the label of a stretch that has none" with scenarios {
  with_tool(() => {
    name = each("ASCII", "unknown")
    write_file("mine/{name}.ranges", "80")
    write_file("mine/{name}.sample", [0x80])
    expect run_command("-e mine -") == error_result(
      "encsurvey: an encoding can't be named {name}, which has its own meaning in a report"
    )
  })
}

test "a bad map stops a conversion, but not a survey" with scenarios {
  with_toys(() => {
    write_file("f", "int x;\n")
    write_file("e/Kana.map", "C481 3042\n\nC493 5C\n")
    expect run_command("-e e --convert f") == error_result(
      "encsurvey: Kana.map:3: a code point has to be from 80 to 10FFFF, and not a surrogate"
    )
    expect run_command("-e e f") == CommandResult { stdout: "f:1-1: ASCII, bytes 0-6\n" }
  })
}

test "only UTF-8 can do without a map, and it follows one if it has one" with scenarios {
  with_toys(() => {
    for name in ["u/UTF-8", "v/Unicode"] {
      write_file("{name}.ranges", "E0-EF 80-BF 80-BF")
      write_file("{name}.sample", "値を表示する\n")
    }

    write_file("f", "\u{feff}表")
    write_file("u/stray.map", "no such encoding")
    expect run_command("-e u --convert f") == CommandResult { stdout: "\u{feff}表" }
    expect run_command("-e u --convert -", input: [0xe0, 0x81, 0x9c])
      == error_result("-:1:1: error: UTF-8 character E0819C has no mapping")
    expect run_command("-e v --convert -", input: "表")
      == error_result("-:1:1: error: Unicode character E8A1A8 has no mapping")

    write_file("u/UTF-8.map", "E8A1A8 793A")
    expect run_command("-e u --convert -", input: "表") == CommandResult { stdout: "示" }
    expect run_command("-e u --convert f")
      == error_result("f:1:1: error: UTF-8 character EFBBBF has no mapping")
  })
}
