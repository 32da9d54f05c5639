// What `--convert` prints: its text, its errors, and then each kind of warning.
import server/scenarios { CommandResult, run_command, write_file }
import ./machines { error_result, warned_result, with_lookalikes, with_tool, with_toys }

test "--convert prints a file or standard input as UTF-8" with scenarios {
  with_toys(() => {
    text = "int x;\r\nputs(\"ō\\ōA\\n\");\n// āēī\r// ōB"
    expected = CommandResult { stdout: "int x;\r\nputs(\"表示\\n\");\n// あいう\r// 𠮷" }
    write_file("f", text)
    expect run_command("-e e --convert f") == expected
    expect run_command("-e e --convert -", input: text) == expected
    expect run_command("-e e --convert -") == CommandResult {}
  })
}

test "good UTF-8 stays as it is, and so does a file that has been converted" with scenarios {
  with_tool(() => {
    text = each("/* Copyright © 2003 */\n", "// 温度の範囲\n// 0°C\n// 25°C\n// 40°C\n// 60°C\n")
    expect run_command("-e e --convert -", input: text) == CommandResult { stdout: text }
  })
}

test "a file with an error gets no output and no warnings" with scenarios {
  with_toys(() => {
    write_file("f", "// āē\n// ōAōC\n")
    expect run_command("-e e --convert f")
      == error_result("f:2:7: error: Kanji character C58D43 has no mapping")
    write_file("a\tb", "ō\\\n字\n")
    expect run_command("-e e --convert 'a\tb'")
      == error_result("a\\u\{9}b:2: error: this line is valid in none of the encodings")
    expect run_command("-e e --convert gone")
      == error_result("encsurvey: \"gone\": no such file or folder")
  })
}

test "a warning doesn't stop a file from being written" with scenarios {
  with_toys(() => {
    expect run_command("-e e --convert -", input: "puts(\"ō\\\\ōA\");\n") == warned_result(
      "puts(\"表\\示\");\n",
      "-:1:9: warning: the backslash after Kanji character C58D5C may be an old escape",
    )

    write_file("f", "āē\nx;\néA\nīā\n")
    expect run_command("-e e --convert f") == warned_result(
      "あい\nx;\nえA\nうあ\n",
      "f:3: warning: converted as Kana, but alone this line looks like Kanji",
    )
  })
}

test "in any other file, valid UTF-8 that's read as something else is warned of" with scenarios {
  with_lookalikes(() => {
    write_file("f", "// ġ\n// © 2003\n")
    expect run_command("-e e --convert f") == warned_result(
      "// 帖\n// 息 2003\n",
      "f:2: warning: converted as EUC-JP, but alone this line looks like UTF-8",
    )
  })
}

test "a line that's cut inside a character is warned of" with scenarios {
  with_tool(() => {
    // This is 値を読む and 設定を保存する in EUC-JP, without the last byte.
    input = concat([
      "// ",
      [0xc3, 0xcd, 0xa4, 0xf2, 0xc6, 0xc9, 0xa4, 0xe0],
      "\n// ",
      [0xc0, 0xdf, 0xc4, 0xea, 0xa4, 0xf2, 0xca, 0xdd, 0xc2, 0xb8, 0xa4, 0xb9, 0xa4],
    ])

    expect run_command("-e e --convert -", input) == warned_result(
      "// 値を読む\n// ﾀﾟﾄ熙\u{e201}ﾝﾂｸ､ｹ､",
      """
        -:2: warning: converted as Shift_JIS, but this line looks like EUC-JP that was cut short
        -:2:9: warning: Shift_JIS character F2CA becomes the private-use character U+E201
        """,
    )
  })
}

test "ASCII lines don't hide a cut line's neighbor, but an assumption confirms it" with scenarios {
  with_toys(() => {
    write_file("f", "// ōA\r\nx;\r\n// éAé\r\n")
    expect run_command("-e e --convert f") == warned_result(
      "// 示\r\nx;\r\n// えAえ\r\n",
      "f:3: warning: converted as Kana, but this line looks like Kanji that was cut short",
    )

    write_file("f", "éAé\nōA\nāē\néAé")
    expect run_command("-e e --convert --assume 1=Kana f")
      == CommandResult { stdout: "えAえ\n示\nあい\nえAえ" }
  })
}

test "a name that becomes private-use characters is warned of" with scenarios {
  with_tool(() => {
    // This is 髙橋と山﨑 in Windows's EUC-JP.
    write_file("f", concat(["// ", [0xfc, 0xe2, 0xb6, 0xb6, 0xa4, 0xc8, 0xbb, 0xb3, 0xf9, 0xf5]]))
    expect run_command("-e e --convert f") == warned_result(
      "// \u{e2d3}橋と山\u{e1cc}",
      """
        f:1:4: warning: EUC-JP character FCE2 becomes the private-use character U+E2D3
        f:1:12: warning: EUC-JP character F9F5 becomes the private-use character U+E1CC
        """,
    )
  })
}

test "the character just past the private-use ones isn't warned of" with scenarios {
  with_toys(() => {
    write_file("e/Kanji.map", "C58D42 E000\nC58D43 F900\n")
    write_file("f", "// ōCōB\n")
    expect run_command("-e e --convert f") == warned_result(
      "// \u{f900}\u{e000}\n",
      "f:1:7: warning: Kanji character C58D42 becomes the private-use character U+E000",
    )
  })
}

test "--unescape drops old escapes, and warns where one joined lines" with scenarios {
  with_toys(() => {
    write_file("f", "puts(\"ō\\\\ōAō\\\\\\n\");\n// ō\\\\ \nōA\\\n")
    expect run_command("-e e --convert --unescape f") == warned_result(
      "puts(\"表示表\\n\");\n// 表 \n示\\\n",
      "f:2:6: warning: Kanji character C58D5C no longer joins the next line to this one",
    )
  })
}

test "a line's characters are warned of by column, even if it's assumed" with scenarios {
  with_toys(() => {
    write_file("e/Kanji.map", "C58D5C 8868\nC58D42 F0000\n")
    expect run_command("-e e --convert --assume 1=Kanji -", input: "ō\\\\ōBō\\ \n")
      == warned_result(
        "表\\\u{f0000}表 \n",
        """
          -:1:3: warning: the backslash after Kanji character C58D5C may be an old escape
          -:1:5: warning: Kanji character C58D42 becomes the private-use character U+F0000
          -:1:10: warning: Kanji character C58D5C no longer joins the next line to this one
          """,
      )
  })
}
