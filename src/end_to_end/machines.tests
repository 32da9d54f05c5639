// The tests in this folder run the real main, on these simulated machines.
import server/scenarios { CommandResult, write_file }
import /src/inputs { supplied }
import /src/main
import /src/phrases { euc_table, euc_verb, sjis_possible, sjis_table }

// Runs a test's commands on a machine that has the supplied encodings in the folder e.
pub fn with_tool(scene: fn()) {
  scenarios.run(main.main, autostart: false, () => {
    for (name, bytes) in supplied { write_file("e/{name}", bytes) }
    scene()
  })
}

// The folder e has two made-up encodings, whose characters can be written here as UTF-8. In Kanji,
// ō\ is 表, ōA is 示, ōB is 𠮷, éA is 値 and é\ is 能. In Kana, ā, ē, ī and é are あ, い, う and
// え. So éA and é\ are valid in both.
pub fn with_toys(scene: fn()) {
  scenarios.run(main.main, autostart: false, () => {
    write_file("e/Kanji.ranges", "C3,C5  80-BF  40-7E\n")
    write_file("e/Kanji.sample", "ōAōBō\\ōAéAéA\n")
    write_file(
      "e/Kanji.map",
      "# three bytes each\nC58D5C 8868\nC58D41 793A\r\nC58D42   20BB7  # beyond FFFF\n"
        + "C3A941 5024\nC3A95C 80FD\n",
    )
    write_file("e/Kana.ranges", "C3-C4  80-BF\n")
    write_file("e/Kana.sample", "āēāīāēāéāīāē\n")
    write_file("e/Kana.map", "C481 3042\nC493 3044\nC4AB 3046\nC3A9 3048\n")
    scene()
  })
}

// In this EUC-JP, UTF-8's © and é are common kanji. Its ġ isn't valid in this UTF-8.
pub fn with_lookalikes(scene: fn()) {
  scenarios.run(main.main, autostart: false, () => {
    write_file("e/EUC-JP.ranges", "A1-FE  A1-FE\n")
    write_file("e/EUC-JP.sample", "©é©é©é©é©é©é©é©é\n")
    write_file("e/EUC-JP.map", "C2A9 606F\nC3A9 8FBF\nC4A1 5E16\n")
    write_file("e/UTF-8.ranges", "C2-C3  80-BF\nE1-EF  80-BF  80-BF\n")
    write_file("e/UTF-8.sample", "値を表示する。設定を保存する。\n")
    scene()
  })
}

pub fn mixed_file() -> List<u8> {
  concat([
    "int x;\r\n",
    concat(["puts(\"", sjis_table, "\\n\");\r\n"]),
    concat(["// ", sjis_possible, " \r\n"]),
    concat(["// ", euc_table, euc_verb, "\n"]),
    "\n",
    [0xff, '\\', '\n'],
    "// 表示する",
  ])
}

pub fn error_result(message: Str) -> CommandResult {
  CommandResult { exit_code: 2, stderr: "{message}\n" }
}

pub fn warned_result(stdout: Str, warning: Str) -> CommandResult {
  CommandResult { exit_code: 1, stdout, stderr: "{warning}\n" }
}
