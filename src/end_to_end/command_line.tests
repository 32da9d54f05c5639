// Which command lines are accepted.
import server/scenarios { run_command, write_file }
import ./machines { mixed_file, with_tool, with_toys }

test "it needs the encodings and a file" with scenarios {
  with_tool(() => {
    expect run_command(each("-e e", "old.c")).exit_code == 2
    expect run_command("--help").stdout.contains("usage")
  })
}

test "the help shows --assume" with scenarios {
  with_tool(() => {
    expect run_command("--help").stdout.contains("--assume LINES=NAME")
  })
}

test "options that don't go together are a usage error" with scenarios {
  with_toys(() => {
    write_file("f", "a")
    result = run_command("-e e {each("--convert", "--convert f f", "--unescape f", "-o out f")}")
    expect (result.exit_code, result.stdout) == (2, "")
    expect result.stderr.contains("--help")
  })
}

test "the usual command line means what it does to the parser" with scenarios {
  with_tool(() => {
    write_file("old.c", mixed_file())
    write_file("help", "a")
    files = each("old.c", "help old.c old.c", "gone ./old.c", "old.c ''", "old.c -x", "old.c -")
    expect run_command("{each("-e", "--encodings")} e {files}")
      == run_command("--encodings=e {files}")
  })
}
