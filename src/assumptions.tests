import ./inputs { japanese }

// The encodings of lines 1 to 6. EUC-JP is 0, Shift_JIS is 1 and UTF-8 is 2.
fn first_lines(values: [Text]) -> List<Size?> {
  assumptions = Assumptions.parse(values, japanese.encodings)
  List.filled_by(6, i => assumptions.encoding_of(i + 1))
}

const huge = "9".repeat(30)

test "a range includes both its ends, and the later of two wins" {
  expect first_lines([]) == [none, none, none, none, none, none]
  expect first_lines(["2=UTF-8", "4-5=EUC-JP"]) == [none, 2, none, 0, 0, none]
  expect first_lines(["2-5=UTF-8", "3-3=Shift_JIS"]) == [none, 2, 1, 2, 2, none]
  expect first_lines(["3=Shift_JIS", "2-5=UTF-8"]) == [none, 2, 2, 2, 2, none]
}

test "a line number is decimal, and may be of any size" {
  expect first_lines(["002-03=UTF-8", "5-010=EUC-JP"]) == [none, 2, 2, none, 0, 0]
  last = each(huge, "{Int.max_value()}", "{past_any_file}")
  expect first_lines(["5-{last}=EUC-JP", "{last}=UTF-8"]) == [none, none, none, none, 0, 0]
}

fn mistake_in(value: Str) -> Mistake? {
  _ = Assumptions.parse(["1=UTF-8", value], japanese.encodings) catch bad { return bad.mistake }
  none
}

test "each mistake in a value is named" {
  for value in ["", "2", "UTF-8"] { expect mistake_in(value) == :malformed }
  for lines in ["", "-", "2-", "-2", "1-2-3", "1--2", "+2", " 2", "1,2", "0x2", "1_0", "２"] {
    expect mistake_in("{lines}=UTF-8") == :malformed
  }

  for lines in ["0", "00", "0-2", "2-0"] { expect mistake_in("{lines}=UTF-8") == :line_zero }
  for lines in ["3-2", "10-9", "10-009", "{huge}-1", "{huge}1-{huge}0"] {
    expect mistake_in("{lines}=UTF-8") == :backward_range
  }

  for name in ["", "utf-8", "UTF", "UTF-8 ", "UTF-8=", "ASCII", "unknown"] {
    expect mistake_in("2={name}") == :unknown_name
  }
}

test "a line has the encoding of the last range that holds it" (drawn: List<(u8, u8, u8)>) {
  ranges = drawn.map(((a, b, c)) => (1 + Int(a % 16), 1 + Int(a % 16 + b % 8), Int(c % 3)))
  values = ranges.map(((first, last, index)) => "{first}-{last}={japanese.encodings[index].name}")
  assumptions = Assumptions.parse(values, japanese.encodings)
  for line in 1..25 {
    expect assumptions.encoding_of(line)
      == ranges.last_where(((first, last, _)) => first <= line <= last)?.2
  }
}
