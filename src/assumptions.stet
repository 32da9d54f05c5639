// The encodings that the user has given to ranges of lines, as in `--assume 40-55=Shift_JIS`.
import ./encoding { Encoding, find_named }

// No file has this many lines, so it can stand for any larger number too.
const past_any_file = 1 << 57

type LineNumber = Int where 0 <= it <= past_any_file

// From this line up to the next change, this encoding is assumed, or none is.
data Change { line: Int, encoding: Size? }

// A script may give thousands of ranges, so a line's is found by binary search.
pub type Assumptions { changes: List<Change> = [] }
  claim every j in 0..@changes.size {
    every i in 0..j { @changes[i].line < @changes[j].line }
  }

pub fn Assumptions.new() -> Assumptions {
  claim every line: Int { result.encoding_of(line) is none }

  Assumptions {}
}

pub table Mistake | message: Str {
  malformed       | "expected LINE=NAME or FIRST-LAST=NAME, such as 40-55=Shift_JIS"
  line_zero       | "lines count from 1"
  backward_range  | "the first line is above the last"
  unknown_name    | "the folder has no encoding of that name"
}

pub data BadValue { value: Text, mistake: Mistake }

pub BadValue is Shown {
  fn text(self) -> Text { "--assume {@value}: {@mistake.message}" }
}

// Where ranges overlap, the later one wins.
pub fn Assumptions.parse(values: [Text], encodings: [Encoding]) -> Assumptions fails BadValue {
  var assumptions = Assumptions()
  for value in values {
    assumptions.add(value, encodings) catch mistake { fail BadValue { value, mistake } }
  }

  assumptions
}

fn Assumptions.add(edit self, value: Str, encodings: [Encoding]) fails Mistake {
  (lines, some(name)) = value.cut('=') else fail :malformed
  (before, after) = lines.cut('-')
  first = significant_digits(before)
  last = significant_digits(after else before)

  // They're compared as digits, since they may be too large for an Int.
  if (first.size, first) > (last.size, last) { fail :backward_range }

  encoding = find_named(encodings, name) else fail :unknown_name
  @assume(line_number(first), line_number(last), encoding)
}

fn significant_digits(number: Str) -> Str fails Mistake {
  if number.is_empty() or not number.bytes.all(byte => byte.is_digit()) { fail :malformed }
  digits = number.trim_start_chars("0")
  if digits.is_empty() { fail :line_zero }
  digits
}

fn line_number(digits: Str) -> LineNumber {
  digits.parse_digits_max(10, past_any_file) else past_any_file
}

fn Assumptions.assume(edit self, first: LineNumber, last: LineNumber, encoding: Size) {
  require first <= last

  // A range takes just its own lines, whatever was assumed of them before.
  claim every line: Int {
    @encoding_of(line)
      == if first <= line <= last { encoding } else { (old self).encoding_of(line) }
  }

  after = Change { line: last + 1, encoding: @encoding_of(last + 1) }
  from = @count_up_to(first - 1)
  @changes.remove_range(from, @count_up_to(last + 1))
  @changes.insert(from, Change { line: first, encoding })
  @changes.insert(from + 1, after)
}

// How many changes are at this line or before it.
fn Assumptions.count_up_to(self, line: Int) -> Size {
  claim result <= @changes.size
  claim every i, change in @changes { (i < result) == (change.line <= line) }

  @changes.partition_point(change => change.line <= line)
}

pub inline fn Assumptions.is_empty(self) -> Bool { @changes.is_empty() }

// The encoding that the user gave this line, which may not be valid in it.
pub fn Assumptions.encoding_of(self, line: Int) -> Size? {
  count = @count_up_to(line)
  if count == 0 { none } else { @changes[count - 1].encoding }
}

// A line that kept its guess, since it's invalid in the encoding that was assumed for it.
pub data Unmet { line_number: Size, encoding: Size }
