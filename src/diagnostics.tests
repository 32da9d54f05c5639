import codec
import sim
import ./assumptions { Assumptions }
import ./inputs { japanese, japanese_mappings }
import ./mapping { Mapping }
import ./matcher { Matcher }
import ./phrases { euc_table, euc_tokyo, euc_verb, table_char }
import ./plain { Conversion }
import ./survey { Surveyor }

fn conversion_of(
  text: [u8],
  matcher: Matcher,
  mappings: [Mapping],
  unescape: Bool = false,
  assumptions: Assumptions = Assumptions(),
) -> Conversion {
  var surveyor = Surveyor(matcher, sim.one_of([1 << 16, 100])), out = List<u8>()
  original = Original(text, matcher, mappings, edit surveyor, assumptions)
  output = original.to_utf8(unescape)
  each_error(original, message => message.add_to(edit out, "f"))
  if output is some(converted) {
    each_warning(original, converted, unescape, message => message.add_to(edit out, "f"))
  }

  Conversion { output, messages: out.utf8_lossy() }
}

// The errors or the warnings of a file in the supplied encodings.
fn messages_of(bytes: [u8], unescape: Bool = false, assumed: [Text] = []) -> List<Text> {
  assumptions = Assumptions.parse(assumed, japanese.encodings)
  found = conversion_of(bytes, japanese, japanese_mappings, unescape, assumptions)
  expect (found.output is none) == found.messages.contains(": error: ")
  found.messages.lines().map(line => "{line}")
}

// Converts the text as it's guessed, and then with some assumptions.
fn expect_plain(text: [u8], matcher: Matcher, mappings: [Mapping], unescape: Bool) {
  expect conversion_of(text, matcher, mappings, unescape)
    == plain.convert("f", text, matcher.encodings, mappings, unescape)

  (assumed, assumptions) = inputs.any_assumptions(text, matcher.encodings)
  expect conversion_of(text, matcher, mappings, unescape, assumptions)
    == plain.convert("f", text, matcher.encodings, mappings, unescape, assumed)
}

// It has all the characters that the text could have, or now and then all but one.
fn any_mapping(text: [u8], encoding: Encoding) -> Mapping {
  var chars = Set<List<u8>>()
  for line in plain.lines_of(text) {
    chars.extend(plain.chars_of(text[line.start..line.end], encoding).filter(c => c[0] >= 128))
  }

  var source = ""
  left_out = Sim.below(1 + 8 * chars.size)
  for i, char in chars.keys() {
    code_point = if Sim.below(8) == 0 {
      sim.one_of([0xd7ff, 0xe000, 0xf8ff, 0xf900, 0xeffff, 0xf0000, 0x10ffff])
    } else {
      sim.one_of([0x80, 0x3000, 0x20000]) + i
    }

    if i + 1 != left_out { source.add("{codec.hex(char)} {code_point.hex(1)}\n") }
  }

  Mapping.parse(source, encoding.ranges)
}

// Most long files have an unknown line, which would hide everything but the errors.
fn often_without_unknown_lines(text: [u8], encodings: [Encoding]) -> List<u8> {
  if Sim.below(4) == 0 { return copy text }
  plain.lines_of(text)
    .map(line => copy text[line.start..line.end])
    .filter(line => encodings.any(encoding => encoding.weigh(line) is not none))
    .flatten()
}

fn with_some_escapes(text: [u8]) -> List<u8> {
  text.flat_map(byte => List.filled(if byte == '\\' { sim.one_of([1, 1, 2, 3]) } else { 1 }, byte))
}

// Errors

test "each unknown line and each unmapped character gets an error" {
  ending = each("\n", "\r\n", "\r")
  lines: List<List<u8>> = [
    [],
    [0xff, 0xff],
    ['a'],
    [0x85, 0x40, 0xff],
    ['a', 0x85, 0x40, 0x95, '\\', 0x85, '\\'],
    euc_verb + [0x8f, 0xa1, 0xa1],
  ]

  expect messages_of(lines.join(ending.bytes)) == [
    "f:2: error: this line is valid in none of the encodings",
    "f:4: error: this line is valid in none of the encodings",
    "f:5:2: error: Shift_JIS character 8540 has no mapping",
    "f:5:6: error: Shift_JIS character 855C has no mapping",
    "f:6:5: error: EUC-JP character 8FA1A1 has no mapping",
  ]
}

test "a file that can be converted has no errors" {
  expect messages_of(each("", "a\n", "表示\r")).is_empty()
}

// Lines that look like another encoding

test "a line is warned of if its neighbors decided its encoding" {
  expect messages_of(euc_table).is_empty()
  expect messages_of(concat([table_char, ";\n", euc_table, "\n", table_char, ";"]))
    == ["f:2: warning: converted as Shift_JIS, but alone this line looks like EUC-JP"]
}

test "an assumed line isn't warned of as a guess, but one that kept its guess is" {
  text = concat([table_char, ";\n", euc_table, "\n", euc_table[..2], "\n", table_char, ";"])
  warning = "warning: converted as Shift_JIS, but alone this line looks like"

  // Line 3 is valid UTF-8 too.
  expect messages_of(text, assumed: ["2=Shift_JIS"]) == ["f:3: {warning} UTF-8"]
  expect messages_of(text, assumed: ["2-3={each("Shift_JIS", "EUC-JP")}"]).is_empty()
  expect messages_of(text, assumed: ["2=UTF-8"])
    == ["f:2: {warning} EUC-JP", "f:3: {warning} UTF-8"]
}

test "any UTF-8 is converted to itself, with no messages" (unescape: Bool, _seed: u8) {
  lines = List.filled_by(1 + Sim.below(8), _ => inputs.any_utf8_line())
  text = lines.join(sim.one_of(["\n", "\r\n", "\r"]))
  expect conversion_of(text, japanese, japanese_mappings, unescape)
    == Conversion { output: text, messages: "" }
}

test "among other encodings, a line of UTF-8 is kept or else warned of" (_seed: u8) {
  others: List<List<u8>> = [concat([table_char, ";"]), euc_verb]
  lines = List.filled_by(2 + Sim.below(6), _ => {
    if Sim.below(3) == 0 { sim.one_of(others) } else { inputs.any_utf8_line().into_bytes() }
  })

  found = conversion_of(lines.join("\n"), japanese, japanese_mappings)
  for i, converted in (found.output else return).lines() {
    if lines[i].utf8() is none or converted.bytes == lines[i] { continue }
    expect found.messages.lines().any(message => {
      message.starts_with("f:{i + 1}: warning: ") and message.ends_with("looks like UTF-8")
    })
  }
}

// Lines that were cut short

test "a cut line names the earlier of two neighbors" {
  cut: List<u8> = [0xc3, 0xa9, 0xc3]
  warning = "f:2: warning: converted as Shift_JIS, but this line looks like"
  expect messages_of(concat([euc_tokyo, "\n", cut, "\n字"]))
    == ["{warning} EUC-JP that was cut short"]
  expect messages_of(concat(["字\n", cut, "\n", euc_tokyo]))
    == ["{warning} UTF-8 that was cut short"]
}

test "a line isn't taken for Shift_JIS that was cut short" {
  expect japanese.encodings[1].ranges.is_cut_short("字")
  expect messages_of(concat([table_char, ";\n字\n", table_char, ";"])).is_empty()
}

test "Japanese that's cut inside any character is refused or else warned of" (_seed: u8) {
  // Each neighbor is valid in its own encoding alone.
  (index, neighbor) = sim.one_of([(0, euc_tokyo), (2, concat(["字"]))])
  chars = inputs.any_japanese_chars(index, 1 + Sim.below(6))
  last = chars[chars.size - 1]
  for kept in 1..last.size {
    cut = chars[..chars.size - 1].flatten() + last[..kept]
    (number, text) =
      each((1, concat([cut, "\r\nx;\n", neighbor])), (3, concat([neighbor, "\n\n", cut])))
    found = conversion_of(text, japanese, japanese_mappings)
    expect found.output is none or found.messages.lines().any(message => {
      message.starts_with("f:{number}: warning: ")
        and message.ends_with("looks like {japanese.encodings[index].name} that was cut short")
    })
  }
}

test "lines that are cut short are warned of as the plain version does it" (_seed: u8) {
  (models, encodings) = inputs.any_encodings(2 + Sim.below(4))
  drawn = List.filled_by(24, _ => {
    line = inputs.any_valid_text(sim.one_of(models), Sim.below(3))
    concat([line.first_items(max(line.size - Sim.below(3), 0)), sim.one_of(["\n", "\r\n", "\r"])])
  })

  text = often_without_unknown_lines(drawn.flatten(), encodings)
  mappings = encodings.map(encoding => any_mapping(text, encoding))
  expect_plain(text, Matcher(encodings), mappings, false)
}

// Private-use characters

test "a file's only private-use character is found, whichever it is" {
  for code_point in [0xd7ff, 0xe000, 0xefff, 0xf000, 0xf8ff, 0xf900, 0xeffff, 0xf0000, 0x10ffff] {
    var mappings = copy japanese_mappings
    mappings[1] = Mapping.parse("955C {code_point.hex(1)}", japanese.encodings[1].ranges)
    expect_plain(concat([sim.one_of(["", "a".repeat(100)]), table_char]), japanese, mappings, false)
  }
}

// Backslashes

test "only a real backslash right after a false one may be an old escape" {
  expect messages_of(concat([table_char, "\\\\", table_char, table_char, "\\"])) == [
    "f:1:2: warning: the backslash after Shift_JIS character 955C may be an old escape",
    "f:1:8: warning: the backslash after Shift_JIS character 955C may be an old escape",
  ]
  expect messages_of(concat([table_char, " \\n", [0x82, 0xa0], "\\\\"])).is_empty()
}

test "a false backslash no longer joins lines if just blanks follow it" {
  for byte in u8(0)..128 {
    if byte == '\\' { continue }
    is_blank = byte is ' ' | '\t' | 0x0b | 0x0c | 0x00 | '\r' | '\n'
    warning = "f:1:2: warning: Shift_JIS character 955C no longer joins the next line to this one"
    expected: List<Text> = if is_blank { [warning] } else { [] }
    expect (byte, messages_of([0x95, '\\', byte, '\n', 'a'])) == (byte, expected)
  }
}

test "a dropped backslash is only warned of if it joined lines" {
  expect messages_of(concat([table_char, "\\", each("\n", " \t\r\n", "")]), unescape: true)
    == ["f:1:2: warning: Shift_JIS character 955C no longer joins the next line to this one"]
  expect messages_of(concat([table_char, "\\", each("n\n", "\\\n")]), unescape: true).is_empty()
}

// Whole conversions

test "Japanese is converted as the plain version does it" (unescape: Bool, _seed: u8) {
  drawn = with_some_escapes(inputs.any_japanese_file(sim.one_of([1, 4, 20])))
  text = often_without_unknown_lines(drawn, japanese.encodings)
  expect_plain(text, japanese, japanese_mappings, unescape)
}

test "so are any bytes" (text: List<u8>, unescape: Bool) {
  expect_plain(text, japanese, japanese_mappings, unescape)
}

test "so are generated encodings, with any maps" (unescape: Bool, _seed: u8) {
  (models, encodings) = inputs.any_encodings(1 + Sim.below(4))
  drawn = inputs.any_file(sim.one_of([1, 4, 12]), encodings.size, (index, char_count) => {
    inputs.any_valid_text(models[index], char_count)
  })

  text = often_without_unknown_lines(with_some_escapes(drawn), encodings)
  mappings = encodings.map(encoding => any_mapping(text, encoding))
  expect_plain(text, Matcher(encodings), mappings, unescape)
}

test "so are files that are UTF-8, or nearly" (unescape: Bool, _seed: u8) {
  (text, encodings) = inputs.any_nearly_utf8_file(sim.one_of([2, 6, 20]))
  mappings = encodings.map(encoding => any_mapping(text, encoding))
  expect_plain(text, Matcher(encodings), mappings, unescape)
}
