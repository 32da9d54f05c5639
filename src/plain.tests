// The plain version of the survey and the conversion, which the real ones are compared with. It
// takes a line at a time, decodes it in every encoding, and settles the whole file at once.
import codec
import ./backslashes
import ./encoding { Encoding }
import ./mapping { Mapping }
import ./settle { Settler, Verdict }

// `end` is past the line's ending.
pub data Line { number: Size, start: Size, end: Size }

pub fn lines_of(text: [u8]) -> List<Line> {
  var found = List<Line>(), start: Size = 0
  for at, byte in text {
    is_ending = byte == '\n' or (byte == '\r' and text.get(at + 1) != '\n')
    if is_ending or at + 1 == text.size {
      found.push(Line { number: found.size + 1, start, end: at + 1 })
      start = at + 1
    }
  }

  found
}

// The model of `--assume FIRST-LAST=NAME`.
pub data Assumed { first: Int, last: Int, encoding: Size }

// The encoding of the last range that holds the line, unless the line is invalid in that.
fn assumed_for(number: Int, line: [u8], encodings: [Encoding], assumed: [Assumed]) -> Size? {
  range = try assumed.last_where(each => each.first <= number <= each.last)
  if encodings[range.encoding].weigh(line) is none { none } else { range.encoding }
}

data Stretch { label: Text, first: Line, last: Line, verdicts: List<Verdict> = [] }

pub fn report(file: Str, text: [u8], encodings: [Encoding], assumed: [Assumed] = []) -> Text {
  all_lines = lines_of(text)
  first = all_lines.first() else return ""
  non_ascii = all_lines.filter(line => not text[line.start..line.end].is_ascii())
  guesses = guesses_for(non_ascii.map(line => copy text[line.start..line.end]), encodings)

  var stretches: List<Stretch> = [Stretch { label: "ASCII", first, last: first }], warnings = ""
  for i, guess in guesses {
    line = non_ascii[i]
    given = assumed_for(line.number, text[line.start..line.end], encodings, assumed)
    verdict = if given is none { guess } else { Verdict { encoding: given, is_doubtful: false } }
    label = if verdict.encoding is some(index) { encodings[index].name } else { "unknown" }
    if i == 0 { stretches[0].label = label }
    if label != stretches[stretches.size - 1].label {
      stretches[stretches.size - 1].last = all_lines[line.number - 2]
      stretches.push(Stretch { label, first: line, last: line })
    }

    stretches[stretches.size - 1].verdicts.push(verdict)
    place = "{file}:{line.number}"
    if verdict.encoding is some(index) {
      warnings.add(backslash_warnings(place, text[line.start..line.end], encodings[index]))
    } else {
      warnings.add("{place}: warning: this line is valid in none of the encodings\n")
    }
  }

  stretches[stretches.size - 1].last = all_lines[all_lines.size - 1]
  stretches.map(stretch => stretch_line(file, stretch)).join("") + warnings
}

fn stretch_line(file: Str, stretch: Stretch) -> Text {
  var line = "{file}:{stretch.first.number}-{stretch.last.number}: {stretch.label}"
  line.add(", bytes {stretch.first.start}-{stretch.last.end - 1}")
  count = stretch.verdicts.size
  if count > 0 {
    line.add(", {count} non-ASCII {if count == 1 { "line" } else { "lines" }}")
  }

  doubtful_count = stretch.verdicts.count(verdict => verdict.is_doubtful)
  if doubtful_count > 0 { line.add(", {doubtful_count} doubtful") }
  line + "\n"
}

fn backslash_warnings(place: Str, line: [u8], encoding: Encoding) -> Text {
  var warnings = ""
  for found in backslashes.find(encoding.ranges, line, 0, line.size) {
    character = codec.hex(line[found.char_start..found.char_end]).upper_ascii()
    is_last = is_blank(line[found.at + 1..])
    danger = if is_last { ", and may join the next line to this one" } else { "" }
    warnings.add("{place}:{found.at + 1}: warning: part of {encoding.name} character {character}")
    warnings.add(" looks like a backslash{danger}\n")
  }

  warnings
}

pub data Conversion { output: Text?, messages: Text }

pub fn convert(
  file: Str,
  text: [u8],
  encodings: [Encoding],
  mappings: [Mapping],
  unescape: Bool,
  assumed: [Assumed] = [],
) -> Conversion {
  lines = lines_of(text).map(line => copy text[line.start..line.end])
  chosen = encodings_for(lines, encodings, assumed)
  is_all_utf8 = utf8_for(lines, encodings) is not none
  var output = "", errors = "", warnings = ""
  for i, line in lines {
    place = "{file}:{i + 1}"
    if line.is_ascii() {
      output.add(line.utf8_lossy())
      continue
    }

    index = chosen[i] else {
      errors.add("{place}: error: this line is valid in none of the encodings\n")
      continue
    }

    if assumed_for(i + 1, line, encodings, assumed) is none {
      if not is_all_utf8 { warnings.add(alone_warning(place, line, index, encodings)) }
      warnings.add(cut_short_warning(place, line, index, neighbors_of(chosen, i), encodings))
    }

    for char in characters_of(place, line, encodings[index]) {
      output.add(char.converted(mappings[index], unescape))
      errors.add(char.unmapped_error(mappings[index]))
      warnings.add(char.private_use_warning(mappings[index]))
      warnings.add(char.old_escape_warning(unescape))
      warnings.add(char.lost_join_warnings(unescape))
    }
  }

  if errors != "" { return Conversion { output: none, messages: errors } }
  Conversion { output, messages: warnings }
}

// Each line's assumed encoding, or else its guess. An ASCII line and an unknown one have none.
fn encodings_for(lines: [List<u8>], encodings: [Encoding], assumed: [Assumed]) -> List<Size?> {
  var guesses = guesses_for(lines.filter(line => not line.is_ascii()), encodings).reversed()
  List.filled_by(lines.size, i => {
    if lines[i].is_ascii() { return none }
    guess = guesses.pop()?.encoding
    assumed_for(i + 1, lines[i], encodings, assumed) else guess
  })
}

// The encodings of the nearest lines that have one, before line i and after it.
fn neighbors_of(chosen: [Size?], i: Size) -> List<Size> {
  before = chosen[..i].filter_map(each => each)
  after = chosen[i + 1..].filter_map(each => each)
  before.last_items(1) + after.first_items(1)
}

// Each row of README.md's table of warnings has a function here, which returns "" if it isn't due.
fn alone_warning(place: Str, line: [u8], given: Size, encodings: [Encoding]) -> Text {
  looks_like = if utf8_for([copy line], encodings) is some(utf8) and utf8 != given {
    some(utf8)
  } else {
    verdicts_of([copy line], encodings)[0].encoding
  }

  alone = looks_like else return ""
  if alone == given { return "" }
  "{place}: warning: converted as {encodings[given].name}, "
    + "but alone this line looks like {encodings[alone].name}\n"
}

fn cut_short_warning(
  place: Str,
  line: [u8],
  given: Size,
  neighbors: [Size],
  encodings: [Encoding],
) -> Text {
  other = neighbors.first_where(each => each != given and is_cut_short(line, encodings[each]))
    else return ""
  "{place}: warning: converted as {encodings[given].name}, "
    + "but this line looks like {encodings[other].name} that was cut short\n"
}

// One of a line's characters, which may be ASCII. It begins at `offset`.
data Character {
  place: Str,
  line: [u8],
  offset: Size,
  bytes: List<u8>,
  named: Text,
  is_old_escape: Bool,
  is_before_old_escape: Bool,
}

fn characters_of(place: Str, line: [u8], encoding: Encoding) -> List<Character> {
  from place, line

  chars = chars_of(line, encoding)
  var characters = List<Character>(), offset = 0
  for n, bytes in chars {
    characters.push(Character {
      place,
      line,
      offset,
      bytes,
      named: "{encoding.name} character {codec.hex(bytes).upper_ascii()}",
      is_old_escape: is_old_escape(chars, n),
      is_before_old_escape: is_old_escape(chars, n + 1),
    })

    offset += bytes.size
  }

  characters
}

fn Character.converted(self, mapping: Mapping, unescape: Bool) -> Text {
  if unescape and @is_old_escape { return "" }
  char = if @bytes[0] < 128 { Char(@bytes[0]) } else { mapping.get(@bytes) else return "" }
  "{char}"
}

fn Character.unmapped_error(self, mapping: Mapping) -> Text {
  if @bytes[0] < 128 or mapping.get(@bytes) is not none { return "" }
  "{@place}:{@offset + 1}: error: {@named} has no mapping\n"
}

fn Character.private_use_warning(self, mapping: Mapping) -> Text {
  if @bytes[0] < 128 or mapping == Mapping.implied_by("UTF-8") { return "" }
  code_point = Int(mapping.get(@bytes) else return "")
  if code_point is not 0xe000..=0xf8ff | 0xf0000..=0x10ffff { return "" }
  "{@place}:{@offset + 1}: warning: {@named} becomes the private-use character "
    + "U+{code_point.hex(4).upper_ascii()}\n"
}

fn Character.old_escape_warning(self, unescape: Bool) -> Text {
  if unescape or not @is_before_old_escape { return "" }
  "{@place}:{@offset + @bytes.size}: warning: the backslash after {@named} may be an old escape\n"
}

fn Character.lost_join_warnings(self, unescape: Bool) -> Text {
  var warnings = ""
  end = @offset + @bytes.size
  for at in @offset + 1..end {
    if @line[at] != '\\' { continue }
    is_unescaped = unescape and at + 1 == end and @is_before_old_escape
    if is_blank(@line[at + 1..]) or (is_unescaped and is_blank(@line[at + 2..])) {
      warnings.add("{@place}:{at + 1}: warning: ")
      warnings.add("{@named} no longer joins the next line to this one\n")
    }
  }

  warnings
}

// The encoding named UTF-8, if all these lines are valid in it.
fn utf8_for(lines: [List<u8>], encodings: [Encoding]) -> Size? {
  encodings.find_where(e => e.name == "UTF-8" and lines.all(line => e.weigh(line) is not none))
}

// Takes all of a file's non-ASCII lines.
fn guesses_for(lines: [List<u8>], encodings: [Encoding]) -> List<Verdict> {
  utf8 = utf8_for(lines, encodings)
  verdicts_of(lines, encodings).map(each => Verdict { ..each, encoding: utf8 else each.encoding })
}

fn verdicts_of(lines: [List<u8>], encodings: [Encoding]) -> List<Verdict> {
  var settler = Settler(encodings.size)
  for line in lines { settler.add(encodings.map(e => e.weigh(line))) }
  settler.verdicts()
}

// Divides as much of the text as is valid.
pub fn chars_of(text: [u8], encoding: Encoding) -> List<List<u8>> {
  var chars = List<List<u8>>(), at: Size = 0
  while at < text.size and encoding.ranges.char_size(text, at) is some(size) {
    chars.push(copy text[at..at + size])
    at += size
  }

  chars
}

// Whether adding to its last character would make it valid, in an encoding that has no non-ASCII
// characters of one byte.
fn is_cut_short(line: [u8], encoding: Encoding) -> Bool {
  for byte in u8(128)..=255 {
    if encoding.weigh([byte]) is not none { return false }
  }

  text = line.filter(byte => byte != '\r' and byte != '\n')
  rest = text[chars_of(text, encoding).flatten().size..]
  sets = encoding.ranges.following[rest.first() else return false] else return false
  added = sets.last_items(max(1 + sets.size - rest.size, 0)).filter_map(set => set.find(true))
  encoding.weigh(text + added.map(byte => u8(byte))) is not none
}

fn is_old_escape(chars: [List<u8>], n: Int) -> Bool {
  0 < n < chars.size and chars[n] == "\\" and chars[n - 1].size > 1 and chars[n - 1].ends_with("\\")
}

fn is_blank(rest: [u8]) -> Bool { rest.all(byte => " \t\u{b}\u{c}\u{0}\r\n".has(byte)) }
