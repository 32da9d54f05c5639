// Finds what there is to say about a conversion. There may be a message for each
// character, so they're passed on as they're found, in order of line and column.
import ./backslashes { is_skipped }
import ./convert { Original, char_end, may_be_escaped }
import ./encoding { Encoding, find_utf8 }
import ./mapping { Mapping, may_have_private_use }
import ./messages { Character, Message, Remark }
import ./ranges { first_non_ascii }
import ./settle { Settler }
import ./stretches { Stretch }

// Visits whatever keeps the file from being converted.
pub fn each_error(original: Original, visit: fn(Message)) {
  for s, stretch in original.stretches {
    if stretch.label is :unknown {
      each_non_ascii_line(original.bytes, stretch, (line_number, _) => {
        visit(Message { line_number, column: none, remark: :unknown_line })
      })
    }

    each_known_line(original, s, line => {
      mapping = line.mapping()
      line.each_spot(spot => {
        if spot.unmapped(mapping) is some(error) { visit(error) }
      })
    })
  }
}

// Visits the places to check in a file that has been converted to this text.
pub fn each_warning(original: Original, text: Str, unescape: Bool, visit: fn(Message)) {
  // Few files have one, and finding it takes a second look-up of each character.
  seeks_private_use = may_have_private_use(text)
  var settler = Settler(original.encodings.size)
  for s in 0..original.stretches.size {
    each_known_line(original, s, line => {
      if line.other_alone(edit settler) is some(warning) { visit(warning) }
      if line.cut_short() is some(warning) { visit(warning) }

      if not seeks_private_use and not line.bytes.has('\\') { return }
      mapping = line.mapping()
      line.each_spot(spot => {
        if seeks_private_use and spot.private_use(mapping) is some(warning) { visit(warning) }
        if not spot.bytes().has('\\') { return }
        if spot.old_escape(unescape) is some(warning) { visit(warning) }
        if spot.lost_join(unescape) is some(warning) { visit(warning) }
      })
    })
  }
}

// A non-ASCII line that has been given an encoding.
data Line {
  original: read Original,
  number: Size,
  bytes: [u8],  // It has no ending.
  given: Size,
  stretch: Size,

  // Whether it's the first of its stretch's non-ASCII lines, and whether it's the last.
  is_first: Bool,
  is_last: Bool,
}

// Its encoding was guessed, and without its neighbors it looks like another.
inline fn Line.other_alone(self, edit settler: Settler) -> Message? {
  from self

  has_guesses = @original.stretches[@stretch].doubtful_count > 0 and not @original.is_all_utf8
  if not has_guesses or @is_assumed() { return none }
  alone = encoding_alone(@bytes, @given, @original.encodings, edit settler)
  if alone == @given { return none }
  @message(:other_alone(@encoding().name, @original.encodings[alone].name))
}

// What a line looks like without its neighbors. That's UTF-8 if it's valid in that and was given
// another encoding. Otherwise its frequencies decide.
fn encoding_alone(line: [u8], given: Size, encodings: [Encoding], edit settler: Settler) -> Size {
  costs = encodings.map(encoding => encoding.weigh(line))
  if find_utf8(encodings) is some(utf8) and utf8 != given and costs[utf8] is not none {
    return utf8
  }

  settler.restart(none)
  settler.add(costs)
  settler.verdicts()[0].encoding else panic("a line is valid in its encoding")
}

// It isn't assumed, and would be in a neighbor's encoding if its last character were whole. Only a
// stretch's first and last non-ASCII lines have a neighbor in another encoding.
inline fn Line.cut_short(self) -> Message? {
  before = if @is_first { cut_short_in(@original, @stretch - 1, @bytes) } else { none }
  after = if @is_last { cut_short_in(@original, @stretch + 1, @bytes) } else { none }
  other = try (before else after)
  if @is_assumed() { none } else { @message(:cut_short(@encoding().name, other)) }
}

// The name of this stretch's encoding, if the line looks like that but cut short. An encoding with
// characters of one byte reads too much for that to mean anything.
fn cut_short_in(original: Original, stretch: Int, line: [u8]) -> Str? {
  from original

  :encoding(index) = (try original.stretches.get(stretch)).label else return none
  other = original.encodings[index]
  if other.ranges.is_cut_short(line) and not other.ranges.has_singles() {
    other.name[..]
  } else {
    none
  }
}

inline fn Line.encoding(self) -> read Encoding { @original.encodings[@given] }

inline fn Line.mapping(self) -> read Mapping { @original.mappings[@given] }

inline fn Line.is_assumed(self) -> Bool { @original.assumptions.encoding_of(@number) == @given }

inline fn Line.message(self, remark: Remark) -> Message {
  Message { line_number: @number, column: none, remark }
}

// A non-ASCII character, which is `line[start..end]`.
data Spot { line_number: Size, line: [u8], encoding: Str, start: Size, end: Size }

// The map lacks it.
inline fn Spot.unmapped(self, mapping: Mapping) -> Message? {
  from self

  if mapping.get(@bytes()) is not none { return none }
  @message(@start + 1, :unmapped(@character()))
}

// The map turns it into a private-use character.
inline fn Spot.private_use(self, mapping: Mapping) -> Message? {
  from self

  char = try mapping.private_use(@bytes())
  @message(@start + 1, :private_use(@character(), char))
}

// It ends in 5C, and a real backslash comes right after it and is kept.
inline fn Spot.old_escape(self, unescape: Bool) -> Message? {
  if unescape or not may_be_escaped(@line, @end) { return none }
  @message(@end, :old_escape(@character()))
}

// Only blanks follow its 5C, or follow the backslash that's dropped after it.
inline fn Spot.lost_join(self, unescape: Bool) -> Message? {
  // An earlier 5C in the same character has this one after it, so it can't join lines.
  column = @start + (try @bytes().find_last('\\')) + 1
  dropped = Int(unescape and may_be_escaped(@line, @end))
  if not @line[column + dropped..].all(is_skipped) { return none }
  @message(column, :lost_join(@character()))
}

inline fn Spot.bytes(self) -> [u8] { @line[@start..@end] }

inline fn Spot.character(self) -> Character { Character { encoding: @encoding, bytes: @bytes() } }

inline fn Spot.message(self, column: Size, remark: Remark) -> Message {
  Message { line_number: @line_number, column, remark }
}

// Visits the non-ASCII lines of this stretch, if it has an encoding.
inline fn each_known_line(original: Original, stretch: Size, visit: fn(Line)) {
  whole = original.stretches[stretch]
  :encoding(given) = whole.label else return
  var count = 0
  each_non_ascii_line(original.bytes, whole, (number, bytes) => {
    count += 1
    (is_first, is_last) = (count == 1, count == whole.non_ascii_count)
    visit(Line { original, number, bytes, given, stretch, is_first, is_last })
  })
}

const line_breaks = ascii_set("\r\n")

// Visits each line's number, and its bytes without their ending.
inline fn each_non_ascii_line(file: [u8], stretch: Stretch, visit: fn(Size, [u8])) {
  var rest = file[stretch.start..stretch.end]
  for number in stretch.first_line..=stretch.last_line {
    line = rest[..rest.find_in_or_end(line_breaks)]
    if not line.is_ascii() { visit(number, line) }
    ending = if rest[line.size..].starts_with("\r\n") { 2 } else { 1 }
    rest = rest[min(line.size + ending, rest.size)..]  // The file's last line may have no ending.
  }
}

inline fn Line.each_spot(self, visit: fn(Spot)) {
  encoding = @encoding()
  var start: Size = 0
  while start < @bytes.size {
    if @bytes[start] < first_non_ascii {
      start += 1
      continue
    }

    end = char_end(encoding.ranges, @bytes, start)
    visit(Spot { line_number: @number, line: @bytes, encoding: encoding.name, start, end })
    start = end
  }
}
