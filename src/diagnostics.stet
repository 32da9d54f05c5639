// Finds what there is to say about a conversion. There may be a message for each
// character, so they're passed on as they're found, in order of line and column.
import ./backslashes { is_skipped }
import ./convert { Original, char_end, may_be_escaped }
import ./encoding { Encoding, find_utf8 }
import ./mapping { Mapping, may_have_private_use }
import ./messages { Character, Message, Remark }
import ./ranges { Ranges, first_non_ascii }
import ./settle { Settler }
import ./stretches { Stretch }

// Visits whatever keeps the file from being converted.
pub fn each_error(original: Original, visit: fn(Message)) {
  for stretch in original.stretches {
    each_non_ascii_line(original.bytes, stretch, (line_number, line) => {
      :encoding(index) = stretch.label
        else return visit(Message { line_number, column: none, remark: :unknown_line })

      encoding = original.encodings[index]
      each_non_ascii_char(encoding.ranges, line, (start, end) => {
        if original.mappings[index].get(line[start..end]) is not none { return }
        character = Character { encoding: encoding.name, bytes: line[start..end] }
        visit(Message { line_number, column: start + 1, remark: :unmapped(character) })
      })
    })
  }
}

// Visits the places to check in a file that has been converted to this text.
pub fn each_warning(original: Original, text: Str, unescape: Bool, visit: fn(Message)) {
  // Few files have one, and finding it takes a second look-up of each character.
  seeks_private_use = may_have_private_use(text)
  var settler = Settler(original.encodings.size)
  for s, stretch in original.stretches {
    :encoding(index) = stretch.label else continue
    encoding = original.encodings[index]
    mapping = original.mappings[index]
    has_guesses = stretch.doubtful_count > 0 and not original.is_all_utf8
    var count = 0
    each_non_ascii_line(original.bytes, stretch, (line_number, line) => {
      is_assumed = original.assumptions.encoding_of(line_number) == index
      if has_guesses and not is_assumed {
        alone = encoding_alone(line, index, original.encodings, edit settler)
        if alone != index {
          remark: Remark = :other_alone(encoding.name, original.encodings[alone].name)
          visit(Message { line_number, column: none, remark })
        }
      }

      // Only a stretch's first and last non-ASCII lines have a neighbor in another encoding.
      count += 1
      before = if count == 1 { cut_short_in(original, s - 1, line) } else { none }
      after = if count == stretch.non_ascii_count {
        cut_short_in(original, s + 1, line)
      } else {
        none
      }

      if not is_assumed and (before else after) is some(other) {
        visit(Message { line_number, column: none, remark: :cut_short(encoding.name, other) })
      }

      if line.has('\\') or seeks_private_use {
        each_character_warning(
          encoding, mapping, seeks_private_use, line_number, line, unescape, visit,
        )
      }
    })
  }
}

// What a line looks like without its neighbors. That's UTF-8 if it's valid in that and was given
// another encoding. Otherwise its frequencies decide.
fn encoding_alone(line: [u8], given: Size, encodings: [Encoding], edit settler: Settler) -> Size {
  costs = encodings.map(encoding => encoding.weigh(line))
  if find_utf8(encodings) is some(utf8) and utf8 != given and costs[utf8] is not none {
    return utf8
  }

  settler.restart(none)
  settler.add(costs)
  settler.verdicts()[0].encoding else panic("a line is valid in its encoding")
}

// The name of this stretch's encoding, if the line looks like that but cut short. An encoding with
// characters of one byte reads too much for that to mean anything.
fn cut_short_in(original: Original, stretch: Int, line: [u8]) -> Str? {
  from original

  :encoding(index) = (try original.stretches.get(stretch)).label else return none
  other = original.encodings[index]
  if other.ranges.is_cut_short(line) and not other.ranges.has_singles() {
    other.name[..]
  } else {
    none
  }
}

fn each_character_warning(
  encoding: Encoding,
  mapping: Mapping,
  seeks_private_use: Bool,
  line_number: Size,
  line: [u8],
  unescape: Bool,
  visit: fn(Message),
) {
  each_non_ascii_char(encoding.ranges, line, (start, end) => {
    character = Character { encoding: encoding.name, bytes: line[start..end] }
    if seeks_private_use and mapping.private_use(character.bytes) is some(char) {
      visit(Message { line_number, column: start + 1, remark: :private_use(character, char) })
    }

    // An earlier 5C in the same character has this one after it, so it can't join lines.
    column = start + (character.bytes.find_last('\\') else return) + 1
    has_escape = may_be_escaped(line, end)
    if has_escape and not unescape {
      visit(Message { line_number, column, remark: :old_escape(character) })
    } else if line[column + Int(has_escape)..].all(is_skipped) {
      visit(Message { line_number, column, remark: :lost_join(character) })
    }
  })
}

const line_breaks = ascii_set("\r\n")

// Visits each line's number, and its bytes without their ending.
fn each_non_ascii_line(file: [u8], stretch: Stretch, visit: fn(Size, [u8])) {
  var rest = file[stretch.start..stretch.end]
  for number in stretch.first_line..=stretch.last_line {
    line = rest[..rest.find_in_or_end(line_breaks)]
    if not line.is_ascii() { visit(number, line) }
    ending = if rest[line.size..].starts_with("\r\n") { 2 } else { 1 }
    rest = rest[min(line.size + ending, rest.size)..]  // The file's last line may have no ending.
  }
}

// Visits each character's start and end.
fn each_non_ascii_char(ranges: Ranges, line: [u8], visit: fn(Size, Size)) {
  var start: Size = 0
  while start < line.size {
    end = char_end(ranges, line, start)
    if line[start] >= first_non_ascii { visit(start, end) }
    start = end
  }
}
