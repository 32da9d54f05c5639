// Turns a file into UTF-8, reading each stretch in the encoding that the survey gave it.
part proofs/convert

import ./assumptions { Assumptions, Unmet }
import ./encoding { Encoding }
import ./mapping { Mapping }
import ./matcher { Matcher }
import ./model { char_start, is_false_backslash, size_of_char }
import ./ranges { Ranges, first_non_ascii }
import ./stretches { Stretch, are_end_to_end }
import ./survey { Surveyor }

// A file and its stretches. It's held whole, so that the bytes that are converted are those that
// were surveyed. The mappings are in the order of the encodings.
pub data Original {
  bytes: [u8],
  stretches: List<Stretch>,
  encodings: [Encoding],
  mappings: [Mapping],
  assumptions: Assumptions,
  unmet: List<Unmet>,
  is_all_utf8: Bool,
}

pub fn Original.new(
  bytes: [u8],
  matcher: Matcher,
  mappings: [Mapping],
  edit surveyor: Surveyor,
  take assumptions: Assumptions = Assumptions(),
) -> Original {
  from bytes, matcher, mappings

  var at: Size = 0
  found = surveyor.survey(matcher, (edit into) => {
    piece = bytes[at..].first_items(into.size)
    into[..piece.size].copy_from(piece)
    at += piece.size
    piece.size
  }, assumptions)

  Original {
    bytes,
    stretches: found.stretches,
    encodings: matcher.encodings,
    mappings,
    assumptions,
    unmet: found.unmet,
    is_all_utf8: found.is_all_utf8,
  }
}

// Returns none if it has an unknown line or an unmapped character. `unescape` drops each backslash
// that may be an old escape.
pub fn Original.to_utf8(self, unescape: Bool) -> Text? {
  spec expected = @code_points(@stretches.size, unescape)
  claim if result is some(text) { is_utf8(text) and utf8_chars(text) == expected }
  claim (result is none) == expected.has(no_code_point)

  var text = ""
  for i, stretch in @stretches {
    // The text is the conversion of the stretches so far.
    invariant utf8_chars(text) == @code_points(i, unescape)
    invariant not @code_points(i, unescape).has(no_code_point)

    bytes = @bytes[stretch.start..stretch.end]
    proof stays_refused(self, i + 1, @stretches.size, unescape)
    match stretch.label {
      :ascii => {
        if not bytes.is_ascii() { panic("the file is plain ASCII") }
        proof ascii_is_itself(bytes)
        text.add(bytes.utf8() else never)
      }
      :unknown => return none
      :encoding(index) => {
        ranges = @encodings[index].ranges
        if not add_chars(edit text, bytes, ranges, @mappings[index], unescape) { return none }
      }
    }
  }

  text
}

// Stops at a character that has no mapping, and returns false.
fn add_chars(
  edit text: Text,
  bytes: [u8],
  ranges: Ranges,
  mapping: Mapping,
  unescape: Bool,
) -> Bool {
  spec expected = read_as(ranges, mapping, bytes, bytes.size, unescape)
  claim if result { utf8_chars(text) == utf8_chars(old text) + expected }
  claim result == not expected.has(no_code_point)

  var start: Size = 0
  while start < bytes.size {
    invariant start <= bytes.size and char_start(ranges, bytes, start) == start
    invariant not is_dropped(ranges, bytes, start, unescape)
    invariant utf8_chars(text)
      == utf8_chars(old text) + read_as(ranges, mapping, bytes, start, unescape)
    invariant not read_as(ranges, mapping, bytes, start, unescape).has(no_code_point)

    if bytes[start] < first_non_ascii {
      text.push_char(Char(bytes[start]))
      start += 1
      continue
    }

    end = char_end(ranges, bytes, start)
    proof reads_one(ranges, mapping, bytes, start, end, unescape)
    proof stays_unmapped(ranges, mapping, bytes, end, bytes.size, unescape)
    text.push_char(mapping.get(bytes[start..end]) else return false)
    start = if unescape and may_be_escaped(bytes, end) { end + 1 } else { end }
  }

  true
}

// The bytes have to be lines that the survey gave this encoding.
pub inline fn char_end(ranges: Ranges, bytes: [u8], start: Size) -> Size {
  start + (ranges.char_size(bytes, start) else panic("a line is valid in its encoding"))
}

// Whether the non-ASCII character that ends here ends in 5C, and has a real backslash right after
// it.
pub inline fn may_be_escaped(bytes: [u8], end: Size) -> Bool {
  bytes[end - 1] == '\\' and bytes.get(end) == '\\'
}

// Rule 7: the code points that the first `count` stretches stand for.
spec fn Original.code_points(self, count: Int, unescape: Bool) -> [Int] {
  if count <= 0 or count > @stretches.size { return [] }
  @code_points(count - 1, unescape) + @code_points_of(@stretches[count - 1], unescape)
}

spec fn Original.code_points_of(self, stretch: Stretch, unescape: Bool) -> [Int] {
  bytes = @bytes.slice(stretch.start, stretch.end) else return [no_code_point]
  match stretch.label {
    :ascii => bytes.map(byte => Int(byte))
    :encoding(index) if index < @encodings.size and index < @mappings.size =>
      read_as(@encodings[index].ranges, @mappings[index], bytes, bytes.size, unescape)
    else => [no_code_point]
  }
}

// It stands for an unknown line or an unmapped character.
const no_code_point = -1

// One code point for each character that begins before `to`, except the dropped backslashes.
spec fn read_as(ranges: Ranges, mapping: Mapping, bytes: [u8], to: Int, unescape: Bool) -> [Int] {
  if to <= 0 or to > bytes.size { return [] }
  at = to - 1
  before = read_as(ranges, mapping, bytes, at, unescape)
  if char_start(ranges, bytes, at) < at or is_dropped(ranges, bytes, at, unescape) { return before }
  before + [code_point_at(ranges, mapping, bytes, at)]
}

spec fn is_dropped(ranges: Ranges, bytes: [u8], at: Int, unescape: Bool) -> Bool {
  unescape and bytes.get(at) == '\\' and is_false_backslash(ranges, bytes, at - 1)
}

spec fn code_point_at(ranges: Ranges, mapping: Mapping, bytes: [u8], at: Int) -> Int {
  require 0 <= at < bytes.size

  if bytes[at] < 128 { return Int(bytes[at]) }
  end = at + size_of_char(ranges, bytes[at])
  if not model.is_char(ranges, bytes, at) or end > 1 << 48 { return no_code_point }
  if mapping.get(bytes[at..end]) is some(char) { Int(u32(char)) } else { no_code_point }
}

spec fn line_ends(chars: [Int]) -> [Int] { chars.filter(c => c == 0x0a or c == 0x0d) }

spec fn line_ends_in(bytes: [u8]) -> [Int] { line_ends(bytes.map(byte => Int(byte))) }

// Whatever the encodings and their maps, a conversion has just the file's own CRs and LFs, in
// order.
pub proof fn keeps_line_ends(original: Original, unescape: Bool) {
  require are_end_to_end(original.stretches)
  require (original.stretches.last()?.end else 0) == original.bytes.size
  claim if original.to_utf8(unescape) is some(text) {
    line_ends(utf8_chars(text)) == line_ends_in(original.bytes)
  }

  line_ends_of_stretches(original, original.stretches.size, unescape)
}

// The ASCII characters that come out, such as backslashes and quotes, are just the bytes that stood
// for themselves, in order, less those that were dropped.
pub proof fn keeps_ascii(ranges: Ranges, mapping: Mapping, bytes: [u8], to: Int, unescape: Bool) {
  require 0 <= to <= bytes.size
  claim read_as(ranges, mapping, bytes, to, unescape).filter(c => 0 <= c < 128)
    == range_list(0, to)
      .filter(at => bytes[at] < 128 and char_start(ranges, bytes, at) == at)
      .filter(at => not is_dropped(ranges, bytes, at, unescape))
      .map(at => Int(bytes[at]))
}
