// Turns a file into UTF-8, reading each stretch in the encoding that the survey gave it.
import ./encoding { Encoding }
import ./mapping { Mapping }
import ./matcher { Matcher }
import ./ranges { Ranges, first_non_ascii }
import ./stretches { Stretch }
import ./survey { Surveyor }

// A file and its stretches. It's held whole, so that the bytes that are converted are those that
// were surveyed. The mappings are in the order of the encodings.
pub data Original {
  bytes: [u8],
  stretches: List<Stretch>,
  encodings: [Encoding],
  mappings: [Mapping],
}

pub fn Original.new(
  bytes: [u8],
  matcher: Matcher,
  mappings: [Mapping],
  edit surveyor: Surveyor,
) -> Original {
  from bytes, matcher, mappings

  var at: Size = 0
  found = surveyor.survey(matcher, (edit into) => {
    piece = bytes[at..].first_items(into.size)
    into[..piece.size].copy_from(piece)
    at += piece.size
    piece.size
  })

  Original { bytes, stretches: found.stretches, encodings: matcher.encodings, mappings }
}

// Returns none if it has an unknown line or an unmapped character. `unescape` drops each backslash
// that may be an old escape.
pub fn Original.to_utf8(self, unescape: Bool) -> Text? {
  var text = ""
  for stretch in @stretches {
    bytes = @bytes[stretch.start..stretch.end]
    match stretch.label {
      :ascii => text.add(bytes.utf8() else panic("the file is plain ASCII"))
      :unknown => return none
      :encoding(index) => {
        ranges = @encodings[index].ranges
        if not add_chars(edit text, bytes, ranges, @mappings[index], unescape) { return none }
      }
    }
  }

  text
}

// Stops at a character that has no mapping, and returns false.
fn add_chars(
  edit text: Text,
  bytes: [u8],
  ranges: Ranges,
  mapping: Mapping,
  unescape: Bool,
) -> Bool {
  var start: Size = 0
  while start < bytes.size {
    if bytes[start] < first_non_ascii {
      text.push_char(Char(bytes[start]))
      start += 1
      continue
    }

    end = char_end(ranges, bytes, start)
    text.push_char(mapping.get(bytes[start..end]) else return false)
    start = if unescape and may_be_escaped(bytes, end) { end + 1 } else { end }
  }

  true
}

// The bytes have to be lines that the survey gave this encoding.
pub inline fn char_end(ranges: Ranges, bytes: [u8], start: Size) -> Size {
  start + (ranges.char_size(bytes, start) else panic("a line is valid in its encoding"))
}

// Whether the non-ASCII character that ends here ends in 5C, and has a real backslash right after
// it.
pub inline fn may_be_escaped(bytes: [u8], end: Size) -> Bool {
  bytes[end - 1] == '\\' and bytes.get(end) == '\\'
}
