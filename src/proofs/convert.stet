// Lemmas about the code points that a file stands for.
part of convert

proof fn ascii_is_itself(bytes: [u8]) {
  require every byte in bytes { byte < 128 }
  claim is_utf8(bytes), utf8_chars(bytes) == bytes.map(byte => Int(byte))

  if bytes.size > 0 { ascii_is_itself(bytes[1..]) }
}

// A character gives one code point, however many bytes it has.
proof fn reads_one(
  ranges: Ranges,
  mapping: Mapping,
  bytes: [u8],
  start: Int,
  end: Int,
  unescape: Bool,
) {
  require 0 <= start < end <= bytes.size, bytes[start] >= 128
  require every at in start..end { char_start(ranges, bytes, at) == start }
  decreases end - start
  claim read_as(ranges, mapping, bytes, end, unescape)
    == read_as(ranges, mapping, bytes, start, unescape)
      + [code_point_at(ranges, mapping, bytes, start)]

  if end > start + 1 { reads_one(ranges, mapping, bytes, start, end - 1, unescape) }
}

proof fn stays_unmapped(
  ranges: Ranges,
  mapping: Mapping,
  bytes: [u8],
  from: Int,
  to: Int,
  unescape: Bool,
) {
  require 0 <= from <= to <= bytes.size
  decreases to - from
  claim if read_as(ranges, mapping, bytes, from, unescape).has(no_code_point) {
    read_as(ranges, mapping, bytes, to, unescape).has(no_code_point)
  }

  if from < to {
    stays_unmapped(ranges, mapping, bytes, from, to - 1, unescape)
  }
}

proof fn stays_refused(original: Original, from: Int, to: Int, unescape: Bool) {
  require 0 <= from <= to <= original.stretches.size
  decreases to - from
  claim if original.code_points(from, unescape).has(no_code_point) {
    original.code_points(to, unescape).has(no_code_point)
  }

  if from < to { stays_refused(original, from, to - 1, unescape) }
}

// No valid character has a CR or an LF inside it, and no mapping gives one.
proof fn line_ends_of_chars(
  ranges: Ranges,
  mapping: Mapping,
  bytes: [u8],
  to: Int,
  unescape: Bool,
) {
  require 0 <= to <= bytes.size
  require not read_as(ranges, mapping, bytes, to, unescape).has(no_code_point)
  decreases to
  claim line_ends(read_as(ranges, mapping, bytes, to, unescape)) == line_ends_in(bytes[..to])
  claim if to > 0 {
    model.is_char(ranges, bytes, char_start(ranges, bytes, to - 1))
  }

  if to > 0 {
    line_ends_of_chars(ranges, mapping, bytes, to - 1, unescape)
    prove if char_start(ranges, bytes, to - 1) < to - 1 { not model.is_break(bytes[to - 1]) }
  }
}

proof fn line_ends_of_stretches(original: Original, count: Int, unescape: Bool) {
  require are_end_to_end(original.stretches), 0 <= count <= original.stretches.size
  decreases count

  spec end = if count == 0 { 0 } else { original.stretches[count - 1].end }
  spec chars = original.code_points(count, unescape)
  claim if not chars.has(no_code_point) {
    end <= original.bytes.size and line_ends(chars) == line_ends_in(original.bytes[..end])
  }

  if count > 0 and not chars.has(no_code_point) {
    line_ends_of_stretches(original, count - 1, unescape)
    spec stretch = original.stretches[count - 1]
    spec bytes = original.bytes[stretch.start..end]
    if stretch.label is :encoding(index) {
      line_ends_of_chars(
        original.encodings[index].ranges,
        original.mappings[index],
        bytes,
        bytes.size,
        unescape,
      )
    }

    prove line_ends(original.code_points_of(stretch, unescape)) == line_ends_in(bytes)
    prove original.bytes[..end] == original.bytes[..stretch.start] + bytes
  }
}
