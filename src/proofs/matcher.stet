// What each stage of a batch's test knows, and how it passes that on.
part of matcher

// Whether a shape's `ends_line` is just for CR and LF, and it takes ASCII for whole characters.
spec fn marks_breaks(each: Shape) -> Bool {
  every byte: u8 {
    each.has(byte, shape.ends_line) == is_break(byte)
      and (byte >= 128
        or not (each.has(byte, shape.pair)
          or each.has(byte, shape.triple)
          or each.has(byte, shape.unusual)))
  }
}

spec fn Bank.as_first(self, byte: u8) -> u8 {
  if byte < 128 { 0 } else { @firsts[byte - 128] }
}

spec fn Bank.as_later(self, byte: u8) -> u8 {
  if byte < 128 { @ascii_laters[byte] } else { @other_laters[byte - 128] }
}

// Whether a bank's flags for a byte say what the shape's do, as encoding j.
spec fn are_flags(as_first: u8, as_later: u8, each: Shape, j: Int, byte: u8) -> Bool {
  0 <= j < bank_size
    and has_bit(as_first, 2 * j) == each.has(byte, shape.pair)
    and has_bit(as_first, 2 * j + 1) == each.has(byte, shape.triple)
    and (has_bit(as_first, 7) or not each.has(byte, shape.unusual))
    and has_bit(as_later, 7 - j) == each.has(byte, shape.may_follow)
    and has_bit(as_later, 7 - bank_size) == is_break(byte)
}

spec fn Bank.holds(self, each: Shape, j: Int) -> Bool {
  opaque
  every byte: u8 { are_flags(@as_first(byte), @as_later(byte), each, j, byte) }
}

// Whether these are encoding j's masks of the window at `at`.
spec fn Bank.gives(self, found: Masks, j: Int, text: [u8], at: Int) -> Bool {
  0 <= at <= text.size - 64 and every k in 0..64 {
    has_bit(found.pairs, k) == has_bit(@as_first(text[at + k]), 2 * j)
      and has_bit(found.triples, k) == has_bit(@as_first(text[at + k]), 2 * j + 1)
      and has_bit(found.unusual, k) == has_bit(@as_first(text[at + k]), 7)
      and has_bit(found.may_follows, k) == has_bit(@as_later(text[at + k]), 7 - j)
      and has_bit(found.endings, k) == has_bit(@as_later(text[at + k]), 7 - bank_size)
  }
}

spec fn Marks.are_of(self, bank: Bank, text: [u8], firsts: [Size]) -> Bool {
  firsts.size <= batch_size and every i, first in firsts {
    shape.are_backslashes(@backslashes[i], text, first)
      and every j in 0..bank_size { bank.gives(@of_line(i, j), j, text, first) }
  }
}

spec fn Marks.keep_all_but(self, line: Int, before: Marks) -> Bool {
  every i in 0..batch_size {
    i == line
      or (@backslashes[i] == before.backslashes[i]
        and every j in 0..bank_size { @of_line(i, j) == before.of_line(i, j) })
  }
}

proof fn tests_flags(j: Int) {
  require 0 <= j < bank_size
  claim every flags: u8 {
    ((flags & (shape.pair << (2 * j))) != 0) == has_bit(flags, 2 * j)
      and ((flags & (shape.triple << (2 * j))) != 0) == has_bit(flags, 2 * j + 1)
      and ((flags <<% j) >= 128) == has_bit(flags, 7 - j)
      and (flags <<% j) +% (flags <<% j) == flags <<% (j + 1)
  }
}

spec fn Finding.is_split_of(self, marks: Marks, j: Int, count: Int) -> Bool {
  0 <= j < bank_size and every i in 0..batch_size {
    if i < count {
      spec found = marks.of_line(i, j).split()
      @following[i] == found.following
        and has_bit(@valid, i) == (found.stops == 0 and found.endings != 0)
        and has_bit(@long, i) == (found.stops == 0 and found.endings == 0)
        and has_bit(@unusual, i) == (found.unusual_stop != 0)
        and has_bit(@may_warn, i) == (found.false_backslashes(marks.backslashes[i]) != 0)
    } else {
      not has_bit(@valid, i) and not has_bit(@long, i) and not has_bit(@unusual, i)
    }
  }
}

// The lines in `open` may still turn out to be valid.
spec fn Finding.is_right_except(
  self,
  open: u64,
  ranges: Ranges,
  text: [u8],
  firsts: [Size],
) -> Bool {
  every i, first in firsts {
    if has_bit(@valid, i) {
      is_valid_from(ranges, text, first)
        and (has_bit(@may_warn, i)
          or has_no_false_backslash(ranges, text, first, line_end(text, first)))
    } else {
      has_bit(open, i) or not is_valid_from(ranges, text, first)
    }
  }
}

spec fn Finding.is_right(self, ranges: Ranges, text: [u8], firsts: [Size]) -> Bool {
  @is_right_except(0, ranges, text, firsts)
}

// Whether line i is valid as far as its second window.
spec fn Finding.is_begun(self, i: Int, ranges: Ranges, text: [u8], firsts: [Size]) -> Bool {
  if i < 0 or i >= batch_size or i >= firsts.size { return false }
  first = firsts[i]
  at = first + shape.last_start(@following[i])
  are_permitted(ranges, text, first, at)
    and char_start(ranges, text, at) == at
    and at < line_end(text, first)
    and line_end(text, at) == line_end(text, first)
    and (has_bit(@may_warn, i) or has_no_false_backslash(ranges, text, first, at))
}

proof fn judges_first_window(
  found: Masks,
  all: u64,
  bank: Bank,
  j: Int,
  each: Shape,
  ranges: Ranges,
  text: [u8],
  first: Int,
) {
  require bank.gives(found, j, text, first), bank.holds(each, j), each.fits(ranges)
  require is_first(text, first), shape.are_backslashes(all, text, first)
  claim found.split().is_right(ranges, text, first)
  claim if found.split().stops == 0 and found.split().false_backslashes(all) == 0 {
    has_no_false_backslash(ranges, text, first, first + found.split().size())
  }

  model.skips_ascii(ranges, text, first)
  shape.splits_right(each, ranges, text, first, found)
  if found.split().stops == 0 {
    shape.marks_false_backslashes(found.split(), ranges, text, first, all)
  }
}

proof fn judges_first_windows(
  finding: Finding,
  marks: Marks,
  bank: Bank,
  j: Int,
  each: Shape,
  ranges: Ranges,
  text: [u8],
  firsts: [Size],
) {
  require finding.is_split_of(marks, j, firsts.size), marks.are_of(bank, text, firsts)
  require bank.holds(each, j), each.fits(ranges), every first in firsts { is_first(text, first) }
  claim finding.is_right_except(finding.long | finding.unusual, ranges, text, firsts)
  claim every i in 0..batch_size {
    if has_bit(finding.long, i) { finding.is_begun(i, ranges, text, firsts) }
  }

  prove every i, first in firsts {
    spec found = marks.of_line(i, j).split()
    found.is_right(ranges, text, first)
      and if found.stops == 0 and not has_bit(finding.may_warn, i) {
        has_no_false_backslash(ranges, text, first, first + found.size())
      }
  } by {
    judges_first_window(
      marks.of_line(i, j),
      marks.backslashes[i],
      bank,
      j,
      each,
      ranges,
      text,
      first,
    )
  }
}

// A line decodes by itself as it does in its place.
proof fn decodes_alone(ranges: Ranges, text: [u8], first: Int, line: [u8]) {
  require is_first(text, first), line == text[first..line_end(text, first)]
  require model.is_ending(text, line_end(text, first) - 1)
  claim char_start(ranges, line, line.size) == line.size
  claim are_permitted(ranges, line, 0, line.size) == is_valid_from(ranges, text, first)
  claim line.has('\\') or has_no_false_backslash(ranges, text, first, line_end(text, first))

  model.skips_ascii(ranges, text, first)
  model.same_chars(ranges, line, 0, line.size, text, first)
}
