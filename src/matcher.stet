// Tests a batch of lines against all the encodings, and weighs the doubtful ones.
//
// A bank has the flags of three encodings in the same tables, so one set of lookups gives a line's
// masks in all three. The masks are then split into characters with a line in each lane of a
// vector. That answers for most lines. Those that are long or have an unusual character are
// finished singly.
part proofs/matcher

import masks
import ./backslashes { FalseBackslash }
import ./buffer { Chunk }
import ./encoding { Cost, Encoding }
import ./lines { Lines }
import ./model {
  are_permitted, char_start, has_no_false_backslash, is_break, is_first, is_valid, is_valid_from,
  line_end,
}
import ./ranges { Ranges, first_non_ascii }
import ./shape { Half, Masks, Shape, Window, each_bit, is_set, mask_of, take_first }

pub const batch_size = 64
const bank_size = 3
const lanes = 16

// Encoding j has bits 2j and 2j + 1 of `firsts`, for `pair` and `triple`, and bit 7 - j of the
// other tables, for `may_follow`. The highest bits are the quickest to turn into masks.
type Bank { firsts: Half, ascii_laters: Half, other_laters: Half }

const unusual_in_any: u8 = 0x80
const ends_line: u8 = 0x80 >> bank_size

pub type Matcher { pub readonly encodings: List<Encoding>, shapes: List<Shape>, banks: List<Bank> }
  claim @shapes.size == @encodings.size, @shapes.size <= @banks.size * bank_size
  claim every index, each in @shapes {
    each.fits(@encodings[index].ranges) and @banks[index / bank_size].holds(each, index % bank_size)
  }

pub fn Matcher.new(take encodings: List<Encoding>) -> Matcher {
  claim result.encodings == encodings

  shapes = encodings.map(encoding => Shape.of(encoding))
  var banks = List<Bank>()
  while banks.size * bank_size < shapes.size {
    invariant every index in 0..min(banks.size * bank_size, shapes.size) {
      banks[index / bank_size].holds(shapes[index], index % bank_size)
    }

    from = banks.size * bank_size
    group = shapes[from..min(from + bank_size, shapes.size)]
    prove every j, each in group { marks_breaks(each) } by {
      unfold each.fits(encodings[from + j].ranges)
    }

    banks.push(Bank.of(group))
  }

  Matcher { encodings, shapes, banks }
}

fn Bank.of(shapes: [Shape]) -> Bank {
  require shapes.size <= bank_size
  proved require every each in shapes { marks_breaks(each) }
  claim every j, each in shapes { result.holds(each, j) }

  Bank {
    firsts: shape.half(first_non_ascii, byte => flags_of(shapes, byte).0),
    ascii_laters: shape.half(0, byte => flags_of(shapes, byte).1),
    other_laters: shape.half(first_non_ascii, byte => flags_of(shapes, byte).1),
  }
}

// Returns a byte's flags as a first byte, and as a later one.
fn flags_of(shapes: [Shape], byte: u8) -> (u8, u8) {
  require shapes.size <= bank_size
  claim never panics
  claim every j, each in shapes { are_flags(result.0, result.1, each, j, byte) }

  var as_first: u8 = 0, as_later: u8 = if byte is '\n' | '\r' { ends_line } else { 0 }
  for j in 0..bank_size {
    if j >= shapes.size { continue }
    flags = shapes[j].flags(byte)
    as_first |= (flags & (shape.pair | shape.triple)) << (2 * j)
    if (flags & shape.unusual) != 0 { as_first |= unusual_in_any }
    if (flags & shape.may_follow) != 0 { as_later |= u8(0x80) >> j }
  }

  (as_first, as_later)
}

// A mask for each line, of the window that begins at its first non-ASCII byte.
type Column = [u64; batch_size]

// What a bank's lookups gave.
data Marks {
  pairs: [Column; bank_size] = [[0; batch_size]; bank_size],
  triples: [Column; bank_size] = [[0; batch_size]; bank_size],
  may_follows: [Column; bank_size] = [[0; batch_size]; bank_size],
  unusual: Column = [0; batch_size],
  endings: Column = [0; batch_size],
  backslashes: Column = [0; batch_size],
}

// Line i's masks in encoding j of the bank.
inline fn Marks.of_line(self, i: Size, j: Size) -> Masks {
  Masks {
    pairs: @pairs[j][i],
    triples: @triples[j][i],
    may_follows: @may_follows[j][i],
    endings: @endings[i],
    unusual: @unusual[i],
  }
}

// What's known of the lines in one encoding. Bit i of each u64 is about line i.
data Finding {
  valid: u64 = 0,
  may_warn: u64 = 0,  // Has at least the valid lines with a false backslash.
  long: u64 = 0,      // These go on past their first window, which has no stop.
  unusual: u64 = 0,   // These are left to the plain decoder.
  following: Column = [0; batch_size],
  // Only those of doubtful lines are meant to be read.
  costs: [Cost; batch_size] = [0; batch_size],
}

pub type Batch {
  // Bit i is set if line i is valid in some encoding, and if it's valid in several.
  pub readonly known: u64 = 0,
  pub readonly doubtful: u64 = 0,
  findings: List<Finding>,
  marks: Box<Marks> = Box.of(Marks {}),
}

pub fn Batch.new(matcher: Matcher) -> Batch {
  Batch { findings: List.filled(matcher.encodings.size, Finding {}) }
}

// Whether line i was found to be valid in this encoding.
pub spec fn Batch.accepts(self, i: Int, encoding: Int) -> Bool {
  0 <= encoding < @findings.size and has_bit(@findings[encoding].valid, i)
}

// Whether `may_warn` has line i.
pub spec fn Batch.flags(self, i: Int, encoding: Int) -> Bool {
  0 <= encoding < @findings.size and has_bit(@findings[encoding].may_warn, i)
}

// Whether each line is accepted in just the encodings that it's valid in, and `may_warn` has it
// wherever it has a false backslash in one of those.
pub spec fn Batch.is_right(self, encodings: [Encoding], text: [u8], firsts: [Size]) -> Bool {
  @findings.size == encodings.size and every index, encoding in encodings {
    every i, first in firsts {
      @accepts(i, index) == is_valid(encoding.ranges, text, first)
        and if @accepts(i, index) and not @flags(i, index) {
          has_no_false_backslash(encoding.ranges, text, first, line_end(text, first))
        }
    }
  }
}

// `firsts` has the offset of each line's first non-ASCII byte. The ASCII before that is valid in
// every encoding, and costs nothing.
pub fn Batch.test(edit self, matcher: Matcher, chunk: Chunk, lines: Lines, firsts: [Size]) {
  require 1 <= firsts.size <= batch_size, @findings.size == matcher.encodings.size
  proved require lines.text == chunk.bytes, every first in firsts { is_first(chunk.bytes, first) }
  claim @is_right(matcher.encodings, chunk.bytes, firsts)

  text = chunk.bytes
  @known = 0
  @doubtful = 0
  for index, edit finding in @findings {
    invariant index % bank_size == 0
      or @marks.are_of(matcher.banks[index / bank_size], text, firsts)
    invariant every done in 0..index {
      @findings[done].is_right(matcher.encodings[done].ranges, text, firsts)
    }

    encoding = matcher.encodings[index]
    bank = matcher.banks[index / bank_size]
    if index % bank_size == 0 { bank.mark(text, firsts, edit @marks) }

    finding.split(@marks, index % bank_size, firsts.size)
    proof judges_first_windows(
      finding,
      @marks,
      bank,
      index % bank_size,
      matcher.shapes[index],
      encoding.ranges,
      text,
      firsts,
    )
    if finding.long != 0 {
      finding.walk_long(matcher.shapes[index], encoding.ranges, text, firsts)
    }

    if finding.unusual != 0 { finding.decode_unusual(encoding, text, lines, firsts) }
    @doubtful |= @known & finding.valid
    @known |= finding.valid
  }

  for index, edit finding in @findings {
    wanted = @doubtful & finding.valid & ~finding.unusual
    if wanted != 0 {
      finding.weigh(wanted, matcher.shapes[index], text, firsts, @marks.endings)
    }
  }

  prove every encoding in matcher.encodings {
    every first in firsts {
      is_valid(encoding.ranges, text, first) == is_valid_from(encoding.ranges, text, first)
    }
  } by {
    model.skips_ascii(encoding.ranges, text, first)
  }
}

simd fn Bank.mark(self, text: [u8], firsts: [Size], edit marks: Marks) {
  require firsts.size <= batch_size
  claim marks.are_of(self, text, firsts)

  for i, first in firsts {
    invariant marks.are_of(self, text, firsts[..i])

    @mark_line(text, first, i, edit marks)
  }
}

inline fn Bank.mark_line(self, text: [u8], first: Size, i: masks.Lane64, edit marks: Marks) {
  claim shape.are_backslashes(marks.backslashes[i], text, first)
  claim every j in 0..bank_size { @gives(marks.of_line(i, j), j, text, first) }
  claim marks.keep_all_but(i, old marks)

  row = shape.load(text, first)
  as_first = shape.look_up_others(row, @firsts)
  var as_later = shape.look_up(row, @ascii_laters, @other_laters)
  for j in 0..bank_size {
    invariant every k in 0..64 { as_later[k] == @as_later(row[k]) <<% j }
    invariant every done in 0..j {
      every k in 0..64 {
        has_bit(marks.pairs[done][i], k) == has_bit(@as_first(row[k]), 2 * done)
          and has_bit(marks.triples[done][i], k) == has_bit(@as_first(row[k]), 2 * done + 1)
          and has_bit(marks.may_follows[done][i], k) == has_bit(@as_later(row[k]), 7 - done)
      }
    }

    proof tests_flags(j)
    marks.pairs[j][i] = mask_of(as_first, shape.pair << (2 * j))
    marks.triples[j][i] = mask_of(as_first, shape.triple << (2 * j))
    marks.may_follows[j][i] = shape.top_bits(as_later)
    as_later = shape.doubled(as_later)
  }

  marks.unusual[i] = shape.top_bits(as_first)
  marks.endings[i] = shape.top_bits(as_later)
  marks.backslashes[i] = shape.backslashes_in(row)
}

// Answers for each line's first window, in encoding j of the bank.
simd fn Finding.split(edit self, marks: Marks, j: Size, count: Size) {
  require j < bank_size, 1 <= count <= batch_size
  claim @is_split_of(marks, j, count)

  var clear: u64 = 0, ended: u64 = 0, unusual: u64 = 0, may_warn: u64 = 0
  for at in 0..count by lanes {
    invariant every i in 0..64 {
      if i < at {
        spec found = marks.of_line(i, j).split()
        @following[i] == found.following
          and has_bit(clear, i) == (found.stops == 0)
          and has_bit(ended, i) == (found.endings != 0)
          and has_bit(unusual, i) == (found.unusual_stop != 0)
          and has_bit(may_warn, i) == (found.false_backslashes(marks.backslashes[i]) != 0)
      } else {
        not has_bit(clear | ended | unusual | may_warn, i)
      }
    }

    var stops = [u64(0); lanes], unusual_stops = [u64(0); lanes], false_ones = [u64(0); lanes]
    for k in 0..lanes {
      i = at + k
      found = marks.of_line(i, j).split()
      @following[i] = found.following
      stops[k] = found.stops
      unusual_stops[k] = found.unusual_stop
      false_ones[k] = found.false_backslashes(marks.backslashes[i])
    }

    clear |= u64(masks.bitmask_x16(k => stops[k] == 0)) <<% at
    ended |= u64(masks.bitmask_x16(k => marks.endings[at + k] != 0)) <<% at
    unusual |= u64(masks.bitmask_x16(k => unusual_stops[k] != 0)) <<% at
    may_warn |= u64(masks.bitmask_x16(k => false_ones[k] != 0)) <<% at
  }

  // The lanes past the last line have masks from an earlier batch.
  used = first_lines(count)
  @valid = clear & ended & used
  @long = clear & ~ended & used
  @unusual = unusual & used
  @may_warn = may_warn
}

// The mask of a batch's first lines.
pub inline fn first_lines(count: Size) -> u64 {
  require 1 <= count <= batch_size
  claim every i in 0..batch_size { has_bit(result, i) == (i < count) } by bits

  u64.max_value() >> (batch_size - count)
}

// Goes through what the first window left of each long line. It's weighed on the way, since that
// takes less than coming back to the lines that turn out to be doubtful.
simd fn Finding.walk_long(edit self, encoding: Shape, ranges: Ranges, text: [u8], firsts: [Size]) {
  proved require encoding.fits(ranges), @is_right_except(@long | @unusual, ranges, text, firsts)
  proved require every i in 0..batch_size {
    if has_bit(@long, i) { @is_begun(i, ranges, text, firsts) }
  }

  claim @is_right_except(@unusual, ranges, text, firsts)

  var rest = @long
  while rest != 0 {
    invariant @is_right_except(rest | @unusual, ranges, text, firsts)
    invariant every i in 0..batch_size {
      if has_bit(rest, i) { @is_begun(i, ranges, text, firsts) }
    }

    i = take_first(edit rest)
    done = shape.last_start(@following[i])
    is_after_single =
      is_set(~@following[i], done - 1) & (text[firsts[i] + done - 1] >= first_non_ascii)
    walk = encoding.walk(ranges, text, firsts[i] + done, is_after_single)
    @valid = with_bit(@valid, i, walk.validity is :valid)
    @unusual = with_bit(@unusual, i, walk.validity is :has_unusual)
    @may_warn = with_bit(@may_warn, i, walk.may_warn)
    @costs[i] = walk.cost
  }
}

inline fn with_bit(mask: u64, i: masks.Lane64, is_wanted: Bool) -> u64 {
  claim every k in 0..64 {
    has_bit(result, k) == (has_bit(mask, k) or (k == i and is_wanted))
  }

  mask | (u64(Int(is_wanted)) << i)
}

fn Finding.decode_unusual(edit self, encoding: Encoding, text: [u8], lines: Lines, firsts: [Size]) {
  proved require lines.text == text, every first in firsts { is_first(text, first) }
  proved require @is_right_except(@unusual, encoding.ranges, text, firsts)
  claim @is_right(encoding.ranges, text, firsts)

  var rest = @unusual
  while rest != 0 {
    invariant @is_right_except(rest, encoding.ranges, text, firsts)

    i = take_first(edit rest)
    line = text[firsts[i]..lines.end_of(firsts[i])]
    proof decodes_alone(encoding.ranges, text, firsts[i], line)
    @costs[i] = encoding.weigh(line) else continue
    @valid = with_bit(@valid, i, true)
    @may_warn = with_bit(@may_warn, i, line.has('\\'))
  }
}

// Weighs each line's first window. A long line already has the cost of the others.
simd fn Finding.weigh(
  edit self,
  wanted: u64,
  encoding: Shape,
  text: [u8],
  firsts: [Size],
  endings: Column,
) {
  each_bit(wanted, i => {
    window = Window.of(@following[i], endings[i])
    (cost, _) = encoding.weigh(window, shape.load(text, firsts[i]), false)
    @costs[i] = cost + @costs[i] * Int(endings[i] == 0)
  })
}

// Sets line i's cost in each encoding, or none where it's invalid. If it isn't doubtful, its cost
// makes no difference, and is given as 0.
pub fn Batch.costs(self, i: masks.Lane64, edit costs: [Cost?]) {
  require costs.size == @findings.size
  claim every index, cost in costs { (cost is not none) == @accepts(i, index) }

  for index, finding in @findings {
    cost = if is_set(@doubtful, i) { finding.costs[i] } else { 0 }
    costs[index] = if is_set(finding.valid, i) { cost } else { none }
  }
}

// The lines that are valid in this encoding.
pub inline fn Batch.valid_in(self, encoding: Size) -> u64 {
  claim every i in 0..batch_size { has_bit(result, i) == @accepts(i, encoding) }

  @findings[encoding].valid
}

// The first encoding in which line i is valid.
pub inline fn Batch.first_valid(self, i: masks.Lane64) -> Size? {
  claim if result is some(index) {
    @accepts(i, index)
  } else {
    every index in 0..@findings.size { not @accepts(i, index) }
  }

  @findings.find_where(finding => is_set(finding.valid, i))
}

// The lines that are valid in this encoding, and cost more in every other that they're valid in.
pub simd fn Batch.cheapest_in(self, encoding: Size) -> u64 {
  claim every i in 0..batch_size {
    if has_bit(result, i) { @accepts(i, encoding) }
  }

  own = @findings[encoding]
  var cheapest = own.valid
  for index, other in @findings {
    rivals = own.valid & other.valid
    if index == encoding or rivals == 0 { continue }
    cheapest &= ~rivals | masks.bitmask_x64(k => own.costs[k] < other.costs[k])
  }

  cheapest
}

// Lists some of a valid line's false backslashes, from a character at `at`, and returns how far it
// got. Their offsets are into the text.
pub inline fn Matcher.find_false_backslashes(
  self,
  encoding: Size,
  text: [u8],
  at: Size,
  end: Size,
  edit found: List<FalseBackslash>,
) -> Size {
  require encoding < @encodings.size
  spec ranges = @encodings[encoding].ranges
  proved require shape.is_rest_of_line(ranges, text, at, end)
  claim at < result <= end, backslashes.lists(found, ranges, text, at, result)
  claim result == end or shape.is_rest_of_line(ranges, text, result, end)

  @shapes[encoding].find_false_backslashes(@encodings[encoding].ranges, text, at, end, edit found)
}

// The lines that may have a false backslash in this encoding.
pub inline fn Batch.may_warn(self, encoding: Size) -> u64 { @findings[encoding].may_warn }
