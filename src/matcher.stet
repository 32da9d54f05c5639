// Tests a batch of lines against all the encodings, and weighs the doubtful ones.
//
// A bank has the flags of three encodings in the same tables, so one set of lookups gives a line's
// masks in all three. The masks are then split into characters with a line in each lane of a
// vector. That answers for most lines. Those that are long or have an unusual character are
// finished singly.
import masks
import ./backslashes { FalseBackslash }
import ./buffer { Chunk }
import ./encoding { Cost, Encoding }
import ./lines { Lines }
import ./ranges { first_non_ascii }
import ./shape { Half, Masks, Row, Shape, Window, bits_through_first, each_bit, is_set, mask_of }

pub const batch_size = 64
const bank_size = 3
const lanes = 16

// Encoding j has bits 2j and 2j + 1 of `firsts`, for `pair` and `triple`, and bit 7 - j of the
// other tables, for `may_follow`. The highest bits are the quickest to turn into masks.
type Bank { firsts: Half, ascii_laters: Half, other_laters: Half }

const unusual_in_any: u8 = 0x80
const ends_line: u8 = 0x80 >> bank_size

pub type Matcher { pub readonly encodings: List<Encoding>, shapes: List<Shape>, banks: List<Bank> }

pub fn Matcher.new(take encodings: List<Encoding>) -> Matcher {
  shapes = encodings.map(encoding => Shape.of(encoding))
  banks = shapes.chunks(bank_size).map(group => Bank.of(group))
  Matcher { encodings, shapes, banks }
}

fn Bank.of(shapes: [Shape]) -> Bank {
  var bank = Bank { firsts: [0; 128], ascii_laters: [0; 128], other_laters: [0; 128] }
  for j, each in shapes {
    for i, flags in each.other_flags {
      bank.firsts[i] |= (flags & (shape.pair | shape.triple)) << (2 * j)
      if (flags & shape.unusual) != 0 { bank.firsts[i] |= unusual_in_any }
      if (flags & shape.may_follow) != 0 { bank.other_laters[i] |= u8(0x80) >> j }
    }

    for i, flags in each.ascii_flags {
      if (flags & shape.may_follow) != 0 { bank.ascii_laters[i] |= u8(0x80) >> j }
      if (flags & shape.ends_line) != 0 { bank.ascii_laters[i] |= ends_line }
    }
  }

  bank
}

// A mask for each line, of the window that begins at its first non-ASCII byte.
type Column = [u64; batch_size]

// What a bank's lookups gave.
data Marks {
  pairs: [Column; bank_size] = [[0; batch_size]; bank_size],
  triples: [Column; bank_size] = [[0; batch_size]; bank_size],
  may_follows: [Column; bank_size] = [[0; batch_size]; bank_size],
  unusual: Column = [0; batch_size],
  endings: Column = [0; batch_size],
  backslashes: Column = [0; batch_size],
}

// Line i's masks in encoding j of the bank.
inline fn Marks.of_line(self, i: Size, j: Size) -> Masks {
  Masks {
    pairs: @pairs[j][i],
    triples: @triples[j][i],
    may_follows: @may_follows[j][i],
    endings: @endings[i],
    unusual: @unusual[i],
  }
}

// What's known of the lines in one encoding. Bit i of each u64 is about line i.
data Finding {
  valid: u64 = 0,
  may_warn: u64 = 0,  // Has at least the valid lines with a false backslash.
  long: u64 = 0,      // These go on past their first window, which has no stop.
  unusual: u64 = 0,   // These are left to the plain decoder.
  following: Column = [0; batch_size],
  // Only those of doubtful lines are meant to be read.
  costs: [Cost; batch_size] = [0; batch_size],
}

pub type Batch {
  // Bit i is set if line i is valid in some encoding, and if it's valid in several.
  pub readonly known: u64 = 0,
  pub readonly doubtful: u64 = 0,
  findings: List<Finding>,
  marks: Box<Marks> = Box.of(Marks {}),
}

pub fn Batch.new(matcher: Matcher) -> Batch {
  Batch { findings: List.filled(matcher.encodings.size, Finding {}) }
}

// `firsts` has the offset of each line's first non-ASCII byte. The ASCII before that is valid in
// every encoding, and costs nothing.
pub fn Batch.test(edit self, matcher: Matcher, chunk: Chunk, lines: Lines, firsts: [Size]) {
  require 1 <= firsts.size <= batch_size

  @known = 0
  @doubtful = 0
  for index, edit finding in @findings {
    if index % bank_size == 0 {
      matcher.banks[index / bank_size].mark(chunk.bytes, firsts, edit @marks)
    }

    finding.split(@marks, index % bank_size, firsts.size)
    if finding.long != 0 {
      finding.walk_long(matcher.shapes[index], chunk.bytes, firsts)
    }

    each_bit(finding.unusual, i => {
      finding.decode(i, matcher.encodings[index], chunk.bytes[firsts[i]..lines.end_of(firsts[i])])
    })

    @doubtful |= @known & finding.valid
    @known |= finding.valid
  }

  for index, edit finding in @findings {
    wanted = @doubtful & finding.valid & ~finding.unusual
    if wanted != 0 {
      finding.weigh(wanted, matcher.shapes[index], chunk.bytes, firsts, @marks.endings)
    }
  }
}

simd fn Bank.mark(self, text: [u8], firsts: [Size], edit marks: Marks) {
  require firsts.size <= batch_size

  for i, first in firsts {
    row = shape.load(text, first)
    as_first = shape.look_up_others(row, @firsts)
    var as_later = shape.look_up(row, @ascii_laters, @other_laters)
    for j in 0..bank_size {
      marks.pairs[j][i] = mask_of(as_first, shape.pair << (2 * j))
      marks.triples[j][i] = mask_of(as_first, shape.triple << (2 * j))
      marks.may_follows[j][i] = shape.top_bits(as_later)
      as_later = shape.doubled(as_later)
    }

    marks.unusual[i] = shape.top_bits(as_first)
    marks.endings[i] = shape.top_bits(as_later)
    marks.backslashes[i] = shape.backslashes_in(row)
  }
}

// Answers for each line's first window, in encoding j of the bank.
simd fn Finding.split(edit self, marks: Marks, j: Size, count: Size) {
  require j < bank_size, 1 <= count <= batch_size

  var clear: u64 = 0, ended: u64 = 0, unusual: u64 = 0, may_warn: u64 = 0
  for at in 0..count by lanes {
    var stops = [u64(0); lanes], unusual_stops = [u64(0); lanes], false_ones = [u64(0); lanes]
    for k in 0..lanes {
      i = at + k
      found = marks.of_line(i, j).split()
      @following[i] = found.following
      stops[k] = found.stops
      unusual_stops[k] = found.unusual_stop
      false_ones[k] = marks.backslashes[i] & found.following & bits_through_first(found.endings)
    }

    clear |= u64(masks.bitmask_x16(k => stops[k] == 0)) <<% at
    ended |= u64(masks.bitmask_x16(k => marks.endings[at + k] != 0)) <<% at
    unusual |= u64(masks.bitmask_x16(k => unusual_stops[k] != 0)) <<% at
    may_warn |= u64(masks.bitmask_x16(k => false_ones[k] != 0)) <<% at
  }

  // The lanes past the last line have masks from an earlier batch.
  used = first_lines(count)
  @valid = clear & ended & used
  @long = clear & ~ended & used
  @unusual = unusual & used
  @may_warn = may_warn
}

// The mask of a batch's first lines.
pub inline fn first_lines(count: Size) -> u64 {
  require 1 <= count <= batch_size

  u64.max_value() >> (batch_size - count)
}

// Goes through what the first window left of each long line. It's weighed on the way, since that
// takes less than coming back to the lines that turn out to be doubtful.
simd fn Finding.walk_long(edit self, encoding: Shape, text: [u8], firsts: [Size]) {
  each_bit(@long, i => {
    done = shape.last_start(@following[i])
    var is_after_single =
      is_set(~@following[i], done - 1) & (text[firsts[i] + done - 1] >= first_non_ascii)
    var false_ones: u64 = 0, total: Cost = 0
    validity = encoding.walk(text, firsts[i] + done, (window, row) => {
      false_ones |= shape.backslashes_in(row) & window.following & window.inside
      (cost, ends_in_single) = encoding.weigh(window, row, is_after_single)
      total += cost
      is_after_single = ends_in_single
    })

    @valid |= u64(Int(validity is :valid)) << i
    @unusual |= u64(Int(validity is :has_unusual)) << i
    @may_warn |= u64(Int(false_ones != 0)) << i
    @costs[i] = total
  })
}

fn Finding.decode(edit self, i: masks.Lane64, encoding: Encoding, line: [u8]) {
  @costs[i] = encoding.weigh(line) else return
  @valid |= u64(1) << i
  @may_warn |= u64(Int(line.has('\\'))) << i
}

// Weighs each line's first window. A long line already has the cost of the others.
simd fn Finding.weigh(
  edit self,
  wanted: u64,
  encoding: Shape,
  text: [u8],
  firsts: [Size],
  endings: Column,
) {
  each_bit(wanted, i => {
    window = Window.of(firsts[i], @following[i], endings[i])
    (cost, _) = encoding.weigh(window, shape.load(text, firsts[i]), false)
    @costs[i] = cost + @costs[i] * Int(endings[i] == 0)
  })
}

// Sets line i's cost in each encoding, or none where it's invalid. If it isn't doubtful, its cost
// makes no difference, and is given as 0.
pub fn Batch.costs(self, i: masks.Lane64, edit costs: [Cost?]) {
  for index, finding in @findings {
    cost = if is_set(@doubtful, i) { finding.costs[i] } else { 0 }
    costs[index] = if is_set(finding.valid, i) { cost } else { none }
  }
}

// The first encoding in which line i is valid.
pub inline fn Batch.first_valid(self, i: masks.Lane64) -> Size? {
  @findings.find_where(finding => is_set(finding.valid, i))
}

// The lines that are valid in this encoding, and cost more in every other that they're valid in.
pub simd fn Batch.cheapest_in(self, encoding: Size) -> u64 {
  own = @findings[encoding]
  var cheapest = own.valid
  for index, other in @findings {
    rivals = own.valid & other.valid
    if index == encoding or rivals == 0 { continue }
    cheapest &= ~rivals | masks.bitmask_x64(k => own.costs[k] < other.costs[k])
  }

  cheapest
}

// Visits the false backslashes of line i, which is `text[first..end]` and is valid in the encoding.
// Their offsets are into the text.
pub inline fn Batch.each_false_backslash(
  self,
  i: masks.Lane64,
  matcher: Matcher,
  encoding: Size,
  text: [u8],
  first: Size,
  end: Size,
  visit: fn(FalseBackslash),
) {
  finding = @findings[encoding]
  if is_set(finding.unusual, i) {
    for found in backslashes.find(matcher.encodings[encoding].ranges, text[first..end]) {
      visit(FalseBackslash {
        at: first + found.at,
        char_start: first + found.char_start,
        char_end: first + found.char_end,
      })
    }
  } else if is_set(finding.long, i) {
    _ = matcher.shapes[encoding].walk(text, first, (window, row) => {
      window.each_false_backslash(shape.backslashes_in(row), visit)
    })
  } else {
    window = Window.of(first, finding.following[i], @marks.endings[i])
    window.each_false_backslash(@marks.backslashes[i], visit)
  }
}

// The lines that may have a false backslash in this encoding.
pub inline fn Batch.may_warn(self, encoding: Size) -> u64 { @findings[encoding].may_warn }
