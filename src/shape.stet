// Splits 64 bytes of a line into characters at once, by table lookups and arithmetic on bit masks.
//
// That works for an encoding's usual characters: singles, and pairs and triples whose following
// bytes all come from one set. In the supplied encodings, that leaves out EUC-JP's 8E and 8F, and
// UTF-8's E0, ED and F0 to F4. A line that has an unusual character goes to the plain decoder.
part proofs/shape

import masks
import ./backslashes { FalseBackslash }
import ./encoding { Cost, Encoding, Role }
import ./model {
  are_permitted, char_start, has_no_false_backslash, is_break, is_false_backslash, is_permitted,
  is_valid_from, line_end,
}
import ./ranges { ByteSet, Ranges, first_non_ascii }

pub const window_size = 64

pub type Row = [u8; window_size]

// A table for the ASCII bytes, or for the others.
pub type Half = [u8; 128]

// A byte's flags. A first byte that's unusual or invalid has both `pair` and `triple`.
pub const pair: u8 = 1
pub const triple: u8 = 2
pub const may_follow: u8 = 4
pub const ends_line: u8 = 8
pub const unusual: u8 = 16

pub type Shape {
  ascii_flags: Half,
  other_flags: Half,
  first_costs: Half,
  after_single_costs: Half,
  following_costs: Half,
}

pub fn Shape.flags(self, byte: u8) -> u8 {
  if byte < 128 { @ascii_flags[byte] } else { @other_flags[byte - 128] }
}

pub spec fn Shape.has(self, byte: u8, flag: u8) -> Bool { (@flags(byte) & flag) != 0 }

// Whether the flags tell the truth about these ranges.
pub spec fn Shape.fits(self, ranges: Ranges) -> Bool {
  opaque
  every byte: u8 {
    @has(byte, ends_line) == is_break(byte)
      and not (is_break(byte) and @has(byte, may_follow))
      and (byte >= 128 or not (@has(byte, pair) or @has(byte, triple) or @has(byte, unusual)))
      and if @has(byte, pair) and @has(byte, triple) {
        @has(byte, unusual) or ranges.following[byte] is none
      } else {
        ranges.following[byte] is some(sets)
          and sets.size == Int(@has(byte, pair)) + 2 * Int(@has(byte, triple))
          and not (@has(byte, triple) and @has(byte, may_follow))
          and every set in sets {
            every later: u8 { set[later] == @has(later, may_follow) }
          }
      }
  }
}

pub fn Shape.of(encoding: Encoding) -> Shape {
  claim result.fits(encoding.ranges)

  usual = usual_set(encoding.ranges)
  Shape {
    ascii_flags: half(0, byte => flags_of(byte, encoding.ranges, usual)),
    other_flags: half(first_non_ascii, byte => flags_of(byte, encoding.ranges, usual)),
    first_costs: costs_of(encoding, :first),
    after_single_costs: costs_of(encoding, :first_after_single),
    following_costs: costs_of(encoding, :following),
  }
}

pub fn half(from: u8, value_of: fn(u8) -> u8) -> Half {
  require from <= 128
  claim every i in u8(0)..128 { result[i] == value_of(from + i) }

  var values: Half = [0; 128]
  for i in u8(0)..128 { values[i] = value_of(from + i) }
  values
}

fn costs_of(encoding: Encoding, role: Role) -> Half {
  half(first_non_ascii, byte => encoding.cost(role, byte))
}

// Returns the set that follows the most first bytes.
fn usual_set(ranges: Ranges) -> ByteSet {
  claim not result['\n'] and not result['\r']

  var sets = List<ByteSet>(), counts = List<Size>()
  for form in ranges.following {
    set = (form else continue).first() else continue
    if sets.find(set) is some(index) {
      counts[index] += 1
    } else {
      sets.push(set)
      counts.push(1)
    }
  }

  sets[counts.find_max_by(count => count) else return [false; 256]]
}

fn flags_of(byte: u8, ranges: Ranges, usual: ByteSet) -> u8 {
  claim ((result & may_follow) != 0) == usual[byte]
  claim ((result & ends_line) != 0) == (is_break(byte) and not usual[byte])
  claim byte >= 128 or (result & (pair | triple | unusual)) == 0
  claim if (result & pair) != 0 and (result & triple) != 0 {
    (result & unusual) != 0 or ranges.following[byte] is none
  } else {
    ranges.following[byte] is some(sets)
      and sets.size == Int((result & pair) != 0) + 2 * Int((result & triple) != 0)
      and not ((result & triple) != 0 and usual[byte])
      and every set in sets { set == usual }
  }

  as_later: u8 = if usual[byte] { may_follow } else if byte is '\n' | '\r' { ends_line } else { 0 }
  following = ranges.following[byte] else return as_later | pair | triple

  // A triple's first byte has to be one wherever it stands, since `split` doesn't look behind it.
  fits = following.all(set => set == usual)
  as_later | match following.size {
    0 => 0
    1 if fits => pair
    2 if fits and not usual[byte] => triple
    else => pair | triple | unusual
  }
}

const odd_bits: u64 = 0xaaaa_aaaa_aaaa_aaaa

// The mask of each flag in a window that begins with a character.
pub data Masks { pairs: u64, triples: u64, may_follows: u64, endings: u64, unusual: u64 }

// `unusual` may have extra bits, which only send more lines to the plain decoder.
pub spec fn Masks.are_of(self, shape: Shape, text: [u8], at: Int) -> Bool {
  0 <= at <= text.size - window_size and every k in 0..window_size {
    has_bit(@pairs, k) == shape.has(text[at + k], pair)
      and has_bit(@triples, k) == shape.has(text[at + k], triple)
      and has_bit(@may_follows, k) == shape.has(text[at + k], may_follow)
      and has_bit(@endings, k) == shape.has(text[at + k], ends_line)
      and (has_bit(@unusual, k) or not shape.has(text[at + k], unusual))
  }
}

// The stops are the line's bytes that no usual character explains. The masks are right only as far
// as the first of them, which is also in `unusual_stop` if it begins an unusual character.
pub data Split { following: u64, stops: u64, unusual_stop: u64, endings: u64 }

pub inline fn Masks.split(self) -> Split {
  (following, all_stops) = split(@pairs, @triples, @may_follows)
  stops = all_stops & bits_through_first(@endings)
  unusual_stop = stops & bits_through_first(stops) & @unusual & ~following
  Split { following, stops, unusual_stop, endings: @endings }
}

// How many bytes a window with no stop accounts for.
pub spec fn Split.size(self) -> Int {
  if @endings != 0 { masks.first_set_bit(@endings) + 1 } else { last_start(@following) }
}

// Takes the mask of all the window's backslashes. Any in its last character are included.
pub inline fn Split.false_backslashes(self, all: u64) -> u64 {
  all & @following & bits_through_first(@endings)
}

// Whether it tells the truth about the line, from the character at `at`.
pub spec fn Split.is_right(self, ranges: Ranges, text: [u8], at: Int) -> Bool {
  spec end = at + @size()
  0 <= at <= text.size - window_size
    and if @stops != 0 {
      @unusual_stop != 0 or not is_valid_from(ranges, text, at)
    } else {
      @unusual_stop == 0
        and at < end <= at + window_size
        and end <= line_end(text, at)
        and are_permitted(ranges, text, at, end)
        and char_start(ranges, text, end) == end
        and (every k in 0..@size() {
          has_bit(@following, k) == (char_start(ranges, text, at + k) < at + k)
        })
        and if @endings != 0 {
          is_valid_from(ranges, text, at)
            and is_break(text[end - 1])
            and has_no_false_backslash(ranges, text, end, line_end(text, at))
        } else {
          end < line_end(text, at) and line_end(text, end) == line_end(text, at)
        }
    }
}

pub inline fn Shape.masks(self, row: Row) -> Masks {
  claim result.are_of(self, row, 0)

  flags = look_up(row, @ascii_flags, @other_flags)
  Masks {
    pairs: mask_of(flags, pair),
    triples: mask_of(flags, triple),
    may_follows: mask_of(flags, may_follow),
    endings: mask_of(flags, ends_line),
    unusual: mask_of(flags, unusual),
  }
}

// Returns the masks of the following bytes and of the stops, as if the line didn't end.
inline fn split(pairs: u64, triples: u64, may_follows: u64) -> (u64, u64) {
  only_triples = triples & ~pairs
  in_triples = (only_triples <<% 1) | (only_triples <<% 2)

  // In a run of bytes that could each begin a pair, every second one is a following byte, counting
  // from the run's start. The subtraction borrows through just those runs that start on an odd bit.
  leads = pairs & ~triples & ~in_triples
  following = in_triples | ((((leads <<% 1) | odd_bits) -% leads) ^ odd_bits ^ leads)
  (following, (following & ~may_follows) | (pairs & triples & ~following))
}

// Returns all the bits if none is set.
pub inline fn bits_through_first(mask: u64) -> u64 { mask ^ (mask -% 1) }

// Where the last character of a window starts. It may run past the window.
pub inline fn last_start(following: u64) -> Size { (~following >> 1).bit_width() }

pub inline fn load(text: [u8], at: Size) -> Row {
  claim at + window_size <= text.size and every k in 0..window_size { result[k] == text[at + k] }

  bytes = text[at..at + window_size]
  var row: Row = [0; window_size]
  for k in 0..window_size { row[k] = bytes[k] }
  row
}

pub inline fn look_up(row: Row, for_ascii: Half, for_others: Half) -> Row {
  claim every k, byte in row {
    result[k] == if byte < 128 { for_ascii[byte] } else { for_others[byte - 128] }
  }

  signed = as_signed(row)
  var found: Row = [0; window_size]
  for k in 0..window_size {
    i = Int(row[k] & 127)
    found[k] = if signed[k] < 0 { for_others[i] } else { for_ascii[i] }
  }

  found
}

// Gives 0 for ASCII.
pub inline fn look_up_others(row: Row, for_others: Half) -> Row {
  claim every k, byte in row {
    result[k] == if byte < 128 { 0 } else { for_others[byte - 128] }
  }

  signed = as_signed(row)
  var found: Row = [0; window_size]
  for k in 0..window_size {
    found[k] = if signed[k] < 0 { for_others[Int(row[k] & 127)] } else { 0 }
  }

  found
}

// On x86, a test of signs doesn't compete with lookups and other tests, which all need the same
// unit.
inline fn as_signed(row: Row) -> [i8; window_size] {
  claim every k, byte in row { (result[k] < 0) == (byte >= 128) }

  var signed = [i8(0); window_size]
  for k in 0..window_size { signed[k] = i8.wrap(row[k]) }
  signed
}

// The mask of each byte's top bit.
pub inline fn top_bits(row: Row) -> u64 {
  claim every k in 0..window_size { has_bit(result, k) == (row[k] >= 128) }

  signed = as_signed(row)
  masks.bitmask_x64(k => signed[k] < 0)
}

pub inline fn doubled(row: Row) -> Row {
  claim every k in 0..window_size { result[k] == row[k] +% row[k] }

  var twice: Row = [0; window_size]
  for k in 0..window_size { twice[k] = row[k] +% row[k] }
  twice
}

pub inline fn mask_of(flags: Row, flag: u8) -> u64 {
  claim every k in 0..window_size { has_bit(result, k) == ((flags[k] & flag) != 0) }

  masks.bitmask_x64(k => (flags[k] & flag) != 0)
}

// Whole characters of a line, in the bits of `inside`.
pub data Window { inside: u64, following: u64 }

// It reaches the line's ending, or else stops short of its last character, which may be cut off.
pub inline fn Window.of(following: u64, endings: u64) -> Window {
  before_last = (u64(1) << last_start(following)) - 1
  Window { inside: if endings != 0 { bits_through_first(endings) } else { before_last }, following }
}

// Lists the false backslashes of a valid line, from a character at `at`, and returns how far it
// got. That's one window, or the line's `end` if the window has an unusual character.
pub inline fn Shape.find_false_backslashes(
  self,
  ranges: Ranges,
  text: [u8],
  at: Size,
  end: Size,
  edit found: List<FalseBackslash>,
) -> Size {
  proved require @fits(ranges), is_rest_of_line(ranges, text, at, end)
  claim at < result <= end, backslashes.lists(found, ranges, text, at, result)
  claim result == end or is_rest_of_line(ranges, text, result, end)

  row = load(text, at)
  flags = @masks(row)
  window = flags.split()
  proof splits_right(self, ranges, text, at, flags)
  if window.stops != 0 {
    found = backslashes.find(ranges, text, at, end)
    return end
  }

  found.clear()
  all = backslashes_in(row)
  wanted = all & window.following & Window.of(window.following, window.endings).inside
  proof picks_false_backslashes(window, ranges, text, at, all)
  var rest = wanted
  spec var done = at
  while rest != 0 {
    invariant at <= done <= at + window.size() and backslashes.lists(found, ranges, text, at, done)
    invariant every k in 0..window_size {
      has_bit(rest, k) == (at + k >= done and has_bit(wanted, k))
    }

    k = take_first(edit rest)
    next = false_backslash(at, window.following, k)
    proof {
      finds_its_char(window, ranges, text, at, k)
      prove every p in done..at + k { not is_false_backslash(ranges, text, p) } by {
        prove not has_bit(wanted, p - at)
      }
    }

    spec done = at + k + 1
    found.push(next)
  }

  prove every p in done..at + window.size() { not is_false_backslash(ranges, text, p) } by {
    prove not has_bit(wanted, p - at)
  }

  if window.endings != 0 { end } else { at + last_start(window.following) }
}

// Whether `text[at..end]` is valid, begins with a character and runs to the end of its line.
pub spec fn is_rest_of_line(ranges: Ranges, text: [u8], at: Int, end: Int) -> Bool {
  at < end
    and end == line_end(text, at)
    and are_permitted(ranges, text, at, end)
    and char_start(ranges, text, at) == at
    and is_break(text[end - 1])
}

inline fn false_backslash(at: Size, following: u64, k: masks.Lane64) -> FalseBackslash {
  FalseBackslash {
    at: at + k,
    char_start: at + start_before(following, k),
    char_end: at + end_after(following, k),
  }
}

inline fn start_before(following: u64, k: masks.Lane64) -> Size {
  last_start(following | (u64.max_value() <<% k))
}

inline fn end_after(following: u64, k: masks.Lane64) -> Size {
  k + masks.first_set_bit(~following >> k)
}

pub type Validity = valid | invalid | has_unusual

// The last two only count if it's valid.
pub data Walk { validity: Validity, may_warn: Bool, cost: Cost }

// Tests and weighs a line in windows, from a character at `from` to its ending. The text has to be
// padded.
pub inline fn Shape.walk(
  self,
  ranges: Ranges,
  text: [u8],
  from: Size,
  starts_after_single: Bool,
) -> Walk {
  proved require @fits(ranges), from <= text.size, char_start(ranges, text, from) == from
  claim if result.validity is not :has_unusual {
    (result.validity is :valid) == is_valid_from(ranges, text, from)
  }

  claim if result.validity is :valid and not result.may_warn {
    has_no_false_backslash(ranges, text, from, line_end(text, from))
  }

  var at = from, false_ones: u64 = 0, total: Cost = 0, is_after_single = starts_after_single
  loop {
    invariant from <= at <= text.size and char_start(ranges, text, at) == at
    invariant are_permitted(ranges, text, from, at) and line_end(text, at) == line_end(text, from)
    invariant false_ones != 0 or has_no_false_backslash(ranges, text, from, at)

    row = load(text, at)
    flags = @masks(row)
    found = flags.split()
    proof splits_right(self, ranges, text, at, flags)
    if found.stops != 0 {
      validity: Validity = if found.unusual_stop != 0 { :has_unusual } else { :invalid }
      return Walk { validity, may_warn: false, cost: 0 }
    }

    window = Window.of(found.following, found.endings)
    all = backslashes_in(row)
    proof marks_false_backslashes(found, ranges, text, at, all)
    false_ones |= found.false_backslashes(all)
    (cost, ends_in_single) = @weigh(window, row, is_after_single)
    total += cost
    is_after_single = ends_in_single
    if found.endings != 0 {
      return Walk { validity: :valid, may_warn: false_ones != 0, cost: total }
    }

    at += last_start(found.following)
  }
}

// Returns the cost of a window, and whether its last character is a single.
pub inline fn Shape.weigh(self, window: Window, row: Row, is_after_single: Bool) -> (Cost, Bool) {
  charged = top_bits(row) & window.inside

  // A first byte that comes straight after another one comes after a single.
  firsts = charged & ~window.following
  after_firsts = (firsts <<% 1) | u64(Int(is_after_single))
  var costs: Row = [0; window_size]
  for k in 0..window_size {
    i = Int(row[k] & 127)
    as_first = if is_set(after_firsts, k) { @after_single_costs[i] } else { @first_costs[i] }
    cost = if is_set(window.following, k) { @following_costs[i] } else { as_first }
    costs[k] = if is_set(charged, k) { cost } else { 0 }
  }

  var total: u64 = 0
  for k in 0..window_size { total += costs[k] }
  (Int(total), firsts > window.inside >> 1)
}

pub inline fn is_set(mask: u64, k: masks.Lane64) -> Bool { ((mask >> k) & 1) != 0 }

// Takes the lowest bit out of a mask, and returns its position.
pub inline fn take_first(edit mask: u64) -> masks.Lane64 {
  require mask != 0
  claim has_bit(old mask, result), every k in 0..result { not has_bit(old mask, k) }
  claim every k in 0..64 { has_bit(mask, k) == (has_bit(old mask, k) and k != result) }

  first = masks.first_set_bit(mask)
  mask = masks.clear_first_set_bit(mask)
  first
}

pub inline fn each_bit(mask: u64, visit: fn(masks.Lane64)) {
  var rest = mask
  while rest != 0 { visit(take_first(edit rest)) }
}

pub inline fn backslashes_in(row: Row) -> u64 {
  claim are_backslashes(result, row, 0)

  masks.bitmask_x64(k => row[k] == '\\')
}

pub spec fn are_backslashes(mask: u64, text: [u8], at: Int) -> Bool {
  0 <= at <= text.size - window_size
    and every k in 0..window_size { has_bit(mask, k) == (text[at + k] == '\\') }
}
