// Splits 64 bytes of a line into characters at once, by table lookups and arithmetic on bit masks.
//
// That works for an encoding's usual characters: singles, and pairs and triples whose following
// bytes all come from one set. In the supplied encodings, that leaves out EUC-JP's 8E and 8F, and
// UTF-8's E0, ED and F0 to F4. A line that has an unusual character goes to the plain decoder.
import masks
import ./backslashes { FalseBackslash }
import ./encoding { Cost, Encoding, Role }
import ./ranges { ByteSet, Ranges, first_non_ascii }

pub const window_size = 64

pub type Row = [u8; window_size]

// A table for the ASCII bytes, or for the others.
pub type Half = [u8; 128]

// A byte's flags. A first byte that's unusual or invalid has both `pair` and `triple`.
pub const pair: u8 = 1
pub const triple: u8 = 2
pub const may_follow: u8 = 4
pub const ends_line: u8 = 8
pub const unusual: u8 = 16

pub type Shape {
  pub readonly ascii_flags: Half,
  pub readonly other_flags: Half,
  first_costs: Half,
  after_single_costs: Half,
  following_costs: Half,
}

pub fn Shape.of(encoding: Encoding) -> Shape {
  usual = usual_set(encoding.ranges)
  Shape {
    ascii_flags: half(0, byte => flags_of(byte, encoding.ranges, usual)),
    other_flags: half(first_non_ascii, byte => flags_of(byte, encoding.ranges, usual)),
    first_costs: costs_of(encoding, :first),
    after_single_costs: costs_of(encoding, :first_after_single),
    following_costs: costs_of(encoding, :following),
  }
}

pub fn half(from: u8, value_of: fn(u8) -> u8) -> Half {
  var values: Half = [0; 128]
  for i in u8(0)..128 { values[i] = value_of(from + i) }
  values
}

fn costs_of(encoding: Encoding, role: Role) -> Half {
  half(first_non_ascii, byte => encoding.cost(role, byte))
}

// Returns the set that follows the most first bytes.
fn usual_set(ranges: Ranges) -> ByteSet {
  var sets = List<ByteSet>(), counts = List<Size>()
  for form in ranges.following {
    set = (form else continue).first() else continue
    if sets.find(set) is some(index) {
      counts[index] += 1
    } else {
      sets.push(set)
      counts.push(1)
    }
  }

  sets[counts.find_max_by(count => count) else return [false; 256]]
}

fn flags_of(byte: u8, ranges: Ranges, usual: ByteSet) -> u8 {
  as_later: u8 = if usual[byte] { may_follow } else if byte is '\n' | '\r' { ends_line } else { 0 }
  following = ranges.following[byte] else return as_later | pair | triple

  // A triple's first byte has to be one wherever it stands, since `split` doesn't look behind it.
  fits = following.all(set => set == usual)
  as_later | match following.size {
    0 => 0
    1 if fits => pair
    2 if fits and not usual[byte] => triple
    else => pair | triple | unusual
  }
}

const odd_bits: u64 = 0xaaaa_aaaa_aaaa_aaaa

// Takes the masks of three flags, in a window that begins with a character. Returns the masks of
// the following bytes, and of the stops: the bytes that no usual character explains. Both are right
// only as far as the first stop.
pub inline fn split(pairs: u64, triples: u64, may_follows: u64) -> (u64, u64) {
  only_triples = triples & ~pairs
  in_triples = (only_triples <<% 1) | (only_triples <<% 2)

  // In a run of bytes that could each begin a pair, every second one is a following byte, counting
  // from the run's start. The subtraction borrows through just those runs that start on an odd bit.
  leads = pairs & ~triples & ~in_triples
  following = in_triples | ((((leads <<% 1) | odd_bits) -% leads) ^ odd_bits ^ leads)
  (following, (following & ~may_follows) | (pairs & triples & ~following))
}

// Returns all the bits if none is set.
pub inline fn bits_through_first(mask: u64) -> u64 { mask ^ (mask -% 1) }

// Where the last character of a window starts. It may run past the window.
pub inline fn last_start(following: u64) -> Size { (~following >> 1).bit_width() }

pub inline fn load(text: [u8], at: Size) -> Row {
  bytes = text[at..at + window_size]
  var row: Row = [0; window_size]
  for k in 0..window_size { row[k] = bytes[k] }
  row
}

pub inline fn look_up(row: Row, for_ascii: Half, for_others: Half) -> Row {
  signed = as_signed(row)
  var found: Row = [0; window_size]
  for k in 0..window_size {
    i = Int(row[k] & 127)
    found[k] = if signed[k] < 0 { for_others[i] } else { for_ascii[i] }
  }

  found
}

// Gives 0 for ASCII.
pub inline fn look_up_others(row: Row, for_others: Half) -> Row {
  signed = as_signed(row)
  var found: Row = [0; window_size]
  for k in 0..window_size {
    found[k] = if signed[k] < 0 { for_others[Int(row[k] & 127)] } else { 0 }
  }

  found
}

// On x86, a test of signs doesn't compete with lookups and other tests, which all need the same
// unit.
inline fn as_signed(row: Row) -> [i8; window_size] {
  var signed = [i8(0); window_size]
  for k in 0..window_size { signed[k] = i8.wrap(row[k]) }
  signed
}

// The mask of each byte's top bit.
pub inline fn top_bits(row: Row) -> u64 {
  signed = as_signed(row)
  masks.bitmask_x64(k => signed[k] < 0)
}

pub inline fn doubled(row: Row) -> Row {
  var twice: Row = [0; window_size]
  for k in 0..window_size { twice[k] = row[k] +% row[k] }
  twice
}

pub inline fn mask_of(flags: Row, flag: u8) -> u64 {
  masks.bitmask_x64(k => (flags[k] & flag) != 0)
}

// Whole characters of a line, in the bits of `inside`. Bit 0 is the byte at offset `at`.
pub data Window { at: Size, inside: u64, following: u64 }

// It reaches the line's ending, or else stops short of its last character, which may be cut off.
pub inline fn Window.of(at: Size, following: u64, endings: u64) -> Window {
  before_last = (u64(1) << last_start(following)) - 1
  Window {
    at,
    inside: if endings != 0 { bits_through_first(endings) } else { before_last },
    following,
  }
}

// Takes the mask of all the window's backslashes.
pub inline fn Window.each_false_backslash(self, all: u64, visit: fn(FalseBackslash)) {
  each_bit(all & @following & @inside, k => visit(FalseBackslash {
    at: @at + k,
    char_start: @at + last_start(@following | (u64.max_value() <<% k)),
    char_end: @at + k + masks.first_set_bit(~@following >> k),
  }))
}

pub type Validity = valid | invalid | has_unusual

// Visits the line in windows, from a character at `from` to its ending. The text has to be padded.
pub inline fn Shape.walk(self, text: [u8], from: Size, visit: fn(Window, Row)) -> Validity {
  var at = from
  loop {
    row = load(text, at)
    flags = look_up(row, @ascii_flags, @other_flags)
    (following, stops) =
      split(mask_of(flags, pair), mask_of(flags, triple), mask_of(flags, may_follow))
    endings = mask_of(flags, ends_line)
    in_line = bits_through_first(endings)
    if (stops & in_line) != 0 {
      is_unusual = (mask_of(flags, unusual) & ~following & stops & bits_through_first(stops)) != 0
      return if is_unusual { :has_unusual } else { :invalid }
    }

    visit(Window.of(at, following, endings), row)
    if endings != 0 { return :valid }
    at += last_start(following)
  }
}

// Returns the cost of a window, and whether its last character is a single.
pub inline fn Shape.weigh(self, window: Window, row: Row, is_after_single: Bool) -> (Cost, Bool) {
  charged = top_bits(row) & window.inside

  // A first byte that comes straight after another one comes after a single.
  firsts = charged & ~window.following
  after_firsts = (firsts <<% 1) | u64(Int(is_after_single))
  var costs: Row = [0; window_size]
  for k in 0..window_size {
    i = Int(row[k] & 127)
    as_first = if has_bit(after_firsts, k) { @after_single_costs[i] } else { @first_costs[i] }
    cost = if has_bit(window.following, k) { @following_costs[i] } else { as_first }
    costs[k] = if has_bit(charged, k) { cost } else { 0 }
  }

  var total: u64 = 0
  for k in 0..window_size { total += costs[k] }
  (Int(total), firsts > window.inside >> 1)
}

pub inline fn has_bit(mask: u64, k: masks.Lane64) -> Bool { ((mask >> k) & 1) != 0 }

pub inline fn each_bit(mask: u64, visit: fn(masks.Lane64)) {
  var rest = mask
  while rest != 0 {
    visit(masks.first_set_bit(rest))
    rest = masks.clear_first_set_bit(rest)
  }
}

pub inline fn backslashes_in(row: Row) -> u64 { masks.bitmask_x64(k => row[k] == '\\') }
