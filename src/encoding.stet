// An encoding: its ranges, and how often each byte appears in its sample.
import ./model { are_permitted, char_start, line_end, line_start }
import ./ranges { Ranges, first_non_ascii }
import ./wording { shown }

// How unlikely some bytes are in an encoding. A byte that's half as frequent costs one bit more.
pub type Cost = Size

// Costs are whole numbers of quarter bits, so that any byte's fits in a lane of a vector.
pub const one_bit = 4

// Where a byte stands. Each role has its own frequencies.
//
// A single is a character of one byte that isn't ASCII, such as Shift_JIS's half-width katakana.
// They're rare but come in runs, and if each were charged as rare, a run would pass for EUC-JP.
pub type Role = first | first_after_single | following

const role_count = Role.all.size

// A report labels a stretch with its encoding's name, or else with one of these.
pub const ascii_label = "ASCII"
pub const unknown_label = "unknown"

// A file that's valid in the encoding of this name from end to end is taken to be in it.
pub const utf8_name = "UTF-8"

pub type Name = Text where it != ascii_label and it != unknown_label

// An encoding keeps its name as reports show it. `spelling` is as in its files' names.
pub fn name_for(spelling: Str) -> Name? { Name.of(shown(spelling)) }

// ASCII bytes cost nothing, even inside a character. So every encoding is charged for the same
// bytes of a line, and the code in a sample doesn't matter.
pub type Encoding {
  pub readonly name: Name,
  pub readonly ranges: Ranges,
  costs: [[u8; 256]; role_count],
}

pub fn find_named(encodings: [Encoding], spelling: Str) -> Size? {
  name = try name_for(spelling)
  encodings.find_where(encoding => encoding.name == name)
}

pub fn find_utf8(encodings: [Encoding]) -> Size? {
  encodings.find_where(encoding => encoding.name == utf8_name)
}

pub type BadSample = invalid_at(Size) | only_ascii

pub fn Encoding.learn(take name: Name, take ranges: Ranges, sample: [u8]) -> Encoding
    fails BadSample {
  claim if succeeds { result.ranges == old ranges }

  if sample.is_ascii() { fail :only_ascii }

  var counts = [[0; 256]; role_count]
  end = decode(ranges, sample, (role, byte) => { counts[Int(role)][byte] += 1 })
  if end < sample.size { fail :invalid_at(end) }

  var costs = [[u8(0); 256]; role_count]
  for role, of_role in counts { costs[role] = costs_from(of_role) }
  Encoding { name, ranges, costs }
}

// Visits each byte, up to the first invalid character, and returns where it stopped.
fn decode(ranges: Ranges, text: [u8], visit: fn(Role, u8)) -> Size {
  var at: Size = 0, role = Role.first
  while at < text.size {
    invariant at <= text.size and char_start(ranges, text, at) == at

    size = ranges.char_size(text, at) else break
    visit(role, text[at])
    for byte in text[at + 1..at + size] { visit(:following, byte) }
    role = if size == 1 and text[at] >= first_non_ascii { :first_after_single } else { :first }
    at += size
  }

  at
}

// Half is added to each count, so that a byte that the sample lacks is unlikely but possible.
fn costs_from(counts: [Int; 256]) -> [u8; 256] {
  total = counts[first_non_ascii..].sum(count => F64(count) + 0.5)
  var costs = [u8(0); 256]
  for byte in Int(first_non_ascii)..256 {
    bits = (total / (F64(counts[byte]) + 0.5)).log2()
    cost = (bits * F64(one_bit)).round().to_int(0, 255) else panic("a sample has under 2^56 bytes")
    costs[byte] = u8(cost)
  }

  costs
}

pub fn Encoding.cost(self, role: Role, byte: u8) -> u8 { @costs[Int(role)][byte] }

// Decodes a line a character at a time. Returns its cost, or none if it's invalid.
pub fn Encoding.weigh(self, line: [u8]) -> Cost? {
  claim (result is not none)
    == (are_permitted(@ranges, line, 0, line.size)
      and char_start(@ranges, line, line.size) == line.size)

  var total: Cost = 0
  end = decode(@ranges, line, (role, byte) => { total += @cost(role, byte) })
  if end == line.size { total } else { none }
}

// Rule 2. What the claims call a valid line is just what the plain decoder reads to its end.
pub proof fn valid_is_decodable(encoding: Encoding, text: [u8], at: Int) {
  require 0 <= at < text.size, model.is_break(text[text.size - 1])

  spec line = text[line_start(text, at)..line_end(text, at)]
  claim model.is_valid(encoding.ranges, text, at) == (encoding.weigh(line) is not none)

  model.same_chars(encoding.ranges, line, 0, line.size, text, line_start(text, at))
}
