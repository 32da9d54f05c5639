// An encoding: its ranges, and how often each byte appears in its sample.
import ./ranges { Ranges, first_non_ascii }

// How unlikely some bytes are in an encoding. A byte that's half as frequent costs one bit more.
pub type Cost = Size

// Costs are whole numbers of quarter bits, so that any byte's fits in a lane of a vector.
pub const one_bit = 4

// ASCII bytes cost nothing, even inside a character. So every encoding is charged for the same
// bytes of a line, and the code in a sample doesn't matter.
pub type Encoding {
  pub readonly name: Text,
  pub readonly ranges: Ranges,
  pub readonly cost_as_first: [u8; 256],
  pub readonly cost_as_following: [u8; 256],
}

pub type BadSample = invalid_at(Size) | only_ascii

pub fn Encoding.learn(name: Str, take ranges: Ranges, sample: [u8]) -> Encoding fails BadSample {
  if sample.is_ascii() { fail :only_ascii }

  var as_first = [0; 256], as_following = [0; 256]
  var at: Size = 0
  while at < sample.size {
    size = ranges.char_size(sample, at) else fail :invalid_at(at)
    as_first[sample[at]] += 1
    for byte in sample[at + 1..at + size] { as_following[byte] += 1 }
    at += size
  }

  Encoding {
    name,
    ranges,
    cost_as_first: costs_from(as_first),
    cost_as_following: costs_from(as_following),
  }
}

// Half is added to each count, so that a byte that the sample lacks is unlikely but possible.
fn costs_from(counts: [Int; 256]) -> [u8; 256] {
  total = counts[first_non_ascii..].sum(count => F64(count) + 0.5)
  var costs = [u8(0); 256]
  for byte in Int(first_non_ascii)..256 {
    bits = (total / (F64(counts[byte]) + 0.5)).log2()
    cost = (bits * F64(one_bit)).round().to_int(0, 255) else panic("a sample has under 2^56 bytes")
    costs[byte] = u8(cost)
  }

  costs
}

// Decodes a line a character at a time. Returns its cost, or none if it's invalid.
pub fn Encoding.weigh(self, line: [u8]) -> Cost? {
  var cost: Cost = 0, at: Size = 0
  while at < line.size {
    size = try @ranges.char_size(line, at)
    cost += @cost_as_first[line[at]]
    for byte in line[at + 1..at + size] { cost += @cost_as_following[byte] }
    at += size
  }

  cost
}
