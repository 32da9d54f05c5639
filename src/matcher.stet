// Tests a line against all the encodings at once, and weighs it in each.
//
// Each encoding becomes a state machine, whose state is what the current character still needs.
// Several machines share the 16 states of a bank, and each runs in its own lane of a vector. A byte
// of the line picks a row of the bank's table. One shuffle of that row by the states then moves
// every machine on, and another gives every machine's cost.
//
// Shift_JIS, EUC-JP and UTF-8 have 2, 4 and 8 states, and fit in one bank. More encodings take more
// banks, and one that's too intricate for any bank is left to the plain decoder.
import ./encoding { Cost, Encoding }
import ./ranges { ByteSet, Ranges }

const lanes = 16

type State = u8 where it < lanes

// Every machine goes here at an invalid byte, and stays.
const rejected: State = 0

// A 16-bit lane has room for the costs of this many bytes.
const bytes_per_sum = 256

// What one byte does to each state.
data Row { next: [State; lanes], cost: [u8; lanes] }

// Lane k starts in state k, so `start` is also the lane in which this machine runs.
data Machine { encoding: Size, start: State }

type Bank { rows: [Row; 256], machines: List<Machine> = [], states_used: Size = 1 }

pub type Matcher {
  pub readonly encodings: List<Encoding>,
  banks: List<Bank> = [],
  too_intricate: List<Size> = [],
}

pub fn Matcher.new(take encodings: List<Encoding>) -> Matcher {
  var banks = List<Bank>(), too_intricate = List<Size>()
  for index, encoding in encodings {
    states = states_of(encoding.ranges)
    if not Bank.new().has_room(states.size) {
      too_intricate.push(index)
      continue
    }

    place = banks.find_where(bank => bank.has_room(states.size)) else banks.size
    if place == banks.size { banks.push(Bank.new()) }
    banks[place].add(index, encoding, states)
  }

  Matcher { encodings, banks, too_intricate }
}

// Lists all that a character may still need. The first is nothing, as between two characters.
fn states_of(ranges: Ranges) -> List<List<ByteSet>> {
  var states: List<List<ByteSet>> = [[]]
  for form in ranges.following {
    following = form else continue
    for done in 0..following.size { states.push_unique(copy following[done..]) }
  }

  states
}

fn Bank.new() -> Bank {
  Bank { rows: [Row { next: [rejected; lanes], cost: [0; lanes] }; 256] }
}

fn Bank.has_room(self, state_count: Size) -> Bool { @states_used + state_count <= lanes }

fn Bank.add(edit self, index: Size, encoding: Encoding, states: [List<ByteSet>]) {
  require @has_room(states.size)

  start = @states_used
  for byte, form in encoding.ranges.following {
    following = form else continue
    @rows[byte].next[start] = u8(start + position_of(following, states))
    @rows[byte].cost[start] = encoding.cost_as_first[byte]
  }

  for i in 1..states.size {
    next = u8(start + position_of(states[i][1..], states))
    for byte, is_permitted in states[i][0] {
      if not is_permitted { continue }
      @rows[byte].next[start + i] = next
      @rows[byte].cost[start + i] = encoding.cost_as_following[byte]
    }
  }

  @machines.push(Machine { encoding: index, start: u8(start) })
  @states_used += states.size
}

fn position_of(needed: [ByteSet], states: [List<ByteSet>]) -> Size {
  states.find_where(state => state == needed) else panic("the rest of a form is always a state")
}

// Sets each encoding's cost for the line, or none if the line is invalid in it.
pub fn Matcher.weigh(self, line: [u8], edit costs: [Cost?]) {
  require costs.size == @encodings.size

  for bank in @banks { bank.weigh(line, edit costs) }
  for index in @too_intricate { costs[index] = @encodings[index].weigh(line) }
}

simd fn Bank.weigh(self, line: [u8], edit costs: [Cost?]) {
  var states: [State; lanes] = [0, 1, 2, 3, 4, 5, 6, 7, 8, 9, 10, 11, 12, 13, 14, 15]
  var totals = [u64(0); lanes]
  for piece in line.chunks(bytes_per_sum) {
    var sums = [u16(0); lanes]
    for byte in piece {
      next = @rows[byte].next
      cost = @rows[byte].cost
      for k in 0..lanes { sums[k] = sums[k] +% u16(cost[states[k]]) }
      for k in 0..lanes { states[k] = next[states[k]] }
    }

    // No line is long enough for this to wrap.
    for k in 0..lanes { totals[k] = totals[k] +% u64(sums[k]) }
  }

  for machine in @machines {
    is_valid = states[machine.start] == machine.start
    costs[machine.encoding] = if is_valid { Int(totals[machine.start]) } else { none }
  }
}
