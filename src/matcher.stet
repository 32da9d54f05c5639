// Tests a line against all the encodings at once, and weighs it in each.
//
// Each encoding becomes a state machine, whose state is what the current character still needs.
// Several machines share the 16 states of a bank, and each runs in its own lane of a vector. A byte
// of the line picks a row of the bank's table. One shuffle of that row by the states then moves
// every machine on, and another gives every machine's cost.
//
// Shift_JIS, EUC-JP and UTF-8 have 3, 4 and 8 states, and fit in one bank. More encodings take more
// banks, and one that's too intricate for any bank is left to the plain decoder.
import ./encoding { Cost, Encoding, Role }
import ./ranges { ByteSet, Ranges, first_non_ascii }

const lanes = 16

type State = u8 where it < lanes

// Every machine goes here at an invalid byte, and stays.
const rejected: State = 0

// A 16-bit lane has room for the costs of this many bytes.
const bytes_per_sum = 256

// What one byte does to each state.
data Row { next: [State; lanes], cost: [u8; lanes] }

// What a state stands for: the role of the next byte, and the bytes that the character still needs.
data Place { role: Role, needed: List<ByteSet> = [] }

// Lane k starts in state k, so `start` is also the lane in which this machine runs. The states from
// there to `last_complete` are those between two characters.
data Machine { encoding: Size, start: State, last_complete: State }

type Bank { rows: [Row; 256], machines: List<Machine> = [], states_used: Size = 1 }

pub type Matcher {
  pub readonly encodings: List<Encoding>,
  banks: List<Bank> = [],
  too_intricate: List<Size> = [],
}

pub fn Matcher.new(take encodings: List<Encoding>) -> Matcher {
  var banks = List<Bank>(), too_intricate = List<Size>()
  for index, encoding in encodings {
    places = places_of(encoding.ranges)
    if not Bank.new().has_room(places.size) {
      too_intricate.push(index)
      continue
    }

    slot = banks.find_where(bank => bank.has_room(places.size)) else banks.size
    if slot == banks.size { banks.push(Bank.new()) }
    banks[slot].add(index, encoding, places)
  }

  Matcher { encodings, banks, too_intricate }
}

// Lists the places that a machine can reach. Those between two characters come first.
fn places_of(ranges: Ranges) -> List<Place> {
  var places: List<Place> = [Place { role: :first }]
  if ranges.following[first_non_ascii..].has(some([])) {
    places.push(Place { role: :first_after_single })
  }

  for form in ranges.following {
    following = form else continue
    for done in 0..following.size { places.push_unique(needing(following[done..])) }
  }

  places
}

fn needing(needed: [ByteSet]) -> Place {
  Place { role: if needed.is_empty() { :first } else { :following }, needed }
}

// Returns none if the byte is invalid here.
fn Place.after(self, byte: u8, ranges: Ranges) -> Place? {
  if @needed.first() is some(permitted) {
    return if permitted[byte] { needing(@needed[1..]) } else { none }
  }

  following = try ranges.following[byte]
  is_single = following.is_empty() and byte >= first_non_ascii
  if is_single { Place { role: :first_after_single } } else { needing(following) }
}

fn Bank.new() -> Bank {
  Bank { rows: [Row { next: [rejected; lanes], cost: [0; lanes] }; 256] }
}

fn Bank.has_room(self, state_count: Size) -> Bool { @states_used + state_count <= lanes }

fn Bank.add(edit self, index: Size, encoding: Encoding, places: [Place]) {
  require @has_room(places.size)

  start = @states_used
  for i, place in places {
    for byte in u8(0)..=255 {
      next = place.after(byte, encoding.ranges) else continue
      @rows[byte].next[start + i] = u8(start + (places.find(next) else panic("it's reachable")))
      @rows[byte].cost[start + i] = encoding.cost(place.role, byte)
    }
  }

  complete_count = places.count(place => place.needed.is_empty())
  @machines.push(Machine {
    encoding: index,
    start: u8(start),
    last_complete: u8(start + complete_count - 1),
  })

  @states_used += places.size
}

// Sets each encoding's cost for the line, or none if the line is invalid in it.
pub fn Matcher.weigh(self, line: [u8], edit costs: [Cost?]) {
  require costs.size == @encodings.size

  for bank in @banks { bank.weigh(line, edit costs) }
  for index in @too_intricate { costs[index] = @encodings[index].weigh(line) }
}

simd fn Bank.weigh(self, line: [u8], edit costs: [Cost?]) {
  var states: [State; lanes] = [0, 1, 2, 3, 4, 5, 6, 7, 8, 9, 10, 11, 12, 13, 14, 15]
  var totals = [u64(0); lanes]
  for piece in line.chunks(bytes_per_sum) {
    var sums = [u16(0); lanes]
    for byte in piece {
      next = @rows[byte].next
      cost = @rows[byte].cost
      for k in 0..lanes { sums[k] = sums[k] +% u16(cost[states[k]]) }
      for k in 0..lanes { states[k] = next[states[k]] }
    }

    // No line is long enough for this to wrap.
    for k in 0..lanes { totals[k] = totals[k] +% u64(sums[k]) }
  }

  for machine in @machines {
    is_valid = machine.start <= states[machine.start] <= machine.last_complete
    costs[machine.encoding] = if is_valid { Int(totals[machine.start]) } else { none }
  }
}
