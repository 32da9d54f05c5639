// Gives each line an encoding, so that the lines' costs and the changes of encoding add up to as
// little as possible. This is the Viterbi algorithm. It's only shown lines that aren't plain ASCII.
import ./encoding { Cost, one_bit }

// What it costs for a line to have another encoding than its neighbor.
pub const change_cost = 12 * one_bit

// A line is doubtful if it's valid in more than one encoding. Its encoding is none if it's valid in
// none.
pub data Verdict { encoding: Size?, is_doubtful: Bool }

// Where an encoding stands after a line. It's `behind` if the cheapest way to be in it for the next
// line is to change to it there.
type Standing = invalid | behind | close

pub type Settler {
  pub readonly encoding_count: Size,

  // How much more it costs to enter the next line in each encoding than in the cheapest.
  lags: List<Cost>,

  // For each line, the verdict that it would get if it were the last.
  leaders: List<Verdict> = [],

  // For each line, a standing for each encoding.
  standings: List<Standing> = [],
}
  claim @lags.size == @encoding_count, @standings.size == @leaders.size * @encoding_count
  claim every line, leader in @leaders {
    is_sound(leader.encoding, line, @standings, @encoding_count)
  }

// A line's encoding is one in which it's valid, and it only has none if there's no such encoding.
spec fn is_sound(encoding: Size?, line: Int, standings: [Standing], count: Int) -> Bool {
  match encoding {
    some(index) => index < count and is_valid_in(index, line, standings, count)
    none => every index in 0..count { not is_valid_in(index, line, standings, count) }
  }
}

spec fn is_valid_in(index: Int, line: Int, standings: [Standing], count: Int) -> Bool {
  at = line * count + index
  0 <= at < standings.size and standings[at] is not :invalid
}

pub spec fn Settler.line_count(self) -> Int { @leaders.size }

// Whether this line was added with a cost in this encoding.
pub spec fn Settler.is_valid(self, line: Int, index: Int) -> Bool {
  is_valid_in(index, line, @standings, @encoding_count)
}

pub fn Settler.new(encoding_count: Size) -> Settler {
  Settler { encoding_count, lags: List.filled(encoding_count, 0) }
}

// Forgets the lines so far. The next one comes after a clear leader in this encoding, or first.
pub fn Settler.restart(edit self, after: Size?) {
  claim @line_count() == 0

  @leaders.clear()
  @standings.clear()
  for index in 0..@encoding_count {
    @lags[index] = if after is none or after == index { 0 } else { change_cost }
  }
}

// Whether only one encoding is close after the last line, so that no later line can change a
// verdict.
pub fn Settler.has_clear_leader(self) -> Bool {
  @standings.last_items(@encoding_count).count(standing => standing is :close) == 1
}

// Adds the next line, by its cost in each encoding, or none where it's invalid.
pub fn Settler.add(edit self, costs: [Cost?]) {
  require costs.size == @encoding_count
  claim @line_count() == old @line_count() + 1
  claim every index, cost in costs { @is_valid(old @line_count(), index) == (cost is not none) }
  claim every line in 0..old @line_count() {
    every index in 0..costs.size { @is_valid(line, index) == (old self).is_valid(line, index) }
  }

  (leader, least) = lead(costs, @lags)
  @leaders.push(leader)
  for index, cost in costs {
    lag = cost.map(c => @lags[index] + c - least)
    @standings.push(standing_of(lag))

    // A line that's valid in no encoding says nothing about its neighbors.
    if leader.encoding is not none { @lags[index] = min(lag else change_cost, change_cost) }
  }
}

// Finds the first of the encodings in which the line ends most cheaply, and that total.
inline fn lead(costs: [Cost?], lags: [Cost]) -> (Verdict, Int) {
  require lags.size == costs.size
  claim (result.0.encoding is none) == costs.all(cost => cost is none)
  claim if result.0.encoding is some(index) { index < costs.size and costs[index] is not none }

  var leader: Size? = none, least = 0, is_doubtful = false
  for index, maybe_cost in costs {
    cost = maybe_cost else continue
    is_doubtful = leader is not none
    if leader is none or lags[index] + cost < least {
      leader = index
      least = lags[index] + cost
    }
  }

  (Verdict { encoding: leader, is_doubtful }, least)
}

inline fn standing_of(lag: Int?) -> Standing {
  if (lag else return :invalid) <= change_cost { :close } else { :behind }
}

// Returns a verdict for each line. Going backward, a line takes the next one's encoding if that was
// close, and otherwise keeps its leader. `following` is the encoding of the line after them all.
pub fn Settler.verdicts(self, following: Size? = none) -> List<Verdict> {
  require if following is some(encoding) { encoding < @encoding_count }
  claim result.size == @line_count()

  // A line is never given an encoding in which it's invalid.
  claim every line, verdict in result {
    if verdict.encoding is some(index) { index < @encoding_count and @is_valid(line, index) }
  }

  // Nor is it left without one, unless it's invalid in them all.
  claim every line, verdict in result {
    if verdict.encoding is none {
      every index in 0..@encoding_count { not @is_valid(line, index) }
    }
  }

  var verdicts = copy @leaders
  var next = following
  for line in reverse 0..verdicts.size {
    invariant if next is some(encoding) { encoding < @encoding_count }

    if next is some(encoding) and @standings[line * @encoding_count + encoding] is :close {
      verdicts[line].encoding = encoding
    }

    next = verdicts[line].encoding else next
  }

  verdicts
}
