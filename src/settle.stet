// Gives each line an encoding, so that the lines' costs and the changes of encoding add up to as
// little as possible. This is the Viterbi algorithm. It's only shown lines that aren't plain ASCII.
import ./encoding { Cost, one_bit }

// What it costs for a line to have another encoding than its neighbor.
pub const change_cost = 12 * one_bit

// A line is doubtful if it's valid in more than one encoding. Its encoding is none if it's valid in
// none.
pub data Verdict { encoding: Size?, is_doubtful: Bool }

// Where an encoding stands after a line. It's `behind` if the cheapest way to be in it for the next
// line is to change to it there.
type Standing = invalid | behind | close

pub type Settler {
  pub readonly encoding_count: Size,

  // How much more it costs to enter the next line in each encoding than in the cheapest.
  lags: List<Cost>,

  // For each line, the verdict that it would get if it were the last.
  leaders: List<Verdict> = [],

  // For each line, a standing for each encoding.
  standings: List<Standing> = [],
}

pub fn Settler.new(encoding_count: Size) -> Settler {
  Settler { encoding_count, lags: List.filled(encoding_count, 0) }
}

// Adds the next line, by its cost in each encoding, or none where it's invalid.
pub fn Settler.add(edit self, costs: [Cost?]) {
  require costs.size == @encoding_count

  (leader, least) = lead(costs, @lags)
  @leaders.push(leader)
  for index, cost in costs {
    lag = cost.map(c => @lags[index] + c - least)
    @standings.push(standing_of(lag))

    // A line that's valid in no encoding says nothing about its neighbors.
    if leader.encoding is not none { @lags[index] = min(lag else change_cost, change_cost) }
  }
}

// Finds the first of the encodings in which the line ends most cheaply, and that total.
inline fn lead(costs: [Cost?], lags: [Cost]) -> (Verdict, Int) {
  require lags.size == costs.size

  var leader: Size? = none, least = 0, is_doubtful = false
  for index, maybe_cost in costs {
    cost = maybe_cost else continue
    is_doubtful = leader is not none
    if leader is none or lags[index] + cost < least {
      leader = index
      least = lags[index] + cost
    }
  }

  (Verdict { encoding: leader, is_doubtful }, least)
}

inline fn standing_of(lag: Int?) -> Standing {
  if (lag else return :invalid) <= change_cost { :close } else { :behind }
}

// Returns a verdict for each line. Going backward, a line takes the next one's encoding if that was
// close, and otherwise keeps its leader.
pub fn Settler.verdicts(self) -> List<Verdict> {
  var verdicts = copy @leaders
  var next: Size? = none
  for line in reverse 0..verdicts.size {
    if next is some(encoding) and @standings[line * @encoding_count + encoding] is :close {
      verdicts[line].encoding = encoding
    }

    next = verdicts[line].encoding else next
  }

  verdicts
}
