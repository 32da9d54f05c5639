fn settle(lines: [[Cost?; 3]]) -> List<Verdict> {
  var settler = Settler(3)
  for costs in lines { settler.add(costs) }
  settler.verdicts()
}

fn choices(lines: [[Cost?; 3]]) -> List<Size?> { settle(lines).map(verdict => verdict.encoding) }

const only_first: [Cost?; 3] = [0, none, none]
const only_second: [Cost?; 3] = [none, 0, none]
const nothing: [Cost?; 3] = [none, none, none]

fn favors_first_by(margin: Cost) -> [Cost?; 3] { [0, margin, none] }

test "a line by itself gets its cheapest encoding, or the first of those that tie" {
  expect settle([[9, 5, 7]]) == [Verdict { encoding: 1, is_doubtful: true }]
  expect settle([[none, 5, 5]]) == [Verdict { encoding: 1, is_doubtful: true }]
  expect settle([only_second]) == [Verdict { encoding: 1, is_doubtful: false }]
  expect settle([nothing]) == [Verdict { encoding: none, is_doubtful: false }]
}

test "a doubtful line follows a neighbor on either side" {
  expect choices([only_second, favors_first_by(change_cost - 1)]) == [1, 1]
  expect choices([favors_first_by(change_cost - 1), only_second]) == [1, 1]
  expect choices([only_second, nothing, favors_first_by(1)]) == [1, none, 1]
  expect choices([favors_first_by(1), nothing, only_second]) == [1, none, 1]
}

test "strong frequencies outweigh both neighbors" {
  expect choices([only_second, favors_first_by(2 * change_cost), only_second]) == [1, 1, 1]
  expect choices([only_second, favors_first_by(2 * change_cost + 1), only_second]) == [1, 0, 1]
}

test "a line that could go either way joins the line after it" {
  expect choices([only_first, favors_first_by(0), only_second]) == [0, 1, 1]
}

// What these choices cost in all, or none if one of them is invalid.
fn total_cost(lines: [[Cost?; 3]], chosen: [Size]) -> Int? {
  var total = 0
  for i, costs in lines {
    total += try costs[chosen[i]]
    if i > 0 and chosen[i] != chosen[i - 1] { total += change_cost }
  }

  total
}

type FewLines = List<[u8; 3]> where it.size <= 6

test "no other choice of encodings costs less" (drawn: FewLines) {
  lines: List<[Cost?; 3]> = drawn.map(row => [as_cost(row[0]), as_cost(row[1]), as_cost(row[2])])
  expect choices(lines).map(choice => choice is none) == lines.map(costs => costs == nothing)

  valid = lines.filter(costs => costs != nothing)
  all_totals = List.filled_by(3.pow(valid.size), n => n).filter_map(n => {
    total_cost(valid, List.filled_by(valid.size, i => n / 3.pow(i) % 3))
  })

  expect total_cost(valid, choices(lines).filter_map(choice => choice)) == all_totals.min()
}

fn as_cost(drawn: u8) -> Cost? {
  if drawn % 4 == 3 { none } else { Int(drawn) }
}
