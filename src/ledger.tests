import sim
import ./settle { change_cost }

// These make ties, and lags just at and just past the cost of a change.
const close_costs: List<Cost?> = [
  none,
  none,
  0,
  0,
  1,
  change_cost,
  change_cost + 1,
  2 * change_cost,
]

fn add(edit ledger: Ledger, line: Place, costs: [Cost?]) {
  var possible = Warnings()
  ledger.add(line, costs, none, edit possible, rules.any_source(), proof_only(0))
}

test "settling as the lines come is the same as settling them all at the end" (count: u8) {
  var ledger = Ledger(3), settler = Settler(3)
  for i in 0..Int(count) {
    costs = List.filled_by(3, _ => sim.one_of(close_costs))
    settler.add(costs)
    add(edit ledger, Place { number: i + 1, start: i }, costs)
  }

  runs = ledger.finish(none, rules.any_source(), proof_only(0)).runs
  verdicts = settler.verdicts()
  expect runs.flat_map(run => List.filled(run.non_ascii_count, run.encoding))
    == verdicts.map(verdict => verdict.encoding)
  expect runs.sum(run => run.doubtful_count) == verdicts.count(verdict => verdict.is_doubtful)
}

test "a line only waits while a later one could sway it" {
  var ledger = Ledger(2)
  add(edit ledger, Place { number: 1, start: 0 }, [0, change_cost])
  expect ledger.favorite() is none
  add(edit ledger, Place { number: 2, start: 1 }, [0, 1])
  expect ledger.favorite() == 0
}
