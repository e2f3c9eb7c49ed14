// A split that loses its division in replanning waits to be divided again.
import spellmap { Plan, SpellMap }
import ./helpers { tallied, tally }

fn divide_by_totals(edit plan: Plan<Int>) {
  plan.divide_with((_, parts) => parts.map(part => part.total))
}

// A map with four tallies, and a plan that divided the first three.
fn overtaken() -> (SpellMap<Int>, Plan<Int>) {
  var map = tallied([:fold_case], ["polish", "Polish", "polish"])
  var plan = map.plan([])
  divide_by_totals(edit plan)
  tally(edit map, "polish")
  (map, plan)
}

test "a plan is refused once replanning has dropped a division" {
  var (map, plan) = overtaken()
  before = map.snapshot()
  expect map.apply(plan) fails :stale

  plan = map.replan(plan)
  expect plan.splits["polish"].value == 4
  expect plan.splits["polish"].parts.map(part => part.total) == [3, 1]
  expect map.apply(plan) fails _
  expect map.snapshot() == before
}
