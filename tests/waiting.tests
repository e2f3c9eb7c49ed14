// A split that loses its division in replanning waits to be divided again.
import spellmap { Damage, Plan, Refusal, Snapshot, SpellMap, WrongValueCount }
import ./helpers { divide_by_totals, listing, settle_by_sum, tallied, tally }

// A map with three tallies, and a plan that divides them as 2 and 1.
fn divided_polish() -> (SpellMap<Int>, Plan<Int>) {
  map = tallied([:fold_case], ["polish", "Polish", "polish"])
  var plan = map.plan([])
  divide_by_totals(edit plan)
  (map, plan)
}

// The same, once the map has had a fourth tally.
fn overtaken() -> (SpellMap<Int>, Plan<Int>) {
  var (map, plan) = divided_polish()
  tally(edit map, "polish")
  (map, plan)
}

test "a plan is refused once replanning has dropped a division" {
  var (map, plan) = overtaken()
  before = map.snapshot()
  expect map.apply(plan) fails :stale

  plan = map.replan(plan)
  expect plan.splits["polish"].value == 4
  expect plan.splits["polish"].parts.map(part => part.total) == [3, 1]
  expect plan.waiting() == ["polish"]
  expect map.apply(plan) fails :waiting(["polish"])
  expect map.snapshot() == before
}

test "a split waits through a replan, a skip and a failed division, until it's divided" {
  var (map, plan) = overtaken()
  plan = map.replan(map.replan(plan))
  expect plan.waiting() == ["polish"]
  plan.divide_with((_, _) => none)
  expect plan.waiting() == ["polish"]
  expect plan.divide("polish", [4]) fails WrongValueCount { .. }
  expect map.apply(plan) fails :waiting(["polish"])

  wants_copies = each(false, true)
  if wants_copies { plan.divide("polish", [4, 4]) } else { divide_by_totals(edit plan) }
  expect plan.waiting() == [] and map.replan(plan) == plan
  map.apply(plan)
  expect listing(map) == if wants_copies { "polish=4,Polish=4" } else { "polish=3,Polish=1" }
}

test "a fresh plan has nothing waiting, and copies a split that was never divided" {
  var (map, _) = overtaken()
  plan = map.plan([])
  expect plan.waiting() == []
  map.apply(each(plan, map.replan(plan)))
  expect listing(map) == "polish=4,Polish=4"
}

test "a snapshot isn't restored while a split waits" {
  (map, stale) = overtaken()
  snapshot = map.snapshot()
  var plan = snapshot.replan(stale)
  expect SpellMap.restore_with(snapshot, plan) fails :waiting(["polish"])
  expect SpellMap.restore_with(Snapshot { ..snapshot, uses: -1 }, plan) fails Damage(_)
  divide_by_totals(edit plan)
  expect listing(SpellMap.restore_with(snapshot, plan)) == "polish=3,Polish=1"
}

test "nothing waits once a replan finds no split there" {
  var (map, plan) = overtaken()
  if each(false, true) { plan = map.replan(plan) }
  map.correct("Polish", "polish")
  plan = map.replan(plan)
  expect plan.splits.is_empty() and plan.waiting() == []
  map.apply(plan)
  expect listing(map) == "polish=4"
}

test "a split whose entry has a new form is undivided but doesn't wait, so its value is copied" {
  var (map, plan) = divided_polish()
  expect plan.divided["polish"].values() == [2, 1]
  map.apply(map.plan([:fold_case, :replace("sh", "x")]))
  expect map.apply(plan) fails :stale

  plan = map.replan(plan)
  expect plan.splits.keys() == ["polix"] and plan.divided.is_empty() and plan.waiting() == []
  map.apply(plan)
  expect listing(map) == "polish=3,Polish=3"
}

test "a plan differs from a fresh one while a split waits, and not once that split has gone" {
  var (map, plan) = overtaken()
  plan = map.replan(plan)
  expect plan.waiting() == ["polish"] and plan != map.plan([])

  map.remove("polish")
  plan = map.replan(plan)
  for spelling in ["polish", "Polish"] { tally(edit map, spelling) }
  plan = map.replan(plan)
  expect plan.waiting() == [] and plan == map.plan([])
}

test "a waiting split is reported after staleness, and before an unsettled merge" {
  var map = tallied([:fold_case], ["C", "C", "C", "c", "c", "C#", "C#", "C#", "C#", "go", "Go"])
  var plan = map.plan([:remove_punctuation])
  plan.divide("c", [3, 2])
  settle_by_sum(edit plan)
  tally(edit map, "c")
  plan = map.replan(plan)
  expect plan.waiting() == ["c"] and plan.unsettled() == ["C"]
  expect plan.merges["C"].map(candidate => candidate.value) == [6, 4]
  expect map.apply(plan) fails :waiting(["c"])

  var changed = copy map
  tally(edit changed, "GO")
  expect changed.apply(plan) fails :stale

  plan.divide("c", [3, 3])
  expect map.apply(plan) fails :unsettled(["C"])
  settle_by_sum(edit plan)
  map.apply(plan)
  expect listing(map) == "C=7,c=3,go=2,Go=2"
}

test "a NaN in a merge is reported before a waiting split, but one in that split isn't" {
  var map = SpellMap<F64>.new([:fold_case])
  for spelling in ["a", "A", "b", "b!"] { map.put(spelling, 1.0) }
  var plan = map.plan([:remove_punctuation])
  plan.divide("a", [0.5, 0.5])
  map.put("a", F64.nan())
  plan = map.replan(plan)
  expect map.apply(plan) fails :waiting(["a"])
  map.put("b", F64.nan())
  expect map.apply(plan) fails :incomparable("b")
}

test "a waiting split's value and totals don't make the plan stale until it's divided" {
  var (map, plan) = overtaken()
  plan = map.replan(plan)
  tally(edit map, "Polish")
  expect map.apply(plan) fails :waiting(["polish"])
  divide_by_totals(edit plan)
  expect map.apply(plan) fails :stale
  expect map.replan(plan).waiting() == ["polish"]
}

test "the forms that wait are in the plan's order, whenever each began to" {
  var map = tallied([:fold_case], ["c", "a", "b", "A", "B", "C"])
  var plan = map.plan([])
  for form in ["b", "c", "a"] {
    plan.divide(form, [1, 1])
    tally(edit map, form)
    plan = map.replan(plan)
  }

  expect plan.waiting() == ["c", "a", "b"]
  plan.divide("c", [2, 1])
  expect map.apply(plan) fails :waiting(["a", "b"])
}

expect "{Refusal.waiting(["a"])}" == "the plan has 1 split to divide again"
expect "{Refusal.waiting(["a", "b"])}" == "the plan has 2 splits to divide again"
