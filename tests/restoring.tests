import spellmap { NeedsPlan, Snapshot, SpellMap }
import ./helpers {
  divide_by_totals, languages, listing, saved, settle_by_sum, tallied, tally, used,
}

test "a restored map has the same keys, and goes on numbering its uses" {
  snapshot = languages().snapshot()
  var map = SpellMap.restore(snapshot)
  expect listing(map) == "Go=3,Rust=2" and map.snapshot() == snapshot
  tally(edit map, "GO")
  expect map.snapshot().entries[0].spellings[1] == used("GO", 2, 2, 5) and map.key("go") == "GO"
  map.display = :most_frequent
  expect map.key("go") == "Go"
}

test "a restored map takes the original's plan, and counts the uses of removed entries" {
  var original = tallied([], ["a", "A", "a", "b"], :latest)
  original.remove("b")
  snapshot = original.snapshot()
  expect snapshot.uses == 4
  expect snapshot.entries
    == [saved("a", 2, [used("a", 2, 0, 2)]), saved("A", 1, [used("A", 1, 1, 1)])]

  var plan = original.plan([:fold_case]), map = SpellMap.restore(snapshot)
  settle_by_sum(edit plan)
  map.apply(plan)
  expect listing(map) == "a=3"
  tally(edit map, "c")
  expect map.snapshot().entries[1].spellings == [used("c", 1, 4, 4)]

  for spelling in ["a", "c"] { map.remove(spelling) }
  emptied = SpellMap.restore(map.snapshot())
  expect emptied.size() == 0 and emptied.snapshot().uses == 5
}

test "the entries and spellings may come in any order" {
  var snapshot = languages().snapshot()
  snapshot.entries.reverse()
  for edit entry in snapshot.entries { entry.spellings.reverse() }
  expect SpellMap.restore(snapshot).snapshot() == languages().snapshot()
}

test "floats are restored with the same bits" {
  value = each(F64.nan(), -0.0)
  var map = SpellMap<F64>.new([:fold_case])
  for spelling in ["a", "A"] { map.put(spelling, value) }
  expect SpellMap.restore(map.snapshot()).get("a")?.bits() == value.bits()
}

test "values that have no == are restored too" {
  var map = SpellMap<SpellMap<Int>>.new([:fold_case])
  map.put("Languages", languages())
  expect SpellMap.restore(map.snapshot()).get("languages")?.get("GO") == 3
}

test "a snapshot whose number of uses is full restores, and does all but record a use" {
  full = Int.max_value()
  old_entry = saved("a", 1, [used("a", full - 2, 0, full - 3), used("A", 1, full - 1, full - 1)])
  new_entry = saved("b", 2, [used("b", 1, full - 2, full - 2)])
  snapshot = Snapshot {
    steps: [:fold_case],
    display: :latest,
    uses: full,
    entries: [new_entry, old_entry],
  }

  var map = SpellMap.restore(snapshot)
  expect map.snapshot() == Snapshot { ..snapshot, entries: [old_entry, new_entry] }
  expect listing(map) == "A=1,b=2" and not map.record_use("c")

  plan = map.plan([])
  expect plan.splits["a"].parts.map(part => part.total) == [full - 2, 1]
  map.apply(plan)
  expect listing(map) == "a=1,b=2,A=1"
  expect map.remove("b") == 2 and map.snapshot().uses == full
}

test "a count needn't agree with its spelling's use numbers" {
  entry = saved("a", 1, [used("a", 1, 0, 5), used("A", 4, 2, 2)])
  snapshot = Snapshot { steps: [:fold_case], display: :first, uses: 6, entries: [entry] }
  expect SpellMap.restore(snapshot).snapshot() == snapshot
}

// Its steps have been taken out, so both of its entries would split.
fn stepless() -> Snapshot<Int> { Snapshot { ..languages().snapshot(), steps: [] } }

// An older release took the stroke of ≠ for an accent.
fn from_older_release() -> Snapshot<Int> {
  entry = saved("a=b", 3, [used("a=b", 2, 0, 2), used("a≠b", 1, 1, 1)])
  Snapshot { steps: [:remove_accents], display: :first, uses: 3, entries: [entry] }
}

// Each form is its own text, and two of the entries would merge.
fn imported() -> Snapshot<Int> {
  Snapshot {
    steps: [:fold_case],
    display: :first,
    uses: 3,
    entries: [
      saved("Tea", 5, [used("Tea", 1, 0, 0)]),
      saved("TEA", 7, [used("TEA", 1, 1, 1)]),
      saved("Milk", 1, [used("Milk", 1, 2, 2)]),
    ],
  }
}

test "a snapshot whose steps would merge or split its entries needs a plan" {
  expect SpellMap.restore(each(stepless(), from_older_release(), imported())) fails NeedsPlan {}
}

test "a merge needs a plan even if its values are equal" {
  var snapshot = imported()
  snapshot.entries[1].value = 5
  expect SpellMap.restore(snapshot) fails NeedsPlan {}
}

test "forms that are only out of date are replaced with today's" {
  var snapshot = imported()
  _ = snapshot.entries.remove(1)
  map = SpellMap.restore(snapshot)
  expect map.get("MILK") == 1
  expect map.snapshot().entries.map(entry => entry.form) == ["tea", "milk"]
}

test "an entry may have been saved under the form that another has today" {
  var snapshot = languages().snapshot()
  snapshot.entries[0].form = "rust"
  snapshot.entries[1].form = "go"
  expect SpellMap.restore(snapshot).snapshot() == languages().snapshot()
}

test "a snapshot's splits can be divided, and an undivided one copies its value" {
  var plan = stepless().plan([])
  expect plan.merges.is_empty()
  expect plan.splits.map((form, split) => (form, split.value, split.parts.map(part => part.total)))
    == [("go", 3, [2, 1]), ("rust", 2, [1, 1])]
  plan.divide("go", [2, 1])
  expect listing(SpellMap.restore_with(stepless(), plan)) == "Go=2,rust=2,GO=1,Rust=2"
}

test "a plan for a snapshot's own steps shows what a new release has changed" {
  snapshot = from_older_release()
  var plan = snapshot.plan(snapshot.steps)
  expect plan.splits.keys() == ["a=b"]
  divide_by_totals(edit plan)
  map = SpellMap.restore_with(snapshot, plan)
  expect map.get("a=b") == 2 and map.get("a≠b") == 1
}

test "a split is named by its saved form, even if no spelling has that form" {
  var snapshot = stepless()
  snapshot.entries[0].form = "row 17"
  expect snapshot.plan([]).splits.keys() == ["row 17", "rust"]
}

test "a snapshot's merge has to be settled, and an edit to it makes the plan stale" {
  var snapshot = imported()
  var plan = snapshot.plan([:fold_case])
  expect plan.merges.keys() == ["tea"]
  expect plan.merges["tea"].map(candidate => candidate.value) == [5, 7]
  expect SpellMap.restore_with(snapshot, plan) fails :unsettled(["tea"])
  plan.keep("TEA")
  expect listing(SpellMap.restore_with(snapshot, plan)) == "Tea=7,Milk=1"

  snapshot.entries[1].value = 8
  expect SpellMap.restore_with(snapshot, plan) fails :stale
  plan = snapshot.replan(plan)
  expect plan.merges["tea"].map(candidate => candidate.value) == [5, 8]
  expect plan.unsettled() == ["tea"]
}

test "an edit outside a snapshot's merges leaves the plan as it was" {
  var snapshot = imported()
  var plan = snapshot.plan([:fold_case])
  plan.keep("TEA")
  snapshot.entries[2].value = 2
  expect listing(SpellMap.restore_with(snapshot, each(plan, snapshot.replan(plan))))
    == "Tea=7,Milk=2"
}

test "the new map has the plan's steps, and the snapshot's display and number of uses" {
  snapshot = Snapshot { ..imported(), display: :most_frequent, uses: 9 }
  map = SpellMap.restore_with(snapshot, snapshot.plan([:trim]))
  expect map.snapshot() == Snapshot { ..snapshot, steps: [:trim] }
}

test "a NaN only stops a snapshot's plan if it's in a merge, as when it's given to a part there" {
  var map = SpellMap<F64>.new([:fold_case])
  for spelling in ["a", "A", "a "] { map.put(spelling, 1.0) }
  snapshot = map.snapshot()
  var plan = snapshot.plan([:trim])
  plan.divide("a", [F64.nan(), 2.0])
  plan.keep("a ")
  expect SpellMap.restore_with(snapshot, plan) fails :incomparable("a")

  plan.divide("a", [2.0, F64.nan()])
  plan.keep("a ")
  expect SpellMap.restore_with(snapshot, plan).get("A")?.is_nan() == true
}

test "a snapshot from before a catalog's ties counted as accents needs a plan" {
  tied = "T\u{fe20}s\u{fe21}vetaeva"
  snapshot = Snapshot {
    steps: [:remove_accents],
    display: :first,
    uses: 2,
    entries: [
      saved("Tsvetaeva", 1, [used("Tsvetaeva", 1, 0, 0)]),
      saved(tied, 2, [used(tied, 1, 1, 1)]),
    ],
  }

  expect SpellMap.restore(snapshot) fails NeedsPlan {}
  var plan = snapshot.plan(snapshot.steps)
  expect plan.merges.keys() == ["Tsvetaeva"] and plan.splits.is_empty()
  settle_by_sum(edit plan)
  expect listing(SpellMap.restore_with(snapshot, plan)) == "Tsvetaeva=3"
}
