import spellmap { Snapshot, SpellMap }
import ./helpers { languages, saved, tallied, tally, used }

test "a snapshot has the steps, the display, the number of uses and the entries" {
  expect languages().snapshot() == Snapshot {
    steps: [:trim, :fold_case],
    display: :latest,
    uses: 5,
    entries: [
      saved("go", 3, [used("Go", 2, 0, 3), used("GO", 1, 2, 2)]),
      saved("rust", 2, [used("rust", 1, 1, 1), used("Rust", 1, 4, 4)]),
    ],
  }
}

test "a snapshot and its map don't see each other's changes" {
  var map = SpellMap<List<Int>>.new([])
  map.put("a", [1])
  var snapshot = map.snapshot()
  map.get_or_insert("a", []).push(2)
  expect snapshot.uses == 1 and snapshot.entries[0].value == [1]
  snapshot.entries[0].value.push(3)
  expect map.get("a") == [1, 2] and snapshot.entries[0].value == [1, 3]
}

test "removing an entry renumbers nothing, and leaves the others oldest first" {
  var map = tallied([], ["a", "b", "c", "b"])
  map.remove("a")
  tally(edit map, "a")
  expect map.snapshot().uses == 5
  expect map.snapshot().entries == [
    saved("b", 2, [used("b", 2, 1, 3)]),
    saved("c", 1, [used("c", 1, 2, 2)]),
    saved("a", 1, [used("a", 1, 4, 4)]),
  ]
}

test "applying a plan renumbers nothing" {
  var map = tallied([], ["x", "A", "b", "a", "A"])
  map.remove("x")
  var plan = map.plan([:fold_case])
  plan.keep("a")
  map.apply(plan)
  expect map.snapshot().uses == 5 and map.snapshot().steps == [:fold_case]
  expect map.snapshot().entries == [
    saved("a", 1, [used("A", 2, 1, 4), used("a", 1, 3, 3)]),
    saved("b", 1, [used("b", 1, 2, 2)]),
  ]
}
