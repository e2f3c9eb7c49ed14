import spellmap { Display, Snapshot, SpellMap, Uncorrectable }
import ./helpers { Ticket, listing, numbered, saved, tallied, tally, through_json, used }

fn badly_typed() -> SpellMap<Int> {
  tallied([:trim, :fold_case], ["jAVASCRIPT", "Rust", "javascript", "jAVASCRIPT"])
}

fn three_ways() -> SpellMap<Int> {
  tallied([:fold_case], ["GO", "go", "Go", "go", "GO"], :most_frequent)
}

test "the new text takes the old one's place, with its count and its uses" {
  var map = badly_typed()
  map.correct("jAVASCRIPT", "JavaScript")
  expect listing(map) == "JavaScript=3,Rust=1" and map.snapshot().uses == 4
  expect map.snapshot().entries[0].spellings
    == [used("JavaScript", 2, 0, 3), used("javascript", 1, 2, 2)]
  expect through_json(map).snapshot() == map.snapshot()
}

test "two spellings become one, and the old text then starts a new count" {
  var map = three_ways()
  expect map.key("go") == "GO"
  map.correct("GO", "Go")
  expect map.snapshot().entries == [saved("go", 5, [used("Go", 3, 0, 4), used("go", 2, 1, 3)])]
  map.display = each(Display.all)
  expect map.key("go") == "Go"

  tally(edit map, "GO")
  expect map.snapshot().entries
    == [saved("go", 6, [used("Go", 3, 0, 4), used("go", 2, 1, 3), used("GO", 1, 5, 5)])]
}

test "a text that isn't a recorded spelling is refused, even if it reaches an entry" {
  var map = badly_typed()
  (spelling, corrected) = each(
    ("JAVASCRIPT", "JavaScript"),
    ("Python", "python"),
    ("RUST", "RUST"),
    ("RUST", "javascript"),
  )
  expect map.correct(spelling, corrected) fails :not_recorded(spelling)
  expect map.snapshot() == badly_typed().snapshot()
}

test "correcting a spelling to itself changes nothing" {
  var map = badly_typed()
  spelling = each("Rust", "jAVASCRIPT")
  map.correct(spelling, spelling)
  expect map.snapshot() == badly_typed().snapshot()
}

test "an entry's one spelling can get a form that's free, and the entry keeps its place" {
  var map = tallied([:fold_case], ["Go", "Pyhton", "Rust", "Zig", "Pyhton"])
  map.correct("Pyhton", "Python")
  expect listing(map) == "Go=1,Python=2,Rust=1,Zig=1"
  expect map.get("PYTHON") == 2 and not map.has("Pyhton")
  expect map.snapshot().entries[1] == saved("python", 2, [used("Python", 2, 1, 4)])
  expect through_json(map).snapshot() == map.snapshot()

  tally(edit map, "Pyhton")
  expect listing(map) == "Go=1,Python=2,Rust=1,Zig=1,Pyhton=1"
}

test "a text that reaches another entry is refused, whether or not it's recorded there" {
  var map = badly_typed()
  (spelling, corrected) =
    each(("Rust", "javascript"), ("Rust", " JavaScript"), ("jAVASCRIPT", "Rust"))
  expect map.correct(spelling, corrected) fails :would_merge(corrected)
  expect map.snapshot() == badly_typed().snapshot()
}

test "a text that would part from the entry's other spellings is refused" {
  var map = badly_typed()
  expect map.correct("jAVASCRIPT", "Java Script") fails :would_split("Java Script")
  expect map.snapshot() == badly_typed().snapshot()

  // Once the entry has just one spelling, nothing is left behind.
  map.correct("jAVASCRIPT", "javascript")
  map.correct("javascript", "Java Script")
  expect listing(map) == "Java Script=3,Rust=1"
}

test "the empty text can be corrected, and be a correction" {
  var map = numbered([:trim], ["", "a"])
  map.correct("", "b")
  map.correct("a", "")
  expect listing(map) == "b=1,=2" and map.get(" ") == 2
}

test "a correction that changes a split makes its plan stale" {
  var map = three_ways()
  var plan = map.plan([])
  expect plan.splits["go"].parts.map(part => part.total) == [2, 2, 1]
  plan.divide("go", [2, 2, 1])
  map.correct("GO", "Go")
  expect map.apply(plan) fails :stale

  plan = map.replan(plan)
  expect plan.splits.keys() == ["go"] and plan.divided.is_empty()
  expect plan.splits["go"].parts.map(part => (part.form, part.total)) == [("Go", 3), ("go", 2)]
  plan.divide("go", [3, 2])
  map.apply(plan)
  expect listing(map) == "Go=3,go=2"
}

test "a correction that changes no merge or split leaves a plan good" {
  var map = badly_typed()
  plan = map.plan([:fold_case])
  map.correct("Rust", "RUST")
  map.apply(plan)
  expect listing(map) == "jAVASCRIPT=3,RUST=1"
}

test "correcting the spelling that was kept, or one into its merge, makes the plan stale" {
  var map = numbered([], ["tea", "Tea", "TAE"])
  var plan = map.plan([:fold_case])
  plan.keep("Tea")
  map.correct(each("Tea", "TAE"), "TEA")
  expect map.apply(plan) fails :stale
  expect map.replan(plan).unsettled() == ["tea"]
}

test "a full map can be corrected" {
  var map = SpellMap.restore(Snapshot { ..three_ways().snapshot(), uses: Int.max_value() })
  map.correct("go", "GO")
  expect map.snapshot().entries == [saved("go", 5, [used("GO", 4, 0, 4), used("Go", 1, 2, 2)])]
  expect map.snapshot().uses == Int.max_value()
}

test "two counts can add up to all of a full map's uses" {
  full = Int.max_value()
  entry = saved("a", 1, [used("a", full - 1, 0, full - 2), used("A", 1, full - 1, full - 1)])
  snapshot = Snapshot { steps: [:fold_case], display: :first, uses: full, entries: [entry] }
  var map = SpellMap.restore(snapshot)
  map.correct("a", "A")
  expect through_json(map).snapshot().entries == [saved("a", 1, [used("A", full, 0, full - 1)])]
}

test "a value needn't be one that can be copied or compared" {
  var map = SpellMap<Ticket>.new([:fold_case])
  expect map.put("aNN", Ticket { seat: 7 }) is none
  map.correct("aNN", "Ann")
  map.correct("Ann", "Anne")
  expect map.key("anne") == "Anne" and map.get("anne")?.seat == 7
}

test "a refusal says why" {
  expect "{Uncorrectable.not_recorded("GO")}" == `"GO" isn't a recorded spelling`
  expect "{Uncorrectable.would_merge("Go")}" == `"Go" reaches another entry`
  expect "{Uncorrectable.would_split("Og")}"
    == `"Og" doesn't have the form of the entry's other spellings`
}
