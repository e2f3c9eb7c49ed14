// These tests see only what a user of the package does.
import spellmap { Candidate, Part, SpellMap, Step }

// Stores 1 under the first spelling, 2 under the second, and so on.
fn numbered(steps: [Step], spellings: [Str]) -> SpellMap<Int> {
  var map = SpellMap<Int>.new(steps)
  for index, spelling in spellings { map.put(spelling, index + 1) }
  map
}

fn listing(map: SpellMap<Int>) -> Text {
  map.items().map(item => "{item.key}={item.value}").join(",")
}

test "a plan shows the entries that would merge, and changes nothing" {
  map = numbered([:trim], ["Go", "Zig", "go", " Go"])
  plan = map.plan([:trim, :fold_case])
  expect plan.merges.keys() == ["go"] and plan.splits.is_empty()
  expect plan.merges["go"]
    == [Candidate { spellings: ["Go", " Go"], value: 4 }, Candidate { spellings: ["go"], value: 3 }]
  expect listing(map) == "Go=4,Zig=2,go=3"
}

test "a plan shows the entries that would split" {
  plan = numbered([:trim, :fold_case], ["US", "us", "US ", "Them"]).plan([:trim])
  expect plan.splits.keys() == ["us"] and plan.merges.is_empty()
  expect plan.splits["us"]
    == [Part { form: "US", spellings: ["US", "US "] }, Part { form: "us", spellings: ["us"] }]
}

test "one part of a split can merge with another entry" {
  plan = numbered([:fold_case], ["us", "US", "U.S."]).plan([:remove_punctuation])
  expect plan.splits.keys() == ["us"] and plan.merges.keys() == ["US"]
  expect plan.merges["US"]
    == [Candidate { spellings: ["US"], value: 2 }, Candidate { spellings: ["U.S."], value: 3 }]
}

test "entries that trade forms neither merge nor split" {
  plan = numbered([], ["a", "b"]).plan([:replace("a", "_"), :replace("b", "a"), :replace("_", "b")])
  expect plan.merges.is_empty() and plan.splits.is_empty()
}
