fn caseless() -> SpellMap<Int> { SpellMap<Int>.new([:trim, :fold_case]) }

test "spellings with the same form share an entry, and others don't" {
  var map = caseless()
  expect map.put("New York", 1) is none
  expect map.put(" new york ", 2) == 1
  expect map.put("NewYork", 3) is none
  expect map.size() == 2 and map.get("NEW YORK") == 2 and map.get("newyork") == 3
  expect not map.has("York") and map.key("York") is none and map.spellings("York") == []
}

test "the key is displayed as it was written, in whichever way is asked for" {
  var map = caseless()
  for spelling in [" Rust", "RUST", "RUST", "rUsT "] { map.put(spelling, 0) }
  expect map.key("rust") == " Rust"
  map.display = :most_frequent
  expect map.key("rust") == "RUST"
  map.display = :latest
  expect map.key("rust") == "rUsT "
}

test "a lookup isn't a use, even if it edits the value" {
  var map = caseless()
  map.put("Go", 1)
  if edit map.get("GO") is some(value) { value += 1 }
  expect map.get("go") == 2
  expect map.spellings("go") == [Spelling { text: "Go", count: 1 }]
}

test "the empty form is a form like any other" {
  var map = caseless()
  map.put("  ", 1)
  expect map.get("") == 1 and map.key("\t") == "  "
}

test "a spelling is normalized once, even if a second pass would change it" {
  var map = SpellMap<Int>.new([:replace("aa", "a")])
  map.put("aaaa", 4)
  map.put("aa", 2)
  expect map.get("aaa") == 4 and map.get("a") == 2
}
