import ./tests/helpers { Ticket }

fn caseless() -> SpellMap<Int> { SpellMap<Int>.new([:trim, :fold_case]) }

test "spellings with the same form share an entry, and others don't" {
  var map = caseless()
  expect map.put("New York", 1) is none
  expect map.put(" new york ", 2) == 1
  expect map.put("NewYork", 3) is none
  expect map.size() == 2 and map.get("NEW YORK") == 2 and map.get("newyork") == 3
  expect not map.has("York") and map.key("York") is none and map.spellings("York") == []
}

test "normalize gives the form that a map with those steps uses" {
  expect normalize([:trim, :fold_case], " New York") == "new york"
  expect caseless().form_of(" New York") == "new york"
}

test "the key is displayed as it was written, in whichever way is asked for" {
  var map = caseless()
  for spelling in [" Rust", "RUST", "RUST", "rUsT "] { map.put(spelling, 0) }
  expect map.key("rust") == " Rust"
  map.display = :most_frequent
  expect map.key("rust") == "RUST"
  map.display = :latest
  expect map.key("rust") == "rUsT "
}

test "a lookup isn't a use, even if it edits the value" {
  var map = caseless()
  map.put("Go", 1)
  if edit map.get("GO") is some(value) { value += 1 }
  expect map.get("go") == 2
  expect map.spellings("go") == [Spelling { text: "Go", count: 1 }]
}

test "the empty form is a form like any other" {
  var map = caseless()
  map.put("  ", 1)
  expect map.get("") == 1 and map.key("\t") == "  "
}

test "labels that normalize to nothing share one entry" {
  var map = SpellMap<Int>.new([:remove_punctuation])
  map.put("???", 1)
  expect map.put("#", 2) == 1
  expect map.items().map(item => "{item.key}={item.value}") == ["???=2"] and map.get("") == 2
}

test "a spelling is normalized once, even if a second pass would change it" {
  var map = SpellMap<Int>.new([:replace("aa", "a")])
  map.put("aaaa", 4)
  map.put("aa", 2)
  expect map.get("aaa") == 4 and map.get("a") == 2
}

test "get_or_insert keeps a tally, and counts each use" {
  var map = caseless()
  for spelling in ["Go", "go", "Go"] { map.get_or_insert(spelling, 0) += 1 }
  expect map.get("GO") == 3
  expect map.spellings("GO")
    == [Spelling { text: "Go", count: 2 }, Spelling { text: "go", count: 1 }]
}

test "get_or_insert lends its own entry's value, even after a removal has moved that entry" {
  var map = caseless()
  for number, spelling in ["A", "B", "C"] { map.put(spelling, number) }
  map.remove("a")
  map.get_or_insert("c", 50) += 10
  map.get_or_insert("a", 50) += 10
  expect map.get("a") == 60 and map.get("b") == 1 and map.get("c") == 12
}

test "record_use adds a spelling, but never an entry" {
  var map = SpellMap<Int>.new([:fold_case], :latest)
  map.put("Go", 1)
  expect map.record_use("GO") and not map.record_use("Zig")
  expect map.key("go") == "GO" and map.get("go") == 1 and map.size() == 1
}

test "a removed entry's spellings are forgotten, and the others stay in order" {
  var map = caseless()
  for number, spelling in ["A", "B", "C"] { map.put(spelling, number) }
  expect map.remove("a") == 0 and map.remove("a") is none
  map.put("a", 3)
  expect map.items().map(item => "{item.key}={item.value}") == ["B=1", "C=2", "a=3"]
}

test "items lists each entry once with its own value, oldest first whichever key it shows" {
  var map = SpellMap<Int>.new([:fold_case], :latest)
  expect map.items().is_empty()
  for number, spelling in ["b", "a", "A", "B"] { map.put(spelling, number) }
  expect map.items().map(item => "{item.key}={item.value}") == ["B=3", "A=2"]
  map.display = :most_frequent
  expect map.items().map(item => "{item.key}={item.value}") == ["b=3", "a=2"]
}

test "a value needn't be one that can be copied" {
  var map = SpellMap<Ticket>.new([:fold_case])
  expect map.put("Ann", Ticket { seat: 7 }) is none
  expect map.items().map(item => item.value.seat) == [7]
  expect map.remove("ann")?.seat == 7
}
