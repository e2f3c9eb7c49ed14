import spellmap { Refusal, SpellMap }
import ./helpers { Customer, listing, numbered, settle_by_sum, tallied }

test "a plan is refused until every merge is settled" {
  var map = numbered([], ["Go", "go", "Zig", "ZIG", "C"])
  var plan = map.plan([:fold_case])
  expect map.apply(plan) fails :unsettled(["go", "zig"])
  plan.keep("go")
  expect map.apply(plan) fails :unsettled(["zig"])
  expect listing(map) == "Go=1,go=2,Zig=3,ZIG=4,C=5" and map.steps == []

  plan.settle("zig", 7)
  map.apply(plan)
  expect listing(map) == "Go=2,Zig=7,C=5" and map.get("c") == 5
}

test "equal values collide too" {
  var map = numbered([], ["a"])
  map.put("A", 1)
  expect map.apply(map.plan([:fold_case])) fails :unsettled(["a"])
}

test "a merge interleaves the histories of its entries" {
  var map = numbered([:trim], ["go", "GO", "GO", " go", "Go"])
  var plan = map.plan([:trim, :fold_case])
  plan.keep("GO")
  map.apply(plan)
  expect map.spellings("go").map(spelling => spelling.text) == ["go", "GO", " go", "Go"]
  map.display = :most_frequent
  expect map.key("go") == "GO"
  map.display = :latest
  expect map.key("go") == "Go"
}

test "each part of a split gets its own copy of the value" {
  var map = SpellMap<List<Int>>.new([:fold_case])
  for number, spelling in ["US", "us"] { map.get_or_insert(spelling, []).push(number) }
  map.apply(map.plan([]))
  map.get_or_insert("us", []).push(2)
  expect map.get("US") == [0, 1] and map.get("us") == [0, 1, 2] and not map.has("Us")
}

test "a split's value and totals may change before the plan is applied" {
  var map = SpellMap<F64>.new([:fold_case])
  for spelling in ["US", "us"] { map.put(spelling, each(1.0, F64.nan())) }
  plan = map.plan([])
  latest = each(2.0, F64.nan())
  map.put("us", latest)
  map.apply(plan)
  expect map.items().map(item => item.value.bits()) == [latest.bits(), latest.bits()]
}

test "a plan is refused once a split's parts have changed" {
  var map = numbered([:trim, :fold_case], ["US", "us"])
  plan = map.plan([:trim])
  if each("Us", " us", none) is some(spelling) {
    map.record_use(spelling)
  } else {
    map.remove("us")
  }

  expect map.apply(plan) fails :stale
}

test "settling the merge of one part leaves the rest of its entry alone" {
  var map = numbered([:fold_case], ["us", "US", "U.S."])
  var plan = map.plan([:remove_punctuation])
  plan.keep("U.S.")
  map.apply(plan)
  expect listing(map) == "us=2,US=3"
}

test "trim leaves a byte-order mark and a zero-width space, and substitute removes them" {
  var map = tallied([:trim], ["go", "\u{feff}go", "go\u{200b}"])
  expect map.size() == 3
  var plan = map.plan([:substitute("\u{feff}\u{200b}", ""), :trim])
  expect plan.merges.keys() == ["go"] and plan.merges["go"].size == 3 and plan.splits.is_empty()
  settle_by_sum(edit plan)
  map.apply(plan)
  expect listing(map) == "go=3"
}

test "even an empty plan can send a spelling that wasn't recorded to another entry, or to none" {
  var map = numbered([:fold_case], ["re-sign", "RESIGN"])
  expect map.get("RE-SIGN") == 1 and map.get("Resign") == 2
  plan = map.plan([:remove_punctuation])
  expect plan.merges.is_empty() and plan.splits.is_empty()
  map.apply(plan)
  expect map.get("RE-SIGN") == 2 and map.get("Resign") is none
}

test "an old plan can undo a newer normalization" {
  var map = tallied([], ["Go"])
  old_plan = map.plan([:trim])
  map.apply(map.plan([:fold_case]))
  expect map.get("GO") == 1
  map.apply(old_plan)
  expect map.steps == [:trim] and map.get(" Go") == 1 and map.get("GO") is none
}

type Change = overwrite | edit_in_place | join_merge | add_merge | leave_merge | add_split

test "a plan is refused once it no longer shows what would happen" {
  var map = numbered([:trim], ["Go", "go", "Zig"])
  var plan = map.plan([:fold_case])
  plan.keep("Go")
  match each(Change.all) {
    :overwrite => map.put("go", 9)
    :edit_in_place => if edit map.get("go") is some(value) { value = 9 }
    :join_merge => map.put("GO", 9)
    :add_merge => map.put("zig", 9)
    :leave_merge => map.remove("Go")
    :add_split => map.record_use(" Zig")
  }

  before = listing(map)
  expect map.apply(plan) fails :stale
  expect listing(map) == before and map.steps == [:trim]
}

test "a plan made for a copy can't discard the original's values" {
  var map = numbered([], ["Go"])
  var twin = copy map
  map.put("go", 2)
  twin.put("go", 3)
  var plan = twin.plan([:fold_case])
  plan.keep("Go")
  expect map.apply(plan) fails :stale
}

test "changes that leave the merges and splits alone are kept" {
  var map = numbered([], ["C", "Zig", "Go", "go"])
  var plan = map.plan([:fold_case])
  plan.keep("Go")
  map.remove("C")
  map.put("Zig", 8)
  map.put("Ada", 9)
  map.record_use("go")
  map.apply(plan)
  expect listing(map) == "Zig=8,Go=3,Ada=9"
}

test "replanning keeps the choices for merges that haven't changed" {
  var map = numbered([], ["a", "A", "b", "B", "c", "C"])
  var plan = map.plan([:fold_case])
  plan.settle_with(candidates => candidates[0].value)
  map.put("B", 9)
  map.remove("c")

  plan = map.replan(plan)
  expect plan.unsettled() == ["b"]
  plan.keep("B")
  map.apply(plan)
  expect listing(map) == "a=1,b=9,C=6"
}

test "a value that's replaced by an equal one doesn't make a plan stale, and is the one kept" {
  var map = SpellMap<F64>.new([])
  map.put("a", 0.0)
  map.put("A", 1.0)
  var plan = map.plan([:fold_case])
  plan.keep("a")
  map.put("a", -0.0)
  map.apply(plan)
  expect map.get("a")?.bits() == 1 << 63
}

test "an edit that == can't see survives, whether its spelling is kept or in no merge" {
  var map = SpellMap<Customer>.new([])
  for id, name in ["ann", "Ann", "Bob"] { map.put(name, Customer(id, "planned")) }
  var plan = map.plan([:fold_case])
  plan.keep("ann")
  for name in ["ann", "Bob"] {
    if edit map.get(name) is some(customer) { customer.email = "edited" }
  }

  map.apply(plan)
  expect map.items().map(item => item.value.email) == ["edited", "edited"]
}

test "a NaN only stops a plan if it's in a merge" {
  var map = SpellMap<F64>.new([])
  map.put("a", F64.nan())
  map.put("A", 1.0)
  map.apply(map.plan([:trim]))
  var plan = map.plan([:fold_case])
  plan.keep("A")
  expect map.apply(plan) fails :incomparable("a")
}

expect "{Refusal.unsettled(["go", "zig"])}" == "the plan has 2 unsettled merges"
expect "{Refusal.stale}" == "the plan no longer matches the map"
expect "{Refusal.incomparable("a")}" == `a value in the merge or split for "a" doesn't equal itself`
