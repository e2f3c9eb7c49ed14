import spellmap { NoSuchSplit, Part, Plan, SpellMap, WrongValueCount }
import ./helpers { Customer, divide_by_totals, listing, numbered, settle_by_sum, tally }

fn polishes() -> SpellMap<Int> {
  var map = SpellMap<Int>.new([:fold_case])
  tally(edit map, "polish", 90)
  tally(edit map, "Polish", 10)
  map
}

// Removing just punctuation splits "C" from "c", and merges it with "C#".
fn c_and_c_sharp() -> SpellMap<Int> {
  var map = SpellMap<Int>.new([:fold_case])
  tally(edit map, "C", 3)
  tally(edit map, "c", 2)
  tally(edit map, "C#", 4)
  map
}

fn values_at(plan: Plan<Int>, form: Str) -> List<Int> {
  plan.merges[form].map(candidate => candidate.value)
}

test "each part gets the value that it was last given, and the plan shows that" {
  var map = polishes()
  var plan = map.plan([])
  expect plan.divided.is_empty()
  plan.divide("polish", [1, 2])
  plan.divide("polish", [90, 10])
  expect plan.divided.keys() == ["polish"]
  expect plan.divided["polish"].into_list() == [("polish", 90), ("Polish", 10)]
  map.apply(plan)
  expect listing(map) == "polish=90,Polish=10"
}

test "a function divides a tally by its parts' totals, and the counts stay" {
  var map = polishes()
  var plan = map.plan([])
  expect plan.splits.keys() == ["polish"] and plan.splits["polish"].value == 100
  expect plan.splits["polish"].parts == [
    Part { form: "polish", spellings: ["polish"], total: 90 },
    Part { form: "Polish", spellings: ["Polish"], total: 10 },
  ]
  divide_by_totals(edit plan)
  map.apply(plan)
  expect listing(map) == "polish=90,Polish=10"
  expect ["polish", "Polish"].map(spelling => map.spellings(spelling)[0].count) == [90, 10]
}

test "divide_with asks once about each undivided split, oldest first, and may skip one" {
  var map = numbered([:fold_case], ["c", "a", "b", "A", "B", "C"])
  var plan = map.plan([])
  plan.divide("a", [10, 20])
  var asked = List<(Int, Text)>()
  plan.divide_with((value, parts) => {
    asked.push((value, parts[0].form))
    if asked.size == 1 { none } else { [30, 40] }
  })

  expect asked == [(6, "c"), (5, "b")] and plan.divided.keys() == ["a", "b"]
  map.apply(plan)
  expect listing(map) == "c=6,a=10,b=30,A=20,B=40,C=6"
}

test "one wrong answer to divide_with undoes the earlier ones, and ends the asking" {
  var plan =
    numbered([:fold_case], ["C", "c", "C#", "a", "A", "b", "B"]).plan([:remove_punctuation])
  plan.keep("C#")
  var turns = 0
  expect plan.divide_with((_, _) => {
    turns += 1
    if turns == 1 { [7, 8] } else { [9] }
  }) fails WrongValueCount { name: "a", parts: 2, values: 1 }

  expect turns == 2 and plan.divided.is_empty()
  expect values_at(plan, "C") == [2, 3] and plan.settled["C"] == :kept("C#")
}

test "a division that fails leaves the earlier one" {
  var map = polishes()
  var plan = map.plan([])
  plan.divide("polish", [90, 10])
  expect plan.divide("polish", [1]) fails WrongValueCount { name: "polish", parts: 2, values: 1 }
  expect plan.divide("polish", [1, 2, 3]) fails WrongValueCount { values: 3, .. }
  expect plan.divide("wax", [1, 2]) fails NoSuchSplit { name: "wax" }

  // This is one of its spellings, but not its form.
  expect plan.divide("Polish", [1, 2]) fails NoSuchSplit { name: "Polish" }
  map.apply(plan)
  expect listing(map) == "polish=90,Polish=10"
}

test "a plan is stale once a divided split's value or totals change" {
  var map = polishes()
  var plan = map.plan([])
  plan.divide("polish", [90, 10])
  (value, total) = each((101, 11), (100, 11), (101, 10))
  if total == 11 { map.record_use("Polish") }
  if edit map.get("Polish") is some(stored) { stored = value }
  expect map.apply(plan) fails :stale

  plan = map.replan(plan)
  expect plan.divided.is_empty() and plan.splits["polish"].value == value
  expect plan.splits["polish"].parts.map(part => part.total) == [90, total]
}

test "a divided split doesn't mind a tally of something else" {
  var map = polishes()
  var plan = map.plan([])
  plan.divide("polish", [90, 10])
  tally(edit map, "wax")
  map.apply(plan)
  expect listing(map) == "polish=90,Polish=10,wax=1"
}

test "an undivided split copies the value that its entry has when the plan is applied" {
  var map = polishes()
  plan = map.plan([])
  tally(edit map, "Polish")
  map.apply(plan)
  expect listing(map) == "polish=101,Polish=101"
}

test "a part that joins a merge brings the value that it was given" {
  var map = c_and_c_sharp()
  var plan = map.plan([:remove_punctuation])
  expect plan.splits["c"].parts.map(part => part.form) == ["C", "c"]
  expect plan.merges["C"].map(candidate => candidate.spellings) == [["C"], ["C#"]]
  expect values_at(plan, "C") == [5, 4]
  settle_by_sum(edit plan)
  expect plan.settled["C"] == :given(9)

  plan.divide("c", [3, 2])
  expect values_at(plan, "C") == [3, 4]
  expect map.apply(plan) fails :unsettled(["C"])

  is_kept = each(false, true)
  if is_kept { plan.keep("C") } else { settle_by_sum(edit plan) }
  map.apply(plan)
  expect listing(map) == if is_kept { "C=3,c=2" } else { "C=7,c=2" }
}

test "dividing unsettles the merges that its parts join, even with the same values, and no other" {
  var plan = numbered([:fold_case], ["C", "c", "C#", "c#", "Go", "Go!"]).plan([:remove_punctuation])
  settle_by_sum(edit plan)
  expect plan.divide("c", [2]) fails WrongValueCount { .. }
  expect plan.unsettled() == []
  plan.divide("c", [2, 2])
  expect plan.unsettled() == ["C", "c"] and plan.settled["Go"] == :given(11)
}

test "replanning keeps the divisions and the choices that are unchanged" {
  var map = c_and_c_sharp()
  var plan = map.plan([:remove_punctuation])
  plan.divide("c", [3, 2])
  settle_by_sum(edit plan)
  (tallied, is_divided, is_settled, values) =
    each(("C#", true, false, [3, 5]), ("c", false, false, [6, 4]), ("Go", true, true, [3, 4]))

  tally(edit map, tallied)
  if not is_settled { expect map.apply(plan) fails :stale }
  plan = map.replan(plan)
  expect plan.divided.has("c") == is_divided and plan.settled.has("C") == is_settled
  expect values_at(plan, "C") == values
  if is_settled {
    map.apply(plan)
    expect listing(map) == "C=7,c=2,Go=1"
  }
}

test "a choice outlasts a dropped division, if its candidates come out the same" {
  var map = c_and_c_sharp()
  var plan = map.plan([:remove_punctuation])
  plan.divide("c", [5, 0])
  plan.keep("C")
  map.record_use("c")
  plan = map.replan(plan)
  expect plan.divided.is_empty() and plan.settled["C"] == :kept("C")
}

test "a division stands over an edit that == can't see, and so does keeping one of its parts" {
  var map = SpellMap<Customer>.new([:fold_case])
  for id, spelling in ["C", "c", "C#"] { map.put(spelling, Customer(id, "old")) }
  var plan = map.plan([:remove_punctuation])
  plan.divide("c", [Customer(1, "upper"), Customer(1, "lower")])
  plan.keep("C")
  if edit map.get("c") is some(customer) { customer.email = "new" }
  if each(false, true) { plan = map.replan(plan) }
  map.apply(plan)
  expect map.items().map(item => item.value.email) == ["upper", "lower"]
}

test "a divided split is refused if its value doesn't equal itself" {
  var map = SpellMap<F64>.new([:fold_case])
  for spelling in ["C", "c"] { map.put(spelling, F64.nan()) }
  if each(false, true) { map.put("C#", 1.0) }
  var plan = map.plan([:remove_punctuation])
  plan.divide("c", [1.0, 2.0])
  plan.settle_with(_ => 0.0)
  expect map.apply(plan) fails :incomparable("c")
  expect map.replan(plan).divided.is_empty()
}

test "a part can be given a value that doesn't equal itself, unless it joins a merge" {
  var map = SpellMap<F64>.new([:fold_case])
  for spelling in ["C", "c", "C#"] { map.put(spelling, 1.0) }
  var plan = map.plan([:remove_punctuation])
  plan.divide("c", [F64.nan(), 2.0])
  plan.keep("C#")
  expect map.apply(plan) fails :incomparable("C")

  plan.divide("c", [2.0, F64.nan()])
  plan.keep("C")
  map.apply(plan)
  expect map.get("C") == 2.0 and map.get("c")?.is_nan() == true
}

expect "{NoSuchSplit { name: "wax" }}" == `the plan has no split for "wax"`

expect "{WrongValueCount { name: "c", parts: 2, values: 1 }}"
  == `the split for "c" needs 2 values, but was given 1`
