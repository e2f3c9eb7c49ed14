// What a merge ends with, if its entries are edited between the plan and its approval.
import spellmap { SpellMap }
import ./helpers { Customer }

fn two_acmes() -> SpellMap<Customer> {
  var map = SpellMap<Customer>.new([])
  map.put("acme", Customer(1, "old"))
  map.put("ACME", Customer(2, "other"))
  map
}

fn contents(map: SpellMap<Customer>) -> List<(Int, Text)> {
  map.items().map(item => item.value.fields())
}

test "keeping a spelling keeps the value that it has when the plan is applied" {
  var map = two_acmes()
  var plan = map.plan([:fold_case])
  plan.keep("acme")
  if each(false, true) {
    if edit map.get("acme") is some(customer) { customer.email = "new" }
  } else {
    map.put("acme", Customer(1, "new"))
  }

  if each(false, true) { plan = map.replan(plan) }
  map.apply(plan)
  expect contents(map) == [(1, "new")]
}

test "the spelling that's kept needn't be the oldest of its entry, or of its merge" {
  var map = SpellMap<Customer>.new([:trim])
  for spelling in ["ACME", "acme", " acme", "Acme"] { map.put(spelling, Customer(1, spelling)) }
  var plan = map.plan([:trim, :fold_case])
  plan.keep(" acme")
  if edit map.get("acme") is some(customer) { customer.email = "new" }
  map.apply(plan)
  expect contents(map) == [(1, "new")]
}

test "a value of my own stands over an edit that == can't see" {
  var map = two_acmes()
  var plan = map.plan([:fold_case])
  plan.settle("acme", Customer(3, "mine"))
  map.put("acme", Customer(1, "new"))
  map.apply(plan)
  expect contents(map) == [(3, "mine")]
}

test "an edit that == sees makes the plan stale, even if its spelling was kept" {
  var map = two_acmes()
  var plan = map.plan([:fold_case])
  plan.keep("acme")
  map.put("acme", Customer(4, "new"))
  expect map.apply(plan) fails :stale
}
