// Takes a large map through its extremes: many small merges, one huge merge, one huge split, and
// many splits that all wait, or whose parts all join the same two merges.
import spellmap { SpellMap, Step }

const pair_count = 250_000

fn main() {
  var map = SpellMap<Int>.new([:trim])
  started = Clock.monotonic()
  for number in 0..pair_count {
    map.put("Label {number}", 1)
    map.put("label {number}", 1)
  }

  Console.print("stored {map.size()} entries in {Clock.monotonic() - started}")
  switch(edit map, [:trim, :fold_case], size: pair_count, value: 2)
  switch(edit map, [:fold_case, :substitute("0123456789", "")], size: 1, value: 2 * pair_count)
  switch(edit map, [:trim], size: 2 * pair_count, value: 2 * pair_count)

  switch(edit map, [:fold_case], size: pair_count, value: 4 * pair_count)
  lose_divisions(map)
  switch(edit map, [:substitute("0123456789", "")], size: 2, value: pair_count, divides: true)
  switch(edit map, [], size: 2 * pair_count, value: 1, divides: true)
}

// Switches to these steps, and checks the number of entries and the value of each.
fn switch(edit map: SpellMap<Int>, steps: [Step], size: Int, value: Int, divides: Bool = false) {
  started = Clock.monotonic()
  var plan = map.plan(steps)
  if divides {
    plan.divide_with((_, parts) => parts.map(part => part.total))
  }

  plan.settle_with(candidates => Int.of(candidates.sum(candidate => i128(candidate.value))))
  map.apply(plan)
  if map.size() != size { panic("the number of entries is wrong") }
  if map.items().any(item => item.value != value) { panic("a value is wrong") }
  Console.print("switched to {size} entries in {Clock.monotonic() - started}")
}

// Divides every split, and then changes each one, so that replanning leaves them all waiting.
fn lose_divisions(take map: SpellMap<Int>) {
  var plan = map.plan([])
  plan.divide_with((_, parts) => parts.map(part => part.total))
  for number in 0..pair_count { map.record_use("Label {number}") }

  started = Clock.monotonic()
  plan = map.replan(plan)
  if plan.waiting().size != pair_count { panic("a split isn't waiting") }
  plan.divide_with((_, parts) => parts.map(part => part.total))
  map.apply(plan)
  if map.size() != 2 * pair_count { panic("the number of entries is wrong") }
  Console.print("divided {pair_count} waiting splits again in {Clock.monotonic() - started}")
}
