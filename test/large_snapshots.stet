// Saves a million spellings as JSON and restores them, in a million entries and all in one.
import json
import spellmap { Snapshot, SpellMap, Step }

const spelling_count = 1_000_000

fn main() {
  apart: List<Step> = [:trim, :fold_case]
  together: List<Step> = [:fold_case, :substitute("0123456789", "")]
  restore_with(save_and_restore(apart, size: spelling_count), together, size: 1)
  restore_with(save_and_restore(together, size: 1), apart, size: spelling_count)
}

// Checks the number of entries, and that the new map's snapshot equals the first.
fn save_and_restore(steps: [Step], size: Int) -> Snapshot<Int> {
  var map = SpellMap<Int>.new(steps, :latest)
  for number in 0..spelling_count { map.put("Label {number}", number) }

  started = Clock.monotonic()
  snapshot = map.snapshot()
  restored = SpellMap.restore(json.decode_saved<Snapshot<Int>>(json.encode(snapshot)))
  Console.print("saved and restored {size} entries in {Clock.monotonic() - started}")
  if restored.size() != size { panic("the number of entries is wrong") }
  if restored.snapshot() != snapshot { panic("the new snapshot differs from the first") }
  snapshot
}

fn restore_with(snapshot: Snapshot<Int>, steps: [Step], size: Int) {
  started = Clock.monotonic()
  var plan = snapshot.plan(steps)
  plan.settle_with(candidates => candidates.size)
  if SpellMap.restore_with(snapshot, plan).size() != size {
    panic("the number of entries is wrong")
  }

  Console.print("planned and restored as {size} entries in {Clock.monotonic() - started}")
}
