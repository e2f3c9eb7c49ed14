#!/bin/sh
# Uses maps of other types than Int in a new project that mustn't panic, and that bans opt-outs.
. test/support/user_project.sh

enter_new_project
ban_opt_outs

# Two floats or two Sets can be == without being identical, so this fails if the project is made to
# prove the package's claims for them.
cat > src/main.stet <<'END'
must not panic

import json
import local/spellmap { Snapshot, SpellMap }

fn keeps_the_second<V: Owned + Copy + Equal>(first: V, second: V) -> Bool {
  var map = SpellMap<V>.new([])
  map.put("a", first)
  map.get_or_insert("A", first) = second
  map.record_use("A")
  var plan = map.plan([:fold_case])
  plan.settle_with(candidates => candidates.last()?.value)
  map.apply(map.replan(plan))
  map.key("A") == "a" and map.items().count(item => item.value == second) == 1
}

fn divides<V: Owned + Copy + Equal>(first: V, second: V) -> Bool {
  var map = SpellMap<V>.new([:fold_case])
  for spelling in ["a", "A", "b", "B"] { map.put(spelling, first) }
  var plan = map.plan([])
  plan.divide("a", [first, second])
  plan.divide_with((value, _) => [second, value])
  map.apply(map.replan(plan))
  map.items().map(item => item.value == second) == [false, true, true, false]
}

fn restores<V: Owned + Copy + Equal>(first: V, second: V) -> Bool {
  var map = SpellMap<V>.new([])
  map.put("a", first)
  map.put("A", second)
  snapshot = map.snapshot()
  var plan = snapshot.plan([:fold_case])
  plan.keep("A")
  SpellMap.restore(snapshot).get("a") == first
    and SpellMap.restore_with(snapshot, snapshot.replan(plan)).get("a") == second
}

fn corrects<V: Owned + Copy + Equal>(first: V, second: V) -> Bool {
  var map = SpellMap<V>.new([:fold_case])
  map.put("a", first)
  map.put("A", second)
  map.correct("a", "A")
  map.correct("A", "b")
  map.items().map(item => item.key == "b" and item.value == second) == [true]
}

fn works<V: Owned + Copy + Equal>(first: V, second: V) -> Bool {
  keeps_the_second(first, second)
    and divides(first, second)
    and restores(first, second)
    and corrects(first, second)
}

// This isn't generic, since std's own guards for a record's JSON are only proved for a known type.
fn survives_json(value: F64) -> Bool {
  var map = SpellMap<F64>.new([])
  map.put("a", value)
  SpellMap.restore(json.decode_saved<Snapshot<F64>>(json.encode(map.snapshot()))).get("a") == value
}

fn main() {
  kept = [
    works(1.5, 2.5),
    works<Text>("one", "two"),
    works(Set.of([1]), Set.of([2])),
    survives_json(1.5),
  ]
  Console.print("{kept.count(is_kept => is_kept)} kept")
}
END
expect_output "4 kept"
