// Laws that can't be claimed on the functions that they're about. Each makes the calls that a user
// would. This file is only here for its proofs, and the package's users can't import it.

import json
import ./plans
import ./restoring
import ./spellmap { Candidate, Part, Plan, Snapshot, SpellMap, Step, normalize }

// The claims of settle_with are only proved for the functions that this package passes it. A table
// of answers stands for any function that goes by the candidates alone.
pub fn settle_from_table(edit plan: Plan<Int>, answers: Map<List<Candidate<Int>>, Int>) {
  plan.settle_with(candidates => answers.get(candidates))
}

// A function that prompts someone can give any answer at any turn. It's asked once about each
// unsettled merge and no other, and each answer goes to the merge that it was given for.
pub fn settle_in_turn(edit plan: Plan<Int>, answers: Map<Int, Int>) -> List<List<Candidate<Int>>> {
  spec forms = (old plan).unsettled()
  claim result.size == forms.size
  claim every turn, form in forms {
    result[turn] == plan.merges[form] and plans.is_given(plan.settled.get(form), answers.get(turn))
  }

  var asked = List<List<Candidate<Int>>>()
  plan.settle_with(candidates => {
    invariant asked.size <= forms.size
    invariant every turn, form in forms {
      if turn < asked.size {
        asked[turn] == plan.merges[form]
          and plans.is_given(plan.settled.get(form), answers.get(turn))
      } else {
        not plan.settled.has(form)
      }
    }

    asked.push(candidates)
    answers.get(asked.size - 1)
  })

  asked
}

// The same stand-in for a function that's passed to divide_with.
pub fn divide_from_table(edit plan: Plan<Int>, answers: Map<(Int, List<Part>), List<Int>>) {
  plan.divide_with((value, parts) => answers.get((value, copy parts)))
}

// These calls have the claims of divide proved for both types.
pub fn divide_ints(edit plan: Plan<Int>, form: Str, values: [Int]) { plan.divide(form, values) }
pub fn divide_floats(edit plan: Plan<F64>, form: Str, values: [F64]) { plan.divide(form, values) }

// A function that lends a place can't have claims. So this reads what get_or_insert lends, and then
// writes there.
pub fn exchange_by_get_or_insert(
  edit map: SpellMap<Int>,
  spelling: Str,
  initial: Int,
  written: Int,
) -> Int {
  claim result == ((old map).get(spelling) else initial)
  claim every other: Text {
    map.get(other)
      == if map.form_of(other) == map.form_of(spelling) {
        some(written)
      } else {
        (old map).get(other)
      }
  }

  claim map.has_recorded(spelling, old map)

  replace(edit map.get_or_insert(spelling, initial), written)
}

// The same for get, which adds no entry and records no use.
pub fn exchange_by_get(edit map: SpellMap<Int>, spelling: Str, written: Int) -> Int? {
  claim result == (old map).get(spelling)
  claim every other: Text {
    map.get(other)
      == if result is not none and map.form_of(other) == map.form_of(spelling) {
        some(written)
      } else {
        (old map).get(other)
      }
  }

  claim every other: Text { map.usage(other) == (old map).usage(other) }

  edit value = try map.get(spelling)
  replace(edit value, written)
}

// This call has the claims of plan proved for floats too, so that they can't come to depend on ==.
pub fn plan_for_floats(map: SpellMap<F64>, steps: [Step]) -> Plan<F64> { map.plan(steps) }

// A spelling that's kept has exactly the value that it would have had without the merge, whenever
// the plan was made. This is for floats, since == can't tell 0.0 from -0.0.
pub fn keep_and_apply(edit map: SpellMap<F64>, take plan: Plan<F64>, spelling: Str) {
  spec given = plans.part_value(
    (old plan).divided,
    (old map).form_of(spelling),
    normalize((old plan).steps, spelling),
  )
  claim if succeeds {
    identical(map.get(spelling), given else (old map).get(spelling))
  }

  plan.keep(spelling)
  map.apply(plan)
}

// Where == sees every difference, a plan that's approved has shown exactly what was at stake.
pub fn apply_for_ints(edit map: SpellMap<Int>, plan: Plan<Int>) {
  spec entries = (old map).stored()
  claim if succeeds { plans.describes(plan, entries) }
  claim if succeeds {
    every form, _ in plan.divided {
      entries.get(form) is some(entry) and plans.shows_stake(plan.splits[form], entry)
    }
  }

  current = plans.replan_without_choices(map.stored(), plan)
  map.apply(plan)
  proof plans.equal_plan_describes(plan, current, entries)
}

// Once a plan is replanned and applied, each form that was divided is still divided or has no
// split. This goes by forms, so it says nothing of an entry that got a new form in between. That
// split is undivided, and its value is copied.
pub fn replan_and_apply(
  edit map: SpellMap<Int>,
  seen: SpellMap<Int>,
  earlier: Plan<Int>,
) -> Plan<Int> {
  claim if succeeds {
    every form, _ in earlier.divided { result.divided.has(form) or not result.splits.has(form) }
  }

  plan = seen.replan(earlier)
  map.apply(plan)
  plan
}

// Every snapshot that's taken restores, to a map that remembers just what the original does.
fn save_and_restore<V: Owned + Copy>(map: SpellMap<V>) -> SpellMap<V> {
  claim succeeds and result.remembers_same_as(map)

  snapshot = map.snapshot()
  loaded = restoring.load_entries(snapshot)
  proof restoring.reloaded_entries_fit(snapshot.entries, map.stored(), loaded, map.steps)
  restored = SpellMap.restore(snapshot)
  proof restoring.refiled_entries_stay(loaded, restored.stored(), map.steps)
  restored
}

// These calls have that proved for both types.
pub fn save_and_restore_ints(map: SpellMap<Int>) -> SpellMap<Int> { save_and_restore(map) }
pub fn save_and_restore_floats(map: SpellMap<F64>) -> SpellMap<F64> { save_and_restore(map) }

pub proof fn json_reads_back(snapshot: Snapshot<Int>) {
  claim json.decode<Snapshot<Int>>(json.encode(snapshot)) == snapshot
  claim json.decode_saved<Snapshot<Int>>(json.encode(snapshot)) == snapshot
}

// Without a plan, restoring loses no value or use.
pub fn restore_floats(snapshot: Snapshot<F64>) -> SpellMap<F64> {
  claim if succeeds {
    every saved in snapshot.entries {
      every spelling in saved.spellings {
        identical(result.get(spelling.text), some(saved.value))
          and result.usage(spelling.text) == spelling.usage()
      }
    }
  }

  SpellMap.restore(snapshot)
}

// With a plan, it only discards a value if the user has settled its merge or divided its split.
pub fn restore_floats_with(snapshot: Snapshot<F64>, plan: Plan<F64>) -> SpellMap<F64> {
  claim if succeeds {
    every saved in snapshot.entries {
      every spelling in saved.spellings {
        identical(result.get(spelling.text), some(saved.value))
          or plan.gives_up(spelling.text)
          or plan.divided.has(saved.form)
      }
    }
  }

  claim if succeeds {
    every saved in snapshot.entries {
      every spelling in saved.spellings { result.usage(spelling.text) == spelling.usage() }
    }
  }

  loaded = restoring.load_entries(snapshot)
  restored = SpellMap.restore_with(snapshot, plan)
  prove every form, entry in loaded {
    every spelling, _ in entry.history {
      identical(restored.get(spelling), some(entry.value))
        or plan.gives_up(spelling)
        or plan.divided.has(form)
    }
  }

  prove every _, entry in loaded {
    every spelling, usage in entry.history { restored.usage(spelling) == usage }
  }

  restored
}
