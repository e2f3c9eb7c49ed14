// Checks a plan against a map's entries, and carries it out.

import ./entries { Entries, Entry, are_filed_by, share_no_spelling, total_count }
import ./history { History }
import ./moves { Move, list_moves }
import ./normalization { Step, normalize }
import ./plans { Choice, Divisions, Part, Plan, Splits, replan_without_choices, part_value }

pub type Refusal =
  // The map has changed, so that the plan no longer shows what would happen.
  | stale
  // The merges with these forms haven't been settled.
  | unsettled(List<Text>)
  // A value in the merge or the divided split with this form doesn't equal itself, as a NaN
  // doesn't. So there's no telling whether it's still the value that the user saw.
  | incomparable(Text)
  // The splits with these forms lost their divisions in replanning, and have to be divided again.
  | waiting(List<Text>)

Refusal is Shown {
  fn text(self) -> Text {
    match self {
      :stale => "the plan no longer matches the map"
      :unsettled(forms) =>
        "the plan has {forms.size.with_noun("unsettled merge", "unsettled merges")}"
      :incomparable(form) => "a value in the merge or split for \"{form}\" doesn't equal itself"
      :waiting(forms) => "the plan has {forms.size.with_noun("split", "splits")} to divide again"
    }
  }
}

// Refuses a plan unless it shows what would happen to these entries, and leaves nothing to decide.
internal fn check_plan<V: Owned + Copy + Equal>(plan: Plan<V>, entries: Entries<V>) fails Refusal {
  proved require share_no_spelling(entries)
  claim if replan_without_choices(entries, plan) returns current {
    succeeds == is_ready(plan, current)
  }

  claim if succeeds {
    plan.has_none_waiting() and plans.settles_merges(plan, entries)
  }

  claim if succeeds { plans.lists_joiners(plan.merges, entries, plan.steps) }
  claim if succeeds { plans.lists_no_strangers(plan.merges, entries) }

  // The plan is compared with the entries themselves. A revision number would miss an edit made
  // through get, or a plan that came from a copy of the map.
  current = replan_without_choices(entries, plan)
  for form, split in current.splits {
    if plan.divided.has(form) and split.value != split.value { fail :incomparable(form) }
  }

  for form, candidates in current.merges {
    if candidates != candidates {
      proof plans.incomparable_merge_differs(current.merges, plan.merges, form)
      fail :incomparable(form)
    }
  }

  if current.merges != plan.merges
      or not split_alike(current.splits, plan.splits)
      or plan.divided.any((form, _) => not current.divided.has(form)) {
    fail :stale
  }

  proof plans.equal_merges_list_joiners(plan.merges, current, entries)

  waiting = plan.waiting()
  if not waiting.is_empty() { fail :waiting(waiting) }

  unsettled = plan.unsettled()
  if not unsettled.is_empty() { fail :unsettled(unsettled) }
}

// Whether the splits are at the same forms, and send the same spellings to the same new ones. Their
// values and totals may differ.
fn split_alike<V: Owned>(splits: Splits<V>, others: Splits<V>) -> Bool {
  claim result == plans.are_split_alike(splits, others)

  others.all((form, _) => splits.has(form)) and splits.all((form, split) => {
    others.get(form) is some(other) and groupings(split.parts) == groupings(other.parts)
  })
}

fn groupings(parts: [Part]) -> List<(Str, [Text])> {
  parts.map(part => (part.form[..], part.spellings[..]))
}

// Returns the entries that a checked plan leads to. They keep a map's own claims whatever the plan,
// as a user's release needs (AGENTS.md).
internal fn carry_out<V: Owned + Copy>(plan: Plan<V>, entries: Entries<V>) -> Entries<V> {
  claim are_filed_by(result, plan.steps) and invents_nothing(entries, result)
  claim if share_no_spelling(entries) { total_count(result) == total_count(entries) }
  claim if share_no_spelling(entries) and plans.settles_merges(plan, entries) {
    keeps_values(entries, result, plan)
  }

  moves = list_moves(entries, plan.steps)
  proof if plans.settles_merges(plan, entries) { plans.only_merges_meet(plan, moves, entries) }
  regroup(moves, plan.settled, plan.divided)
}

fn regroup<V: Owned + Copy>(
  moves: [Move<V>],
  settled: Map<Text, Choice<V>>,
  divided: Divisions<V>,
) -> Entries<V> {
  spec are_distinct = moves.all_distinct(move => move.spelling)
  spec is_settled = are_distinct and plans.meet_only_where_settled(moves, settled)

  claim every move in moves {
    result.get(move.new_form) is some(entry) and entry.history.has(move.spelling)
  }

  claim if is_settled {
    every move in moves {
      result.get(move.new_form) is some(entry)
        and is_due(entry.value, settled.get(move.new_form), move.spelling, own_value(move, divided))
    }
  }

  claim every form, entry in result { comes_from(entry.history, form, moves) }
  claim if are_distinct { total_count(result) == moves.sum(move => move.usage.count) }

  var regrouped: Entries<V> = Map()
  for at, move in moves {
    invariant every done in moves[..at] {
      regrouped.get(done.new_form) is some(entry) and entry.history.has(done.spelling)
    }

    // An entry gets its value from the first move to arrive, and that's right for all the others
    // but one whose spelling is kept.
    invariant every turn, other in moves {
      if is_settled and regrouped.get(other.new_form) is some(entry) {
        is_due(entry.value, settled.get(other.new_form), other.spelling, own_value(other, divided))
          or (turn >= at and settled.get(other.new_form) is some(:kept(_)))
      }
    }

    invariant every form, entry in regrouped { comes_from(entry.history, form, moves[..at]) }
    invariant if are_distinct {
      total_count(regrouped) == moves[..at].sum(done => done.usage.count)
    }

    choice = settled.get(move.new_form)
    if edit regrouped.get(move.new_form) is some(entry) {
      entry.history.put(move.spelling, move.usage)
      if choice is some(:kept(spelling)) and spelling == move.spelling {
        entry.value = own_value(move, divided)
      }
    } else {
      value = if choice is some(:given(given)) { given } else { own_value(move, divided) }
      regrouped[move.new_form] = Entry { history: history.only(move.spelling, move.usage), value }
    }
  }

  regrouped
}

// Returns the value that a spelling would have without a merge.
fn own_value<V: Owned>(move: Move<V>, divided: Divisions<V>) -> read V {
  part_value(divided, move.old_form, move.new_form) else move.value
}

// The claims above are written in terms of these definitions.

// The plan shows what a new one would, but for the values and totals of undivided splits. None
// of its splits waits, and all its merges are settled.
pub spec fn is_ready<V: Owned + Equal>(plan: Plan<V>, current: Plan<V>) -> Bool {
  current.merges == plan.merges
    and plans.are_split_alike(current.splits, plan.splits)
    and (every form, _ in plan.divided { current.splits.get(form) == plan.splits.get(form) })
    and plan.has_none_waiting()
    and every form, _ in plan.merges { plan.settled.has(form) }
}

// Every spelling is still known, and has the value that it's due.
pub spec fn keeps_values<V: Owned>(before: Entries<V>, after: Entries<V>, plan: Plan<V>) -> Bool {
  every old_form, was in before {
    every spelling, _ in was.history {
      after.get(normalize(plan.steps, spelling)) is some(now)
        and now.history.has(spelling)
        and is_due(
          now.value,
          plan.settled.get(normalize(plan.steps, spelling)),
          spelling,
          part_value(plan.divided, old_form, normalize(plan.steps, spelling)) else was.value,
        )
    }
  }
}

// A spelling ends with its own value, which is its part's or else its entry's, unless the user gave
// its merge a value or kept another spelling. Then it shares an entry with the kept one, which
// decides.
spec fn is_due<V: Owned>(value: V, choice: Choice<V>?, spelling: Str, own: V) -> Bool {
  match choice {
    some(:given(given)) => identical(value, given)
    some(:kept(kept)) => kept != spelling or identical(value, own)
    none => identical(value, own)
  }
}

// Every spelling was known before, and had the same usage.
pub spec fn invents_nothing<V: Owned>(before: Entries<V>, after: Entries<V>) -> Bool {
  every _, now in after {
    every spelling, usage in now.history {
      any _, was in before { was.history.get(spelling) == usage }
    }
  }
}

// The history has only what the moves bring to this form.
spec fn comes_from<V: Owned>(history: History, form: Str, moves: [Move<V>]) -> Bool {
  every spelling, usage in history {
    any move in moves {
      move.spelling == spelling and move.usage == usage and move.new_form == form
    }
  }
}
