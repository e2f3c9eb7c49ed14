// Lemmas about a plan that's been checked against a new one, or has all its merges settled.

part of plans

// Maps that are == may be in different orders, so the prover doesn't take this for granted.
pub proof fn equal_plan_describes<V: Owned + Equal>(
  plan: Plan<V>,
  current: Plan<V>,
  entries: Entries<V>,
) {
  require describes(current, entries)
  require current.steps == plan.steps, current.merges == plan.merges
  require are_split_alike(current.splits, plan.splits)
  require every form: Text { identical(current.divided.get(form), plan.divided.get(form)) }
  claim describes(plan, entries)

  prove every form, candidates in plan.merges {
    identical(current.merges.get(form), some(candidates))
  }

  prove every form, candidates in plan.merges {
    are_entries(candidates, form, entries, plan.steps, plan.divided)
  } by {
    same_divisions_are_entries(candidates, form, entries, plan.steps, current.divided, plan.divided)
  }

  prove shows_values(plan.merges, entries, plan.steps, plan.divided)
  prove shows_no_extras(plan.merges, entries, plan.steps, plan.divided)

  alike_splits_show_parts(plan.splits, current.splits, entries, plan.steps)
}

proof fn same_divisions_are_entries<V: Owned>(
  candidates: [Candidate<V>],
  form: Str,
  entries: Entries<V>,
  steps: [Step],
  current: Divisions<V>,
  divided: Divisions<V>,
) {
  require are_entries(candidates, form, entries, steps, current)
  require every other: Text { identical(current.get(other), divided.get(other)) }
  claim are_entries(candidates, form, entries, steps, divided)
}

proof fn alike_splits_show_parts<V: Owned>(
  splits: Splits<V>,
  current: Splits<V>,
  entries: Entries<V>,
  steps: [Step],
) {
  require shows_parts(current, entries, steps),
    are_split_alike(current, splits),
    have_distinct_parts(splits)
  claim shows_parts(splits, entries, steps)
  claim every form: Text { splits.has(form) == current.has(form) }
}

// Different entries only arrive at the same form if the plan has settled a merge there.
pub proof fn only_merges_meet<V: Owned>(plan: Plan<V>, moves: [Move<V>], entries: Entries<V>) {
  require settles_merges(plan, entries), are_moves_of(moves, entries, plan.steps)
  claim meet_only_where_settled(moves, plan.settled)
}

pub proof fn incomparable_merge_differs<V: Owned + Equal>(
  merges: Merges<V>,
  other: Merges<V>,
  form: Str,
) {
  require merges.get(form) is some(candidates) and candidates != candidates
  claim merges != other
}

pub proof fn equal_merges_list_joiners<V: Owned + Equal>(
  merges: Merges<V>,
  current: Plan<V>,
  entries: Entries<V>,
) {
  require describes(current, entries), current.merges == merges
  claim lists_joiners(merges, entries, current.steps) and lists_no_strangers(merges, entries)

  prove lists_no_strangers(current.merges, entries)
  prove every form, candidates in merges {
    current.merges.get(form) is some(now)
      and now.size == candidates.size
      and every at, candidate in now { candidate.spellings == candidates[at].spellings }
  }
}

// These terms are only for the proofs, here and in applying.stet.

// The user has settled every merge that these entries would undergo.
pub spec fn settles_merges<V: Owned>(plan: Plan<V>, entries: Entries<V>) -> Bool {
  every form: Text {
    if would_merge(entries, plan.steps, form) { plan.settled.has(form) }
  }
}

// Moves from different entries only arrive at a form that has a choice.
pub spec fn meet_only_where_settled<V: Owned>(
  moves: [Move<V>],
  settled: Map<Text, Choice<V>>,
) -> Bool {
  every one in moves {
    every other in moves {
      if one.new_form == other.new_form {
        settled.has(one.new_form)
          or (one.old_form == other.old_form and identical(one.value, other.value))
      }
    }
  }
}
