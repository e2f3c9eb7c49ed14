// Lemmas about plans. Most take what's known of some moves, and restate it for all the moves or for
// the entries.

part of plans

proof fn parts_leave_as<V: Owned>(parts: [Part], leaving: [Move<V>], moves: [Move<V>], form: Str) {
  require leave_as(parts, leaving, form), add_up(parts, leaving, form)
  require every move in leaving { is_among(move, moves) }
  require every move in moves {
    if move.old_form == form { is_among(move, leaving) }
  }

  claim leave_as(parts, moves, form)
  claim add_up(parts, moves, form)
}

proof fn splits_show_parts<V: Owned>(
  splits: Splits<V>,
  moves: [Move<V>],
  entries: Entries<V>,
  steps: [Step],
) {
  require are_moves_of(moves, entries, steps)
  require every form, split in splits { entries.has(form) and is_split_of(split, moves, form) }
  claim shows_parts(splits, entries, steps)
  claim shows_stakes(splits, entries)
  claim have_distinct_parts(splits)
}

// Candidates that were found under different old forms have no spelling in common.
proof fn listed_candidates_arrive<V: Owned>(
  listed: [Candidate<V>],
  found: Map<Text, Candidate<V>>,
  moves: [Move<V>],
  form: Str,
) {
  require listed.size == found.size,
    every at, candidate in listed { identical(candidate, found.value_at(at)) }
  require moves.all_distinct(move => move.spelling)
  require every old_form, candidate in found {
    move_together(candidate.spellings, moves, old_form, form)
  }

  require every move in moves {
    if found.get(move.old_form) is some(candidate) { identical(candidate.value, move.value) }
  }

  claim arrive_as(listed, moves, form)

  // A spelling has one move, so it tells which old form its candidate was found under.
  prove every at, candidate in listed {
    every move in moves {
      if candidate.spellings.has(move.spelling) { move.old_form == found.key_at(at) }
    }
  }
}

proof fn candidates_arrive_as<V: Owned>(
  candidates: [Candidate<V>],
  arriving: [Move<V>],
  moves: [Move<V>],
  form: Str,
) {
  require arrive_as(candidates, arriving, form)
  require every move in arriving { is_among(move, moves) }
  require every move in moves {
    if move.new_form == form { is_among(move, arriving) }
  }

  claim arrive_as(candidates, moves, form)
}

proof fn merges_show_no_extras<V: Owned>(
  merges: Merges<V>,
  moves: [Move<V>],
  entries: Entries<V>,
  steps: [Step],
) {
  require are_moves_of(moves, entries, steps)
  require every form, candidates in merges { arrive_as(candidates, moves, form) }
  claim shows_no_extras(merges, entries, steps, Map())
}

// Maps that are == may be in different orders, so the prover doesn't take this for granted.
pub proof fn equal_plan_describes<V: Owned + Equal>(
  plan: Plan<V>,
  current: Plan<V>,
  entries: Entries<V>,
) {
  require describes(current, entries)
  require current.steps == plan.steps, current.merges == plan.merges
  require are_split_alike(current.splits, plan.splits)
  require every form: Text { identical(current.divided.get(form), plan.divided.get(form)) }
  claim describes(plan, entries)

  prove every form, candidates in plan.merges {
    identical(current.merges.get(form), some(candidates))
  }

  prove every form, candidates in plan.merges {
    are_entries(candidates, form, entries, plan.steps, plan.divided)
  } by {
    same_shares_are_entries(candidates, form, entries, plan.steps, current.divided, plan.divided)
  }

  prove shows_values(plan.merges, entries, plan.steps, plan.divided)
  prove shows_no_extras(plan.merges, entries, plan.steps, plan.divided)

  alike_splits_show_parts(plan.splits, current.splits, entries, plan.steps)
}

proof fn same_shares_are_entries<V: Owned>(
  candidates: [Candidate<V>],
  form: Str,
  entries: Entries<V>,
  steps: [Step],
  current: Divisions<V>,
  divided: Divisions<V>,
) {
  require are_entries(candidates, form, entries, steps, current)
  require every other: Text { identical(current.get(other), divided.get(other)) }
  claim are_entries(candidates, form, entries, steps, divided)
}

proof fn alike_splits_show_parts<V: Owned>(
  splits: Splits<V>,
  current: Splits<V>,
  entries: Entries<V>,
  steps: [Step],
) {
  require shows_parts(current, entries, steps),
    are_split_alike(current, splits),
    have_distinct_parts(splits)
  claim shows_parts(splits, entries, steps)
  claim every form: Text { splits.has(form) == current.has(form) }
}

// Different entries only arrive at the same form if the plan has settled a merge there.
pub proof fn only_merges_meet<V: Owned>(plan: Plan<V>, moves: [Move<V>], entries: Entries<V>) {
  require settles_merges(plan, entries), are_moves_of(moves, entries, plan.steps)
  claim meet_only_where_settled(moves, plan.settled)
}

pub proof fn incomparable_merge_differs<V: Owned + Equal>(
  merges: Merges<V>,
  other: Merges<V>,
  form: Str,
) {
  require merges.get(form) is some(candidates) and candidates != candidates
  claim merges != other
}

pub proof fn equal_merges_list_joiners<V: Owned + Equal>(
  merges: Merges<V>,
  current: Plan<V>,
  entries: Entries<V>,
) {
  require describes(current, entries), current.merges == merges
  claim lists_joiners(merges, entries, current.steps) and lists_no_strangers(merges, entries)

  prove lists_no_strangers(current.merges, entries)
  prove every form, candidates in merges {
    current.merges.get(form) is some(now)
      and now.size == candidates.size
      and every at, candidate in now { candidate.spellings == candidates[at].spellings }
  }
}
