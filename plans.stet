// The merges and splits that a new normalization would cause.

part dividing, finding, replanning, settling
part proofs/dividing, proofs/plans

import ./entries { Entries, Entry, share_no_spelling }
import ./history { History }
import ./moves { Move, are_moves_of, by_new_form, by_old_form, is_among, list_moves }
import ./normalization { Step, normalize }

// One of the entries in a merge, with those of its spellings that would join the merged entry.
pub data Candidate<V: Owned> { spellings: List<Text>, value: V }

// Those of an entry's spellings that would stay together in a split, with their new form and the
// total of their counts.
pub data Part { form: Text, spellings: List<Text>, total: Int }

// An entry's value, and the parts that the entry would split into.
pub data Split<V: Owned> { value: V, parts: List<Part> }

// The entries that would collide, under the new form that they'd share.
pub type Merges<V: Owned> = Map<Text, List<Candidate<V>>>

// The entries that would split, each under the form that it has now.
pub type Splits<V: Owned> = Map<Text, Split<V>>

// The splits that the user has divided, each with a value under the form of each of its parts.
pub type Divisions<V: Owned> = Map<Text, Map<Text, V>>

// How the user has settled a merge.
pub type Choice<V: Owned> =
  // With whatever value this spelling has when the plan is applied. The candidate's copy won't do,
  // since the map's value can be edited and still be == to it.
  | kept(Text)
  // With a value of their own.
  | given(V)

// Everything in a plan is listed oldest first. An entry can be in a split and in merges at once.
pub type Plan<V: Owned> {
  pub readonly steps: List<Step>,
  pub readonly merges: Merges<V>,
  pub readonly splits: Splits<V>,
  // The user's choice for each merge so far.
  pub readonly settled: Map<Text, Choice<V>>,
  pub readonly divided: Divisions<V>,
  // The splits that lost their divisions in replanning, and haven't been divided since.
  waiting_forms: Set<Text>,
}
  claim every form, choice in @settled {
    @merges.get(form) is some(candidates)
      and if choice is :kept(spelling) { lists(candidates, spelling) }
  }
  claim have_distinct_parts(@splits)
  claim are_divisions_of(@divided, @splits)
  claim every form in @waiting_forms { @splits.has(form) and not @divided.has(form) }

// Without this, the private field would stop users from comparing plans.
Plan is Equal

// The claims above are written in terms of these definitions.

// The plan has exactly the merges and splits that these entries would undergo, and shows the values
// that are at stake.
pub spec fn describes<V: Owned>(plan: Plan<V>, entries: Entries<V>) -> Bool {
  (every form: Text {
    plan.merges.has(form) == would_merge(entries, plan.steps, form)
  })
    and (every form: Text {
      plan.splits.has(form) == would_split(entries, plan.steps, form)
    })
    and shows_values(plan.merges, entries, plan.steps, plan.divided)
    and shows_no_extras(plan.merges, entries, plan.steps, plan.divided)
    and shows_parts(plan.splits, entries, plan.steps)
}

// Each split shows its entry's value, and each part the total of its spellings' counts.
pub spec fn shows_stakes<V: Owned>(splits: Splits<V>, entries: Entries<V>) -> Bool {
  every form, split in splits {
    entries.get(form) is some(entry) and shows_stake(split, entry)
  }
}

pub spec fn shows_stake<V: Owned>(split: Split<V>, entry: Entry<V>) -> Bool {
  identical(split.value, entry.value)
    and every part in split.parts { has_total(part, entry.history) }
}

spec fn has_total(part: Part, history: History) -> Bool {
  opaque

  part.total == part.spellings.sum(spelling => history.get(spelling)?.count else 0)
}

// A merge keeps its choice if it's just as the user saw it, and is otherwise unsettled.
pub spec fn keeps_choices<V: Owned + Equal>(earlier: Plan<V>, later: Plan<V>) -> Bool {
  every form: Text {
    if later.merges.get(form) == earlier.merges.get(form) {
      identical(later.settled.get(form), earlier.settled.get(form))
    } else {
      not later.settled.has(form)
    }
  }
}

// The user has settled every merge that these entries would undergo.
pub spec fn settles_merges<V: Owned>(plan: Plan<V>, entries: Entries<V>) -> Bool {
  every form: Text {
    if would_merge(entries, plan.steps, form) { plan.settled.has(form) }
  }
}

// Moves from different entries only arrive at a form that has a choice.
pub spec fn meet_only_where_settled<V: Owned>(
  moves: [Move<V>],
  settled: Map<Text, Choice<V>>,
) -> Bool {
  every one in moves {
    every other in moves {
      if one.new_form == other.new_form {
        settled.has(one.new_form)
          or (one.old_form == other.old_form and identical(one.value, other.value))
      }
    }
  }
}

// The user has settled a merge that showed this spelling.
pub spec fn Plan.gives_up(self, spelling: Str) -> Bool {
  form = normalize(@steps, spelling)
  @settled.has(form) and @merges.get(form) is some(candidates) and lists(candidates, spelling)
}

// The two plans differ at most in their choices.
spec fn Plan.shows_same_as(self, other: Plan<V>) -> Bool {
  @steps == other.steps
    and identical(@merges, other.merges)
    and identical(@splits, other.splits)
    and identical(@divided, other.divided)
    and identical(@waiting_forms, other.waiting_forms)
}

// The choice is to give this value, or there's neither.
pub spec fn is_given<V: Owned>(choice: Choice<V>?, answer: V?) -> Bool {
  match choice {
    some(:given(value)) => identical(answer, some(value))
    some(:kept(_)) => false
    none => answer is none
  }
}

// This merge is now settled with this choice, and the rest of the plan is as it was.
spec fn Plan.has_settled(self, form: Str, choice: Choice<V>, before: Plan<V>) -> Bool {
  @shows_same_as(before) and identical(@settled.get(form), some(choice)) and every other: Text {
    other == form or identical(@settled.get(other), before.settled.get(other))
  }
}

// Spellings of two different entries would both get this new form.
spec fn would_merge<V: Owned>(entries: Entries<V>, steps: [Step], form: Str) -> Bool {
  any one_form, one in entries {
    any other_form, other in entries {
      one_form != other_form
        and would_reach(one.history, steps, form)
        and would_reach(other.history, steps, form)
    }
  }
}

spec fn would_reach(history: History, steps: [Step], form: Str) -> Bool {
  any spelling, _ in history { normalize(steps, spelling) == form }
}

// Two spellings of the entry that has this form now would get different ones.
spec fn would_split<V: Owned>(entries: Entries<V>, steps: [Step], form: Str) -> Bool {
  entries.get(form) is some(entry) and any one, _ in entry.history {
    any other, _ in entry.history { normalize(steps, one) != normalize(steps, other) }
  }
}

// Each merge shows every spelling that would join it.
pub spec fn lists_joiners<V: Owned>(merges: Merges<V>, entries: Entries<V>, steps: [Step]) -> Bool {
  every _, entry in entries {
    every spelling, _ in entry.history {
      if merges.get(normalize(steps, spelling)) is some(candidates) { lists(candidates, spelling) }
    }
  }
}

// The merges show only spellings that were recorded.
pub spec fn lists_no_strangers<V: Owned>(merges: Merges<V>, entries: Entries<V>) -> Bool {
  every _, candidates in merges {
    every candidate in candidates {
      every spelling in candidate.spellings {
        any _, entry in entries { entry.history.has(spelling) }
      }
    }
  }
}

// Each merge shows every spelling that would join it, with the value that it would otherwise have.
spec fn shows_values<V: Owned>(
  merges: Merges<V>,
  entries: Entries<V>,
  steps: [Step],
  divided: Divisions<V>,
) -> Bool {
  every old_form, entry in entries {
    every spelling, _ in entry.history {
      if merges.get(normalize(steps, spelling)) is some(candidates) {
        offers(
          candidates,
          spelling,
          share_of(divided, old_form, normalize(steps, spelling)) else entry.value,
        )
      }
    }
  }
}

// Each candidate is one entry, with its value or its part's, and just those of its spellings that
// would join the merge. No two have a spelling in common, so no entry is shown twice.
spec fn shows_no_extras<V: Owned>(
  merges: Merges<V>,
  entries: Entries<V>,
  steps: [Step],
  divided: Divisions<V>,
) -> Bool {
  opaque

  every form, candidates in merges { are_entries(candidates, form, entries, steps, divided) }
}

spec fn are_entries<V: Owned>(
  candidates: [Candidate<V>],
  form: Str,
  entries: Entries<V>,
  steps: [Step],
  divided: Divisions<V>,
) -> Bool {
  opaque

  are_disjoint(candidates) and every candidate in candidates {
    any old_form, entry in entries {
      identical(candidate.value, share_of(divided, old_form, form) else entry.value)
        and are_bound_for(candidate.spellings, entry.history, steps, form)
    }
  }
}

spec fn are_disjoint<V: Owned>(candidates: [Candidate<V>]) -> Bool {
  opaque

  every at, candidate in candidates {
    every earlier in 0..at {
      every spelling in candidate.spellings { not candidates[earlier].spellings.has(spelling) }
    }
  }
}

// Each split has one part for each new form of its entry's spellings, and no other.
spec fn shows_parts<V: Owned>(splits: Splits<V>, entries: Entries<V>, steps: [Step]) -> Bool {
  opaque

  every form, split in splits {
    entries.get(form) is some(entry)
      and split.parts.all_distinct(part => part.form)
      and (every part in split.parts {
        are_bound_for(part.spellings, entry.history, steps, part.form)
      })
      and every spelling, _ in entry.history {
        any part in split.parts { part.spellings.has(spelling) }
      }
  }
}

// The splits differ at most in their values and totals.
pub spec fn are_split_alike<V: Owned>(splits: Splits<V>, others: Splits<V>) -> Bool {
  (every form, _ in others { splits.has(form) }) and every form, split in splits {
    others.get(form) is some(other)
      and split.parts.size == other.parts.size
      and every at, part in split.parts {
        part.form == other.parts[at].form and part.spellings == other.parts[at].spellings
      }
  }
}

// These are just those of an entry's spellings that would get this form, each listed once.
spec fn are_bound_for(spellings: [Text], history: History, steps: [Step], form: Str) -> Bool {
  opaque

  spellings.size > 0
    and spellings.all_distinct(spelling => spelling)
    and (every spelling in spellings {
      history.has(spelling) and normalize(steps, spelling) == form
    })
    and every spelling, _ in history {
      if normalize(steps, spelling) == form { spellings.has(spelling) }
    }
}

// One of the candidates has this spelling.
spec fn lists<V: Owned>(candidates: [Candidate<V>], spelling: Str) -> Bool {
  any candidate in candidates { candidate.spellings.has(spelling) }
}

// One of the candidates shows this spelling with this value.
spec fn offers<V: Owned>(candidates: [Candidate<V>], spelling: Str, value: V) -> Bool {
  any candidate in candidates {
    candidate.spellings.has(spelling) and identical(candidate.value, value)
  }
}

// Moves from the same entry have the same value.
spec fn agree_on_values<V: Owned>(moves: [Move<V>]) -> Bool {
  every one in moves {
    every other in moves {
      if one.old_form == other.old_form { identical(one.value, other.value) }
    }
  }
}

// Moves from different entries arrive at this new form.
spec fn meet_at<V: Owned>(moves: [Move<V>], form: Str) -> Bool {
  any one in moves {
    any other in moves {
      one.new_form == form and other.new_form == form and one.old_form != other.old_form
    }
  }
}

// Moves leave this old form for different entries.
spec fn part_at<V: Owned>(moves: [Move<V>], form: Str) -> Bool {
  any one in moves {
    any other in moves {
      one.old_form == form and other.old_form == form and one.new_form != other.new_form
    }
  }
}

// These are just the spellings that move from the one form to the other, each listed once.
spec fn move_together<V: Owned>(
  spellings: [Text],
  moves: [Move<V>],
  old_form: Str,
  new_form: Str,
) -> Bool {
  opaque

  spellings.size > 0
    and spellings.all_distinct(spelling => spelling)
    and (every spelling in spellings {
      any move in moves {
        move.spelling == spelling and move.old_form == old_form and move.new_form == new_form
      }
    })
    and every move in moves {
      if move.old_form == old_form and move.new_form == new_form { spellings.has(move.spelling) }
    }
}

// Each candidate is what the moves bring to this form from one entry.
spec fn arrive_as<V: Owned>(candidates: [Candidate<V>], moves: [Move<V>], form: Str) -> Bool {
  are_disjoint(candidates) and every candidate in candidates {
    any move in moves {
      identical(candidate.value, move.value)
        and move_together(candidate.spellings, moves, move.old_form, form)
    }
  }
}

// The split has the value of the moves that leave this form, and the parts that they leave as.
spec fn is_split_of<V: Owned>(split: Split<V>, moves: [Move<V>], form: Str) -> Bool {
  leave_as(split.parts, moves, form) and add_up(split.parts, moves, form) and every move in moves {
    if move.old_form == form { identical(split.value, move.value) }
  }
}

// The parts have the right totals for whatever history the moves from this form came out of.
spec fn add_up<V: Owned>(parts: [Part], moves: [Move<V>], form: Str) -> Bool {
  opaque

  every history: History {
    if every move in moves {
      move.old_form != form or history.get(move.spelling) == move.usage
    } {
      every part in parts { has_total(part, history) }
    }
  }
}

// There's one part for each form that moves go to from this one.
spec fn leave_as<V: Owned>(parts: [Part], moves: [Move<V>], form: Str) -> Bool {
  parts.all_distinct(part => part.form)
    and (every part in parts { move_together(part.spellings, moves, form, part.form) })
    and every move in moves {
      if move.old_form == form {
        any part in parts { part.spellings.has(move.spelling) }
      }
    }
}
