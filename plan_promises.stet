// What a user is promised of a plan. The claims on Plan and on the public calls are written in
// these terms, so changing one changes a promise. Terms that only a proof needs are in proofs/.

part of plans

// What a plan shows.

// The plan has exactly the merges and splits that these entries would undergo, and shows the values
// that are at stake.
pub spec fn describes<V: Owned>(plan: Plan<V>, entries: Entries<V>) -> Bool {
  (every form: Text {
    plan.merges.has(form) == would_merge(entries, plan.steps, form)
  })
    and (every form: Text {
      plan.splits.has(form) == would_split(entries, plan.steps, form)
    })
    and shows_values(plan.merges, entries, plan.steps, plan.divided)
    and shows_no_extras(plan.merges, entries, plan.steps, plan.divided)
    and shows_parts(plan.splits, entries, plan.steps)
}

// Spellings of two different entries would both get this new form.
spec fn would_merge<V: Owned>(entries: Entries<V>, steps: [Step], form: Str) -> Bool {
  any one_form, one in entries {
    any other_form, other in entries {
      one_form != other_form
        and would_reach(one.history, steps, form)
        and would_reach(other.history, steps, form)
    }
  }
}

spec fn would_reach(history: History, steps: [Step], form: Str) -> Bool {
  any spelling, _ in history { normalize(steps, spelling) == form }
}

// Two spellings of the entry that has this form now would get different ones.
spec fn would_split<V: Owned>(entries: Entries<V>, steps: [Step], form: Str) -> Bool {
  entries.get(form) is some(entry) and any one, _ in entry.history {
    any other, _ in entry.history { normalize(steps, one) != normalize(steps, other) }
  }
}

// Each merge shows every spelling that would join it, with the value that it would otherwise have.
spec fn shows_values<V: Owned>(
  merges: Merges<V>,
  entries: Entries<V>,
  steps: [Step],
  divided: Divisions<V>,
) -> Bool {
  every old_form, entry in entries {
    every spelling, _ in entry.history {
      if merges.get(normalize(steps, spelling)) is some(candidates) {
        offers(
          candidates,
          spelling,
          part_value(divided, old_form, normalize(steps, spelling)) else entry.value,
        )
      }
    }
  }
}

// One of the candidates shows this spelling with this value.
spec fn offers<V: Owned>(candidates: [Candidate<V>], spelling: Str, value: V) -> Bool {
  any candidate in candidates {
    candidate.spellings.has(spelling) and identical(candidate.value, value)
  }
}

// Each candidate is one entry, with its value or its part's, and just those of its spellings that
// would join the merge. No two have a spelling in common, so no entry is shown twice.
spec fn shows_no_extras<V: Owned>(
  merges: Merges<V>,
  entries: Entries<V>,
  steps: [Step],
  divided: Divisions<V>,
) -> Bool {
  opaque

  every form, candidates in merges { are_entries(candidates, form, entries, steps, divided) }
}

spec fn are_entries<V: Owned>(
  candidates: [Candidate<V>],
  form: Str,
  entries: Entries<V>,
  steps: [Step],
  divided: Divisions<V>,
) -> Bool {
  opaque

  are_disjoint(candidates) and every candidate in candidates {
    any old_form, entry in entries {
      identical(candidate.value, part_value(divided, old_form, form) else entry.value)
        and are_bound_for(candidate.spellings, entry.history, steps, form)
    }
  }
}

spec fn are_disjoint<V: Owned>(candidates: [Candidate<V>]) -> Bool {
  opaque

  every at, candidate in candidates {
    every earlier in 0..at {
      every spelling in candidate.spellings { not candidates[earlier].spellings.has(spelling) }
    }
  }
}

// Each split has one part for each new form of its entry's spellings, and no other.
spec fn shows_parts<V: Owned>(splits: Splits<V>, entries: Entries<V>, steps: [Step]) -> Bool {
  opaque

  every form, split in splits {
    entries.get(form) is some(entry)
      and split.parts.all_distinct(part => part.form)
      and (every part in split.parts {
        are_bound_for(part.spellings, entry.history, steps, part.form)
      })
      and every spelling, _ in entry.history {
        any part in split.parts { part.spellings.has(spelling) }
      }
  }
}

// These are just those of an entry's spellings that would get this form, each listed once.
spec fn are_bound_for(spellings: [Text], history: History, steps: [Step], form: Str) -> Bool {
  opaque

  spellings.size > 0
    and spellings.all_distinct(spelling => spelling)
    and (every spelling in spellings {
      history.has(spelling) and normalize(steps, spelling) == form
    })
    and every spelling, _ in history {
      if normalize(steps, spelling) == form { spellings.has(spelling) }
    }
}

// Each split shows its entry's value, and each part the total of its spellings' counts.
pub spec fn shows_stakes<V: Owned>(splits: Splits<V>, entries: Entries<V>) -> Bool {
  every form, split in splits {
    entries.get(form) is some(entry) and shows_stake(split, entry)
  }
}

pub spec fn shows_stake<V: Owned>(split: Split<V>, entry: Entry<V>) -> Bool {
  identical(split.value, entry.value)
    and every part in split.parts { has_total(part, entry.history) }
}

spec fn has_total(part: Part, history: History) -> Bool {
  opaque

  part.total == part.spellings.sum(spelling => history.get(spelling)?.count else 0)
}

spec fn have_distinct_parts<V: Owned>(splits: Splits<V>) -> Bool {
  every _, split in splits { split.parts.all_distinct(part => part.form) }
}

// One of the candidates has this spelling.
spec fn lists<V: Owned>(candidates: [Candidate<V>], spelling: Str) -> Bool {
  any candidate in candidates { candidate.spellings.has(spelling) }
}

// What settling does.

// This merge is now settled with this choice, and the rest of the plan is as it was.
spec fn Plan.has_settled(self, form: Str, choice: Choice<V>, before: Plan<V>) -> Bool {
  @shows_same_as(before) and identical(@settled.get(form), some(choice)) and every other: Text {
    other == form or identical(@settled.get(other), before.settled.get(other))
  }
}

// The two plans differ at most in their choices.
spec fn Plan.shows_same_as(self, other: Plan<V>) -> Bool {
  @steps == other.steps
    and identical(@merges, other.merges)
    and identical(@splits, other.splits)
    and identical(@divided, other.divided)
    and identical(@waiting_forms, other.waiting_forms)
}

// The choice is to give this value, or there's neither.
pub spec fn is_given<V: Owned>(choice: Choice<V>?, answer: V?) -> Bool {
  match choice {
    some(:given(value)) => identical(answer, some(value))
    some(:kept(_)) => false
    none => answer is none
  }
}

// What dividing does.

// The division gives each part the value in its position, or there's neither a division nor values.
pub spec fn is_division<V: Owned>(division: Division<V>?, parts: [Part], answer: List<V>?) -> Bool {
  if answer is some(values) {
    division is some(given)
      and values.size == parts.size
      and every at, part in parts { identical(given.get(part.form), some(values[at])) }
  } else {
    division is none
  }
}

// The plan has the same steps, splits and spellings as before. Its candidates show its divisions,
// so it still describes any map that it did. A split only stops waiting by being divided.
spec fn Plan.is_revision_of(self, before: Plan<V>) -> Bool {
  @steps == before.steps
    and identical(@splits, before.splits)
    and list_same_spellings(@merges, before.merges)
    and (every form: Text {
      @waiting_forms.has(form) == (before.waiting_forms.has(form) and not @divided.has(form))
    })
    and every entries: Entries<V> {
      if share_no_spelling(entries) and describes(before, entries) { describes(self, entries) }
    }
}

spec fn list_same_spellings<V: Owned>(merges: Merges<V>, others: Merges<V>) -> Bool {
  merges.keys() == others.keys() and every form, was in others {
    merges.get(form) is some(now)
      and now.size == was.size
      and every at, candidate in was { now[at].spellings == candidate.spellings }
  }
}

// Each division is of one of the splits, and has a value for just its parts.
spec fn are_divisions_of<V: Owned>(divisions: Divisions<V>, splits: Splits<V>) -> Bool {
  every form, division in divisions {
    splits.get(form) is some(split) and covers(division, split.parts)
  }
}

spec fn covers<V: Owned>(division: Division<V>, parts: [Part]) -> Bool {
  (every part in parts { division.has(part.form) }) and every form, _ in division {
    any part in parts { part.form == form }
  }
}

// What replanning keeps.

// A merge keeps its choice if it's just as the user saw it, and is otherwise unsettled.
pub spec fn keeps_choices<V: Owned + Equal>(earlier: Plan<V>, later: Plan<V>) -> Bool {
  every form: Text {
    if later.merges.get(form) == earlier.merges.get(form) {
      identical(later.settled.get(form), earlier.settled.get(form))
    } else {
      not later.settled.has(form)
    }
  }
}

// A split keeps its division if it's just as the user saw it, and is otherwise undivided.
pub spec fn keeps_divisions<V: Owned + Equal>(earlier: Plan<V>, later: Plan<V>) -> Bool {
  every form: Text {
    if later.splits.get(form) == earlier.splits.get(form) {
      identical(later.divided.get(form), earlier.divided.get(form))
    } else {
      not later.divided.has(form)
    }
  }
}

// A split waits if it was divided or waiting before, and is undivided now. Nothing else does.
pub spec fn awaits_lost_divisions<V: Owned>(earlier: Plan<V>, later: Plan<V>) -> Bool {
  every form: Text {
    later.waiting_forms.has(form)
      == ((earlier.divided.has(form) or earlier.waiting_forms.has(form))
        and later.splits.has(form)
        and not later.divided.has(form))
  }
}

// What holds of a plan that's approved. applying.stet says what then happens to the entries.

internal spec fn Plan.has_none_waiting(self) -> Bool {
  every form: Text { not @waiting_forms.has(form) }
}

// The user has settled a merge that showed this spelling.
pub spec fn Plan.gives_up(self, spelling: Str) -> Bool {
  form = normalize(@steps, spelling)
  @settled.has(form) and @merges.get(form) is some(candidates) and lists(candidates, spelling)
}

// The splits differ at most in their values and totals.
pub spec fn are_split_alike<V: Owned>(splits: Splits<V>, others: Splits<V>) -> Bool {
  (every form, _ in others { splits.has(form) }) and every form, split in splits {
    others.get(form) is some(other)
      and split.parts.size == other.parts.size
      and every at, part in split.parts {
        part.form == other.parts[at].form and part.spellings == other.parts[at].spellings
      }
  }
}

// Each merge shows every spelling that would join it.
pub spec fn lists_joiners<V: Owned>(merges: Merges<V>, entries: Entries<V>, steps: [Step]) -> Bool {
  every _, entry in entries {
    every spelling, _ in entry.history {
      if merges.get(normalize(steps, spelling)) is some(candidates) { lists(candidates, spelling) }
    }
  }
}

// The merges show only spellings that were recorded.
pub spec fn lists_no_strangers<V: Owned>(merges: Merges<V>, entries: Entries<V>) -> Bool {
  every _, candidates in merges {
    every candidate in candidates {
      every spelling in candidate.spellings {
        any _, entry in entries { entry.history.has(spelling) }
      }
    }
  }
}
