// Lemmas that show that a plan still describes its map once some of its splits are divided.

part of plans

proof fn divided_plan_describes<V: Owned>(
  before: Plan<V>,
  after: Plan<V>,
  entries: Entries<V>,
  origins: Map<Text, Text>,
  divisions: Divisions<V>,
) {
  require share_no_spelling(entries), describes(before, entries)
  require after.steps == before.steps, identical(after.splits, before.splits)
  require after.merges.keys() == before.merges.keys()
  require are_divisions_of(divisions, before.splits),
    are_origins_of(origins, before.splits, divisions)
  require are_merges_revalued(after.merges, before.merges, origins, divisions)
  require every form: Text {
    identical(after.divided.get(form), divisions.get(form) else before.divided.get(form))
  }

  claim describes(after, entries)

  origins_are_entries(origins, before.splits, divisions, entries, before.steps)
  prove every form: Text { after.merges.has(form) == before.merges.has(form) }

  // Each candidate is still one entry, and now shows its part's value if that entry was divided.
  prove every form, now in after.merges {
    are_entries(now, form, entries, before.steps, after.divided) and every spelling: Text {
      if lists(before.merges[form], spelling) { lists(now, spelling) }
    }
  } by {
    divided_candidates_are_entries(
      now,
      before.merges[form],
      form,
      entries,
      before.steps,
      origins,
      divisions,
      before.divided,
      after.divided,
    )
  }

  // No spelling has left its merge, so each is shown with the right value.
  prove lists_joiners(before.merges, entries, before.steps)
  joiners_show_values(after.merges, entries, after.steps, after.divided)
}

proof fn divided_candidates_are_entries<V: Owned>(
  now: [Candidate<V>],
  was: [Candidate<V>],
  form: Str,
  entries: Entries<V>,
  steps: [Step],
  origins: Map<Text, Text>,
  divisions: Divisions<V>,
  before: Divisions<V>,
  after: Divisions<V>,
) {
  require are_entries(was, form, entries, steps, before)
  require are_candidates_revalued(now, was, form, origins, divisions)
  require trace_entries(origins, divisions, entries, steps)
  require every other: Text {
    identical(after.get(other), divisions.get(other) else before.get(other))
  }

  claim are_entries(now, form, entries, steps, after)
  claim every spelling: Text {
    if lists(was, spelling) { lists(now, spelling) }
  }

  prove every at, candidate in now { candidate.spellings == was[at].spellings }
  prove are_disjoint(now)
  prove every at, candidate in now {
    every old_form, entry in entries {
      if are_bound_for(was[at].spellings, entry.history, steps, form)
          and identical(was[at].value, part_value(before, old_form, form) else entry.value) {
        identical(candidate.value, part_value(after, old_form, form) else entry.value)
      }
    }
  }
}

proof fn origins_are_entries<V: Owned>(
  origins: Map<Text, Text>,
  splits: Splits<V>,
  divisions: Divisions<V>,
  entries: Entries<V>,
  steps: [Step],
) {
  require share_no_spelling(entries), shows_parts(splits, entries, steps)
  require are_divisions_of(divisions, splits), are_origins_of(origins, splits, divisions)
  claim trace_entries(origins, divisions, entries, steps)

  prove every spelling, form in origins {
    divisions.has(form) and entries.get(form) is some(entry) and entry.history.has(spelling)
  }

  // Each spelling of a divided entry is in one of its parts, and every part has a value.
  prove every form, entry in entries {
    every spelling, _ in entry.history {
      if divisions.get(form) is some(division) {
        origins.has(spelling) and division.has(normalize(steps, spelling))
      }
    }
  } by {
    part_holds_spelling(splits, entries, steps, form, spelling)
  }
}

proof fn part_holds_spelling<V: Owned>(
  splits: Splits<V>,
  entries: Entries<V>,
  steps: [Step],
  form: Str,
  spelling: Str,
) {
  require shows_parts(splits, entries, steps)
  claim if splits.get(form) is some(split)
      and entries.get(form) is some(entry)
      and entry.history.has(spelling) {
    any part in split.parts {
      part.spellings.has(spelling) and part.form == normalize(steps, spelling)
    }
  }
}

proof fn joiners_show_values<V: Owned>(
  merges: Merges<V>,
  entries: Entries<V>,
  steps: [Step],
  divided: Divisions<V>,
) {
  require share_no_spelling(entries), lists_joiners(merges, entries, steps)
  require shows_no_extras(merges, entries, steps, divided)
  claim shows_values(merges, entries, steps, divided)
}

// These terms are only for the proofs, here and in dividing.stet.

// One of the divided parts has this new form.
spec fn is_joined<V: Owned>(divisions: Divisions<V>, form: Str) -> Bool {
  any _, division in divisions { division.has(form) }
}

// The origins have just the spellings of the divided splits, each with a split that lists it.
spec fn are_origins_of<V: Owned>(
  origins: Map<Text, Text>,
  splits: Splits<V>,
  divisions: Divisions<V>,
) -> Bool {
  (every spelling, form in origins {
    divisions.has(form)
      and splits.get(form) is some(split)
      and any part in split.parts { part.spellings.has(spelling) }
  })
    and every form, _ in divisions {
      if splits.get(form) is some(split) {
        every part in split.parts {
          every spelling in part.spellings { origins.has(spelling) }
        }
      }
    }
}

spec fn are_merges_revalued<V: Owned>(
  merges: Merges<V>,
  before: Merges<V>,
  origins: Map<Text, Text>,
  divisions: Divisions<V>,
) -> Bool {
  every form, was in before {
    merges.get(form) is some(now) and are_candidates_revalued(now, was, form, origins, divisions)
  }
}

// The candidates are as they were, except that each divided part has the value that it was given.
spec fn are_candidates_revalued<V: Owned>(
  now: [Candidate<V>],
  was: [Candidate<V>],
  form: Str,
  origins: Map<Text, Text>,
  divisions: Divisions<V>,
) -> Bool {
  now.size == was.size and every at, candidate in was {
    now[at].spellings == candidate.spellings
      and identical(
        now[at].value,
        part_value_by_origin(candidate.spellings, form, origins, divisions) else candidate.value,
      )
  }
}

// A spelling has an origin just if its entry is divided, and then its part has a value.
spec fn trace_entries<V: Owned>(
  origins: Map<Text, Text>,
  divisions: Divisions<V>,
  entries: Entries<V>,
  steps: [Step],
) -> Bool {
  every form, entry in entries {
    every spelling, _ in entry.history {
      if divisions.get(form) is some(division) {
        origins.get(spelling) == form and division.has(normalize(steps, spelling))
      } else {
        not origins.has(spelling)
      }
    }
  }
}
