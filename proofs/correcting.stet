// Lemmas about when a correction is refused, and what it does to the use numbers.

part of correcting

// A correction regroups spellings just when it changes the form, to one that's taken or away from
// others.
proof fn regrouping_shows_in_forms<V: Owned>(
  entries: Entries<V>,
  steps: [Step],
  spelling: Str,
  corrected: Str,
) {
  require are_filed_by(entries, steps)

  spec from = normalize(steps, spelling)
  spec to = normalize(steps, corrected)
  claim if entries.get(from) is some(own) and own.history.has(spelling) {
    would_regroup(entries, steps, spelling, corrected)
      == (to != from and (entries.has(to) or own.history.size > 1))
  }
}

// The corrected text only has use numbers that it or the old one had, so no other spelling has
// them.
proof fn correction_keeps_own_uses<V: Owned>(
  before: Entries<V>,
  after: Entries<V>,
  from: Str,
  to: Str,
  spelling: Str,
  corrected: Str,
) {
  require identical(after, before) or is_corrected(before, after, from, to, spelling, corrected)
  require have_own_uses(before), share_no_spelling(before)
  claim have_own_uses(after)

  if identical(after, before) { return }
  prove every _, entry in after {
    every other, usage in entry.history {
      other == corrected
        or (other != spelling and any _, was in before { was.history.get(other) == usage })
    }
  }

  spec merged = after[to].history[corrected]
  prove every _, was in before {
    every other, usage in was.history {
      other == spelling or other == corrected or share_no_use(merged, usage)
    }
  }
}
