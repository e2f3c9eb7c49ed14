// Corrects a spelling, and keeps its entry under the form that its spellings share.

part proofs/correcting

import ./entries { Entries, are_filed_by, have_own_uses, share_no_spelling, total_count }
import ./history { share_no_use }
import ./normalization { Step, normalize }

pub type Uncorrectable =
  // This exact text isn't one of the map's spellings, though it may reach an entry.
  | not_recorded(Text)
  // This corrected text reaches another entry.
  | would_merge(Text)
  // This corrected text wouldn't have the same form as the entry's other spellings.
  | would_split(Text)

Uncorrectable is Shown {
  fn text(self) -> Text {
    match self {
      :not_recorded(text) => "\"{text}\" isn't a recorded spelling"
      :would_merge(text) => "\"{text}\" reaches another entry"
      :would_split(text) => "\"{text}\" doesn't have the form of the entry's other spellings"
    }
  }
}

internal fn correct_spelling<V: Owned>(
  edit entries: Entries<V>,
  steps: [Step],
  spelling: Str,
  corrected: Str,
) fails Uncorrectable {
  // A user's release needs this not to be a `proved require` (AGENTS.md).
  spec is_filed_with_own_uses = are_filed_by(old entries, steps) and have_own_uses(old entries)
  spec from = normalize(steps, spelling)
  spec to = normalize(steps, corrected)
  claim if is_filed_with_own_uses {
    succeeds
      == ((old entries).get(from) is some(was)
        and was.history.has(spelling)
        and not would_regroup(old entries, steps, spelling, corrected))
  }

  claim if fails or corrected == spelling { identical(entries, old entries) }
  claim if succeeds and corrected != spelling {
    is_corrected(old entries, entries, from, to, spelling, corrected)
  }

  claim entries.size == (old entries).size and total_count(entries) == total_count(old entries)
  claim if is_filed_with_own_uses { have_own_uses(entries) }

  proof if is_filed_with_own_uses {
    regrouping_shows_in_forms(entries, steps, spelling, corrected)
  }

  form = normalize(steps, spelling)
  new_form = normalize(steps, corrected)
  is_taken = entries.has(new_form)
  edit entry = entries.get(form) else fail :not_recorded(spelling)
  if not entry.history.has(spelling) { fail :not_recorded(spelling) }

  // Spellings share an entry exactly when they share a form, so the form can only change for an
  // entry's one spelling, and to one that's free.
  if new_form != form {
    if is_taken { fail :would_merge(corrected) }
    if entry.history.size > 1 { fail :would_split(corrected) }
  }

  history.correct(edit entry.history, spelling, corrected)
  if new_form != form and entries.swap_remove(form) is some(moved) { entries[new_form] = moved }
  proof if is_filed_with_own_uses {
    correction_keeps_own_uses(old entries, entries, from, to, spelling, corrected)
  }
}

// The claims above are written in terms of these definitions.

// Some other recorded spelling has the form of the old text or the corrected one, but not of both.
pub spec fn would_regroup<V: Owned>(
  entries: Entries<V>,
  steps: [Step],
  spelling: Str,
  corrected: Str,
) -> Bool {
  any _, entry in entries {
    any other, _ in entry.history {
      other != spelling
        and (normalize(steps, other) == normalize(steps, spelling))
          != (normalize(steps, other) == normalize(steps, corrected))
    }
  }
}

// The entry that had one form now has the other, with its value and its corrected history. The
// other entries are as they were.
spec fn is_corrected<V: Owned>(
  before: Entries<V>,
  after: Entries<V>,
  from: Str,
  to: Str,
  spelling: Str,
  corrected: Str,
) -> Bool {
  before.get(from) is some(was)
    and after.get(to) is some(now)
    and identical(now.value, was.value)
    and history.is_corrected(was.history, now.history, spelling, corrected)
    and (to == from
      or (not after.has(from)
        and not before.has(to)
        and every other, _ in was.history { other == spelling }))
    and every form: Text {
      form == from or form == to or identical(after.get(form), before.get(form))
    }
}
