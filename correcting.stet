// Corrects a spelling, and keeps its entry under the form that its spellings share.

import ./entries { Entries }
import ./history
import ./normalization { Step, normalize }

pub type Uncorrectable =
  // This exact text isn't one of the map's spellings, though it may reach an entry.
  | not_recorded(Text)
  // This corrected text reaches another entry.
  | would_merge(Text)
  // This corrected text wouldn't have the same form as the entry's other spellings.
  | would_split(Text)

Uncorrectable is Shown {
  fn text(self) -> Text {
    match self {
      :not_recorded(text) => "\"{text}\" isn't a recorded spelling"
      :would_merge(text) => "\"{text}\" reaches another entry"
      :would_split(text) => "\"{text}\" doesn't have the form of the entry's other spellings"
    }
  }
}

internal fn correct_spelling<V: Owned>(
  edit entries: Entries<V>,
  steps: [Step],
  spelling: Str,
  corrected: Str,
) fails Uncorrectable {
  form = normalize(steps, spelling)
  new_form = normalize(steps, corrected)
  is_taken = entries.has(new_form)
  edit entry = entries.get(form) else fail :not_recorded(spelling)
  if not entry.history.has(spelling) { fail :not_recorded(spelling) }

  // Spellings share an entry exactly when they share a form, so the form can only change for an
  // entry's one spelling, and to one that's free.
  if new_form != form {
    if is_taken { fail :would_merge(corrected) }
    if entry.history.size > 1 { fail :would_split(corrected) }
  }

  history.correct(edit entry.history, spelling, corrected)
  if new_form != form and entries.swap_remove(form) is some(moved) { entries[new_form] = moved }
}
