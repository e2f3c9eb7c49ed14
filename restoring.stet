// Turns a snapshot back into a map's entries.

import ./damage { Damage, check_spellings }
import ./entries { Entries, Entry }
import ./history { History }
import ./normalization { Step, normalize }
import ./snapshots { SavedSpelling, Snapshot }

// The snapshot's steps would merge or split its entries.
pub data NeedsPlan {}

NeedsPlan is Shown {
  fn text(self) -> Text {
    "the snapshot needs a plan, since its steps would merge or split entries"
  }
}

// Returns a snapshot's entries under their saved forms, whether or not those fit its steps.
pub fn load_entries<V: Owned + Copy>(snapshot: Snapshot<V>) -> Entries<V> fails Damage {
  check_spellings(snapshot.entries.flat_map(saved => saved.spellings), snapshot.uses)
  var entries: Entries<V> = Map()
  for saved in snapshot.entries {
    if entries.has(saved.form) { fail :repeated_form(saved.form) }
    history = load_history(saved.spellings) else fail :no_spellings(saved.form)
    entries[saved.form] = Entry { history, value: saved.value }
  }

  entries
}

fn load_history(spellings: [SavedSpelling]) -> History? {
  History.of(Map.of(spellings, spelling => (spelling.text, spelling.usage())))
}

// Files each entry, whole and by itself, under the form that these steps give its spellings.
pub fn refile<V: Owned + Copy>(entries: Entries<V>, steps: [Step]) -> Entries<V> fails NeedsPlan {
  var refiled: Entries<V> = Map()
  for _, entry in entries {
    form = normalize(steps, entry.history.key_at(0))
    would_split = entry.history.any((spelling, _) => normalize(steps, spelling) != form)
    if would_split or refiled.has(form) { fail NeedsPlan {} }
    refiled[form] = entry
  }

  refiled
}
