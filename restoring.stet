// Turns a snapshot back into a map's entries.

import ./damage { Damage, check_spellings }
import ./entries { Entries, Entry }
import ./history { History }
import ./snapshots { SavedSpelling, Snapshot }

// Returns a snapshot's entries under their saved forms, whether or not those fit its steps.
pub fn load_entries<V: Owned + Copy>(snapshot: Snapshot<V>) -> Entries<V> fails Damage {
  check_spellings(snapshot.entries.flat_map(saved => saved.spellings), snapshot.uses)
  var entries: Entries<V> = Map()
  for saved in snapshot.entries {
    if entries.has(saved.form) { fail :repeated_form(saved.form) }
    history = load_history(saved.spellings) else fail :no_spellings(saved.form)
    entries[saved.form] = Entry { history, value: saved.value }
  }

  entries
}

fn load_history(spellings: [SavedSpelling]) -> History? {
  History.of(Map.of(spellings, spelling => (spelling.text, spelling.usage())))
}
