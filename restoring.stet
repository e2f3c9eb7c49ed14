// Turns a snapshot back into a map's entries.

part proofs/restoring

import ./damage { Damage, are_undamaged, check_spellings, is_undamaged }
import ./entries {
  Entries, Entry, are_filed_by, have_own_uses, share_no_spelling, total_count, were_used_before,
}
import ./history { History, share_no_use, total_of }
import ./normalization { Step, normalize }
import ./snapshots {
  SavedEntry, SavedSpelling, Snapshot, lists_entries, lists_history, sum_of_counts,
}

// The snapshot's steps would merge or split its entries.
pub data NeedsPlan {}

NeedsPlan is Shown {
  fn text(self) -> Text {
    "the snapshot needs a plan, since its steps would merge or split entries"
  }
}

// Returns a snapshot's entries under their saved forms, whether or not those fit its steps.
pub fn load_entries<V: Owned + Copy>(snapshot: Snapshot<V>) -> Entries<V> fails Damage {
  claim succeeds == is_undamaged(snapshot)
  claim if succeeds { lists_entries(snapshot.entries, result) }
  claim if succeeds {
    share_no_spelling(result) and were_used_before(result, snapshot.uses)
  }

  claim if succeeds { have_own_uses(result) }
  claim if succeeds { total_count(result) <= snapshot.uses }

  check_spellings(snapshot.entries.flat_map(saved => saved.spellings), snapshot.uses)
  proof flattened_are_apart(snapshot.entries)
  var entries: Entries<V> = Map()
  for at, saved in snapshot.entries {
    invariant lists_entries(snapshot.entries[..at], entries)
    invariant every done in snapshot.entries[..at] { done.spellings.size > 0 }
    invariant total_count(entries)
      == snapshot.entries[..at].sum(done => sum_of_counts(done.spellings))

    // A form that's taken is damage, and a repeated spelling has already been refused.
    prove if entries.has(saved.form) { not snapshot.entries.all_distinct(each => each.form) }
    prove saved.spellings.all_distinct(spelling => spelling.text)

    if entries.has(saved.form) { fail :repeated_form(saved.form) }
    history = load_history(saved.spellings) else fail :no_spellings(saved.form)
    spec before = entries
    entries[saved.form] = Entry { history, value: saved.value }
    proof lists_one_more(snapshot.entries, at, before, entries)
  }

  // Every entry has been loaded, and no fault was found.
  prove lists_entries(snapshot.entries, entries) and is_undamaged(snapshot)
  proof flattened_total(snapshot.entries)
  proof loaded_entries_share_nothing(snapshot.entries, entries, snapshot.uses)
  entries
}

fn load_history(spellings: [SavedSpelling]) -> History? {
  claim (result is none) == spellings.is_empty()
  claim if result is some(history) and spellings.all_distinct(spelling => spelling.text) {
    lists_history(spellings, history) and total_of(history) == sum_of_counts(spellings)
  }

  History.of(Map.of(spellings, spelling => (spelling.text, spelling.usage())))
}

// Files each entry, whole and by itself, under the form that these steps give its spellings.
pub fn refile<V: Owned + Copy>(entries: Entries<V>, steps: [Step]) -> Entries<V> fails NeedsPlan {
  claim succeeds == are_grouped_by(entries, steps)
  claim if succeeds {
    are_filed_by(result, steps) and differ_only_in_forms(entries, result)
  }

  claim if succeeds { total_count(result) == total_count(entries) }

  var refiled: Entries<V> = Map()
  for _, entry in entries {
    // The entries so far have been refiled as they were, each under a form of its own.
    invariant are_filed_by(refiled, steps)
    invariant total_count(refiled) + _rest.entry_list().sum(left => total_of(left.value.history))
      == total_count(entries)
    invariant every done, was in entries {
      _rest.has(done) or identical(refiled.get(normalize(steps, was.history.key_at(0))), some(was))
    }

    invariant every _, now in refiled {
      any done, was in entries { not _rest.has(done) and identical(now, was) }
    }

    invariant every one_form, one in entries {
      every other_form, other in entries {
        _rest.has(one_form)
          or _rest.has(other_form)
          or one_form == other_form
          or normalize(steps, one.history.key_at(0)) != normalize(steps, other.history.key_at(0))
      }
    }

    form = normalize(steps, entry.history.key_at(0))
    would_split = entry.history.any((spelling, _) => normalize(steps, spelling) != form)
    if would_split or refiled.has(form) { fail NeedsPlan {} }
    refiled[form] = entry
  }

  refiled
}

// The claims above are written in terms of these definitions.

// Two spellings are in the same entry exactly when these steps give them the same form.
pub spec fn are_grouped_by<V: Owned>(entries: Entries<V>, steps: [Step]) -> Bool {
  every one_form, one in entries {
    every other_form, other in entries {
      every spelling, _ in one.history {
        every another, _ in other.history {
          (one_form == other_form) == (normalize(steps, spelling) == normalize(steps, another))
        }
      }
    }
  }
}

// Each entry of either is in the other, with the same value and history.
pub spec fn differ_only_in_forms<V: Owned>(before: Entries<V>, after: Entries<V>) -> Bool {
  (every _, was in before {
    any _, now in after { identical(now, was) }
  })
    and every _, now in after {
      any _, was in before { identical(now, was) }
    }
}
