// All that a map remembers, as plain data.

import json { Json }
import ./damage { Damage, is_undamaged }
import ./entries { Entries, total_count }
import ./history { Display, History, Usage, total_of }
import ./normalization { Step }
import ./plans { Plan, describes, make_plan, replan_with_choices, shows_stakes }
import ./restoring { load_entries }

// A user can edit or build one, so these types promise nothing about what they hold.
pub data Snapshot<V: Owned> {
  steps: List<Step>,
  display: Display,
  // How many uses the map has ever recorded, which is the number that its next use gets.
  uses: Int,
  entries: List<SavedEntry<V>>,
}

pub data SavedEntry<V: Owned> { form: Text, value: V, spellings: List<SavedSpelling> }

pub data SavedSpelling { text: Text, count: Int, first_use: Int, latest_use: Int }

// Later releases have to read what this writes, so the names of these fields, and of the cases of
// Step and Display, have to stay as they are.
pub Snapshot<V: Owned + Json> is Json { is_saved = true }

// Previews the merges and splits that these steps would cause in the entries as they were saved.
// Each split is named by its saved form.
pub fn Snapshot.plan<V: Owned + Copy>(self, steps: [Step]) -> Plan<V> fails Damage {
  claim succeeds == is_undamaged(self)
  claim if succeeds {
    result.steps == steps
      and result.settled.is_empty()
      and result.divided.is_empty()
      and result.has_none_waiting()
  }

  claim if succeeds and load_entries(self) returns saved {
    describes(result, saved) and shows_stakes(result.splits, saved)
  }

  make_plan(load_entries(self), steps)
}

// Brings a stale plan up to date, as a map's replan does.
pub fn Snapshot.replan<V: Owned + Copy + Equal>(self, earlier: Plan<V>) -> Plan<V> fails Damage {
  claim succeeds == is_undamaged(self)
  claim if succeeds {
    result.steps == earlier.steps
      and plans.keeps_divisions(earlier, result)
      and plans.keeps_choices(earlier, result)
      and plans.awaits_lost_divisions(earlier, result)
  }

  claim if succeeds and load_entries(self) returns saved {
    describes(result, saved) and shows_stakes(result.splits, saved)
  }

  replan_with_choices(load_entries(self), earlier)
}

internal fn SavedSpelling.usage(self) -> Usage {
  Usage { count: @count, first_use: @first_use, latest_use: @latest_use }
}

// Returns a copy of the entries, oldest first.
pub fn save_entries<V: Owned + Copy>(entries: Entries<V>) -> List<SavedEntry<V>> {
  claim lists_entries(result, entries)
  claim are_oldest_first(result)
  claim result.sum(saved => sum_of_counts(saved.spellings)) == total_count(entries)

  var dated = entries.map((form, entry) => {
    saved = SavedEntry { form, value: entry.value, spellings: save_history(entry.history) }
    (history.first_use(entry.history), saved)
  })

  // There's one pair for each entry, and sorting only changes their order.
  prove dated.all_distinct(pair => pair.1.form)
  prove dated.sum(pair => sum_of_counts(pair.1.spellings)) == total_count(entries)
  dated.sort_by_int(((first_use, _)) => first_use)
  prove dated.all_distinct(pair => pair.1.form)
  prove every pair in dated { pair.1.spellings.first()?.first_use == pair.0 }

  // This moves the entries, where map would copy each a second time.
  var listed = List<SavedEntry<V>>()
  spec sorted = dated
  for at, (_, saved) in take dated {
    invariant listed.sum(done => sum_of_counts(done.spellings))
      == sorted[..at].sum(pair => sum_of_counts(pair.1.spellings))

    listed.push(saved)
  }

  listed
}

fn save_history(history: History) -> List<SavedSpelling> {
  claim lists_history(result, history) and is_oldest_first(result)
  claim sum_of_counts(result) == total_of(history)

  var saved = history.map((text, usage) => {
    SavedSpelling {
      text,
      count: usage.count,
      first_use: usage.first_use,
      latest_use: usage.latest_use,
    }
  })

  saved.sort_by_int(spelling => spelling.first_use)
  saved
}

// The claims above are written in terms of these definitions.

// The list has each of the entries once, with its form, its value and its history, and no others.
pub spec fn lists_entries<V: Owned>(listed: [SavedEntry<V>], entries: Entries<V>) -> Bool {
  listed.all_distinct(saved => saved.form)
    and (every saved in listed {
      entries.get(saved.form) is some(entry)
        and identical(saved.value, entry.value)
        and lists_history(saved.spellings, entry.history)
    })
    and every form, _ in entries {
      any saved in listed { saved.form == form }
    }
}

// The list has each of the history's spellings once, with its usage, and no others.
pub spec fn lists_history(listed: [SavedSpelling], history: History) -> Bool {
  listed.all_distinct(spelling => spelling.text)
    and (every spelling in listed { history.get(spelling.text) == spelling.usage() })
    and every text, _ in history {
      any spelling in listed { spelling.text == text }
    }
}

pub spec fn are_oldest_first<V: Owned>(listed: [SavedEntry<V>]) -> Bool {
  (every saved in listed {
    saved.spellings.size > 0 and is_oldest_first(saved.spellings)
  })
    and every at in 1..listed.size {
      listed[at - 1].spellings[0].first_use <= listed[at].spellings[0].first_use
    }
}

spec fn is_oldest_first(listed: [SavedSpelling]) -> Bool {
  every at, spelling in listed {
    every earlier in 0..at { listed[earlier].first_use <= spelling.first_use }
  }
}

pub spec fn sum_of_counts(listed: [SavedSpelling]) -> Int { listed.sum(spelling => spelling.count) }
