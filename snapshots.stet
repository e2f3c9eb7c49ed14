// All that a map remembers, as plain data.

import json { Json }
import ./damage { Damage, is_undamaged }
import ./entries { Entries }
import ./history { Display, History, Usage }
import ./normalization { Step }
import ./plans { Plan, describes, make_plan, remake_plan, shows_stakes }
import ./restoring { load_entries }

// A user can edit or build one, so these types promise nothing about what they hold.
pub data Snapshot<V: Owned> {
  steps: List<Step>,
  display: Display,
  // How many uses the map has ever recorded, which is the number that its next use gets.
  uses: Int,
  entries: List<SavedEntry<V>>,
}

pub data SavedEntry<V: Owned> { form: Text, value: V, spellings: List<SavedSpelling> }

pub data SavedSpelling { text: Text, count: Int, first_use: Int, latest_use: Int }

// Later releases have to read what this writes, so the names of these fields, and of the cases of
// Step and Display, have to stay as they are.
pub Snapshot<V: Owned + Json> is Json { is_saved = true }

// Previews the merges and splits that these steps would cause in the entries as they were saved.
// Each split is named by its saved form.
pub fn Snapshot.plan<V: Owned + Copy>(self, steps: [Step]) -> Plan<V> fails Damage {
  claim succeeds == is_undamaged(self)
  claim if succeeds {
    result.steps == steps and result.settled.is_empty() and result.divided.is_empty()
  }

  claim if succeeds and load_entries(self) returns saved {
    describes(result, saved) and shows_stakes(result.splits, saved)
  }

  make_plan(load_entries(self), steps)
}

// Brings a stale plan up to date, as a map's replan does.
pub fn Snapshot.replan<V: Owned + Copy + Equal>(self, earlier: Plan<V>) -> Plan<V> fails Damage {
  claim succeeds == is_undamaged(self)
  claim if succeeds {
    result.steps == earlier.steps
      and plans.keeps_divisions(earlier, result)
      and plans.keeps_choices(earlier, result)
  }

  claim if succeeds and load_entries(self) returns saved {
    describes(result, saved) and shows_stakes(result.splits, saved)
  }

  remake_plan(load_entries(self), earlier)
}

internal fn SavedSpelling.usage(self) -> Usage {
  Usage { count: @count, first_use: @first_use, latest_use: @latest_use }
}

// Returns a copy of the entries, oldest first.
pub fn save_entries<V: Owned + Copy>(entries: Entries<V>) -> List<SavedEntry<V>> {
  var dated = entries.map((form, entry) => {
    saved = SavedEntry { form, value: entry.value, spellings: save_history(entry.history) }
    (history.first_use(entry.history), saved)
  })

  dated.sort_by_int(((first_use, _)) => first_use)

  // This moves the entries, where map would copy each a second time.
  var listed = List<SavedEntry<V>>()
  for (_, saved) in take dated { listed.push(saved) }
  listed
}

fn save_history(history: History) -> List<SavedSpelling> {
  var saved = history.map((text, usage) => {
    SavedSpelling {
      text,
      count: usage.count,
      first_use: usage.first_use,
      latest_use: usage.latest_use,
    }
  })

  saved.sort_by_int(spelling => spelling.first_use)
  saved
}

// The claims above are written in terms of these definitions.

// The list has each of the entries once, with its form, its value and its history, and no others.
pub spec fn lists_entries<V: Owned>(listed: [SavedEntry<V>], entries: Entries<V>) -> Bool {
  listed.all_distinct(saved => saved.form)
    and (every saved in listed {
      entries.get(saved.form) is some(entry)
        and identical(saved.value, entry.value)
        and lists_history(saved.spellings, entry.history)
    })
    and every form, _ in entries {
      any saved in listed { saved.form == form }
    }
}

// The list has each of the history's spellings once, with its usage, and no others.
pub spec fn lists_history(listed: [SavedSpelling], history: History) -> Bool {
  listed.all_distinct(spelling => spelling.text)
    and (every spelling in listed { history.get(spelling.text) == spelling.usage() })
    and every text, _ in history {
      any spelling in listed { spelling.text == text }
    }
}
