// Lemmas that restate what's known of a snapshot's lists for the entries that they hold, or the
// other way around.

part of restoring

proof fn loaded_entries_share_nothing<V: Owned>(
  listed: [SavedEntry<V>],
  entries: Entries<V>,
  uses: Int,
) {
  require lists_entries(listed, entries),
    are_undamaged(listed.flat_map(saved => saved.spellings), uses)
  claim share_no_spelling(entries)
  claim were_used_before(entries, uses)
  claim have_own_uses(entries)

  flattened_are_apart(listed)
  flattened_has_each(listed)
  prove every one in listed {
    every other in listed {
      one.form == other.form or are_apart_from(one.spellings, other.spellings)
    }
  }

  // The use numbers are quicker to compare in one list than entry by entry.
  listed_uses_are_own(listed.flat_map(saved => saved.spellings), entries, uses)
}

proof fn listed_uses_are_own<V: Owned>(spellings: [SavedSpelling], entries: Entries<V>, uses: Int) {
  require are_undamaged(spellings, uses)
  require every _, entry in entries {
    every text, usage in entry.history {
      any spelling in spellings { spelling.text == text and spelling.usage() == usage }
    }
  }

  claim were_used_before(entries, uses) and have_own_uses(entries)
}

proof fn lists_one_more<V: Owned>(
  listed: [SavedEntry<V>],
  at: Int,
  before: Entries<V>,
  after: Entries<V>,
) {
  require 0 <= at < listed.size, lists_entries(listed[..at], before)
  require not before.has(listed[at].form)
  require after.get(listed[at].form) is some(entry)
    and identical(listed[at].value, entry.value)
    and lists_history(listed[at].spellings, entry.history)
  require every form: Text {
    form == listed[at].form or identical(after.get(form), before.get(form))
  }

  claim lists_entries(listed[..at + 1], after)
}

pub proof fn saved_entries_are_undamaged<V: Owned>(
  listed: [SavedEntry<V>],
  entries: Entries<V>,
  uses: Int,
) {
  require lists_entries(listed, entries), share_no_spelling(entries)
  require were_used_before(entries, uses), have_own_uses(entries)
  require 0 <= uses, listed.sum(saved => sum_of_counts(saved.spellings)) <= uses
  claim every saved in listed { saved.spellings.size > 0 }
  claim are_undamaged(listed.flat_map(saved => saved.spellings), uses)

  prove every one in listed {
    every other in listed {
      one.form == other.form or are_apart_from(one.spellings, other.spellings)
    }
  }

  prove are_apart_by_entry(listed)
  prove every saved in listed {
    every spelling in saved.spellings {
      spelling.count >= 1 and 0 <= spelling.first_use <= spelling.latest_use < uses
    }
  }

  flattened_are_apart(listed)
  flattened_total(listed)
}

// Entries that have been saved and loaded again are still filed by the steps that they were.
pub proof fn reloaded_entries_fit<V: Owned>(
  listed: [SavedEntry<V>],
  before: Entries<V>,
  after: Entries<V>,
  steps: [Step],
) {
  require lists_entries(listed, before), lists_entries(listed, after), are_filed_by(before, steps)
  claim are_filed_by(after, steps) and are_grouped_by(after, steps)
  claim hold_the_same(before, after)
}

// Entries that were filed by the steps already keep their forms.
pub proof fn refiled_entries_stay<V: Owned>(before: Entries<V>, after: Entries<V>, steps: [Step]) {
  require differ_only_in_forms(before, after),
    are_filed_by(before, steps),
    are_filed_by(after, steps)
  claim every form: Text { identical(after.get(form), before.get(form)) }

  prove every form, entry in before { form == normalize(steps, entry.history.key_at(0)) }
}

spec fn hold_the_same<V: Owned>(one: Entries<V>, other: Entries<V>) -> Bool {
  every form: Text {
    one.has(form) == other.has(form)
      and if one.get(form) is some(was) and other.get(form) is some(now) {
        identical(was.value, now.value)
          and every spelling: Text { was.history.get(spelling) == now.history.get(spelling) }
      }
  }
}

proof fn flattened_has_each<V: Owned>(listed: [SavedEntry<V>]) {
  claim every spelling: SavedSpelling {
    listed.flat_map(saved => saved.spellings).has(spelling)
      == any saved in listed { saved.spellings.has(spelling) }
  }
}

proof fn flattened_total<V: Owned>(listed: [SavedEntry<V>]) {
  claim sum_of_counts(listed.flat_map(saved => saved.spellings))
    == listed.sum(saved => sum_of_counts(saved.spellings))

  if listed.last() is some(last) {
    earlier = listed[..listed.size - 1]
    flattened_total(earlier)
  }
}

proof fn flattened_are_apart<V: Owned>(listed: [SavedEntry<V>]) {
  claim are_all_apart(listed.flat_map(saved => saved.spellings)) == are_apart_by_entry(listed)

  if listed.last() is some(last) {
    earlier = listed[..listed.size - 1]
    flattened_are_apart(earlier)
    prove are_apart_from(last.spellings, earlier.flat_map(saved => saved.spellings))
      == every saved in earlier { are_apart_from(last.spellings, saved.spellings) }
  }
}

spec fn are_apart_by_entry<V: Owned>(listed: [SavedEntry<V>]) -> Bool {
  every at, saved in listed {
    are_all_apart(saved.spellings)
      and every earlier in 0..at { are_apart_from(saved.spellings, listed[earlier].spellings) }
  }
}

spec fn are_all_apart(spellings: [SavedSpelling]) -> Bool {
  opaque

  every at, spelling in spellings {
    every earlier in 0..at { are_apart(spelling, spellings[earlier]) }
  }
}

spec fn are_apart_from(spellings: [SavedSpelling], others: [SavedSpelling]) -> Bool {
  opaque

  every spelling in spellings {
    every other in others { are_apart(spelling, other) }
  }
}

// They have neither their text nor a use number in common.
spec fn are_apart(one: SavedSpelling, other: SavedSpelling) -> Bool {
  one.text != other.text and share_no_use(one.usage(), other.usage())
}
