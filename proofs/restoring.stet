// Lemmas that relate the list of all of a snapshot's spellings to those of each entry.

part of restoring

proof fn undamaged_entries_are_sound<V: Owned>(
  listed: [SavedEntry<V>],
  entries: Entries<V>,
  uses: Int,
) {
  require lists_entries(listed, entries),
    are_undamaged(listed.flat_map(saved => saved.spellings), uses)
  claim share_no_spelling(entries)
  claim were_used_before(entries, uses)
  claim have_own_uses(entries)

  flattened_are_apart(listed)
  flattened_has_each(listed)
  prove are_apart_by_entry(listed)
  prove every one in listed {
    every other in listed {
      one.form == other.form or are_apart_from(one.spellings, other.spellings)
    }
  }
}

proof fn flattened_has_each<V: Owned>(listed: [SavedEntry<V>]) {
  claim every spelling: SavedSpelling {
    listed.flat_map(saved => saved.spellings).has(spelling)
      == any saved in listed { saved.spellings.has(spelling) }
  }
}

proof fn flattened_total<V: Owned>(listed: [SavedEntry<V>]) {
  claim listed.flat_map(saved => saved.spellings).sum(spelling => spelling.count)
    == listed.sum(saved => saved.spellings.sum(spelling => spelling.count))

  if listed.last() is some(last) {
    earlier = listed[..listed.size - 1]
    flattened_total(earlier)
    prove listed.flat_map(saved => saved.spellings)
      == earlier.flat_map(saved => saved.spellings) + last.spellings
  }
}

proof fn flattened_are_apart<V: Owned>(listed: [SavedEntry<V>]) {
  claim are_all_apart(listed.flat_map(saved => saved.spellings)) == are_apart_by_entry(listed)

  if listed.last() is some(last) {
    earlier = listed[..listed.size - 1]
    flattened_are_apart(earlier)
    prove listed.flat_map(saved => saved.spellings)
      == earlier.flat_map(saved => saved.spellings) + last.spellings
    joined_are_apart(earlier.flat_map(saved => saved.spellings), last.spellings)
    prove are_apart_from(last.spellings, earlier.flat_map(saved => saved.spellings))
      == every saved in earlier { are_apart_from(last.spellings, saved.spellings) }
  }
}

proof fn joined_are_apart(front: [SavedSpelling], back: [SavedSpelling]) {
  claim are_all_apart(front + back)
    == (are_all_apart(front) and are_all_apart(back) and are_apart_from(back, front))

  prove every at, spelling in front { (front + back)[at] == spelling }
  prove every at, spelling in back { (front + back)[front.size + at] == spelling }
}

spec fn are_apart_by_entry<V: Owned>(listed: [SavedEntry<V>]) -> Bool {
  every at, saved in listed {
    are_all_apart(saved.spellings)
      and every earlier in 0..at { are_apart_from(saved.spellings, listed[earlier].spellings) }
  }
}

spec fn are_all_apart(spellings: [SavedSpelling]) -> Bool {
  opaque

  every at, spelling in spellings {
    every earlier in 0..at { are_apart(spelling, spellings[earlier]) }
  }
}

spec fn are_apart_from(spellings: [SavedSpelling], others: [SavedSpelling]) -> Bool {
  opaque

  every spelling in spellings {
    every other in others { are_apart(spelling, other) }
  }
}

// They have neither their text nor a use number in common.
spec fn are_apart(one: SavedSpelling, other: SavedSpelling) -> Bool {
  one.text != other.text and share_no_use(one.usage(), other.usage())
}
