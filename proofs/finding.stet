// Lemmas about finding merges and splits. Each takes what's known of some moves, and restates it
// for all the moves or for the entries.

part of plans

proof fn parts_leave_as<V: Owned>(parts: [Part], leaving: [Move<V>], moves: [Move<V>], form: Str) {
  require leave_as(parts, leaving, form), add_up(parts, leaving, form)
  require every move in leaving { is_among(move, moves) }
  require every move in moves {
    if move.old_form == form { is_among(move, leaving) }
  }

  claim leave_as(parts, moves, form)
  claim add_up(parts, moves, form)
}

proof fn splits_show_parts<V: Owned>(
  splits: Splits<V>,
  moves: [Move<V>],
  entries: Entries<V>,
  steps: [Step],
) {
  require are_moves_of(moves, entries, steps)
  require every form, split in splits { entries.has(form) and is_split_of(split, moves, form) }
  claim shows_parts(splits, entries, steps)
  claim shows_stakes(splits, entries)
  claim have_distinct_parts(splits)
}

// Candidates that were found under different old forms have no spelling in common.
proof fn listed_candidates_arrive<V: Owned>(
  listed: [Candidate<V>],
  found: Map<Text, Candidate<V>>,
  moves: [Move<V>],
  form: Str,
) {
  require listed.size == found.size,
    every at, candidate in listed { identical(candidate, found.value_at(at)) }
  require moves.all_distinct(move => move.spelling)
  require every old_form, candidate in found {
    move_together(candidate.spellings, moves, old_form, form)
  }

  require every move in moves {
    if found.get(move.old_form) is some(candidate) { identical(candidate.value, move.value) }
  }

  claim arrive_as(listed, moves, form)

  // A spelling has one move, so it tells which old form its candidate was found under.
  prove every at, candidate in listed {
    every move in moves {
      if candidate.spellings.has(move.spelling) { move.old_form == found.key_at(at) }
    }
  }
}

proof fn candidates_arrive_as<V: Owned>(
  candidates: [Candidate<V>],
  arriving: [Move<V>],
  moves: [Move<V>],
  form: Str,
) {
  require arrive_as(candidates, arriving, form)
  require every move in arriving { is_among(move, moves) }
  require every move in moves {
    if move.new_form == form { is_among(move, arriving) }
  }

  claim arrive_as(candidates, moves, form)
}

proof fn merges_show_no_extras<V: Owned>(
  merges: Merges<V>,
  moves: [Move<V>],
  entries: Entries<V>,
  steps: [Step],
) {
  require are_moves_of(moves, entries, steps)
  require every form, candidates in merges { arrive_as(candidates, moves, form) }
  claim shows_no_extras(merges, entries, steps, Map())
}

// These terms are only for the proofs, here and in finding.stet.

// Moves from the same entry have the same value.
spec fn agree_on_values<V: Owned>(moves: [Move<V>]) -> Bool {
  every one in moves {
    every other in moves {
      if one.old_form == other.old_form { identical(one.value, other.value) }
    }
  }
}

// Moves from different entries arrive at this new form.
spec fn meet_at<V: Owned>(moves: [Move<V>], form: Str) -> Bool {
  any one in moves {
    any other in moves {
      one.new_form == form and other.new_form == form and one.old_form != other.old_form
    }
  }
}

// Moves leave this old form for different entries.
spec fn part_at<V: Owned>(moves: [Move<V>], form: Str) -> Bool {
  any one in moves {
    any other in moves {
      one.old_form == form and other.old_form == form and one.new_form != other.new_form
    }
  }
}

// These are just the spellings that move from the one form to the other, each listed once.
spec fn move_together<V: Owned>(
  spellings: [Text],
  moves: [Move<V>],
  old_form: Str,
  new_form: Str,
) -> Bool {
  opaque

  spellings.size > 0
    and spellings.all_distinct(spelling => spelling)
    and (every spelling in spellings {
      any move in moves {
        move.spelling == spelling and move.old_form == old_form and move.new_form == new_form
      }
    })
    and every move in moves {
      if move.old_form == old_form and move.new_form == new_form { spellings.has(move.spelling) }
    }
}

// Each candidate is what the moves bring to this form from one entry.
spec fn arrive_as<V: Owned>(candidates: [Candidate<V>], moves: [Move<V>], form: Str) -> Bool {
  are_disjoint(candidates) and every candidate in candidates {
    any move in moves {
      identical(candidate.value, move.value)
        and move_together(candidate.spellings, moves, move.old_form, form)
    }
  }
}

// The split has the value of the moves that leave this form, and the parts that they leave as.
spec fn is_split_of<V: Owned>(split: Split<V>, moves: [Move<V>], form: Str) -> Bool {
  leave_as(split.parts, moves, form) and add_up(split.parts, moves, form) and every move in moves {
    if move.old_form == form { identical(split.value, move.value) }
  }
}

// The parts have the right totals for whatever history the moves from this form came out of.
spec fn add_up<V: Owned>(parts: [Part], moves: [Move<V>], form: Str) -> Bool {
  opaque

  every history: History {
    if every move in moves {
      move.old_form != form or history.get(move.spelling) == move.usage
    } {
      every part in parts { has_total(part, history) }
    }
  }
}

// There's one part for each form that moves go to from this one.
spec fn leave_as<V: Owned>(parts: [Part], moves: [Move<V>], form: Str) -> Bool {
  parts.all_distinct(part => part.form)
    and (every part in parts { move_together(part.spellings, moves, form, part.form) })
    and every move in moves {
      if move.old_form == form {
        any part in parts { part.spellings.has(move.spelling) }
      }
    }
}
