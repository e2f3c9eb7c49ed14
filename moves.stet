// Works out where a new normalization would send each spelling.

import ./entries { Entries, share_no_spelling, total_count }
import ./history { Usage, total_of }
import ./normalization { Step, normalize }

// A move borrows the value of the entry that it leaves, so that nothing has to look that up again.
pub data Move<V: Owned> {
  spelling: Text,
  usage: Usage,
  value: read V,
  old_form: Text,
  new_form: Text,
}

// Returns a move for every spelling, oldest first, so that a plan doesn't depend on the order in
// which the entries happen to be stored.
internal fn list_moves<V: Owned>(entries: Entries<V>, steps: [Step]) -> List<Move<V>> {
  claim are_moves_of(result, entries, steps)
  claim if share_no_spelling(entries) { result.all_distinct(move => move.spelling) }
  claim result.sum(move => move.usage.count) == total_count(entries)

  var moves = List<Move<V>>()
  for old_form, entry in entries {
    // The moves so far are from other entries, so none of this one's spellings will be a repeat.
    invariant if share_no_spelling(entries) { moves.all_distinct(move => move.spelling) }
    invariant every move in moves {
      not _rest.has(move.old_form) and is_move_of(move, entries, steps)
    }

    // Every spelling of those entries has its move.
    invariant every done, source in entries {
      _rest.has(done) or every spelling, _ in source.history { has_move(moves, done, spelling) }
    }

    // Each count is either in a move or still to come.
    invariant moves.sum(move => move.usage.count)
        + _rest.entry_list().sum(left => total_of(left.value.history))
      == total_count(entries)

    spec due = moves.sum(move => move.usage.count) + total_of(entry.history)
    spec earlier = moves
    for spelling, usage in entry.history {
      // This entry's moves are added after the earlier ones.
      invariant earlier.is_prefix_of(moves)

      // Each of its spellings so far has one.
      invariant every done, _ in entry.history {
        _rest.has(done) or has_move(moves, old_form, done)
      }

      invariant moves.sum(move => move.usage.count)
          + _rest.entry_list().sum(left => left.value.count)
        == due

      new_form = normalize(steps, spelling)
      moves.push(Move { spelling, usage, value: entry.value, old_form, new_form })
    }

    prove every form: Text {
      every spelling: Text {
        if has_move(earlier, form, spelling) { has_move(moves, form, spelling) }
      }
    }
  }

  // Sorting only changes their order.
  prove are_moves_of(moves, entries, steps)
  moves.sort_by_int(move => move.usage.first_use)
  moves
}

pub fn by_old_form<V: Owned>(moves: [Move<V>]) -> Map<Text, List<Move<V>>> {
  claim every move in moves {
    result.get(move.old_form) is some(group) and is_among(move, group)
  }

  claim every form, group in result {
    group.size > 0 and every move in group { move.old_form == form and is_among(move, moves) }
  }

  claim if moves.all_distinct(move => move.spelling) {
    every _, group in result { group.all_distinct(move => move.spelling) }
  }

  moves.group_by(move => move.old_form)
}

pub fn by_new_form<V: Owned>(moves: [Move<V>]) -> Map<Text, List<Move<V>>> {
  claim every move in moves {
    result.get(move.new_form) is some(group) and is_among(move, group)
  }

  claim every form, group in result {
    group.size > 0 and every move in group { move.new_form == form and is_among(move, moves) }
  }

  claim if moves.all_distinct(move => move.spelling) {
    every _, group in result { group.all_distinct(move => move.spelling) }
  }

  moves.group_by(move => move.new_form)
}

// Every move is that of a stored spelling, and every stored spelling has a move.
pub spec fn are_moves_of<V: Owned>(moves: [Move<V>], entries: Entries<V>, steps: [Step]) -> Bool {
  (every move in moves { is_move_of(move, entries, steps) }) and every form, entry in entries {
    every spelling, _ in entry.history { has_move(moves, form, spelling) }
  }
}

spec fn is_move_of<V: Owned>(move: Move<V>, entries: Entries<V>, steps: [Step]) -> Bool {
  entries.get(move.old_form) is some(entry)
    and entry.history.get(move.spelling) == move.usage
    and identical(move.value, entry.value)
    and move.new_form == normalize(steps, move.spelling)
}

spec fn has_move<V: Owned>(moves: [Move<V>], form: Str, spelling: Str) -> Bool {
  any move in moves { move.spelling == spelling and move.old_form == form }
}

// Unlike has, this finds a move whose value doesn't equal itself.
pub spec fn is_among<V: Owned>(move: Move<V>, moves: [Move<V>]) -> Bool {
  any other in moves { identical(other, move) }
}
