// Makes a plan, by finding where the spellings' moves meet and where they part.

part of plans

internal fn make_plan<V: Owned + Copy>(entries: Entries<V>, steps: [Step]) -> Plan<V> {
  proved require share_no_spelling(entries)
  claim result.steps == steps and result.settled.is_empty() and result.divided.is_empty()
  claim describes(result, entries) and shows_stakes(result.splits, entries)
  claim result.has_none_waiting()

  moves = list_moves(entries, steps)

  // The moves meet exactly where the entries would merge.
  prove every form: Text { meet_at(moves, form) == would_merge(entries, steps, form) }
  merges = find_merges(moves)
  proof merges_show_no_extras(merges, moves, entries, steps)

  // They part exactly where an entry would split.
  prove every form: Text { part_at(moves, form) == would_split(entries, steps, form) }
  splits = find_splits(moves)
  proof splits_show_parts(splits, moves, entries, steps)
  Plan { steps, merges, splits, settled: Map(), divided: Map(), waiting_forms: Set() }
}

fn find_merges<V: Owned + Copy>(moves: [Move<V>]) -> Merges<V> {
  proved require agree_on_values(moves)
  proved require moves.all_distinct(move => move.spelling)
  claim every form: Text { result.has(form) == meet_at(moves, form) }
  claim every form, candidates in result { arrive_as(candidates, moves, form) }
  claim every move in moves {
    if result.get(move.new_form) is some(candidates) {
      offers(candidates, move.spelling, move.value)
    }
  }

  var merges: Merges<V> = Map()
  groups = by_new_form(moves)
  for form, arriving in groups {
    invariant every done: Text {
      merges.has(done) == (groups.has(done) and not _rest.has(done) and meet_at(moves, done))
    }

    invariant every done, candidates in merges { arrive_as(candidates, moves, done) }

    if arriving.any(move => move.old_form != arriving[0].old_form) {
      candidates = list_candidates(arriving)
      proof candidates_arrive_as(candidates, arriving, moves, form)
      merges[form] = candidates
    }
  }

  merges
}

fn list_candidates<V: Owned + Copy>(arriving: [Move<V>]) -> List<Candidate<V>> {
  proved require agree_on_values(arriving)
  proved require arriving.size > 0 and arriving.all_distinct(move => move.spelling)
  proved require every move in arriving { move.new_form == arriving[0].new_form }
  claim arrive_as(result, arriving, arriving[0].new_form)
  claim every move in arriving { offers(result, move.spelling, move.value) }

  var candidates = Map<Text, Candidate<V>>()
  for at, move in arriving {
    invariant every done in arriving[..at] { candidates.has(done.old_form) }
    invariant every form, candidate in candidates {
      move_together(candidate.spellings, arriving[..at], form, arriving[0].new_form)
    }

    // A candidate has the value that all its entry's moves share.
    invariant every other in arriving {
      if candidates.get(other.old_form) is some(candidate) {
        identical(candidate.value, other.value)
      }
    }

    if edit candidates.get(move.old_form) is some(candidate) {
      candidate.spellings.push(move.spelling)
    } else {
      candidates[move.old_form] = Candidate { spellings: [move.spelling], value: move.value }
    }
  }

  // This moves the values, where values() would copy each a second time.
  spec found = candidates
  var listed = List<Candidate<V>>()
  for (_, candidate) in candidates.into_list() { listed.push(candidate) }
  proof listed_candidates_arrive(listed, found, arriving, arriving[0].new_form)
  listed
}

fn find_splits<V: Owned + Copy>(moves: [Move<V>]) -> Splits<V> {
  proved require agree_on_values(moves)
  proved require moves.all_distinct(move => move.spelling)
  claim every form: Text { result.has(form) == part_at(moves, form) }
  claim every form, split in result { is_split_of(split, moves, form) }

  var splits: Splits<V> = Map()
  groups = by_old_form(moves)
  for form, leaving in groups {
    invariant every done: Text {
      splits.has(done) == (groups.has(done) and not _rest.has(done) and part_at(moves, done))
    }

    invariant every done, split in splits { is_split_of(split, moves, done) }

    if leaving.any(move => move.new_form != leaving[0].new_form) {
      parts = list_parts(leaving)
      proof parts_leave_as(parts, leaving, moves, form)
      splits[form] = Split { value: leaving[0].value, parts }
    }
  }

  splits
}

fn list_parts<V: Owned>(leaving: [Move<V>]) -> List<Part> {
  proved require leaving.size > 0 and leaving.all_distinct(move => move.spelling)
  proved require every move in leaving { move.old_form == leaving[0].old_form }
  claim leave_as(result, leaving, leaving[0].old_form)
  claim add_up(result, leaving, leaving[0].old_form)

  by_new_form(leaving).map((form, moves) => make_part(form, moves))
}

fn make_part<V: Owned>(form: Str, moves: [Move<V>]) -> Part {
  claim result.form == form and result.spellings == moves.map(move => move.spelling)
  claim every known: History {
    if every move in moves { known.get(move.spelling) == move.usage } { has_total(result, known) }
  }

  var total = 0
  for at, move in moves {
    invariant total == moves[..at].sum(done => done.usage.count)

    total = history.add_uses(total, move.usage.count)
  }

  Part { form, spellings: moves.map(move => move.spelling), total }
}
