// Lets the user give each part of a split its own value.

part of plans

// The plan has no split with this form.
pub data NoSuchSplit { name: Text }

NoSuchSplit is Shown {
  fn text(self) -> Text { "the plan has no split for \"{@name}\"" }
}

// The split with this form wasn't given one value for each of its parts.
pub data WrongValueCount { name: Text, parts: Int, values: Int }

WrongValueCount is Shown {
  fn text(self) -> Text {
    "the split for \"{@name}\" needs {@parts} values, but was given {@values}"
  }
}

// Divides the split that has this current form, by giving a value for each of its parts, in order.
// It replaces any earlier division, and unsettles the merges that those parts join.
pub fn Plan.divide<V: Owned + Copy>(edit self, form: Str, take values: List<V>)
    fails NoSuchSplit | WrongValueCount {
  claim succeeds == ((old @splits).get(form)?.parts.size == (old values).size)
  claim if fails { identical(self, old self) }
  claim if succeeds {
    is_division(@divided.get(form), @splits[form].parts, some(old values))
  }

  claim every other: Text {
    other == form or identical(@divided.get(other), (old @divided).get(other))
  }

  // It unsettles the merges that its parts join, and no other.
  claim if succeeds {
    every merged: Text {
      if any part in @splits[form].parts { part.form == merged } {
        not @settled.has(merged)
      } else {
        identical(@settled.get(merged), (old @settled).get(merged))
      }
    }
  }

  claim @is_revision_of(old self)

  split = @splits.get(form) else fail NoSuchSplit { name: form }
  var divisions: Divisions<V> = Map()
  divisions[form] = make_division(form, split.parts, values)
  @add_divisions(divisions)
}

// Calls decide with the value and the parts of each undivided split. It returns the parts' values,
// or none to leave that split undivided. The plan only changes once every answer is in.
pub fn Plan.divide_with<V: Owned + Copy>(edit self, decide: fn(V, [Part]) -> List<V>?)
    fails WrongValueCount {
  claim if fails { identical(self, old self) }
  claim succeeds == every form, split in old @splits {
    (old @divided).has(form)
      or if decide(split.value, split.parts) is some(values) { values.size == split.parts.size }
  }

  // An earlier division is never replaced, and every other split gets just what decide returns.
  claim every form, division in old @divided { identical(@divided.get(form), some(division)) }
  claim if succeeds {
    every form, split in @splits {
      (old @divided).has(form)
        or is_division(@divided.get(form), split.parts, decide(split.value, split.parts))
    }
  }

  // It unsettles the merges that the newly divided parts join, and no other.
  claim every merged: Text {
    if any form, division in @divided { not (old @divided).has(form) and division.has(merged) } {
      not @settled.has(merged)
    } else {
      identical(@settled.get(merged), (old @settled).get(merged))
    }
  }

  claim @is_revision_of(old self)

  var divisions: Divisions<V> = Map()
  for form, split in @splits {
    invariant are_divisions_of(divisions, @splits)
    invariant every other, shown in @splits {
      if _rest.has(other) or @divided.has(other) {
        not divisions.has(other)
      } else {
        is_division(divisions.get(other), shown.parts, decide(shown.value, shown.parts))
      }
    }

    if not @divided.has(form) and decide(split.value, split.parts) is some(values) {
      divisions[form] = make_division(form, split.parts, values)
    }
  }

  @add_divisions(divisions)
}

// Pairs each part's form with its value.
fn make_division<V: Owned>(form: Str, parts: [Part], take values: List<V>) -> Division<V>
    fails WrongValueCount {
  proved require parts.all_distinct(part => part.form)
  claim succeeds == ((old values).size == parts.size)
  claim if succeeds {
    is_division(some(result), parts, some(old values)) and covers(result, parts)
  }

  if values.size != parts.size {
    fail WrongValueCount { name: form, parts: parts.size, values: values.size }
  }

  var division = Division<V>()
  for at, value in take values {
    invariant every done in 0..at {
      identical(division.get(parts[done].form), some((old values)[done]))
    }

    division[parts[at].form] = value
  }

  division
}

// This takes many divisions at once, so that a merge that they all join is only looked through
// once.
fn Plan.add_divisions<V: Owned + Copy>(edit self, divisions: Divisions<V>) {
  proved require are_divisions_of(divisions, @splits)
  claim every form: Text {
    identical(@divided.get(form), divisions.get(form) else (old @divided).get(form))
  }

  claim every form: Text {
    if is_joined(divisions, form) {
      not @settled.has(form)
    } else {
      identical(@settled.get(form), (old @settled).get(form))
    }
  }

  claim @is_revision_of(old self)

  spec before = self
  origins = find_origins(@splits, divisions)
  joined = joined_merges(@merges, divisions)
  unsettle(edit @settled, joined)
  revalue_merges(edit @merges, joined, origins, divisions)
  put_divisions(edit @divided, divisions)
  stop_waiting(edit @waiting_forms, divisions)

  // The candidates have the same spellings, so each one that was kept is still in its merge.
  prove list_same_spellings(@merges, before.merges)
  prove every form, was in before.merges {
    every spelling: Text {
      if lists(was, spelling) { lists(@merges[form], spelling) }
    }
  }

  // The lemma below takes the plan, so its own claims have to hold again first.
  prove every form, choice in @settled {
    @merges.get(form) is some(candidates)
      and if choice is :kept(spelling) { lists(candidates, spelling) }
  }

  prove every entries: Entries<V> {
    if share_no_spelling(entries) and describes(before, entries) { describes(self, entries) }
  } by {
    divided_plan_describes(before, self, entries, origins, divisions)
  }
}

fn unsettle<V: Owned + Copy>(edit settled: Map<Text, Choice<V>>, forms: Set<Text>) {
  claim every form: Text {
    if forms.has(form) {
      not settled.has(form)
    } else {
      identical(settled.get(form), (old settled).get(form))
    }
  }

  for form in forms { settled.swap_remove(form) }
}

fn put_divisions<V: Owned + Copy>(edit divided: Divisions<V>, divisions: Divisions<V>) {
  claim every form: Text {
    identical(divided.get(form), divisions.get(form) else (old divided).get(form))
  }

  for form, division in divisions { divided[form] = division }
}

fn stop_waiting<V: Owned>(edit waiting: Set<Text>, divisions: Divisions<V>) {
  claim every form: Text {
    waiting.has(form) == ((old waiting).has(form) and not divisions.has(form))
  }

  for form, _ in divisions { waiting.swap_remove(form) }
}

// Returns each spelling of the divided splits, with its split's form.
fn find_origins<V: Owned>(splits: Splits<V>, divisions: Divisions<V>) -> Map<Text, Text> {
  claim are_origins_of(result, splits, divisions)

  var origins = Map<Text, Text>()
  for form, _ in divisions {
    if splits.get(form) is some(split) {
      for part in split.parts {
        for spelling in part.spellings { origins[spelling] = form }
      }
    }
  }

  origins
}

// Returns the forms of the merges that the divided parts join.
fn joined_merges<V: Owned>(merges: Merges<V>, divisions: Divisions<V>) -> Set<Text> {
  claim every form: Text {
    result.has(form) == (merges.has(form) and is_joined(divisions, form))
  }

  var joined = Set<Text>()
  for _, division in divisions {
    for form, _ in division {
      if merges.has(form) { joined.add(form) }
    }
  }

  joined
}

// Has each candidate that's a divided part show that part's value.
fn revalue_merges<V: Owned + Copy>(
  edit merges: Merges<V>,
  joined: Set<Text>,
  origins: Map<Text, Text>,
  divisions: Divisions<V>,
) {
  proved require every form, _ in merges { joined.has(form) or not is_joined(divisions, form) }
  claim merges.keys() == (old merges).keys()
  claim are_merges_revalued(merges, old merges, origins, divisions)

  for form in joined {
    invariant merges.keys() == (old merges).keys()
    invariant every other, was in old merges {
      merges.get(other) is some(now)
        and if joined.has(other) and not _rest.has(other) {
          are_candidates_revalued(now, was, other, origins, divisions)
        } else {
          identical(now, was)
        }
    }

    if edit merges.get(form) is some(candidates) {
      revalue_candidates(edit candidates, form, origins, divisions)
    }
  }
}

fn revalue_candidates<V: Owned + Copy>(
  edit candidates: List<Candidate<V>>,
  form: Str,
  origins: Map<Text, Text>,
  divisions: Divisions<V>,
) {
  claim are_candidates_revalued(candidates, old candidates, form, origins, divisions)

  for edit candidate in candidates {
    if part_value_by_origin(candidate.spellings, form, origins, divisions) is some(value) {
      candidate.value = value
    }
  }
}

// A candidate's spellings all come from one entry, so the first tells which.
fn part_value_by_origin<V: Owned>(
  spellings: [Text],
  form: Str,
  origins: Map<Text, Text>,
  divisions: Divisions<V>,
) -> read V? {
  part_value(divisions, try origins.get(try spellings.first()), form)
}

// Returns the value that was given to the part that goes from the one form to the other.
pub fn part_value<V: Owned>(divisions: Divisions<V>, old_form: Str, new_form: Str) -> read V? {
  division = try divisions.get(old_form)
  division.get(new_form)
}
