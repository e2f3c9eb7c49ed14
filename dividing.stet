// Lets the user give each part of a split its own value.

part of plans

// The plan has no split with this form.
pub data NoSuchSplit { name: Text }

NoSuchSplit is Shown {
  fn text(self) -> Text { "the plan has no split for \"{@name}\"" }
}

// The split with this form wasn't given one value for each of its parts.
pub data WrongValueCount { name: Text, parts: Int, values: Int }

WrongValueCount is Shown {
  fn text(self) -> Text {
    "the split for \"{@name}\" needs {@parts} values, but was given {@values}"
  }
}

// Divides the split that has this current form, by giving a value for each of its parts, in order.
// It replaces any earlier division, and unsettles the merges that those parts join.
pub fn Plan.divide<V: Owned + Copy>(edit self, form: Str, take values: List<V>)
    fails NoSuchSplit | WrongValueCount {
  split = @splits.get(form) else fail NoSuchSplit { name: form }
  var divisions: Divisions<V> = Map()
  divisions[form] = share_out(form, split.parts, values)
  @add_divisions(divisions)
}

// Calls decide with the value and the parts of each undivided split. It returns the parts' values,
// or none to leave that split undivided. The plan only changes once every answer is in.
pub fn Plan.divide_with<V: Owned + Copy>(edit self, decide: fn(V, [Part]) -> List<V>?)
    fails WrongValueCount {
  var divisions: Divisions<V> = Map()
  for form, split in @splits {
    if not @divided.has(form) and decide(split.value, split.parts) is some(values) {
      divisions[form] = share_out(form, split.parts, values)
    }
  }

  @add_divisions(divisions)
}

// Pairs each part's form with its value.
fn share_out<V: Owned>(form: Str, parts: [Part], take values: List<V>) -> Map<Text, V>
    fails WrongValueCount {
  if values.size != parts.size {
    fail WrongValueCount { name: form, parts: parts.size, values: values.size }
  }

  var shares = Map<Text, V>()
  for at, value in take values { shares[parts[at].form] = value }
  shares
}

// This takes many divisions at once, so that a merge that they all join is only looked through
// once.
fn Plan.add_divisions<V: Owned + Copy>(edit self, take divisions: Divisions<V>) {
  origins = find_origins(@splits, divisions)
  for form in joined_merges(@merges, divisions) {
    @settled.swap_remove(form)
    if edit @merges.get(form) is some(candidates) {
      show_shares(edit candidates, form, origins, divisions)
    }
  }

  for (form, shares) in divisions.into_list() { @divided[form] = shares }
}

// Returns each spelling of the divided splits, with its split's form.
fn find_origins<V: Owned>(splits: Splits<V>, divisions: Divisions<V>) -> Map<Text, Text> {
  var origins = Map<Text, Text>()
  for form, _ in divisions {
    if splits.get(form) is some(split) {
      for part in split.parts {
        for spelling in part.spellings { origins[spelling] = form }
      }
    }
  }

  origins
}

// Returns the forms of the merges that the divided parts join.
fn joined_merges<V: Owned>(merges: Merges<V>, divisions: Divisions<V>) -> Set<Text> {
  var joined = Set<Text>()
  for _, shares in divisions {
    for form, _ in shares {
      if merges.has(form) { joined.add(form) }
    }
  }

  joined
}

// Has each candidate that's a divided part show that part's value. A candidate's spellings all come
// from one entry, so the first tells which.
fn show_shares<V: Owned + Copy>(
  edit candidates: List<Candidate<V>>,
  form: Str,
  origins: Map<Text, Text>,
  divisions: Divisions<V>,
) {
  for edit candidate in candidates {
    if candidate.spellings.first() is some(spelling)
        and origins.get(spelling) is some(origin)
        and share_of(divisions, origin, form) is some(share) {
      candidate.value = share
    }
  }
}

// Returns the value that was given to the part that goes from the one form to the other.
pub fn share_of<V: Owned>(divisions: Divisions<V>, old_form: Str, new_form: Str) -> read V? {
  shares = try divisions.get(old_form)
  shares.get(new_form)
}
