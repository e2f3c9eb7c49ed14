// When and how often each of an entry's spellings was used, and which of them to display.

// If several spellings are the most frequent, the one that was seen first is displayed.
pub type Display = first | latest | most_frequent

// A map numbers the uses of all its spellings in one sequence, so two spellings can be compared
// even if they only came to share an entry later.
pub data Usage { count: Int, first_use: Int, latest_use: Int }

// Each of an entry's spellings, with its usage.
pub type History = Map<Text, Usage> where it.size > 0

pub data Spelling { text: Text, count: Int }

// Returns a history that has just this spelling.
pub fn only(spelling: Str, usage: Usage) -> History {
  claim result.size == 1 and result.get(spelling) == usage
  claim total_of(result) == usage.count

  var history = Map<Text, Usage>()
  history.put(spelling, usage)
  history
}

// Returns the history of a new entry.
pub fn start(spelling: Str, use_number: Int) -> History {
  only(spelling, Usage { count: 1, first_use: use_number, latest_use: use_number })
}

pub fn record(edit history: History, spelling: Str, use_number: Int) {
  claim history.get(spelling) is some(now)
    and now.latest_use == use_number
    and if (old history).get(spelling) is some(was) {
      now.count == was.count + 1 and now.first_use == was.first_use
    } else {
      now.count == 1 and now.first_use == use_number
    }

  claim every other: Text {
    other == spelling or history.get(other) == (old history).get(other)
  }

  claim total_of(history) == total_of(old history) + 1

  unused = Usage { count: 0, first_use: use_number, latest_use: use_number }
  edit usage = history.get_or_insert(spelling, unused)
  usage.count = one_more(usage.count)
  usage.latest_use = use_number
}

// Hands a spelling's uses to the corrected text, which keeps any that it has already.
pub fn correct(edit history: History, spelling: Str, corrected: Str) {
  require history.has(spelling)
  claim if corrected == spelling {
    identical(history, old history)
  } else {
    is_corrected(old history, history, spelling, corrected)
  }

  claim total_of(history) == total_of(old history)

  if corrected == spelling { return }

  usage = history[spelling]

  // A history can't be empty, even for a moment.
  if history.size == 1 {
    history = only(corrected, usage)
  } else {
    history.swap_remove(spelling)
    history[corrected] = if history.get(corrected) is some(own) { usage.plus(own) } else { usage }
  }
}

fn Usage.plus(self, other: Usage) -> Usage {
  Usage {
    count: add_uses(@count, other.count),
    first_use: min(@first_use, other.first_use),
    latest_use: max(@latest_use, other.latest_use),
  }
}

pub fn one_more(uses: Int) -> Int { add_uses(uses, 1) }

// Adds counts of uses. A map that has numbered 2^63 - 1 of them is full, and stops as a full List
// does. At a billion uses a second, that takes 292 years.
pub fn add_uses(uses: Int, more: Int) -> Int { uses.checked_add(more) else out_of_memory() }

pub fn displayed(history: History, display: Display) -> Str {
  claim is_key_for(result, history, display)

  var best = 0
  for at in 1..history.size {
    // No spelling so far is preferred to the best one.
    invariant every earlier in 0..at {
      not display.prefers(history.value_at(earlier), history.value_at(best))
    }

    if display.prefers(history.value_at(at), history.value_at(best)) { best = at }
  }

  history.key_at(best)
}

fn Display.prefers(self, one: Usage, other: Usage) -> Bool {
  match self {
    :most_frequent if one.count != other.count => one.count > other.count
    :first | :most_frequent => one.first_use < other.first_use
    :latest => one.latest_use > other.latest_use
  }
}

pub fn oldest_first(history: History) -> List<Spelling> {
  claim is_listing_of(result, history)

  var seen = history.entry_list()
  seen.sort_by(each => each.value.first_use)
  seen.map(each => Spelling { text: each.key, count: each.value.count })
}

// Returns the number of the earliest use of any of the spellings.
pub fn first_use(history: History) -> Int {
  claim began_at(history, result)

  var earliest = history.value_at(0).first_use
  for _, usage in history { earliest = min(earliest, usage.first_use) }
  earliest
}

// The key is in the history, and no other spelling there has a better right to be displayed.
pub spec fn is_key_for(key: Str, history: History, display: Display) -> Bool {
  history.get(key) is some(shown) and every _, other in history {
    match display {
      :first => shown.first_use <= other.first_use
      :latest => shown.latest_use >= other.latest_use
      :most_frequent => shown.count > other.count
        or (shown.count == other.count and shown.first_use <= other.first_use)
    }
  }
}

// This is the number of the earliest use of any of the spellings.
pub spec fn began_at(history: History, use_number: Int) -> Bool {
  (any _, usage in history { usage.first_use == use_number })
    and every _, usage in history { use_number <= usage.first_use }
}

// The list has each of the history's spellings once, with its count, oldest first.
pub spec fn is_listing_of(listed: [Spelling], history: History) -> Bool {
  listed.size == history.size
    and listed.all_distinct(spelling => spelling.text)
    and (every spelling in listed { history.get(spelling.text)?.count == spelling.count })
    and every at in 1..listed.size {
      history[listed[at - 1].text].first_use <= history[listed[at].text].first_use
    }
}

// The corrected text has replaced the spelling, and the others are as they were.
pub spec fn is_corrected(before: History, after: History, spelling: Str, corrected: Str) -> Bool {
  before.get(spelling) is some(replaced)
    and not after.has(spelling)
    and after.get(corrected) is some(now)
    and takes_over(now, replaced, before.get(corrected))
    and every other: Text {
      other == spelling or other == corrected or after.get(other) == before.get(other)
    }
}

// A corrected text has the uses of the spelling that it replaced, along with any of its own.
pub spec fn takes_over(now: Usage, replaced: Usage, own: Usage?) -> Bool {
  if own is some(was) {
    now.count == replaced.count + was.count
      and now.first_use == min(replaced.first_use, was.first_use)
      and now.latest_use == max(replaced.latest_use, was.latest_use)
  } else {
    now == replaced
  }
}

pub spec fn share_no_use(one: Usage, other: Usage) -> Bool {
  one.first_use != other.first_use
    and one.first_use != other.latest_use
    and one.latest_use != other.first_use
    and one.latest_use != other.latest_use
}

// The sum of the spellings' counts.
pub spec fn total_of(history: History) -> Int { history.entry_list().sum(seen => seen.value.count) }
