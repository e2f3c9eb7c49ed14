// How a map stores its entries.

import ./history { History, share_no_use, total_of }
import ./normalization { Step, normalize }

pub data Entry<V: Owned> { history: History, value: V }

// Each entry, under the normalized form that its spellings share.
pub type Entries<V: Owned> = Map<Text, Entry<V>>

// Every spelling is in the entry for its normalized form.
pub spec fn are_filed_by<V: Owned>(entries: Entries<V>, steps: [Step]) -> Bool {
  every form, entry in entries {
    every spelling, _ in entry.history { normalize(steps, spelling) == form }
  }
}

// No spelling is in two entries. This follows from are_filed_by, and doesn't depend on the steps.
pub spec fn share_no_spelling<V: Owned>(entries: Entries<V>) -> Bool {
  every one_form, one in entries {
    every other_form, other in entries {
      one_form == other_form or every spelling, _ in one.history { not other.history.has(spelling) }
    }
  }
}

// Every recorded use has a lower number than this one.
pub spec fn were_used_before<V: Owned>(entries: Entries<V>, use_number: Int) -> Bool {
  every _, entry in entries {
    every _, usage in entry.history { usage.first_use <= usage.latest_use < use_number }
  }
}

// Every spelling has been used, and has use numbers from 0 up that no other spelling has. A user's
// release needs this not to be opaque (AGENTS.md).
pub spec fn have_own_uses<V: Owned>(entries: Entries<V>) -> Bool {
  every _, entry in entries {
    every spelling, usage in entry.history {
      usage.count >= 1 and usage.first_use >= 0 and every _, other in entries {
        every another, its_usage in other.history {
          spelling == another or share_no_use(usage, its_usage)
        }
      }
    }
  }
}

// The sum of all the spellings' counts.
pub spec fn total_count<V: Owned>(entries: Entries<V>) -> Int {
  entries.entry_list().sum(filed => total_of(filed.value.history))
}
