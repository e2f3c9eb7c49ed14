// Lets the user choose the value that each merge ends with.

part of plans

// The plan has no merge with this form or spelling.
pub data NoSuchMerge { name: Text }

NoSuchMerge is Shown {
  fn text(self) -> Text { "the plan has no merge for \"{@name}\"" }
}

// Settles the merge that has this form, by choosing the merged entry's value. It replaces any
// earlier choice.
pub fn Plan.settle(edit self, form: Str, take value: V) fails NoSuchMerge {
  claim succeeds == (old @merges).has(form)
  claim if succeeds {
    @has_settled(form, :given(old value), old self)
  } else {
    identical(self, old self)
  }

  if not @merges.has(form) { fail NoSuchMerge { name: form } }
  @settled[form] = :given(value)
}

// Settles the merge that lists this exact spelling, by keeping the value that the spelling has when
// the plan is applied.
pub fn Plan.keep(edit self, spelling: Str) fails NoSuchMerge {
  spec merged = normalize(old @steps, spelling)
  claim succeeds == (@merges.get(merged) is some(shown) and lists(shown, spelling))
  claim if succeeds {
    @has_settled(merged, :kept(spelling), old self)
  } else {
    identical(self, old self)
  }

  form = normalize(@steps, spelling)
  candidates = @merges.get(form) else fail NoSuchMerge { name: spelling }
  if not candidates.any(candidate => candidate.spellings.has(spelling)) {
    fail NoSuchMerge { name: spelling }
  }

  @settled[form] = :kept(spelling)
}

// Calls decide with the candidates of each unsettled merge. It returns the merged entry's value, or
// none to leave that merge unsettled.
pub fn Plan.settle_with(edit self, decide: fn([Candidate<V>]) -> V?) {
  claim @shows_same_as(old self)

  // An earlier choice is never replaced.
  claim every form, choice in old @settled { identical(@settled.get(form), some(choice)) }

  // Every other merge gets just what decide returns for it, so one that it skips stays unsettled.
  claim every form, candidates in @merges {
    (old @settled).has(form) or is_given(@settled.get(form), decide(candidates))
  }

  merges = @merges.map((form, candidates) => (form[..], candidates[..]))
  unsettled = merges.filter(((form, _)) => not @settled.has(form))

  // These are the merges whose forms unsettled() lists, in the same order.
  spec forms = @unsettled()
  prove merges.map(merge => merge.0) == @merges.keys()
  prove unsettled.map(merge => merge.0) == forms
  prove unsettled.size == forms.size
  prove every merge in unsettled { identical(@merges[merge.0], merge.1) }
  prove every turn, merge in unsettled { merge.0 == forms[turn] }

  for turn, (form, candidates) in unsettled {
    invariant every other, shown in @merges {
      if forms[..turn].has(other) {
        is_given(@settled.get(other), decide(shown))
      } else {
        identical(@settled.get(other), (old @settled).get(other))
      }
    }

    if decide(candidates) is some(value) { @settled[form] = :given(value) }
  }
}

// Returns the forms of the merges that still have to be settled.
pub fn Plan.unsettled(self) -> List<Text> {
  claim every form: Text {
    result.has(form) == (@merges.has(form) and not @settled.has(form))
  }

  claim result.all_distinct(form => form)

  @merges.keys().filter(form => not @settled.has(form))
}
