// Finds the faults for which a snapshot is refused.

import ./history { share_no_use }
import ./snapshots { SavedSpelling, Snapshot }

pub type Damage =
  // These name an entry by its saved form.
  | no_spellings(Text)
  | repeated_form(Text)
  // These name a spelling.
  | repeated_spelling(Text)
  | count_below_one(Text)
  | negative_first_use(Text)
  | first_use_after_latest(Text)
  | latest_use_too_high(Text)
  // These two spellings have a use number in common.
  | shared_use(Text, Text)
  // These are faults of the whole snapshot.
  | negative_uses
  | counts_exceed_uses

Damage is Shown {
  fn text(self) -> Text {
    fault: Text = match self {
      :no_spellings(form) => "the entry for \"{form}\" has no spellings"
      :repeated_form(form) => "two entries have the form \"{form}\""
      :repeated_spelling(text) => "the spelling \"{text}\" appears twice"
      :count_below_one(text) => "the count of \"{text}\" is below 1"
      :negative_first_use(text) => "the first use of \"{text}\" is negative"
      :first_use_after_latest(text) => "the first use of \"{text}\" is after its latest"
      :latest_use_too_high(text) => "the latest use of \"{text}\" isn't below the number of uses"
      :shared_use(one, other) => "\"{one}\" and \"{other}\" share a use number"
      :negative_uses => "the number of uses is negative"
      :counts_exceed_uses => "the counts add up to more than the number of uses"
    }

    "the snapshot is damaged: {fault}"
  }
}

// Checks the spellings of all of a snapshot's entries, against each other and its number of uses.
pub fn check_spellings(spellings: [SavedSpelling], uses: Int) fails Damage {
  claim succeeds == are_undamaged(spellings, uses)

  check_texts(spellings)
  check_counts(spellings, uses)
  check_use_numbers(spellings, uses)
}

fn check_texts(spellings: [SavedSpelling]) fails Damage {
  claim succeeds == spellings.all_distinct(spelling => spelling.text)

  var texts = Set<Text>()
  for spelling in spellings {
    if not texts.add(spelling.text) { fail :repeated_spelling(spelling.text) }
  }
}

fn check_counts(spellings: [SavedSpelling], uses: Int) fails Damage {
  claim succeeds == have_good_counts(spellings, uses)

  if uses < 0 { fail :negative_uses }
  for spelling in spellings {
    if spelling.count < 1 { fail :count_below_one(spelling.text) }
  }

  if spellings.sum(spelling => i128(spelling.count)) > uses { fail :counts_exceed_uses }
}

fn check_use_numbers(spellings: [SavedSpelling], uses: Int) fails Damage {
  claim succeeds == have_good_use_numbers(spellings, uses)

  var owners = Map<Int, Str>()
  for at, spelling in spellings {
    // The numbers that have owners are just those of the spellings so far.
    invariant every done in spellings[..at] {
      owners.has(done.first_use) and owners.has(done.latest_use)
    }

    invariant every number, _ in owners {
      any done in spellings[..at] { done.first_use == number or done.latest_use == number }
    }

    SavedSpelling { text, first_use, latest_use, .. } = spelling
    if first_use < 0 { fail :negative_first_use(text) }
    if first_use > latest_use { fail :first_use_after_latest(text) }
    if latest_use >= uses { fail :latest_use_too_high(text) }
    if (owners.get(first_use) else owners.get(latest_use)) is some(owner) {
      fail :shared_use(owner, text)
    }

    owners[first_use] = text
    owners[latest_use] = text
  }
}

// The claims above are written in terms of these definitions.

pub spec fn is_undamaged<V: Owned>(snapshot: Snapshot<V>) -> Bool {
  snapshot.entries.all_distinct(saved => saved.form)
    and (every saved in snapshot.entries { saved.spellings.size > 0 })
    and are_undamaged(snapshot.entries.flat_map(saved => saved.spellings), snapshot.uses)
}

pub spec fn are_undamaged(spellings: [SavedSpelling], uses: Int) -> Bool {
  spellings.all_distinct(spelling => spelling.text)
    and have_good_counts(spellings, uses)
    and have_good_use_numbers(spellings, uses)
}

spec fn have_good_counts(spellings: [SavedSpelling], uses: Int) -> Bool {
  uses >= 0
    and (every spelling in spellings { spelling.count >= 1 })
    and spellings.sum(spelling => spelling.count) <= uses
}

spec fn have_good_use_numbers(spellings: [SavedSpelling], uses: Int) -> Bool {
  every at, spelling in spellings {
    0 <= spelling.first_use <= spelling.latest_use < uses
      and every earlier in 0..at { share_no_use(spelling.usage(), spellings[earlier].usage()) }
  }
}
