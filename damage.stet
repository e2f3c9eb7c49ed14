// Finds the faults for which a snapshot is refused.

import ./snapshots { SavedSpelling }

pub type Damage =
  // These name an entry by its saved form.
  | no_spellings(Text)
  | repeated_form(Text)
  // These name a spelling.
  | repeated_spelling(Text)
  | count_below_one(Text)
  | negative_first_use(Text)
  | first_use_after_latest(Text)
  | latest_use_too_high(Text)
  // These two spellings have a use number in common.
  | shared_use(Text, Text)
  // These are faults of the whole snapshot.
  | negative_uses
  | counts_exceed_uses

Damage is Shown {
  fn text(self) -> Text {
    fault: Text = match self {
      :no_spellings(form) => "the entry for \"{form}\" has no spellings"
      :repeated_form(form) => "two entries have the form \"{form}\""
      :repeated_spelling(text) => "the spelling \"{text}\" appears twice"
      :count_below_one(text) => "the count of \"{text}\" is below 1"
      :negative_first_use(text) => "the first use of \"{text}\" is negative"
      :first_use_after_latest(text) => "the first use of \"{text}\" is after its latest"
      :latest_use_too_high(text) => "the latest use of \"{text}\" isn't below the number of uses"
      :shared_use(one, other) => "\"{one}\" and \"{other}\" share a use number"
      :negative_uses => "the number of uses is negative"
      :counts_exceed_uses => "the counts add up to more than the number of uses"
    }

    "the snapshot is damaged: {fault}"
  }
}

// Checks the spellings of all of a snapshot's entries, against each other and its number of uses.
pub fn check_spellings(spellings: [SavedSpelling], uses: Int) fails Damage {
  check_texts(spellings)
  check_counts(spellings, uses)
  check_use_numbers(spellings, uses)
}

fn check_texts(spellings: [SavedSpelling]) fails Damage {
  var texts = Set<Text>()
  for spelling in spellings {
    if not texts.add(spelling.text) { fail :repeated_spelling(spelling.text) }
  }
}

fn check_counts(spellings: [SavedSpelling], uses: Int) fails Damage {
  if uses < 0 { fail :negative_uses }
  for spelling in spellings {
    if spelling.count < 1 { fail :count_below_one(spelling.text) }
  }

  if spellings.sum(spelling => i128(spelling.count)) > uses { fail :counts_exceed_uses }
}

fn check_use_numbers(spellings: [SavedSpelling], uses: Int) fails Damage {
  var owners = Map<Int, Str>()
  for spelling in spellings {
    SavedSpelling { text, first_use, latest_use, .. } = spelling
    if first_use < 0 { fail :negative_first_use(text) }
    if first_use > latest_use { fail :first_use_after_latest(text) }
    if latest_use >= uses { fail :latest_use_too_high(text) }
    if (owners.get(first_use) else owners.get(latest_use)) is some(owner) {
      fail :shared_use(owner, text)
    }

    owners[first_use] = text
    owners[latest_use] = text
  }
}
