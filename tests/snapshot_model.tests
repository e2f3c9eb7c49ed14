// Compares restoring with the rules as the owner worded them, on snapshots that no map has written.
import spellmap { Damage, NeedsPlan, SavedSpelling, Snapshot, SpellMap }
import ./helpers { saved, tallied }
import ./slow_map { Rule, Word }

// Every fault that a snapshot has, found by looking at each pair.
fn faults(snapshot: Snapshot<Int>) -> List<Damage> {
  var found = List<Damage>(), all = List<SavedSpelling>()
  for entry in snapshot.entries {
    all.extend(entry.spellings)
    if entry.spellings.is_empty() { found.push(:no_spellings(entry.form)) }
    if snapshot.entries.count(other => other.form == entry.form) > 1 {
      found.push(:repeated_form(entry.form))
    }
  }

  if snapshot.uses < 0 { found.push(:negative_uses) }
  if all.sum(one => i128(one.count)) > snapshot.uses { found.push(:counts_exceed_uses) }
  for at, one in all {
    if one.count < 1 { found.push(:count_below_one(one.text)) }
    if one.first_use < 0 { found.push(:negative_first_use(one.text)) }
    if one.first_use > one.latest_use { found.push(:first_use_after_latest(one.text)) }
    if one.latest_use >= snapshot.uses { found.push(:latest_use_too_high(one.text)) }
    for other in all[at + 1..] {
      if one.text == other.text { found.push(:repeated_spelling(one.text)) }
      if [one.first_use, one.latest_use].any(
        number => [other.first_use, other.latest_use].has(number)
      ) {
        found.push(:shared_use(one.text, other.text))
      }
    }
  }

  found
}

// Spellings share an entry exactly when they have the same form.
fn fits(snapshot: Snapshot<Int>, rule: Rule) -> Bool {
  forms = snapshot.entries.flat_map(
    entry => entry.spellings.map(one => (entry.form, rule.form(one.text)))
  )
  forms.all(one => forms.all(other => (one.0 == other.0) == (one.1 == other.1)))
}

// The same snapshot with today's forms, and oldest first.
fn tidied(snapshot: Snapshot<Int>, rule: Rule) -> Snapshot<Int> {
  entries = snapshot.entries.map(entry => {
    spellings = entry.spellings.sorted_by(one => one.first_use)
    saved(rule.form(spellings[0].text), entry.value, spellings)
  })

  Snapshot { ..snapshot, entries: entries.sorted_by(entry => entry.spellings[0].first_use) }
}

// Small numbers are often at a limit, or the same as another.
type Number = Int where -1 <= it <= 12

// Each edit but the last is to a word's spelling or entry, if the snapshot has one.
type Edit =
  | text(Word, Word)
  | count(Word, Number)
  | first_use(Word, Number)
  | latest_use(Word, Number)
  | form(Word, Word)
  | drop(Word)
  | uses(Number)

fn Edit.make(self, edit snapshot: Snapshot<Int>) {
  if self is :uses(number) { snapshot.uses = number }
  for edit entry in snapshot.entries {
    if self is :drop(word) { entry.spellings.retain(one => one.text != word.text) }
    if self is :form(word, form) and entry.spellings.any(one => one.text == word.text) {
      entry.form = form.text
    }

    for edit one in entry.spellings {
      match self {
        :text(word, text) if one.text == word.text => one.text = text.text
        :count(word, number) if one.text == word.text => one.count = number
        :first_use(word, number) if one.text == word.text => one.first_use = number
        :latest_use(word, number) if one.text == word.text => one.latest_use = number
        else => {}
      }
    }
  }
}

// Every word, filed by one rule but saved with the steps of another. It's listed newest first, and
// has uses to spare, so that not every edit damages it.
fn every_word(filed_by: Rule, rule: Rule) -> Snapshot<Int> {
  var entries = tallied(filed_by.steps(), Word.all.map(word => word.text)).snapshot().entries
  entries.reverse()
  for edit entry in entries { entry.spellings.reverse() }
  Snapshot { steps: rule.steps(), display: :latest, uses: 11, entries }
}

fn expect_agreement(snapshot: Snapshot<Int>, rule: Rule) {
  found = faults(snapshot)
  if not found.is_empty() {
    expect SpellMap.restore(snapshot) fails Damage(in_restoring) and found.has(in_restoring)
    expect snapshot.plan(snapshot.steps) fails in_planning and found.has(in_planning)
    return
  }

  plan = snapshot.plan(snapshot.steps)
  expect fits(snapshot, rule) == (plan.merges.is_empty() and plan.splits.is_empty())
  if fits(snapshot, rule) {
    expect SpellMap.restore(snapshot).snapshot() == tidied(snapshot, rule)
    expect SpellMap.restore_with(snapshot, plan).snapshot() == tidied(snapshot, rule)
  } else {
    expect SpellMap.restore(snapshot) fails NeedsPlan {}
  }
}

test "an edited snapshot is restored or refused as the rules say" (
  filed_by: Rule,
  rule: Rule,
  edits: List<Edit>,
) {
  var snapshot = every_word(filed_by, rule)
  for change in edits {
    var edited = copy snapshot
    change.make(edit edited)
    expect_agreement(edited, rule)

    // Otherwise one fault would hide all the later edits.
    if faults(edited).is_empty() { snapshot = edited }
  }
}

const no_steps = Rule { trims: false, folds: false, drops_dashes: false }

test "any snapshot at all is restored or refused as the rules say" (snapshot: Snapshot<Int>) {
  expect_agreement(Snapshot { ..snapshot, steps: [] }, no_steps)
}
