// Compares the package with a slow model that shares none of its code.
import spellmap { Display, SpellMap }
import ./helpers { divide_by_totals, listing, settle_by_sum, tally, through_json }
import ./slow_map { Model, Rule, Word, correct_both }

// A switch to another rule settles each merge by adding up its values. A restart saves and restores
// the map, which the model doesn't notice.
type Action =
  | put(Word, u8)
  | add_one(Word)
  | record_use(Word)
  | remove(Word)
  | correct(Word, Word)
  | switch(Rule)
  | restart

test "a map agrees with the model" (rule: Rule, actions: List<Action>) {
  var map = SpellMap<u8>.new(rule.steps()), model = Model<u8> { rule }
  for action in actions {
    match action {
      :put(word, value) => {
        expect map.put(word.text, value) == model.get(word.text)
        model.put(word.text, value)
      }
      :add_one(word) => {
        map.get_or_insert(word.text, 0) +%= 1
        model.put(word.text, (model.get(word.text) else 0) +% 1)
      }
      :record_use(word) => {
        expect map.record_use(word.text) == (model.get(word.text) is not none)
        if model.get(word.text) is some(value) { model.put(word.text, value) }
      }
      :remove(word) => {
        expect map.remove(word.text) == model.get(word.text)
        model.remove(word.text)
      }
      :correct(word, corrected) => correct_both(edit map, edit model, word, corrected)
      :switch(next) => switch(edit map, edit model, next)
      :restart => map = through_json(map)
    }

    expect_agreement(edit map, model)
  }
}

test "every switch between two rules agrees with the model, with every word in use" {
  first = each_rule()
  var map = SpellMap<u8>.new(first.steps()), model = Model<u8> { rule: first }
  for word in Word.all {
    map.put(word.text, u8(1 << Int(word)))
    model.put(word.text, u8(1 << Int(word)))
  }

  switch(edit map, edit model, each_rule())
  expect_agreement(edit map, model)
}

test "every correction agrees with the model, whichever words are in use" (
  rule: Rule,
  words: List<Word>,
) {
  var map = SpellMap<u8>.new(rule.steps()), model = Model<u8> { rule }
  for word in words {
    map.put(word.text, u8(Int(word)))
    model.put(word.text, u8(Int(word)))
  }

  for word in Word.all {
    for corrected in Word.all {
      var new_map = copy map, new_model = copy model
      correct_both(edit new_map, edit new_model, word, corrected)
      expect new_map.snapshot() == new_model.snapshot(:first)
    }
  }
}

test "adding up the candidates keeps the total of a tally, if nothing splits" (
  rule: Rule,
  words: List<Word>,
) {
  var map = SpellMap<Int>.new(rule.steps())
  for word in words { map.get_or_insert(word.text, 0) += 1 }
  var plan = map.plan(rule.steps() + each_rule().steps())
  expect plan.splits.is_empty()
  settle_by_sum(edit plan)
  map.apply(plan)
  expect map.items().sum(item => item.value) == words.size
}

test "dividing by the totals and adding up the candidates gives the tally of a fresh start" (
  rule: Rule,
  next: Rule,
  words: List<Word>,
) {
  var map = SpellMap<Int>.new(rule.steps()), fresh = SpellMap<Int>.new(next.steps())
  for word in words {
    tally(edit map, word.text)
    tally(edit fresh, word.text)
  }

  var plan = map.plan(next.steps())
  divide_by_totals(edit plan)
  settle_by_sum(edit plan)
  map.apply(plan)
  expect listing(map) == listing(fresh)
}

fn each_rule() -> Rule {
  Rule { trims: each(false, true), folds: each(false, true), drops_dashes: each(false, true) }
}

fn switch(edit map: SpellMap<u8>, edit model: Model<u8>, next: Rule) {
  var plan = map.plan(next.steps()), values = Map<Text, u8>()
  var merges = Set<Text>(), splits = Set<Text>()
  for spelling in model.log {
    (old_form, new_form) = (model.rule.form(spelling), next.form(spelling))
    sources = model.group(next, new_form).group_by(used => model.rule.form(used)).values()
    values[spelling] = u8.wrap(sources.sum(source => Int(model.values[source[0]])))
    if sources.size > 1 {
      merges.add(new_form)
      shown = plan.merges[new_form].map(candidate => (candidate.spellings, candidate.value))
      expect shown == sources.map(source => (source, model.values[source[0]]))
    }

    parts = model.spellings(spelling).group_by(used => next.form(used)).into_list()
    if parts.size > 1 {
      splits.add(old_form)
      split = plan.splits[old_form]
      expect split.value == model.values[spelling]
      expect split.parts.map(part => (part.form, part.spellings)) == parts
      for part in split.parts {
        expect part.total == model.log.count(used => part.spellings.has(used))
      }
    }
  }

  expect plan.merges.keys() == merges.keys() and plan.splits.keys() == splits.keys()
  if not merges.is_empty() { expect map.apply(plan) fails :unsettled(_) }

  plan.settle_with(candidates => u8.wrap(candidates.sum(candidate => Int(candidate.value))))
  map.apply(plan)
  model = Model { ..model, rule: next, values }
}

fn expect_agreement(edit map: SpellMap<u8>, model: Model<u8>) {
  oldest = model.log.group_by(used => model.rule.form(used)).map((_, uses) => uses[0])
  expect map.size() == oldest.size
  for display in Display.all {
    map.display = display
    expect map.snapshot() == model.snapshot(display)
    expect map.items().size == oldest.size
    for index, item in map.items() {
      expect model.key(oldest[index], display) == item.key
        and model.get(oldest[index]) == item.value
    }

    for word in Word.all { expect map.key(word.text) == model.key(word.text, display) }
  }

  for word in Word.all {
    expect map.get(word.text) == model.get(word.text)
    counts = map.spellings(word.text).map(spelling => (spelling.text, spelling.count))
    expect counts == model.spellings(word.text).map(text => (text, model.count(text)))
  }
}
