// Compares a plan with a slow model, while someone settles, divides, replans and edits the map in
// any order. The values are customers, and each new one has an email that no other has had.
import spellmap {
  Choice, Damage, NoSuchMerge, NoSuchSplit, Plan, Refusal, SpellMap, WrongValueCount,
}
import ./helpers { Customer }
import ./slow_map { Model, Rule, Word, correct_both }

// The model of a plan is the map as it was seen, and what the user has decided since.
data Draft {
  seen: Model<Customer>,
  next: Rule,
  divided: Map<Text, List<Customer>> = Map(),
  settled: Map<Text, Choice<Customer>> = Map(),
  // The forms that the user has divided at some time, and that have had a split ever since.
  ever_divided: Set<Text> = Set(),
}

// The form, the spellings and the total of each part of an entry. One part is no split.
fn Draft.parts(self, form: Str) -> List<(Text, List<Text>, Int)> {
  parts = @seen.group(@seen.rule, form).group_by(used => @next.form(used))
  if parts.size < 2 { return [] }
  parts.map(
    (new_form, spellings) => (new_form, spellings, spellings.sum(used => @seen.count(used)))
  )
}

fn Draft.split_forms(self) -> List<Text> {
  Set.of(@seen.log.map(used => @seen.rule.form(used))).keys().filter(form => @parts(form).size > 0)
}

fn Draft.split_value(self, form: Str) -> Customer? {
  @seen.get(try @seen.group(@seen.rule, form).first())
}

// The value that a spelling would have without a merge.
fn Draft.own_value(self, spelling: Str) -> Customer {
  form = @seen.rule.form(spelling)
  for at, (_, spellings, _) in @parts(form) {
    if spellings.has(spelling) and @divided.get(form) is some(values) { return values[at] }
  }

  @seen.values[spelling]
}

// The spellings and the value of each candidate. One candidate is no merge.
fn Draft.candidates(self, form: Str) -> List<(List<Text>, Customer)> {
  sources = @seen.group(@next, form).group_by(used => @seen.rule.form(used))
  if sources.size < 2 { return [] }
  sources.map((_, spellings) => (spellings, @own_value(spellings[0])))
}

fn Draft.merge_forms(self) -> List<Text> {
  Set.of(@seen.log.map(used => @next.form(used))).keys().filter(form => @candidates(form).size > 0)
}

fn Draft.unsettled(self) -> List<Text> { @merge_forms().filter(form => not @settled.has(form)) }

fn Draft.waiting(self) -> List<Text> {
  @split_forms().filter(form => @ever_divided.has(form) and not @divided.has(form))
}

fn Draft.divide(edit self, form: Str, values: [Customer]) {
  @ever_divided.add(form)
  @divided[form] = values
  for (new_form, _, _) in @parts(form) { @settled.swap_remove(new_form) }
}

fn Draft.replanned(self, now: Model<Customer>) -> Draft {
  var later = Draft { seen: now, next: @next }
  later.ever_divided = @ever_divided.intersection(Set.of(later.split_forms()))
  for form, values in @divided {
    if later.parts(form) == @parts(form) and later.split_value(form) == @split_value(form) {
      later.divided[form] = values
    }
  }

  for form, choice in @settled {
    if later.candidates(form) == @candidates(form) { later.settled[form] = choice }
  }

  later
}

fn Draft.is_stale(self, now: Model<Customer>) -> Bool {
  later = @replanned(now)
  later.divided.size < @divided.size
    or (@merge_forms() + later.merge_forms()).any(
      form => later.candidates(form) != @candidates(form)
    )
    or (@split_forms() + later.split_forms()).any(form => {
      later.parts(form).map(part => (part.0, part.1)) != @parts(form).map(part => (part.0, part.1))
    })
}

fn Draft.applied(self, now: Model<Customer>) -> Model<Customer> {
  later = Draft { ..self, seen: now }
  values = Map.of(
    now.log,
    spelling => (
      spelling,
      match @settled.get(@next.form(spelling)) {
        some(:given(value)) => value
        some(:kept(kept)) => later.own_value(kept)
        none => later.own_value(spelling)
      },
    ),
  )

  Model { ..now, rule: @next, values }
}

// With two ids, a new customer is often == to the one that it replaces.
type Id = Int where 0 <= it <= 1

type Action =
  | put(Word, Id)
  | edit_email(Word)
  | record_use(Word)
  | remove(Word)
  | correct(Word, Word)
  | keep(Word)
  | settle(Word, Id)
  | keep_in_each_merge(Bool)
  | divide(Word, Id)
  | divide_wrongly(Word)
  | divide_the_rest(Id)
  | replan
  // If the plan is approved, a new one is made for this rule.
  | apply(Rule)
  // These two do the same by way of a snapshot.
  | replan_snapshot
  | restore_with(Rule)
  | restore

type Session { map: SpellMap<Customer>, model: Model<Customer>, plan: Plan<Customer>, draft: Draft }

fn Session.new(rule: Rule, next: Rule) -> Session {
  var map = SpellMap<Customer>.new(rule.steps()), model = Model<Customer> { rule }
  for word in Word.all {
    map.put(word.text, Customer(0, word.text))
    model.put(word.text, Customer(0, word.text))
  }

  Session { plan: map.plan(next.steps()), draft: Draft { seen: model, next }, map, model }
}

fn customers(count: Int, first_id: Id, email: Str) -> List<Customer> {
  List.filled_by(count, at => Customer((first_id + at) % 2, "{email}, part {at}"))
}

fn Session.act(edit self, action: Action, email: Str) {
  match action {
    :put(word, id) => {
      @map.put(word.text, Customer(id, email))
      @model.put(word.text, Customer(id, email))
    }
    :edit_email(word) => {
      if edit @map.get(word.text) is some(customer) { customer.email = email }
      for same in @model.spellings(word.text) { @model.values[same].email = email }
    }
    :record_use(word) => {
      @map.record_use(word.text)
      if @model.get(word.text) is some(value) { @model.put(word.text, value) }
    }
    :remove(word) => {
      @map.remove(word.text)
      @model.remove(word.text)
    }
    :correct(word, corrected) => correct_both(edit @map, edit @model, word, corrected)
    :keep(word) => @keep(word.text)
    :settle(word, id) => {
      form = @draft.next.form(word.text)
      if @draft.merge_forms().has(form) {
        @plan.settle(form, Customer(id, email))
        @draft.settled[form] = :given(Customer(id, email))
      } else {
        expect @plan.settle(form, Customer(id, email)) fails NoSuchMerge { .. }
      }
    }
    :keep_in_each_merge(is_oldest) => for form in @draft.unsettled() {
      spellings = @draft.seen.group(@draft.next, form)
      @keep(spellings[if is_oldest { 0 } else { spellings.size - 1 }])
    }
    :divide(word, id) => {
      form = @draft.seen.rule.form(word.text)
      values = customers(@draft.parts(form).size, id, email)
      if values.is_empty() {
        expect @plan.divide(form, values) fails NoSuchSplit { .. }
      } else {
        @plan.divide(form, values)
        @draft.divide(form, values)
      }
    }
    :divide_wrongly(word) => {
      form = @draft.seen.rule.form(word.text)
      if @draft.split_forms().has(form) and not @draft.divided.has(form) {
        expect @plan.divide_with((_, parts) => {
          is_wrong = @draft.seen.rule.form(parts[0].spellings[0]) == form
          customers(parts.size + if is_wrong { 1 } else { 0 }, 0, email)
        }) fails WrongValueCount { .. }
      }
    }
    :divide_the_rest(id) => {
      @plan.divide_with((_, parts) => customers(parts.size, id, "{email}, {parts[0].form}"))
      for form in @draft.split_forms().filter(form => not @draft.divided.has(form)) {
        parts = @draft.parts(form)
        @draft.divide(form, customers(parts.size, id, "{email}, {parts[0].0}"))
      }
    }
    :replan => {
      @plan = @map.replan(@plan)
      @draft = @draft.replanned(@model)
    }
    :apply(next) => @apply(next, (edit map, plan) => map.apply(plan))
    :replan_snapshot => {
      @plan = @map.snapshot().replan(@plan)
      @draft = @draft.replanned(@model)
    }
    :restore_with(next) =>
      @apply(next, (edit map, plan) => map = SpellMap.restore_with(map.snapshot(), plan))
    :restore => @map = SpellMap.restore(@map.snapshot())
  }

  @expect_agreement()
}

fn Session.keep(edit self, spelling: Str) {
  form = @draft.next.form(spelling)
  if @draft.candidates(form).any(((spellings, _)) => spellings.has(spelling)) {
    @plan.keep(spelling)
    @draft.settled[form] = :kept(spelling)
  } else {
    expect @plan.keep(spelling) fails NoSuchMerge { .. }
  }
}

fn Session.apply(
  edit self,
  next: Rule,
  approve: fn(edit SpellMap<Customer>, Plan<Customer>) fails Damage | Refusal,
) {
  if @draft.is_stale(@model) {
    expect approve(edit @map, @plan) fails :stale
  } else if not @draft.waiting().is_empty() {
    expect approve(edit @map, @plan) fails :waiting(forms) and forms == @draft.waiting()
  } else if not @draft.unsettled().is_empty() {
    expect approve(edit @map, @plan) fails :unsettled(_)
  } else {
    approve(edit @map, @plan)
    @model = @draft.applied(@model)
    @plan = @map.plan(next.steps())
    @draft = Draft { seen: @model, next }
  }
}

// This compares emails too, which == on customers wouldn't.
fn Session.expect_agreement(self) {
  for word in Word.all {
    expect @map.get(word.text)?.fields() == @model.get(word.text)?.fields()
  }

  expect @plan.merges.keys() == @draft.merge_forms() and @plan.splits.keys() == @draft.split_forms()
  for form, candidates in @plan.merges {
    expect candidates.map(candidate => (candidate.spellings, candidate.value.fields()))
      == @draft.candidates(form).map(((spellings, value)) => (spellings, value.fields()))
  }

  for form, split in @plan.splits {
    expect split.value.fields() == @draft.split_value(form)?.fields()
    expect split.parts.map(part => (part.form, part.spellings, part.total)) == @draft.parts(form)
  }

  expect @plan.waiting() == @draft.waiting()
  expect @plan.settled == @draft.settled and @plan.divided.size == @draft.divided.size
  for form, values in @draft.divided {
    expect @plan.divided[form].map((new_form, value) => (new_form, value.fields()))
      == List.filled_by(values.size, at => (@draft.parts(form)[at].0, values[at].fields()))
  }
}

// Takes the actions, and then whatever it takes to have the plan approved.
fn play(rule: Rule, next: Rule, actions: [Action]) {
  var session = Session(rule, next)
  ending: [Action; 4] = [:apply(rule), :replan, :keep_in_each_merge(false), :apply(rule)]
  for turn, action in actions + ending { session.act(action, "turn {turn}") }
  if not session.draft.waiting().is_empty() {
    mending: [Action; 3] = [:divide_the_rest(0), :keep_in_each_merge(false), :apply(rule)]
    for action in mending { session.act(action, "at last") }
  }
}

test "a plan agrees with the model, in whatever order it's worked on" (
  rule: Rule,
  next: Rule,
  actions: List<Action>,
) {
  play(rule, next, actions)
}

// Under these two rules, most parts join a merge.
const folding = Rule { trims: false, folds: true, drops_dashes: false }
const undashing = Rule { trims: false, folds: false, drops_dashes: true }

test "a plan that's been divided and settled agrees with the model, whatever comes next" (
  actions: List<Action>,
) {
  start: [Action; 2] = [:divide(:plain, 1), :keep_in_each_merge(true)]
  play(folding, undashing, start + actions)
}
