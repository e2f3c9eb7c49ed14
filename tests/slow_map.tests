// A slow model of a map. It has no entries, only a log of uses and a value for each spelling.
import spellmap { Display, SavedEntry, SavedSpelling, Snapshot, SpellMap, Step, Uncorrectable }

// There are few words, so that generated actions often meet.
pub table Word   | text: Str {
  plain          | "ab"
  capital        | "Ab"
  dashed         | "a-b"
  capital_dashed | "A-b"
  padded         | " ab"
  capital_padded | "Ab "
  dash           | "-"
  empty          | ""
}

pub data Rule { trims: Bool, folds: Bool, drops_dashes: Bool }

pub fn Rule.steps(self) -> List<Step> {
  var steps = List<Step>()
  if @trims { steps.push(:trim) }
  if @folds { steps.push(:fold_case) }
  if @drops_dashes { steps.push(:substitute("-", "")) }
  steps
}

pub fn Rule.form(self, spelling: Str) -> Text {
  var form: Text = if @trims { spelling.trim() } else { spelling }
  if @folds { form = form.lower_ascii() }
  if @drops_dashes { form.replace("-", "") } else { form }
}

pub data Model<V: Owned + Copy> {
  rule: Rule,
  log: List<Text> = [],
  // The same log, but with a none in place of each use that was removed.
  numbered: List<Text?> = [],
  values: Map<Text, V> = Map(),
}

// The distinct spellings that have this form under a rule, oldest first.
pub fn Model.group(self, rule: Rule, form: Str) -> List<Text> {
  Set.of(@log.filter(used => rule.form(used) == form)).keys()
}

pub fn Model.spellings(self, spelling: Str) -> List<Text> { @group(@rule, @rule.form(spelling)) }

pub fn Model.count(self, spelling: Str) -> Int { @log.count(used => used == spelling) }

pub fn Model.get(self, spelling: Str) -> V? { @values[try @spellings(spelling).first()] }

pub fn Model.key(self, spelling: Str, display: Display) -> Text? {
  uses = @log.filter(used => @rule.form(used) == @rule.form(spelling))
  match display {
    :first => uses.first()
    :latest => uses.last()
    :most_frequent => uses.max_by(used => @count(used))
  }
}

pub fn Model.put(edit self, spelling: Str, value: V) {
  @log.push(spelling)
  @numbered.push(spelling)
  for same in @spellings(spelling) { @values[same] = value }
}

pub fn Model.remove(edit self, spelling: Str) {
  removed = @spellings(spelling)
  @log.retain(used => not removed.has(used))
  for edit used in @numbered {
    if used is some(text) and removed.has(text) { used = none }
  }
}

// Why a correction is refused, if it is. It may not change which spellings share an entry.
pub fn Model.refusal(self, spelling: Str, corrected: Str) -> Uncorrectable? {
  if not @log.has(spelling) { return :not_recorded(spelling) }
  before = @spellings(spelling).filter(used => used != spelling)
  after = @spellings(corrected).filter(used => used != spelling)
  if not after.all(used => before.has(used)) { return :would_merge(corrected) }
  if after != before { return :would_split(corrected) }
  none
}

// It's as if the corrected text had been typed all along.
pub fn Model.correct(edit self, spelling: Str, corrected: Str) {
  @values[corrected] = @values[spelling]
  for edit used in @log {
    if used == spelling { used = corrected }
  }

  for edit used in @numbered {
    if used == spelling { used = corrected }
  }
}

// Makes a correction in both, or expects the map to refuse it for the model's reason.
pub fn correct_both<V: Owned + Copy>(
  edit map: SpellMap<V>,
  edit model: Model<V>,
  word: Word,
  corrected: Word,
) {
  if model.refusal(word.text, corrected.text) is some(refusal) {
    expect map.correct(word.text, corrected.text) fails refusal
  } else {
    map.correct(word.text, corrected.text)
    model.correct(word.text, corrected.text)
  }
}

pub fn Model.snapshot(self, display: Display) -> Snapshot<V> {
  entries = @log.group_by(used => @rule.form(used)).map((form, uses) => {
    spellings = @spellings(uses[0]).map(text => SavedSpelling {
      text,
      count: @count(text),
      first_use: @numbered.find_where(used => used == text) else panic("it's in the log"),
      latest_use: @numbered.find_last_where(used => used == text) else panic("it's in the log"),
    })

    SavedEntry { form, value: @values[uses[0]], spellings }
  })

  Snapshot { steps: @rule.steps(), display, uses: @numbered.size, entries }
}
