import json { Json }
import spellmap { Display, Plan, SavedEntry, SavedSpelling, Snapshot, SpellMap, Step }

// Stores 1 under the first spelling, 2 under the second, and so on.
pub fn numbered(steps: [Step], spellings: [Str]) -> SpellMap<Int> {
  var map = SpellMap<Int>.new(steps)
  for index, spelling in spellings { map.put(spelling, index + 1) }
  map
}

pub fn listing(map: SpellMap<Int>) -> Text {
  map.items().map(item => "{item.key}={item.value}").join(",")
}

// Customers are == when their ids are, so == can't see a new email.
pub type Customer { id: Int, pub email: Text }

pub fn Customer.new(id: Int, email: Str) -> Customer { Customer { id, email } }

// All that a customer holds, for a test to compare.
pub fn Customer.fields(self) -> (Int, Text) { (@id, @email) }

pub Customer is Equal {
  fn equals(self, other: Customer) -> Bool { @id == other.id }
}

// A value that can't be copied.
pub unique type Ticket { pub seat: Int }

// Adds 1 to the spelling's value, this many times.
pub fn tally(edit map: SpellMap<Int>, spelling: Str, times: Int = 1) {
  for _ in 0..times { map.get_or_insert(spelling, 0) += 1 }
}

// Tallies each of the spellings in a new map.
pub fn tallied(steps: [Step], spellings: [Str], display: Display = :first) -> SpellMap<Int> {
  var map = SpellMap<Int>.new(steps, display)
  for spelling in spellings { tally(edit map, spelling) }
  map
}

pub fn languages() -> SpellMap<Int> {
  tallied([:trim, :fold_case], ["Go", "rust", "GO", "Go", "Rust"], :latest)
}

pub fn settle_by_sum(edit plan: Plan<Int>) {
  plan.settle_with(candidates => candidates.sum(candidate => candidate.value))
}

pub fn divide_by_totals(edit plan: Plan<Int>) {
  plan.divide_with((_, parts) => parts.map(part => part.total))
}

pub fn used(text: Str, count: Int, first_use: Int, latest_use: Int) -> SavedSpelling {
  SavedSpelling { text, count, first_use, latest_use }
}

pub fn saved(form: Str, value: Int, spellings: [SavedSpelling]) -> SavedEntry<Int> {
  SavedEntry { form, value, spellings }
}

pub fn through_json<V: Owned + Copy + Json>(map: SpellMap<V>) -> SpellMap<V> {
  SpellMap.restore(json.decode_saved<Snapshot<V>>(json.encode(map.snapshot())))
}
