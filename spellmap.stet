// A map that treats differently written keys as one, and remembers how they were written.

pub module

// A user's release proves parts of this package again, which limits how its guards, claims and
// proofs may be written. Before you change one, read "What a user's release needs" in AGENTS.md.
must not panic

import ./applying { carry_out, check_plan, invents_nothing, is_ready, keeps_values }
import ./correcting { correct_spelling, would_regroup }
import ./damage { is_undamaged }
import ./entries { Entries, Entry, are_filed_by, have_own_uses, total_count, were_used_before }
import ./history { Usage }
import ./normalization
import ./plans { describes, keeps_choices, make_plan, replan_with_choices, replan_without_choices }
import ./restoring { are_grouped_by, differ_only_in_forms, load_entries, refile }
import ./snapshots { are_oldest_first, lists_entries, save_entries }

pub type Step = normalization.Step
pub type Display = history.Display
pub type Spelling = history.Spelling
pub type Uncorrectable = correcting.Uncorrectable
pub type Plan<V: Owned> = plans.Plan<V>
pub type Candidate<V: Owned> = plans.Candidate<V>
pub type Choice<V: Owned> = plans.Choice<V>
pub type Split<V: Owned> = plans.Split<V>
pub type Part = plans.Part
pub type NoSuchMerge = plans.NoSuchMerge
pub type NoSuchSplit = plans.NoSuchSplit
pub type WrongValueCount = plans.WrongValueCount
pub type Refusal = applying.Refusal
pub type Snapshot<V: Owned> = snapshots.Snapshot<V>
pub type SavedEntry<V: Owned> = snapshots.SavedEntry<V>
pub type SavedSpelling = snapshots.SavedSpelling
pub type Damage = damage.Damage
pub type NeedsPlan = restoring.NeedsPlan

// Returns the normalized form of a spelling, by running each step once, in order.
pub fn normalize(steps: [Step], spelling: Str) -> Text { normalization.normalize(steps, spelling) }

pub type SpellMap<V: Owned> {
  pub readonly steps: List<Step>,
  // Which spelling is an entry's key. It can be changed at any time.
  pub display: Display,
  entries: Entries<V>,
  next_use: Int,
}
  claim are_filed_by(@entries, @steps)
  claim were_used_before(@entries, @next_use)
  // Without these two, a map's own snapshot could be refused as damaged.
  claim have_own_uses(@entries)
  claim 0 <= @next_use and total_count(@entries) <= @next_use

pub data Item<V: Owned> { key: Str, value: read V }

pub fn SpellMap.new(take steps: List<Step>, display: Display = :first) -> SpellMap<V> {
  claim result.size() == 0 and result.steps == old steps and result.display == display

  SpellMap { steps, display, entries: Map(), next_use: 0 }
}

// Returns the number of entries.
pub fn SpellMap.size(self) -> Size { @entries.size }

pub fn SpellMap.form_of(self, spelling: Str) -> Text { normalization.normalize(@steps, spelling) }

// Returns the value itself, so "if edit map.get(spelling) is some(value)" can change it in place. A
// lookup doesn't count as a use of the spelling.
pub fn SpellMap.get(self, spelling: Str) -> edit V? {
  edit entry = try @entries.get(@form_of(spelling))
  entry.value
}

pub fn SpellMap.has(self, spelling: Str) -> Bool {
  claim result == (@get(spelling) is not none)

  @entries.has(@form_of(spelling))
}

// Stores a value and records a use of the spelling. Returns the value that it replaced.
pub fn SpellMap.put(edit self, spelling: Str, take value: V) -> ignorable V? {
  claim identical(result, (old self).get(spelling))

  // The value is reached by exactly the spellings that have the same normalized form.
  claim every other: Text {
    if @form_of(other) == @form_of(spelling) {
      identical(@get(other), some(old value))
    } else {
      identical(@get(other), (old self).get(other))
    }
  }

  claim @has_recorded(spelling, old self)

  form = @form_of(spelling)
  if use_entry(edit @entries, edit @next_use, form, spelling) is some(at) {
    return replace(edit @entries.value_at(at).value, value)
  }

  start_entry(edit @entries, edit @next_use, form, spelling, value)
  none
}

// Records a use of the spelling and returns its entry's value, which can be changed in place. If
// there's no such entry, one is first added with the value given.
pub fn SpellMap.get_or_insert(edit self, spelling: Str, take value: V) -> edit V {
  at = @use_or_insert(spelling, value)
  @entries.value_at(at).value
}

// Does all of get_or_insert but lend the value, and returns the entry's position.
fn SpellMap.use_or_insert(edit self, spelling: Str, take value: V) -> Int {
  claim 0 <= result < @entries.size
  claim @entries.key_at(result) == @form_of(spelling)
  claim every other: Text {
    if @form_of(other) == @form_of(spelling) and not (old self).has(spelling) {
      identical(@get(other), some(old value))
    } else {
      identical(@get(other), (old self).get(other))
    }
  }

  claim @has_recorded(spelling, old self)

  form = @form_of(spelling)
  if use_entry(edit @entries, edit @next_use, form, spelling) is some(at) { return at }
  start_entry(edit @entries, edit @next_use, form, spelling, value)
  @entries.size - 1
}

// Records a use of a spelling without storing a value, as when someone searches for it. If it
// reaches no entry, this records nothing and returns false.
pub fn SpellMap.record_use(edit self, spelling: Str) -> ignorable Bool {
  claim result == (old self).has(spelling)
  claim if result { @has_recorded(spelling, old self) } else { identical(self, old self) }
  claim every other: Text { identical(@get(other), (old self).get(other)) }

  use_entry(edit @entries, edit @next_use, @form_of(spelling), spelling) is not none
}

// Every use is recorded by use_entry, or else by start_entry. AGENTS.md says why they're inline.

// Records a use in the entry that has this form, if there is one, and returns its position.
inline fn use_entry<V: Owned>(
  edit entries: Entries<V>,
  edit next_use: Int,
  form: Str,
  spelling: Str,
) -> Int? {
  at = try entries.position(form)
  history.record(edit entries.value_at(at).history, spelling, take_use_number(edit next_use))
  at
}

// Adds an entry with its first use, after all the others. No entry may have this form yet.
inline fn start_entry<V: Owned>(
  edit entries: Entries<V>,
  edit next_use: Int,
  take form: Text,
  spelling: Str,
  take value: V,
) {
  entry = Entry { history: history.start(spelling, take_use_number(edit next_use)), value }
  _ = entries.put(form, entry)
}

inline fn take_use_number(edit next_use: Int) -> Int {
  use_number = next_use
  next_use = history.one_more(use_number)
  use_number
}

// Removes the entry that a spelling reaches, with all of its spellings, and returns its value.
pub fn SpellMap.remove(edit self, spelling: Str) -> ignorable V? {
  claim identical(result, (old self).get(spelling))
  claim @steps == old @steps and @display == old @display
  claim every other: Text {
    if @form_of(other) == @form_of(spelling) {
      not @has(other)
    } else {
      identical(@get(other), (old self).get(other)) and @usage(other) == (old self).usage(other)
    }
  }

  entry = try @entries.swap_remove(@form_of(spelling))
  take entry.value
}

// Replaces a recorded spelling with the text that it should have been, which takes over its uses.
// It never merges or splits entries.
pub fn SpellMap.correct(edit self, spelling: Str, corrected: Str) fails Uncorrectable {
  spec replaced = (old self).usage(spelling)

  // Any recorded spelling can be corrected, unless that would change which others share its entry.
  claim fails == (replaced is none or would_regroup(old @entries, @steps, spelling, corrected))

  claim if fails or corrected == spelling { identical(self, old self) }
  claim @steps == old @steps and @display == old @display and @next_use == old @next_use

  // No value changes, and no entry or count is lost or made up.
  claim @size() == (old self).size() and total_count(@entries) == total_count(old @entries)
  claim if succeeds { identical(@get(corrected), (old self).get(spelling)) }
  claim every other: Text {
    if other != spelling and (old self).usage(other) is not none {
      identical(@get(other), (old self).get(other))
    }
  }

  // The new text takes over the old one's uses, and no other spelling's change.
  claim if succeeds and corrected != spelling {
    @usage(spelling) is none
      and @usage(corrected) is some(now)
      and replaced is some(was)
      and history.takes_over(now, was, (old self).usage(corrected))
  }

  claim every other: Text {
    other == spelling or other == corrected or @usage(other) == (old self).usage(other)
  }

  correct_spelling(edit @entries, @steps, spelling, corrected)
}

// Returns the key to display for the entry that a spelling reaches.
pub fn SpellMap.key(self, spelling: Str) -> Str? {
  claim (result is not none) == @has(spelling)

  // The key is a spelling that was supplied for this same entry.
  claim if result is some(key) {
    @usage(key) is not none and @form_of(key) == @form_of(spelling)
  }

  claim if result is some(key) {
    history.is_key_for(key, @entries[@form_of(spelling)].history, @display)
  }

  entry = try @entries.get(@form_of(spelling))
  history.displayed(entry.history, @display)
}

// Returns all the spellings of the entry that this one reaches, oldest first.
pub fn SpellMap.spellings(self, spelling: Str) -> List<Spelling> {
  claim if @entries.get(@form_of(spelling)) is some(entry) {
    history.is_listing_of(result, entry.history)
  } else {
    result.is_empty()
  }

  entry = @entries.get(@form_of(spelling)) else return []
  history.oldest_first(entry.history)
}

// Returns each entry's key and value, oldest entry first. Neither is copied.
pub fn SpellMap.items(self) -> List<Item<V>> {
  // Each entry is listed, and only once.
  claim result.size == @size() and result.all_distinct(item => @form_of(item.key))
  claim every _, entry in @entries {
    any item in result { item.shows(entry, @display) }
  }

  // An item has the key and the value of the entry that its key reaches.
  claim every item in result {
    @entries.get(@form_of(item.key)) is some(entry) and item.shows(entry, @display)
  }

  claim every at in 1..result.size { @is_as_old_as(result[at - 1].key, result[at].key) }

  var dated = @entries.map((_, entry) => {
    item = Item { key: history.displayed(entry.history, @display), value: entry.value }
    (history.first_use(entry.history), item)
  })

  // There's one item for each entry, and sorting only changes their order.
  prove dated.all_distinct(pair => @form_of(pair.1.key))
  dated.sort_by_int(((first_use, _)) => first_use)
  prove dated.all_distinct(pair => @form_of(pair.1.key))

  prove every pair in dated {
    @entries.get(@form_of(pair.1.key)) is some(entry)
      and pair.1.shows(entry, @display)
      and history.began_at(entry.history, pair.0)
  }

  prove every at in 1..dated.size { @is_as_old_as(dated[at - 1].1.key, dated[at].1.key) }
  dated.map(((_, item)) => item)
}

// Previews the merges and splits that these steps would cause, and changes nothing.
pub fn SpellMap.plan<V: Owned + Copy>(self, steps: [Step]) -> Plan<V> {
  claim result.steps == steps and result.settled.is_empty() and result.divided.is_empty()
  claim describes(result, @entries) and plans.shows_stakes(result.splits, @entries)
  claim result.has_none_waiting()

  make_plan(@entries, steps)
}

// Brings a stale plan up to date. It keeps the divisions and choices of the splits and merges that
// haven't changed. A split that loses its division waits to be divided again.
pub fn SpellMap.replan<V: Owned + Copy + Equal>(self, earlier: Plan<V>) -> Plan<V> {
  claim result.steps == earlier.steps and describes(result, @entries)
  claim plans.shows_stakes(result.splits, @entries)
  claim plans.keeps_divisions(earlier, result) and keeps_choices(earlier, result)
  claim plans.awaits_lost_divisions(earlier, result)

  replan_with_choices(@entries, earlier)
}

// Approves a plan, and switches to its steps. Each part of an undivided split gets a copy of the
// value, but the plan is refused if that split is waiting.
pub fn SpellMap.apply<V: Owned + Copy + Equal>(edit self, plan: Plan<V>) fails Refusal {
  claim if replan_without_choices(old @entries, plan) returns current {
    succeeds == is_ready(plan, current)
  }

  claim if fails { identical(self, old self) } else { @display == old @display }
  claim if succeeds { plan.has_none_waiting() and @steps == plan.steps }
  claim if succeeds { keeps_values(old @entries, @entries, plan) }

  // A spelling that the user kept is one of the map's, so its merge has a value to end with.
  claim if succeeds {
    every _, choice in plan.settled {
      if choice is :kept(spelling) { (old self).usage(spelling) is not none }
    }
  }

  // No value is discarded unless the user has settled its merge or divided its split.
  claim every spelling: Text {
    if (old self).usage(spelling) is not none {
      identical(@get(spelling), (old self).get(spelling))
        or plan.gives_up(spelling)
        or plan.divided.has((old self).form_of(spelling))
    }
  }

  // No spelling is forgotten or made up, and neither is when or how often it was used.
  claim every spelling: Text { @usage(spelling) == (old self).usage(spelling) }

  // This follows from that, but a user's release needs it (AGENTS.md).
  claim every spelling: Text {
    (old self).usage(spelling) is none or @key(spelling) is not none
  }

  check_plan(plan, @entries)

  // A spelling that's kept is in one of the merges, and so in one of the entries.
  prove every _, choice in plan.settled {
    if choice is :kept(spelling) {
      any _, entry in @entries { entry.history.has(spelling) }
    }
  }

  @entries = carry_out(plan, @entries)
  @steps = plan.steps

  prove every spelling: Text {
    if @usage(spelling) is some(usage) { (old self).usage(spelling) == usage }
  }
}

// Returns a copy of all that the map remembers, with its entries and their spellings oldest first.
pub fn SpellMap.snapshot<V: Owned + Copy>(self) -> Snapshot<V> {
  claim @steps == result.steps and @goes_on_from(result)
  claim lists_entries(result.entries, @entries) and are_oldest_first(result.entries)
  claim is_undamaged(result)

  entries = save_entries(@entries)
  proof restoring.saved_entries_are_undamaged(entries, @entries, @next_use)
  Snapshot { steps: @steps, display: @display, uses: @next_use, entries }
}

// Makes a map from a snapshot, with today's forms. It never merges or splits entries.
pub fn SpellMap.restore<V: Owned + Copy>(snapshot: Snapshot<V>) -> SpellMap<V>
    fails Damage | NeedsPlan {
  claim (fails Damage(_)) == not is_undamaged(snapshot)
  claim if load_entries(snapshot) returns saved {
    succeeds == are_grouped_by(saved, snapshot.steps)
      and if succeeds { differ_only_in_forms(saved, result.entries) }
  }

  claim if succeeds {
    result.steps == snapshot.steps and result.goes_on_from(snapshot)
  }

  entries = refile(load_entries(snapshot), snapshot.steps)
  SpellMap { steps: snapshot.steps, display: snapshot.display, entries, next_use: snapshot.uses }
}

// Makes a map from a snapshot by approving a plan for its entries, as apply does for a map's. The
// new map has the plan's steps.
pub fn SpellMap.restore_with<V: Owned + Copy + Equal>(
  snapshot: Snapshot<V>,
  plan: Plan<V>,
) -> SpellMap<V> fails Damage | Refusal {
  claim (fails Damage(_)) == not is_undamaged(snapshot)
  claim if load_entries(snapshot) returns saved
      and replan_without_choices(saved, plan) returns current {
    succeeds == is_ready(plan, current)
  }

  // Each saved spelling has the value that it's due, and the merges showed all that joined them.
  claim if succeeds and load_entries(snapshot) returns saved {
    keeps_values(saved, result.entries, plan)
      and invents_nothing(saved, result.entries)
      and plans.lists_joiners(plan.merges, saved, plan.steps)
      and plans.lists_no_strangers(plan.merges, saved)
  }

  claim if succeeds {
    plan.has_none_waiting() and result.steps == plan.steps and result.goes_on_from(snapshot)
  }

  loaded = load_entries(snapshot)
  check_plan(plan, loaded)
  entries = carry_out(plan, loaded)
  SpellMap { steps: plan.steps, display: snapshot.display, entries, next_use: snapshot.uses }
}

// The entries, for the laws in proved.stet.
internal fn SpellMap.stored(self) -> read Entries<V> { @entries }

// The claims above are written in terms of these definitions.

// What the map remembers of this exact spelling.
internal spec fn SpellMap.usage(self, spelling: Str) -> Usage? {
  entry = try @entries.get(@form_of(spelling))
  entry.history.get(spelling)
}

// The map remembers one more use of this spelling, as its latest, and nothing new of any other.
internal spec fn SpellMap.has_recorded(self, spelling: Str, before: SpellMap<V>) -> Bool {
  @steps == before.steps
    and @display == before.display
    and @usage(spelling) is some(usage)
    and usage.count == (before.usage(spelling)?.count else 0) + 1
    and usage.first_use == (before.usage(spelling)?.first_use else before.next_use)
    and usage.latest_use == before.next_use
    and every other: Text { other == spelling or @usage(other) == before.usage(other) }
}

// The maps differ at most in the order that their entries and spellings happen to be stored in.
internal spec fn SpellMap.remembers_same_as(self, other: SpellMap<V>) -> Bool {
  @steps == other.steps
    and @display == other.display
    and @next_use == other.next_use
    and every spelling: Text {
      identical(@get(spelling), other.get(spelling)) and @usage(spelling) == other.usage(spelling)
    }
}

// The map displays its keys, and numbers its next use, as the snapshot says.
spec fn SpellMap.goes_on_from(self, snapshot: Snapshot<V>) -> Bool {
  @display == snapshot.display and @next_use == snapshot.uses
}

// The entry that one spelling reaches was first used no later than the other's.
spec fn SpellMap.is_as_old_as(self, one: Str, other: Str) -> Bool {
  @entries.get(@form_of(one)) is some(older)
    and @entries.get(@form_of(other)) is some(newer)
    and any _, oldest in older.history {
      every _, usage in newer.history { oldest.first_use <= usage.first_use }
    }
}

// The item has this entry's value, and the one of its spellings that's to be displayed.
spec fn Item.shows(self, entry: Entry<V>, display: Display) -> Bool {
  history.is_key_for(@key, entry.history, display) and identical(@value, entry.value)
}
