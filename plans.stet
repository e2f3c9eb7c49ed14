// The merges and splits that a new normalization would cause. This file has a plan's types, each
// job has a part of its own, and plan_promises.stet defines what a user is promised.

part dividing, finding, plan_promises, replanning, settling
part proofs/dividing, proofs/finding, proofs/plans

import ./entries { Entries, Entry, share_no_spelling }
import ./history { History }
import ./moves { Move, are_moves_of, by_new_form, by_old_form, is_among, list_moves }
import ./normalization { Step, normalize }

// One of the entries in a merge, with those of its spellings that would join the merged entry.
pub data Candidate<V: Owned> { spellings: List<Text>, value: V }

// Those of an entry's spellings that would stay together in a split, with their new form and the
// total of their counts.
pub data Part { form: Text, spellings: List<Text>, total: Int }

// An entry's value, and the parts that the entry would split into.
pub data Split<V: Owned> { value: V, parts: List<Part> }

// The entries that would collide, under the new form that they'd share.
pub type Merges<V: Owned> = Map<Text, List<Candidate<V>>>

// The entries that would split, each under the form that it has now.
pub type Splits<V: Owned> = Map<Text, Split<V>>

// The values that the user has given to a split's parts, each under its part's form.
pub type Division<V: Owned> = Map<Text, V>

// The divisions, each under the form of its split.
pub type Divisions<V: Owned> = Map<Text, Division<V>>

// How the user has settled a merge.
pub type Choice<V: Owned> =
  // With whatever value this spelling has when the plan is applied. The candidate's copy won't do,
  // since the map's value can be edited and still be == to it.
  | kept(Text)
  // With a value of their own.
  | given(V)

// Everything in a plan is listed oldest first. An entry can be in a split and in merges at once.
pub type Plan<V: Owned> {
  pub readonly steps: List<Step>,
  pub readonly merges: Merges<V>,
  pub readonly splits: Splits<V>,
  // The user's choice for each merge so far.
  pub readonly settled: Map<Text, Choice<V>>,
  pub readonly divided: Divisions<V>,
  // The splits that lost their divisions in replanning, and haven't been divided since.
  waiting_forms: Set<Text>,
}
  claim every form, choice in @settled {
    @merges.get(form) is some(candidates)
      and if choice is :kept(spelling) { lists(candidates, spelling) }
  }
  claim have_distinct_parts(@splits)
  claim are_divisions_of(@divided, @splits)
  claim every form in @waiting_forms { @splits.has(form) and not @divided.has(form) }

// Without this, the private field would stop users from comparing plans.
Plan is Equal
