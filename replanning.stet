// Brings a stale plan up to date, and keeps what the user decided about whatever hasn't changed.

part of plans

// Makes a new plan for the same steps, with the divisions of those splits that haven't changed.
// It settles no merge, and has no split waiting.
internal fn replan_without_choices<V: Owned + Copy + Equal>(
  entries: Entries<V>,
  earlier: Plan<V>,
) -> Plan<V> {
  proved require share_no_spelling(entries)
  claim result.steps == earlier.steps and result.settled.is_empty()
  claim describes(result, entries) and shows_stakes(result.splits, entries)
  claim keeps_divisions(earlier, result)

  var plan = make_plan(entries, earlier.steps)
  unchanged = earlier.divided.filter((form, _) => plan.splits.get(form) == earlier.splits.get(form))
  plan.add_divisions(unchanged)
  plan
}

// Does the same, and also keeps the choices for those merges that haven't changed. A split that has
// lost its division waits for another.
internal fn replan_with_choices<V: Owned + Copy + Equal>(
  entries: Entries<V>,
  earlier: Plan<V>,
) -> Plan<V> {
  proved require share_no_spelling(entries)
  claim result.steps == earlier.steps and describes(result, entries)
  claim shows_stakes(result.splits, entries)
  claim keeps_divisions(earlier, result) and keeps_choices(earlier, result)
  claim awaits_lost_divisions(earlier, result)

  plan = replan_without_choices(entries, earlier)
  settled = earlier.settled.filter((form, _) => plan.merges.get(form) == earlier.merges.get(form))
  waiting = plan.splits.keys().filter(form => {
    earlier.waiting_forms.has(form) or (earlier.divided.has(form) and not plan.divided.has(form))
  })

  Plan { ..plan, settled, waiting_forms: Set.of(waiting) }
}

// Returns the forms of the splits that have to be divided again, since replanning dropped their
// divisions.
pub fn Plan.waiting(self) -> List<Text> {
  claim every form: Text { result.has(form) == @waiting_forms.has(form) }
  claim result.is_empty() == @has_none_waiting()
  claim result.all_distinct(form => form)

  @splits.keys().filter(form => @waiting_forms.has(form))
}
