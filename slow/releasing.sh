#!/bin/sh
# Releases a program that relies on a proved rule and makes every call that the package has, once
# for each of several types of value. A user's release gets none of proofs/found/, and searches
# afresh for its own type, so this catches a proof that's only just found.
#
# Run it from the package's top. With nothing cached, it takes about a minute for each type.
. test/support/user_project.sh

cat > "$work/program" <<'END'
must not panic

import local/spellmap { SpellMap, normalize }

// Late in a function as long as main, these lines aren't proved. README.md gives that limit, and
// this way around it.
fn store(edit tags: SpellMap<Value>, typed: Str) {
  tags.put(typed, sample())
  _ = tags.key(typed) else panic("it was just put")
}

fn fold_case(edit tags: SpellMap<Value>, typed: Str) {
  tags.put(typed, sample())
  tags.apply(tags.plan([:fold_case]))
  _ = tags.key(typed) else panic("applying a plan forgets no spelling")
}

fn change_in_place(edit tags: SpellMap<Value>) {
  tags.get_or_insert("Go!", sample()) = sample()
  if edit tags.get("go") is some(value) { value = sample() }
}

fn main() {
  var tags = SpellMap<Value>.new([])
  tags.put("Go", sample())
  Console.print(tags.key("Go") else panic("it was just put"))
  fold_case(edit tags, "Go")
  tags.correct("Go", "GO")
  tags.record_use("go")
  change_in_place(edit tags)
  tags.put("Rust", sample())
  tags.remove("Rust")
  _ = (tags.size(), tags.has("go"), tags.get("go"), tags.spellings("go"), tags.items())
  _ = (tags.form_of("Go"), normalize([:trim], "Go"))

  var plan = tags.plan([:remove_punctuation])
  plan.divide("go", [sample(), sample()])
  plan.divide_with((value, parts) => parts.map(_ => value))
  _ = (plan.waiting(), plan.unsettled())
  tags.apply(tags.replan(plan))

  snapshot = tags.snapshot()
  tags = SpellMap.restore(snapshot)
  plan = snapshot.plan([:fold_case])
  plan.keep("GO")
  plan.settle("go", sample())
  plan.settle_with(candidates => candidates.first()?.value)
  tags = SpellMap.restore_with(snapshot, snapshot.replan(plan))
  store(edit tags, "Rust")
}
END

# A call that's added to the package has to be added here.
for name in $(sed -nE 's/^pub fn (SpellMap|Plan|Snapshot)\.([a-z_]+).*/\2/p' ./*.stet); do
  grep -qF ".$name(" "$work/program" || fail "the program doesn't call $name"
done

enter_new_project

# Takes the declaration of the values' type, and a value.
release_for() {
  echo "$1"
  { cat "$work/program"; printf '\n%s\n\nfn sample() -> Value { %s }\n' "$1" "$2"; } > src/main.stet
  expect_release "Go"
}

release_for 'type Value = Int' '1'
release_for 'type Value = F64' '1.5'
release_for 'type Value = Text' '"one"'

# README.md only promises a lookup that comes after a plan for the types above.
sed -i '/forgets no spelling/d' "$work/program"
release_for 'type Value = Set<Int>' 'Set.of([1])'
release_for 'type Value = List<F64>' '[1.5]'
release_for 'data Value { name: Text, price: F64?, tags: List<Text> }' \
  'Value { name: "pen", price: 1.5, tags: [] }'
release_for 'type Value { id: Int, email: Text }
Value is Equal { fn equals(self, other: Value) -> Bool { @id == other.id } }' \
  'Value { id: 1, email: "" }'
