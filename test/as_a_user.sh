#!/bin/sh
# Adds the package to a new project, and checks that using it leaves that project nothing to mend.
set -eu

package=$PWD
work=$(mktemp -d)
trap 'rm -rf "$work"' EXIT

# Runs stet, which has to pass without telling of a guard that could panic.
quietly() {
  if ! stet "$@" > "$work/report" 2>&1 || grep -q "unproved" "$work/report"; then
    cat "$work/report"
    exit 1
  fi
}

expect_output() {
  quietly prove --time-limit 60
  output=$(stet run)
  if [ "$output" != "$1" ]; then
    echo "expected \"$1\", but got \"$output\""
    exit 1
  fi
}

quietly new "$work/user" tool empty
cd "$work/user"
quietly add "$package" local/spellmap

# Prints the README's example that has this number.
example() {
  awk -v wanted="$1" '/^```/ { inside = /stet/ && ++seen == wanted; next } inside' "$package/README.md"
}

# The first run saves the JSON that the README shows, and the second carries on from it.
example 3 > src/main.stet
quietly needs src/main.stet --fix
expect_output "Go: 3"
documented=$(awk '/^```/ { inside = /json/; next } inside' "$package/README.md" | tr -d ' \n')
[ "$(cat tags.json)" = "$documented" ]

# A member that it doesn't know stops the run, at the top, in an entry or in a spelling.
for known in uses form text; do
  edited=$(echo "$documented" | sed "s/\"$known\":/\"note\":\"mine\",&/")
  echo "$edited" > tags.json
  if stet run > "$work/report" 2>&1; then
    echo "a member beside \"$known\" was skipped"
    exit 1
  fi

  grep -q "isn't known to this version" "$work/report"
  [ "$(cat tags.json)" = "$edited" ]
done

echo "$documented" > tags.json
expect_output "Go: 6"

# A full map restores, and stops at its next use, where a number that wrapped would spoil its ages.
echo "$documented" | sed 's/"uses":3/"uses":9223372036854775804/' > tags.json
expect_output "Go: 6"
grep -q '"uses":9223372036854775807' tags.json
if stet run > "$work/report" 2>&1; then exit 1; fi
grep -q "out of memory" "$work/report"

example 6 > src/main.stet
expect_output "\"RUST\" isn't a recorded spelling
JavaScript: 2
Rust: 1"

example 5 > src/main.stet
expect_output "Tea: 7"

example 2 > src/main.stet
expect_output "polish: 2
Polish: 1"

example 1 > src/main.stet
expect_output "Sci-Fi: 4"

# The README's line for a program that bans opt-outs. The ban stays for the rest of this script.
allowance=$(grep -o 'only deps/[^`]*' "$package/README.md")
awk -v allowance="$allowance" '
  { print }
  /^limits / { print "  " allowance; print "  nobody may use other opt-outs" }
' package.stet > "$work/limited"
grep -q "nobody may use" "$work/limited"
mv "$work/limited" package.stet
expect_output "Sci-Fi: 4"

# Values of other types. Two floats or two Sets can be == without being identical, so this fails if
# the project is made to prove the package's claims for them.
cat > src/main.stet <<'END'
must not panic

import json
import local/spellmap { Snapshot, SpellMap }

fn keeps_the_second<V: Owned + Copy + Equal>(first: V, second: V) -> Bool {
  var map = SpellMap<V>.new([])
  map.put("a", first)
  map.get_or_insert("A", first) = second
  map.record_use("A")
  var plan = map.plan([:fold_case])
  plan.settle_with(candidates => candidates.last()?.value)
  map.apply(map.replan(plan))
  map.key("A") == "a" and map.items().count(item => item.value == second) == 1
}

fn divides<V: Owned + Copy + Equal>(first: V, second: V) -> Bool {
  var map = SpellMap<V>.new([:fold_case])
  for spelling in ["a", "A", "b", "B"] { map.put(spelling, first) }
  var plan = map.plan([])
  plan.divide("a", [first, second])
  plan.divide_with((value, _) => [second, value])
  map.apply(map.replan(plan))
  map.items().map(item => item.value == second) == [false, true, true, false]
}

fn restores<V: Owned + Copy + Equal>(first: V, second: V) -> Bool {
  var map = SpellMap<V>.new([])
  map.put("a", first)
  map.put("A", second)
  snapshot = map.snapshot()
  var plan = snapshot.plan([:fold_case])
  plan.keep("A")
  SpellMap.restore(snapshot).get("a") == first
    and SpellMap.restore_with(snapshot, snapshot.replan(plan)).get("a") == second
}

fn corrects<V: Owned + Copy + Equal>(first: V, second: V) -> Bool {
  var map = SpellMap<V>.new([:fold_case])
  map.put("a", first)
  map.put("A", second)
  map.correct("a", "A")
  map.correct("A", "b")
  map.items().map(item => item.key == "b" and item.value == second) == [true]
}

fn works<V: Owned + Copy + Equal>(first: V, second: V) -> Bool {
  keeps_the_second(first, second)
    and divides(first, second)
    and restores(first, second)
    and corrects(first, second)
}

// This isn't generic, since std's own guards for a record's JSON are only proved for a known type.
fn survives_json(value: F64) -> Bool {
  var map = SpellMap<F64>.new([])
  map.put("a", value)
  SpellMap.restore(json.decode_saved<Snapshot<F64>>(json.encode(map.snapshot()))).get("a") == value
}

fn main() {
  kept = [
    works(1.5, 2.5),
    works<Text>("one", "two"),
    works(Set.of([1]), Set.of([2])),
    survives_json(1.5),
  ]
  Console.print("{kept.count(is_kept => is_kept)} kept")
}
END
expect_output "4 kept"
