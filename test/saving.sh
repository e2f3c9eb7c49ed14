#!/bin/sh
# Runs README.md's example of saving, on the file that it writes and on edited ones.
. test/support/user_project.sh

# Runs the program, which has to stop for this reason.
expect_stop() {
  if stet run > "$work/report" 2>&1; then fail "it didn't stop for \"$1\" on $(cat tags.json)"; fi
  grep -q "$1" "$work/report" || fail "$(cat "$work/report")"
}

enter_new_project
readme_block saving > src/main.stet
with_nothing_unproved needs src/main.stet --fix

# The first run saves the JSON that README.md shows, and the second carries on from it.
documented=$(readme_block saved_json | tr -d ' \n')
expect_output "Go: 3"
[ "$(cat tags.json)" = "$documented" ] || fail "it saved $(cat tags.json)"
expect_output "Go: 6"

# A member that it doesn't know stops the run, at the top, in an entry or in a spelling.
for known in uses form text; do
  edited=$(echo "$documented" | sed "s/\"$known\":/\"note\":\"mine\",&/")
  echo "$edited" > tags.json
  expect_stop "isn't known to this version"
  [ "$(cat tags.json)" = "$edited" ] || fail "it changed a file that it refused"
done

# A full map restores, and stops at its next use, where a number that wrapped would spoil its ages.
echo "$documented" | sed 's/"uses":3/"uses":9223372036854775804/' > tags.json
expect_output "Go: 6"
grep -q '"uses":9223372036854775807' tags.json
expect_stop "out of memory"
