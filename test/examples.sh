#!/bin/sh
# Does just what README.md says, in a new project for each of its whole programs.
#
# A program's block has a name, such as "saving". The block "saving_runs" shows the commands that
# run it, each after "$ ", and what they print. A block "saving_setup" has any that come first.
. test/support/user_project.sh

# Prints the name of each block of Stet that has a main.
whole_programs() {
  awk '
    /^```/ { name = $1 != "```stet" ? "" : $2 == "" ? "(unnamed)" : $2 }
    name != "" && /^fn main\(/ { print name }
  ' "$package/README.md"
}

# Runs the commands of this block, in this shell so that a cd lasts.
follow() {
  readme_block "$1" > "$work/block"
  sed 's|PATH/TO/SPELLMAP|"$package"|' "$work/block" > "$work/commands"
  . "$work/commands" > "$work/report"
}

# Runs the commands that this block shows, which have to print what it does.
expect_runs() {
  readme_block "$1" > "$work/shown"
  sed -n 's/^\$ //p' "$work/shown" | while read -r command; do
    echo "\$ $command"
    sh -c "$command" < /dev/null
  done > "$work/printed"
  diff "$work/shown" "$work/printed" || fail "$1 isn't what README.md shows"
}

programs=$(whole_programs)
[ -n "$programs" ] || fail "README.md has no programs"
for name in $programs; do
  cd "$(mktemp -d "$work/XXXXXX")"
  follow new_project
  readme_block "$name" > src/main.stet
  if grep -q "^\`\`\`sh ${name}_setup\$" "$package/README.md"; then follow "${name}_setup"; fi
  expect_runs "${name}_runs"

  # This one's proof is slow, and releasing.sh makes it.
  if [ "$name" != relying ]; then with_nothing_unproved prove --time-limit 60; fi
done

# The first program also runs in a project that bans opt-outs.
enter_new_project
ban_opt_outs
readme_block merging > src/main.stet
expect_output "Sci-Fi: 4"
