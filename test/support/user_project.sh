# What the scripts in test/ and slow/ share, to try the package from a user's own project. They
# read this file with ".", from the package's top.
set -eu

package=$PWD
work=$(mktemp -d)
trap 'rm -rf "$work"' EXIT

fail() {
  echo "$1" >&2
  exit 1
}

# Runs stet, and shows its report if it fails.
quietly() {
  stet "$@" > "$work/report" 2>&1 || fail "$(cat "$work/report")"
}

# Runs stet, which also has to pass without telling of a guard that could panic. It can succeed and
# still leave one, so its exit status isn't enough.
with_nothing_unproved() {
  quietly "$@"
  if grep -q "unproved" "$work/report"; then fail "$(cat "$work/report")"; fi
}

# Moves to a new project that has added the package.
enter_new_project() {
  with_nothing_unproved new "$work/user" tool empty
  cd "$work/user"
  with_nothing_unproved add "$package" local/spellmap
}

# Prints the block of README.md that has this name after its language, as in "```stet saving".
readme_block() {
  awk -v wanted="$1" '
    /^```/ { inside = $2 == wanted; found += inside; next }
    inside
    END { exit found != 1 }
  ' "$package/README.md" || fail "README.md needs just one block named $1"
}

# Has the project ban opt-outs, apart from the one that README.md says to allow.
ban_opt_outs() {
  allowance=$(grep -o 'only deps/[^`]*' "$package/README.md")
  awk -v allowance="$allowance" '
    { print }
    /^limits / { print "  " allowance; print "  nobody may use other opt-outs" }
  ' package.stet > "$work/limited"
  grep -q "nobody may use" "$work/limited"
  mv "$work/limited" package.stet
}

# Proves and runs the project's program, which has to print this.
expect_output() {
  with_nothing_unproved prove --time-limit 60
  output=$(stet run)
  [ "$output" = "$1" ] || fail "expected \"$1\", but got \"$output\""
}

# Releases the project's program, which has to print this.
expect_release() {
  quietly release
  output=$(out/main)
  [ "$output" = "$1" ] || fail "expected \"$1\", but got \"$output\""
}
