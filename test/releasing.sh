#!/bin/sh
# Releases programs that rely on a proved rule, and so have to prove some of the package's claims
# again. slow/releasing.sh does that for every call, and for other types of value.
. test/support/user_project.sh

# Releases the program on standard input, which has to print "Go".
release() {
  cat > src/main.stet
  expect_release "Go"
}

enter_new_project

correcting='tags.correct("Go", "GO")'
applying='tags.apply(tags.plan([:fold_case]))'
writing='tags.get_or_insert("Rust", 0) = 2; tags.record_use("go")'
for calls in "$correcting" "$applying" "$applying; $writing"; do
  release <<END
must not panic

import local/spellmap { SpellMap }

fn main() {
  var tags = SpellMap<Int>.new([])
  tags.put("Go", 1)
  Console.print(tags.key("Go") else panic("it was just put"))
  $calls
}
END
done

# README.md's example of keeping each lookup and write in a short function.
readme_block relying > "$work/example"
release < "$work/example"

release <<'END'
import local/spellmap { SpellMap }

fn store(edit tags: SpellMap<Int>, typed: Str) {
  claim tags.has(typed)

  tags.put(typed, 1)
}

fn main() {
  var tags = SpellMap<Int>.new([])
  store(edit tags, "Go")
  tags.apply(tags.plan([:fold_case]))
  for tag in tags.items() { Console.print(tag.key) }
}
END
