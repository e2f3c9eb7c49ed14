#!/bin/sh
# Saves a price in dollars, inside a record that's declared as README.md shows. A second version of
# the program, whose prices are in cents, then reads it.
. test/support/user_project.sh

record=$(readme_block record)

# Makes a program of that record and the code on standard input, and accepts its saved types.
write_program() {
  cat > src/main.stet <<END
import io
import json { Json }
import local/spellmap { Snapshot, SpellMap }

$record

$(cat)
END
  quietly needs src/main.stet --fix
  quietly accept
}

enter_new_project

write_program <<'END'
data Item is Json { price: u32 }

fn main() {
  var items = SpellMap<Item>.new([])
  items.put("tea", Item { price: 3 })
  io.save("app.json", json.encode(App { items: items.snapshot() }))
}
END
quietly run

write_program <<'END'
data ItemV1 is Json { price: u32 }

data Item { price: Int }
Item is Json {
  version = 2
  fn upgrade(take old: ItemV1) -> Item { Item { price: Int(old.price) * 100 } }
}

// This reads just the snapshot, as a program that knew nothing of App would.
data Wrapper is Json { items: json.RawJson }

fn price_in(snapshot: Snapshot<Item>) -> Int { SpellMap.restore(snapshot).get("tea")?.price else 0 }

fn main() {
  saved = io.read("app.json")
  app = json.decode_saved<App>(saved)
  alone = json.decode_saved<Snapshot<Item>>(json.encode(json.decode<Wrapper>(saved).items))
  Console.print("{price_in(app.items)} {price_in(alone)}")
  io.save("app.json", json.encode(App { items: SpellMap.restore(app.items).snapshot() }))
}
END

# The first run reads the old version, and the second reads what the first saved.
for run in first second; do
  prices=$(stet run)
  [ "$prices" = "300 300" ] || fail "the $run run read $prices"
done
