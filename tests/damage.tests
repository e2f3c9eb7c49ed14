import spellmap { Damage, SavedSpelling, Snapshot, SpellMap }
import ./helpers { languages, tallied, used }

fn expect_damage(snapshot: Snapshot<Int>, damage: Damage) {
  expect snapshot.plan(snapshot.steps) fails damage
  expect snapshot.plan([]) fails damage
  expect SpellMap.restore(snapshot) fails Damage(damage)

  // Without its steps it would need a plan too, but damage is reported first.
  expect SpellMap.restore(Snapshot { ..snapshot, steps: [] }) fails Damage(damage)

  // It also comes before the refusal of a plan, such as this stale one.
  plan = tallied([], ["a", "A"]).plan([:fold_case])
  expect SpellMap.restore_with(snapshot, plan) fails Damage(damage)
  expect snapshot.replan(plan) fails damage
}

// The snapshot of languages(), with one of its spellings replaced.
fn replacing(text: Str, replacement: SavedSpelling) -> Snapshot<Int> {
  var snapshot = languages().snapshot()
  for edit entry in snapshot.entries {
    for edit spelling in entry.spellings {
      if spelling.text == text { spelling = replacement }
    }
  }

  snapshot
}

test "an undamaged snapshot has the same plan as its map" {
  map = languages()
  expect map.snapshot().plan([]).splits == map.plan([]).splits
  expect map.snapshot().plan([]).splits.keys() == ["go", "rust"]
}

test "an entry has to have a spelling" {
  var snapshot = languages().snapshot()
  snapshot.entries[1].spellings.clear()
  expect_damage(snapshot, :no_spellings("rust"))
}

test "two entries can't have the same saved form" {
  var snapshot = languages().snapshot()
  snapshot.entries[1].form = "go"
  expect_damage(snapshot, :repeated_form("go"))
}

test "a spelling can't appear twice, in one entry or in two" {
  expect_damage(replacing("Rust", used("GO", 1, 4, 4)), :repeated_spelling("GO"))
  expect_damage(replacing("Rust", used("rust", 1, 4, 4)), :repeated_spelling("rust"))
}

test "a count can't be below 1" {
  count = each(0, -1, Int.min_value())
  expect_damage(replacing("GO", used("GO", count, 2, 2)), :count_below_one("GO"))
}

test "the number of uses can't be negative, even with no entries" {
  var snapshot = each(languages(), SpellMap<Int>.new([])).snapshot()
  snapshot.uses = each(-1, Int.min_value())
  expect_damage(snapshot, :negative_uses)
}

test "the counts can't add up to more than the number of uses" {
  expect_damage(replacing("Go", used("Go", 3, 0, 3)), :counts_exceed_uses)
}

test "the sum isn't blamed if a negative count keeps it within the number of uses" {
  var snapshot = replacing("Rust", used("Rust", -9, 4, 4))
  snapshot.entries[0].spellings[0].count = 9
  expect_damage(snapshot, :count_below_one("Rust"))
}

test "counts whose sum doesn't fit in an Int are refused like any others" {
  var snapshot = languages().snapshot()
  snapshot.uses = Int.max_value()
  for edit entry in snapshot.entries {
    for edit spelling in entry.spellings { spelling.count = Int.max_value() }
  }

  expect_damage(snapshot, :counts_exceed_uses)
}

test "a spelling's uses have to be in order, from 0 to below the number of uses" {
  expect_damage(replacing("Go", used("Go", 2, 3, 0)), :first_use_after_latest("Go"))
  expect_damage(replacing("Go", used("Go", 2, -1, 3)), :negative_first_use("Go"))
  expect_damage(replacing("Rust", used("Rust", 1, 5, 5)), :latest_use_too_high("Rust"))
}

test "two spellings can't share a use number, whether it's a first or a latest one" {
  (first_use, latest_use) = each((3, 3), (0, 2), (2, 3), (3, 4))
  expect_damage(replacing("GO", used("GO", 1, first_use, latest_use)), :shared_use("Go", "GO"))
  expect_damage(replacing("rust", used("rust", 1, 1, 2)), :shared_use("GO", "rust"))
}

test "a refusal's message names the fault, and its form or spelling" {
  expect "{Damage.no_spellings("go")}"
    == `the snapshot is damaged: the entry for "go" has no spellings`
  expect "{Damage.shared_use("Go", "GO")}"
    == `the snapshot is damaged: "Go" and "GO" share a use number`
}
