fn history_of(uses: [Str]) -> History {
  var history: History = start(uses[0], 0)
  for number in 1..uses.size { record(edit history, uses[number], number) }
  history
}

test "each way of displaying picks its own spelling" {
  history = history_of(["rust", "Rust", "Rust", "RUST"])
  expect displayed(history, :first) == "rust"
  expect displayed(history, :most_frequent) == "Rust"
  expect displayed(history, :latest) == "RUST"
}

test "an old spelling becomes the latest when it's used again" {
  expect displayed(history_of(["go", "Go", "go"]), :latest) == "go"
}

test "a tie goes to the spelling that was seen first, and not to the first to reach that count" {
  expect displayed(history_of(["go", "Go", "Go", "go"]), :most_frequent) == "go"
}

test "the order in which a history is stored makes no difference" {
  history: History = Map.of_pairs([
    ("Go", Usage { count: 2, first_use: 3, latest_use: 9 }),
    ("go", Usage { count: 2, first_use: 1, latest_use: 5 }),
  ])
  expect displayed(history, each(:first, :most_frequent)) == "go"
  expect displayed(history, :latest) == "Go"
  expect oldest_first(history)
    == [Spelling { text: "go", count: 2 }, Spelling { text: "Go", count: 2 }]
}
