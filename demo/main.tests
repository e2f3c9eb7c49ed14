import system { FakeLog, FakeStdout }

test "the demo merges its tallies only once they're settled" {
  var stdout = FakeStdout.new()
  status = with Console = edit stdout, Log = FakeLog.new() { main() }
  expect status == 0
  expect stdout.out.utf8_lossy().lines() == [
    "tags: Sci-Fi (3), SciFi (1), Café (1), cafe (1), Poetry (2)",
    "merge: sci-fi/Sci-Fi (3) + SciFi (1)",
    "merge: Café (1) + cafe (1)",
    "refused: the plan has 2 unsettled merges",
    "tags: Sci-Fi (4), Café (2), Poetry (2)",
    "split of 2: Café (1) | cafe (1)",
    "tags: Sci-Fi (4), Café (1), cafe (1), Poetry (2)",
  ]
}
