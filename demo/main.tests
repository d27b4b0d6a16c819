import system { FakeLog, FakeStdout }

test "the player keeps its place through the edits" {
  var stdout = FakeStdout.new()
  expect (with Console = edit stdout, Log = FakeLog.new() { main() }) == 0
  expect stdout.out.utf8_lossy().lines() == [
    "playing Dawn",
    "queue: Dawn, Rain, Hail, Noon, Dusk",
    "playing Hail",
    "refused: a range can't be moved next to one of its own items",
    "later: Dusk, Snow, Noon",
    "nothing left to play",
    "playing Snow",
  ]
}
