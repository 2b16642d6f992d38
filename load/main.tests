import system { FakeLog, FakeStdout }

// These are the answers from before the package was tuned, with the groups joined by
// tests/models/join_model.tests. slow/load.sh checks the whole load.
const checksums: List<Text> = [
  "gin: 8 hands, checksum b70202c4b8c02421",
  "two decks: 11 hands, checksum 6c82fa4cdc478cf1",
  "five suits: 21 hands, checksum dd7012273c89611d",
  "tiles: 9 hands, checksum c1de344579c90062",
]

test "the first turns of each game get the answers that they always have" {
  set_time_limit(120s)
  game = each(0..4)
  var stdout = FakeStdout.new()
  with Console = edit stdout, Log = FakeLog.new() { play(setups()[game], 150) }
  expect stdout.out.utf8_lossy() == "{checksums[game]}\n"
}
