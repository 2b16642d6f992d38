import system { FakeLog, FakeStdout }

// These were recorded before the package was tuned. slow/load.sh checks the whole load.
const checksums: List<Text> = [
  "gin: 8 hands, checksum b70202c4b8c02421",
  "two decks: 11 hands, checksum d55762cc644561d5",
  "five suits: 21 hands, checksum e80b345acc06dcec",
  "tiles: 9 hands, checksum c1de344579c90062",
]

test "the first turns of each game get the answers that they always have" {
  set_time_limit(120s)
  game = each(0..4)
  var stdout = FakeStdout.new()
  with Console = edit stdout, Log = FakeLog.new() { play(setups()[game], 150) }
  expect stdout.out.utf8_lossy() == "{checksums[game]}\n"
}
