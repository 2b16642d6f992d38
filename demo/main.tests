import system { FakeLog, FakeStdout }

test "the demo plays its hand until nothing is left over" {
  var stdout = FakeStdout.new()
  code = with Console = edit stdout, Log = FakeLog.new() { main() }
  expect code == 0
  printed = stdout.out.utf8_lossy()
  lines = printed.lines()
  expect lines.first() == "[moon5 joker joker] sun6 moon2 moon5 moon6 moon9 star4 star8 costs 60"
  expect lines.last() == "[star2 joker star4] [moon4 moon5 moon6 moon7] [moon6 star6 joker] costs 0"
}
