import system { FakeLog, FakeStdout }

test "the lost rows are found from the two summaries" {
  var stdout = FakeStdout.new()
  code = with Console = edit stdout, Log = FakeLog.new() { main() }
  expect code == 0
  expect stdout.out.utf8_lossy().lines() == [
    "contents differ in buckets 1, 39",
    "records, probably:",
    "  (7, 13545109062464778270): the first has 1 more",
    "  (512, 4095705820962756139): the first has 1 more",
    "keys, probably:",
    "  7",
    "  512",
    "copy again: order 7",
    "copy again: order 512",
  ]
}
