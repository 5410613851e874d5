import system { FakeLog, FakeStdout }
import ../tests/readme { is_shown_as_output }

test "each copy is described" {
  var stdout = FakeStdout.new()
  code = with Console = edit stdout, Log = FakeLog.new() { main() }
  expect code == 0 and is_shown_as_output(stdout.out)
  expect stdout.out.utf8_lossy().lines() == [
    "faithful: contents and order probably match",
    "interleaved: order differs; contents and key order probably match",
    "swapped: key order differs in bucket 163; contents probably match",
    "one lost: contents differ in bucket 141",
  ]
}
