import system { FakeLog, FakeStdout }

test "each accident is described, and traced to its account" {
  var stdout = FakeStdout.new()
  code = with Console = edit stdout, Log = FakeLog.new() { main() }
  expect code == 0
  expect stdout.out.utf8_lossy().lines() == [
    "A faithful copy: contents and order probably match",
    "Grouped by account: order differs; contents and key order probably match",
    "Two of bo's entries swapped: key order differs in bucket 141; contents probably match",
    "  accounts to look at: bo",
    "The last entry lost: contents differ in bucket 89",
    "  accounts to look at: ed",
  ]
}
