import system { FakeLog, FakeStdout }

test "every record is counted" {
  var stdout = FakeStdout.new()
  code = with Console = edit stdout, Log = FakeLog.new() { main() }
  expect code == 0 and stdout.out.utf8_lossy() == "400000 records\n"
}

test "a list with any settings joins to the summary of one pass" (chunks: List<List<Record>>) {
  start = Tally.new(3, each(false, true), each(0, 2), each(2, 1000))
  var one_pass = copy start, tallies = List<Tally>()
  for chunk in chunks {
    var tally = copy start
    tally.add_all(chunk)
    tallies.push(tally)
    one_pass.add_all(chunk)
  }

  expect join_all(tallies)?.summary() == if chunks.is_empty() { none } else { one_pass.summary() }
}
