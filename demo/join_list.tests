import system { FakeLog, FakeStdout }
import ../test/helpers { tally_of }
import ../tests/readme { is_shown_as_output }

test "every record is counted" {
  var stdout = FakeStdout.new()
  code = with Console = edit stdout, Log = FakeLog.new() { main() }
  expect code == 0 and stdout.out.utf8_lossy() == "400000 records\n"
  expect is_shown_as_output(stdout.out)
}

test "a list with any settings joins to the summary of one pass" (chunks: List<List<Record>>) {
  start = Tally.new(
    bucket_count: 3,
    tracks_key_order: each(false, true),
    allowance: each(0, 2),
    key_limit: each(2, 1000),
  )
  var one_pass = copy start, tallies = List<Tally>()
  for chunk in chunks {
    tallies.push(tally_of(chunk, start))
    one_pass.add_all(chunk)
  }

  expect join_all(tallies)?.summary() == if chunks.is_empty() { none } else { one_pass.summary() }
}
