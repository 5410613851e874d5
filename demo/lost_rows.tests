import system { FakeLog, FakeStdout }
import ../tests/readme { is_shown_as_output }

test "the lost rows are found from the two summaries" {
  var stdout = FakeStdout.new()
  code = with Console = edit stdout, Log = FakeLog.new() { main() }
  expect code == 0 and is_shown_as_output(stdout.out)
  expect stdout.out.utf8_lossy().lines() == [
    "contents differ in buckets 1, 39",
    "records, probably:",
    "  (7, 13545109062464778270): the first has 1 more",
    "  (512, 4095705820962756139): the first has 1 more",
    "keys, probably:",
    "  7",
    "  512",
    "copy again: order 7",
    "copy again: order 512",
  ]
}

// Returns the lines that are printed after the comparison.
fn advice(source: [Row], copied: [Row]) -> List<Text> {
  var stdout = FakeStdout.new()
  with Console = edit stdout { check(source, copied) }

  printed = stdout.out.utf8_lossy()
  comparison = "{streamprint.compare(summarize(source), summarize(copied))}\n"
  rest = printed.strip_prefix(comparison) else panic("the comparison comes first")
  rest.lines().map(line => "{line}")
}

test "a repeated row is copied or removed just as often as it has to be" {
  row = Row { id: 7, text: "order 7" }
  source = List.filled(3, row)
  expect advice(source, List.filled(2, row)) == ["copy again: order 7"]
  expect advice(source, List.filled(5, row)) == ["remove: order 7", "remove: order 7"]
  expect advice(source, source) == []
}

test "rows to copy come before rows to remove" {
  source = [Row { id: 1, text: "a" }, Row { id: 2, text: "b" }, Row { id: 3, text: "c" }]
  copied = [Row { id: 1, text: "a" }, Row { id: 2, text: "x" }]
  expect advice(source, copied) == ["copy again: b", "copy again: c", "remove: x"]
}

test "rows come in their own side's order, and the earliest of identical ones are taken" {
  (a, b) = (Row { id: 1, text: "a" }, Row { id: 2, text: "b" })
  expect advice([b, a, b], [b]) == ["copy again: b", "copy again: a"]
  expect advice([b], [b, a, b]) == ["remove: b", "remove: a"]
}

test "with too many lost rows to name, the buckets are all that's offered" {
  source = List.filled_by(100_000, n => Row { id: u64(n), text: "order {n}" })
  comparison = streamprint.compare(summarize(source), summarize([]))
  expect comparison.records == :gave_up and comparison.keys == :gave_up
  expect advice(source, []) == ["check the buckets of the findings instead"]
}

test "an extra row is removed once, though another id has the same text" {
  (kept, extra) = (Row { id: 1, text: "x" }, Row { id: 2, text: "x" })
  expect streamprint.compare(summarize([kept]), summarize([kept, extra])).keys == :probably([2])
  expect advice([kept], [kept, extra]) == ["remove: x"]
}

// Few values, so that rows often repeat and share an id. A row can be told from its text.
type Small = u8 where it < 3

fn row_of(pair: (Small, Small)) -> Row { Row { id: pair.0, text: "{pair.0}.{pair.1}" } }

test "doing just what's printed makes the contents match, with no step to spare" (
  a: List<(Small, Small)>,
  b: List<(Small, Small)>,
) {
  (source, copied) = (a.map(row_of), b.map(row_of))
  steps = advice(source, copied)

  var mended = copy copied
  for step in steps {
    (action, text) = step.cut_text(": ")
    if action == "copy again" {
      mended.push(source.first_where(row => row.text == text) else panic("not in the source"))
    } else {
      expect action == "remove" and not steps.has("copy again: {text else ""}")
      _ = mended.remove(mended.find_where(row => row.text == text) else panic("not in the copy"))
    }
  }

  expect mended.map(row => row.text).sorted() == source.map(row => row.text).sorted()
}
