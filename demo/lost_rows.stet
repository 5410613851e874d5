// Gets from a failed comparison to the rows to copy again or remove. README.md shows this program.

import streamprint { Record, Summary, Surplus, Tally }
import xxh

data Row { id: u64, text: Text }

fn record_of(row: Row) -> Record { Record { key: row.id, hash: xxh.xxh64(row.text) } }

fn summarize(rows: [Row]) -> Summary {
  var tally = Tally.new(allowance: 1000)  // Both sides need the same allowance.
  tally.add_all(rows.map(record_of))
  tally.summary()
}

// Prints a row once for each surplus copy. Among identical rows, the earliest are taken.
fn print_rows(action: Str, rows: [Row], surpluses: [Surplus]) {
  var remaining: Map<Record, Int> = Map.of(surpluses, one => (one.record, one.copies))
  for row in rows {
    if edit remaining.get(record_of(row)) is some(copies) and copies > 0 {
      copies -= 1
      Console.print("{action}: {row.text}")
    }
  }
}

fn check(source: [Row], copied: [Row]) {
  comparison = streamprint.compare(summarize(source), summarize(copied))
  Console.print("{comparison}")

  match comparison.records {
    :probably(surpluses) => {
      print_rows("copy again", source, surpluses.filter(one => one.side is :first))
      print_rows("remove", copied, surpluses.filter(one => one.side is :second))
    }
    :gave_up | :not_kept => Console.print("check the buckets of the findings instead")
  }
}

fn main() {
  source = List.filled_by(1000, n => Row { id: u64(n), text: "order {n}" })
  check(source, source.filter(row => row.id != 7 and row.id != 512))
}
