// Gets from a failed comparison to the rows that a copy lost. README.md shows this program.

import streamprint { Record, Summary, Tally }
import xxh

data Row { id: u64, text: Text }

fn record_of(row: Row) -> Record { Record { key: row.id, hash: xxh.xxh64(row.text) } }

fn summarize(rows: [Row]) -> Summary {
  var tally = Tally.new(allowance: 1000)  // Both sides need the same allowance.
  tally.add_all(rows.map(record_of))
  tally.summary()
}

fn check(source: [Row], copied: [Row]) {
  comparison = streamprint.compare(summarize(source), summarize(copied))
  Console.print("{comparison}")

  match comparison.records {
    :probably(surpluses) => {
      lost = Set.of(surpluses.filter(one => one.side is :first).map(one => one.record))
      for row in source {
        if lost.has(record_of(row)) { Console.print("copy again: {row.text}") }
      }
    }
    :gave_up | :not_kept => Console.print("check the buckets of the findings instead")
  }
}

fn main() {
  source = List.filled_by(1000, n => Row { id: u64(n), text: "order {n}" })
  check(source, source.filter(row => row.id != 7 and row.id != 512))
}
