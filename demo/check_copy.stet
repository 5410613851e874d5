// Checks copies of a stream against their source. README.md shows this program first.

import streamprint { Record, Summary, Tally }
import xxh

data Event { account: Text, text: Text }

// Both sides have to hash an event, and its key, in the same way.
fn record_of(event: Event) -> Record {
  Record { key: xxh.xxh64(event.account), hash: xxh.xxh64(event.text) }
}

// Each chunk could be read by a worker of its own. Their tallies are joined in the chunks' order.
fn summarize(events: [Event], chunk_size: Int) -> Summary {
  var whole = Tally.new()
  for chunk in events.chunks(chunk_size) {
    var tally = Tally.new()
    tally.add_all(chunk.map(record_of))
    whole.join(tally)
  }

  whole.summary()
}

fn check(title: Str, source: Summary, copied: [Event]) {
  Console.print("{title}: {streamprint.compare(source, summarize(copied, chunk_size: 2))}")
}

fn main() {
  ann_opened = Event { account: "ann", text: "opened" }
  ann_closed = Event { account: "ann", text: "closed" }
  bo_opened = Event { account: "bo", text: "opened" }
  source = summarize([ann_opened, ann_closed, bo_opened], chunk_size: 3)

  check("faithful", source, [ann_opened, ann_closed, bo_opened])
  check("interleaved", source, [ann_opened, bo_opened, ann_closed])
  check("swapped", source, [ann_closed, ann_opened, bo_opened])
  check("one lost", source, [ann_opened, ann_closed])
}
