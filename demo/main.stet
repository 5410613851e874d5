// Checks four copies of a bank's ledger against the original. Each copy is fingerprinted in chunks,
// as separate workers would do it.

import streamprint { Record, Summary, Tally }
import xxh

data Entry { account: Text, cents: Int }

const accounts: List<Text> = ["ann", "bo", "cy", "di", "ed"]

// Both sides have to hash a record, and its key, in the same way.
fn key_of(account: Str) -> u64 { xxh.xxh64(account) }

fn record_of(entry: Entry) -> Record {
  Record { key: key_of(entry.account), hash: xxh.xxh64("{entry.account},{entry.cents}") }
}

// A worker reads one chunk, and sends its tally back as bytes.
fn worker(chunk: [Entry]) -> List<u8> {
  var tally = Tally.new()
  tally.add_all(chunk.map(record_of))
  tally.encode()
}

// The workers may finish in any order, but their tallies are joined in the order of the chunks.
fn summarize(ledger: [Entry], chunk_size: Int) -> Summary {
  var whole = Tally.new()
  for chunk in ledger.chunks(chunk_size) { whole.join(Tally.decode(worker(chunk))) }
  whole.summary()
}

fn check(title: Str, source: Summary, copied: [Entry]) {
  comparison = streamprint.compare(source, summarize(copied, 300))
  Console.print("{title}: {comparison}")

  if comparison.key_order is some(:differs(buckets)) {
    suspects = accounts.filter(account => {
      buckets.has(streamprint.bucket_of(key_of(account), source.bucket_count()))
    })

    Console.print("  accounts to look at: {suspects.join(", ")}")
  }
}

fn main() {
  ledger = List.filled_by(1000, n => Entry { account: accounts[n % accounts.size], cents: 100 + n })
  source = summarize(ledger, 1000)

  check("A faithful copy", source, ledger)
  check("Grouped by account", source, ledger.sorted_by(entry => entry.account[..]))

  var swapped = copy ledger
  swapped.swap(501, 506)
  check("Two of bo's entries swapped", source, swapped)

  check("The last entry lost", source, ledger[..999])
}
