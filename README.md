# streamprint

Small checksums that tell whether two streams held the same records, in the same order, or in the
same order within each key. Workers fingerprint their own chunks, and the results are joined without
reading any record again. It catches accidents, and is no defense against deliberate forgery.

## Using it
Add it to a Stet project with `stet add PATH/TO/streamprint local/streamprint`.

```stet
import local/streamprint { Record, Tally }

fn main() {
  // A record is the hash of its key and the hash of its contents.
  opened = Record { key: 1, hash: 0xa1 }
  closed = Record { key: 1, hash: 0xa2 }
  other = Record { key: 2, hash: 0xb1 }

  var source = Tally.new()
  source.add_all([opened, closed, other])

  // The copy was read in two chunks. Join them in the order of the chunks.
  var copied = Tally.new(), second_chunk = Tally.new()
  copied.add_all([opened, other])
  second_chunk.add(closed)
  copied.join(second_chunk)

  comparison = streamprint.compare(source.summary(), copied.summary())
  Console.print("{comparison}")  // order differs; contents and key order probably match

  if comparison.key_order is some(:differs(buckets)) { Log.line("check buckets {buckets}") }
}
```

demo/main.stet is a longer example, which hashes real records and traces each accident to its key.

| Call | What it does |
|-|-|
| `Tally.new(bucket_count, tracks_key_order)` | Starts a tally. By default it has 256 buckets, and tracks key order. |
| `add(record)`, `add_all(batch)` | Adds the next records. A batch is faster when there are many keys. |
| `join(next)` | Adds the chunk that comes next. It fails if the two tallies have different settings. |
| `summary()` | Returns the finished fingerprints, about 9 KB for 256 buckets. A summary can't be joined. |
| `compare(a, b)` | Compares two summaries. It fails if they have different numbers of buckets. |
| `bucket_of(key, bucket_count)` | Says which bucket a key is in, to find the records behind a difference. |
| `encode()`, `Tally.decode(bytes)`, `Summary.decode(bytes)` | Carries a tally or a summary to another process. Damaged bytes are refused. |

A comparison has three findings. Each is `:probably_same`, or `:differs` with a list of buckets.

| Finding | Its question |
|-|-|
| `contents` | Are the same records there, as many times each? |
| `key_order` | Does each key have the same records in the same order? It's none unless both sides tracked that. |
| `order` | Are the whole streams the same? It lists no bucket if only different buckets were interleaved. |

Each question is stricter than the one before, so a bucket that one finding lists is listed by the
later ones too.

If your workers each took their own keys, and not consecutive chunks, join their tallies in any order
and ignore `order`.

**A match is only probable.** The fingerprints are sums and polynomials modulo 2^61 - 1. If the hashes
behave like random numbers, about one accident in 2^61 is missed. Two records with the same key hash
and record hash count as the same, so use a good 64-bit hash, and the same one on both sides.

## Memory and speed
Tracking key order takes 48 to 96 bytes for each distinct key, and half as much again while the table
grows. **If nearly every record has a key of its own, use `Tally.new(tracks_key_order: false)`,** which
takes 6 KB however long the stream is. `order` still names each bucket whose own records changed
places, but can't say whether they had the same key.

slow/billion.stet generates a billion records, and finds the two that were swapped. On a 4-core Xeon:

| Keys | One pass | Four workers, joined and compared |
|-|-|-|
| 1,000 | 28 s | 8 s |
| 10 million | 38 s | 18 s, and 4.3 GB at the peak |
| All different, with key order not tracked | 13 s | 4 s |

## What's proved
These hold for every stream, from `Tally.new` through `add`, `add_all`, `join` and `summary`
to the findings of `compare`. proved.stet states them together.
- Equal streams match, wherever they were cut into chunks.
- Reordering records never makes `contents` differ.
- Interleaving different keys never makes `key_order` differ, even if they share a bucket.
- Every reported difference is real, in the streams and in each bucket that's listed.
- If a bucket has more records on one side than on the other, `contents` lists it.
- A join fails only for different settings or more than 2^63 - 1 records, and then changes nothing.

## What's only tested
- That other accidents are noticed and their buckets named, such as a changed or moved record. No
  checksum can promise that for every input. It's tested against a model that keeps both streams.
- That a tally or summary is the same after a trip through bytes, that damaged bytes are refused, and
  that bytes saved by the first version still match.
- That a comparison's text agrees with its findings, and calls each match probable.

Overflow and indexes that aren't proved safe are checked at run time.
