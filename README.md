# streamprint

Small checksums that tell whether two streams held the same records, in the same order, or in the
same order within each key. Workers fingerprint their own chunks, and the results are joined without
reading any record again. It catches accidents, and is no defense against deliberate forgery.

## Using it
Add it to a Stet project with `stet add PATH/TO/streamprint local/streamprint`.

```stet
import local/streamprint { Record, Tally }

fn main() {
  // A record is the hash of its key and the hash of its contents.
  opened = Record { key: 1, hash: 0xa1 }
  closed = Record { key: 1, hash: 0xa2 }
  other = Record { key: 2, hash: 0xb1 }

  var source = Tally.new()
  source.add_all([opened, closed, other])

  // The copy was read in two chunks. Join them in the order of the chunks.
  var copied = Tally.new(), second_chunk = Tally.new()
  copied.add_all([opened, other])
  second_chunk.add(closed)
  copied.join(second_chunk)

  comparison = streamprint.compare(source.summary(), copied.summary())
  Console.print("{comparison}")  // order differs; contents and key order probably match

  if comparison.key_order is some(:differs(buckets)) { Log.line("check buckets {buckets}") }
}
```

demo/main.stet is a longer example, which hashes real records and traces each accident to its key.

| Call | What it does |
|-|-|
| `Tally.new(bucket_count, tracks_key_order)` | Starts a tally. By default it has 256 buckets, and tracks key order. |
| `add(record)`, `add_all(batch)` | Adds the next records. A batch is faster when there are many keys. |
| `join(next)` | Adds the chunk that comes next. It fails if the two tallies have different settings. |
| `summary()` | Returns the finished fingerprints, about 9 KB for 256 buckets. A summary can't be joined. |
| `compare(a, b)` | Compares two summaries. It fails if they have different numbers of buckets. |
| `bucket_of(key, bucket_count)` | Says which bucket a key is in, to find the records behind a difference. Give it the tally's number of buckets, or it assumes 256. |
| `encode()`, `Tally.decode(bytes)`, `Summary.decode(bytes)` | Carries a tally or a summary to another process. Damaged bytes are refused. |

A comparison has three findings. Each is `:probably_same`, or `:differs` with a list of buckets.

| Finding | Its question |
|-|-|
| `contents` | Are the same records there, as many times each? |
| `key_order` | Does each key have the same records in the same order? It's none unless both sides tracked that, so check `contents` too. |
| `order` | Are the whole streams the same? It lists no bucket if records only moved past those of other buckets. |

Each question is stricter than the one before, so a bucket that one finding lists is listed by the
later ones too.

If your workers each took their own keys, and not consecutive chunks, join their tallies in any order
and ignore `order`.

**A match is only probable.** The fingerprints are sums and polynomials modulo 2^61 - 1. If the hashes
behave like random numbers, about one accident in 2^61 is missed. Two records with the same key hash
and record hash count as the same, so use a good 64-bit hash, and the same one on both sides.

## Memory and speed
Tracking key order takes 48 to 96 bytes for each distinct key, and half as much again while the table
grows. **If nearly every record has a key of its own, use `Tally.new(tracks_key_order: false)`,** which
takes 6 KB however long the stream is. `order` still names each bucket whose own records changed
places, but can't say whether they had the same key.

A join only reads the keys of whichever side has fewer, so neighboring chunks can be joined in any
grouping, even from last to first. But `join(next)` copies `next` if you use it again afterward.

Keys that were chosen to collide make `add`, `join` and `Tally.decode` very slow: about 20 s for
200,000 of them, and four times that for twice as many. If strangers choose your keys, hash them with
a secret that both sides share, or don't track key order. Only decode tallies from workers you trust.

slow/billion.stet generates a billion records, and finds the two that were swapped. On a 4-core Xeon:

| Keys | One pass | Four workers, joined and compared |
|-|-|-|
| 1,000 | 28 s | 8 s |
| 10 million | 38 s | 18 s, and 4.3 GB at the peak |
| All different, with key order not tracked | 13 s | 4 s |

## What's proved
These hold for every stream of up to 2^63 - 1 records, and for every way to build its summary: any mix
of `add`, `add_all` and `join`, grouped in any way, with or without key order on either side, and with
tallies or summaries sent as bytes at any point. proved.stet states them together.

No false alarms:
- Equal streams match, wherever they were cut into chunks.
- Reordering records never makes `contents` differ.
- Interleaving different keys never makes `key_order` differ, even if they share a bucket.
- If each key went whole to one worker, `contents` and `key_order` match in any order of joining.
- Every reported difference is real, in the streams and in each bucket that's listed.

No silence, unless fingerprints collide:
- Every fingerprint that differs is reported, whether it's a bucket's or the whole stream's.
- If a bucket has more records on one side than on the other, `contents` lists it.
- If the only accident is one changed record, `contents` lists the original's bucket. If it's one swap
  of neighbors, `order` differs, and if they have the same key, `key_order` lists its bucket. Both
  suppose that the two records aren't mixed down to the same 61-bit number.
- A bucket that one finding lists is listed by the later ones too. The reverse can fail: if the sums
  collide, a change of contents is reported as a change of order.
- Buckets are listed once each, in ascending order. Only `order` can differ without listing any.

And of each call:
- `decode` accepts what `encode` wrote, and gives back the same fingerprints. It refuses bytes that
  don't end with their checksum.
- A join fails only for different settings or more than 2^63 - 1 records, and then changes nothing.
  A comparison fails only for different numbers of buckets.
- Every call ends without a panic, whatever bytes it's given, apart from running out of memory and
  the checks under "What's checked at run time". How soon it ends isn't proved.

The proofs end at the findings of `compare`. They take as given how a record is mixed down to a number
and a bucket, and what Stet's `bytes` and `xxh` libraries claim of themselves.

## What's only tested
- That other accidents are noticed, such as several changes or a distant move, and that each bucket
  whose own records differ is named. No checksum can promise that for every input. It's tested
  against a model that keeps both streams.
- That the mixing spreads records and keys well, and never changes, so that bytes saved by the first
  version still match.
- That damage to bytes spoils their checksum, and that a tally isn't read as a summary or the reverse.
- That a comparison's text agrees with its findings, and calls each match probable, and that a failure
  gives the right reason.
- That a key takes 48 to 96 bytes, that ordinary keys don't pile up in their table, and that no
  grouping of joins is slow. The times above were only measured.
- That `stet add` warns a user of no guard or loop. slow/added.sh checks that, and is run by hand.

## What's checked at run time
A number of buckets has to be at least 1. Passing less panics, so check one that comes from a setting.

`add` and `add_all` require that the tally stays within 2^63 - 1 records, and panic otherwise. Only
repeated joins can get that far. If you test `record_count()` first, your own code can
`claim never panics`. Stet doesn't yet accept `must not panic` in a program that calls this package.
