# streamprint

This Stet package tells you whether a copy of a stream has the same records as its source, in the same
order, or at least in the same order within each key. Each side boils its records down to a summary of
about 9 KB, and you compare the two summaries. Parallel workers can each read a chunk, and their results
are joined without reading any record again.

A difference that it reports is always real, and a match is very probable. It catches accidents, and is
no defense against deliberate forgery.

## Checking a copy
A *record* is two 64-bit hashes, one of its key and one of its contents. You add records to a *tally*,
join the tallies of consecutive chunks, and take the *summary* of the whole. Keys are shared among 256
*buckets* by default, numbered from 0, and a comparison says which buckets have the trouble.

To try it, run `stet run demo/check_copy.stet` in this folder. To use it in a project of your own, run
`stet add PATH/TO/streamprint local/streamprint` there, save the same program as src/main.stet, and run
`stet run`.

```stet
import local/streamprint { Record, Summary, Tally }
import xxh

data Event { account: Text, text: Text }

// Both sides have to hash an event, and its key, in the same way.
fn record_of(event: Event) -> Record {
  Record { key: xxh.xxh64(event.account), hash: xxh.xxh64(event.text) }
}

// Each chunk could be read by a worker of its own. Their tallies are joined in the chunks' order.
fn summarize(events: [Event], chunk_size: Int) -> Summary {
  var whole = Tally.new()
  for chunk in events.chunks(chunk_size) {
    var tally = Tally.new()
    tally.add_all(chunk.map(record_of))
    whole.join(tally)
  }

  whole.summary()
}

fn check(title: Str, source: Summary, copied: [Event]) {
  Console.print("{title}: {streamprint.compare(source, summarize(copied, chunk_size: 2))}")
}

fn main() {
  ann_opened = Event { account: "ann", text: "opened" }
  ann_closed = Event { account: "ann", text: "closed" }
  bo_opened = Event { account: "bo", text: "opened" }
  source = summarize([ann_opened, ann_closed, bo_opened], chunk_size: 3)

  check("faithful", source, [ann_opened, ann_closed, bo_opened])
  check("interleaved", source, [ann_opened, bo_opened, ann_closed])
  check("swapped", source, [ann_closed, ann_opened, bo_opened])
  check("one lost", source, [ann_opened, ann_closed])
}
```
```text
faithful: contents and order probably match
interleaved: order differs; contents and key order probably match
swapped: key order differs in bucket 163; contents probably match
one lost: contents differ in bucket 141
```

demo/main.stet is a longer example, which sends tallies as bytes and traces each accident to its key.

## Reading a comparison
The first line of a comparison's text gives its most serious finding. Your code can read all three.
Each is `:probably_same`, or `:differs` with a list of buckets.

| Finding | Its question |
|-|-|
| `contents` | Are the same records there, as many times each? |
| `key_order` | Does each key have the same records in the same order? It's none unless both sides tracked that, so check `contents` too. |
| `order` | Are the whole streams the same? It lists no bucket if records only moved past those of other buckets. |

Each question is stricter than the one before, so a bucket that one finding lists is listed by the
later ones too.

If your workers each took their own keys, and not consecutive chunks, join their tallies in any order
and ignore `order`. **Such a copy passes only if key order was checked and probably matches,** that is,
if `key_order` is `some(:probably_same)`. If it's none, a key's records could be shuffled unnoticed.
When just `order` differs, the text's first line then ends with "; key order wasn't checked".

**A match is only probable.** The fingerprints are sums and polynomials modulo 2^61 - 1. If the hashes
behave like random numbers, about one accident in 2^61 is missed. Two records with the same key hash
and record hash count as the same, so use a good 64-bit hash, and the same one on both sides.

## Naming what differs
If you start the tallies with an *allowance*, from 1 to 100,000, a comparison can name that many
differences. This is demo/lost_rows.stet, which gets from a failed comparison to the rows to copy again
or remove:

```stet
import local/streamprint { Record, Summary, Surplus, Tally }
import xxh

data Row { id: u64, text: Text }

fn record_of(row: Row) -> Record { Record { key: row.id, hash: xxh.xxh64(row.text) } }

fn summarize(rows: [Row]) -> Summary {
  var tally = Tally.new(allowance: 1000)  // Both sides need the same allowance.
  tally.add_all(rows.map(record_of))
  tally.summary()
}

// Prints a row once for each surplus copy. Among identical rows, the earliest are taken.
fn print_rows(action: Str, rows: [Row], surpluses: [Surplus]) {
  var remaining: Map<Record, Int> = Map.of(surpluses, one => (one.record, one.copies))
  for row in rows {
    if edit remaining.get(record_of(row)) is some(copies) and copies > 0 {
      copies -= 1
      Console.print("{action}: {row.text}")
    }
  }
}

fn check(source: [Row], copied: [Row]) {
  comparison = streamprint.compare(summarize(source), summarize(copied))
  Console.print("{comparison}")

  match comparison.records {
    :probably(surpluses) => {
      print_rows("copy again", source, surpluses.filter(one => one.side is :first))
      print_rows("remove", copied, surpluses.filter(one => one.side is :second))
    }
    :gave_up | :not_kept => Console.print("check the buckets of the findings instead")
  }
}

fn main() {
  source = List.filled_by(1000, n => Row { id: u64(n), text: "order {n}" })
  check(source, source.filter(row => row.id != 7 and row.id != 512))
}
```
```text
contents differ in buckets 1, 39
records, probably:
  (7, 13545109062464778270): the first has 1 more
  (512, 4095705820962756139): the first has 1 more
keys, probably:
  7
  512
copy again: order 7
copy again: order 512
```

The example prints just a row's text. **A real program should act on the whole row, id included,** since
rows with different ids can have the same text.

A comparison has two lists.

| List | What it names |
|-|-|
| `records` | Each record that one side holds more often: the `record`, the `side` that has more, and how many more `copies`. A changed record appears once for each side. They're sorted by key, then hash. |
| `keys` | Each key whose own records differ, in contents or in order, ascending. These are the keys to copy again. |

Each list, on its own, is in one of three states.

| State | What it means |
|-|-|
| `:probably(list)` | The list is named. It's complete, and empty if nothing differs, unless fingerprints collide by chance. |
| `:gave_up` | There were more entries than the allowance. Within it, a list gives up by chance about once in 130,000 comparisons, or less. |
| `:not_kept` | The allowances are 0 or unequal, or, for `keys`, a side didn't track key order. |

**If a list gives up, try ten times the allowance, up to the largest, 100,000.** After a list gives up
by chance, the same allowance gives up again, and a slightly larger one often does too. The three
findings are the same with any allowance, so meanwhile you still have their buckets.

To choose an allowance, count the worst accident that you'd want to mend row by row: 1 for each record
that's lost or repeated, however many times, and 2 for each that's changed. Keys are counted apart, at
1 each. The stream's length and the number of buckets don't matter. Every worker on both sides needs
the same allowance, and raising it means reading both streams again, so be generous. An allowance of
1,000 suits most jobs.

## Joining a list of tallies
Neighboring chunks give the same summary in any grouping, and a join only reads the keys of whichever
side has fewer. But `join(next)` first copies all of `next` if you use it again afterward, or just leave
it in a list. So join a list as demo/join_list.stet does. Its time and memory grow in step with the
keys, and these 400,000 take 46 MB and 0.1 s.

```stet
import local/streamprint { Record, Tally }

// Joins the tallies of consecutive chunks, and returns none if there aren't any.
pub fn join_all(take tallies: List<Tally>) -> Tally? {
  if tallies.is_empty() { return none }

  // Starting from the first keeps its settings, and `take` frees each of the rest once it's joined.
  var whole = tallies.remove(0)
  for next in take tallies { whole.join(next) }
  whole
}

fn main() {
  tallies = List.filled_by(400, chunk => {
    var tally = Tally.new()
    for n in 0..1000 { tally.add(Record { key: u64(1000 * chunk + n), hash: 1 }) }
    tally
  })

  if join_all(tallies) is some(whole) { Console.print("{whole.record_count()} records") }
}
```
```text
400000 records
```

**Don't join a list in place from last to first,** as in
`for i in reverse 1..n { tallies[i - 1].join(tallies[i]) }`. Each tally that's left in the list then
holds a copy of all the keys after it, so time and memory grow with the square of the number of
tallies. For the same 400,000 keys, that loop takes 5.7 GB and 4 to 6 s. To go from last to first, `pop`
each tally off the list before you join it.

## Streams with many keys
Tracking key order takes 48 to 96 bytes for each distinct key, and half as much again while the table
grows. **If nearly every record has a key of its own, use `Tally.new(tracks_key_order: false)`,** which
takes 6 KB, plus its allowance's memory, however long the stream is. `order` still names each bucket
whose own records changed places, but can't say whether they had the same key.

If you don't know how many keys there'll be, give a *key limit*. `Tally.new(key_limit: 1_000_000)`
tracks key order for up to a million distinct key hashes, and until then has the summary that it would
have with no limit. At one key more, it stops tracking key order for good and frees that memory. Every
record still counts, and the summary is that of a tally that was started without key order. So
`key_order` is then none and `keys` isn't kept, while `contents` and `records` are as they would have
been.

The two sides of a comparison needn't have the same limit, but tallies that are joined do, or the join
fails with `:different_key_limits`. The limit is on the joined stream: key order is dropped if either
chunk has passed it, or if they do between them. A tally keeps its limit when it's sent as bytes, and
after it has passed it. One that's started without key order ignores the limit.

Leave the limit out to have none, or pass `streamprint.no_key_limit` if your program chooses as it
runs. That's 2^63 - 1, which can never be passed, and `key_limit()` returns none for it.

Keys that were chosen to collide make `add`, `join` and `Tally.decode` very slow: about 20 s for
200,000 of them, and four times that for twice as many. If strangers choose your keys, hash them with
a secret that both sides share, or don't track key order. Only decode tallies from workers you trust.

## The calls
| Call | What it does |
|-|-|
| `Tally.new(bucket_count, tracks_key_order, allowance, key_limit)` | Starts a tally. By default it has 256 buckets, tracks key order, and has an allowance of 0 and no key limit. |
| `add(record)`, `add_all(batch)` | Adds the next records. A batch is faster when there are many keys. |
| `join(next)` | Adds the chunk that comes next. It fails if the two tallies have different settings. For many, see "Joining a list of tallies". |
| `tracks_key_order()` | Says whether a tally, or a summary, has key order. It's false once the key limit is passed. |
| `summary()` | Returns the finished fingerprints, about 9 KB for 256 buckets and no allowance. A summary can't be joined. |
| `compare(a, b)` | Compares two summaries. It fails if they have different numbers of buckets. |
| `bucket_of(key, bucket_count)` | Says which bucket a key is in, to find the records behind a difference. Give it the `bucket_count()` of the tally or the summary. |
| `encode()`, `Tally.decode(bytes)`, `Summary.decode(bytes)` | Carries a tally or a summary to another process. Damaged bytes are refused, and bytes from before there were allowances open with an allowance of 0. |

A number of buckets or a key limit has to be at least 1, and an allowance from 0 to 100,000. Passing
anything else panics, so check one that comes from a setting, as with `Allowance.of(n)`. Your program
won't compile until it deals with a failed check, as in `KeyLimit.of(n) else fail BadSetting {}`.

`add` and `add_all` require that the tally stays within 2^63 - 1 records, and panic otherwise. Only
repeated joins can get that far. If you test `record_count()` first, your own code can
`claim never panics`. Stet doesn't yet accept `must not panic` in a program that calls this package.

## What's proved
These promises hold for every stream of up to 2^63 - 1 records, with any settings. It doesn't matter
how you mix and group `add`, `add_all` and `join`, or when you send tallies or summaries as bytes. The
names in parentheses are the functions that have the claims, which are in proved.stet unless another
file is given.

**The promises about `key_order` apply only if both sides still track key order.** If either was
started without it, or passed its key limit, `key_order` is none (`compare_readings`). A swap within a
key then shows only in `order`.

There are no false alarms (`no_false_alarms`):
- Equal streams match, wherever they were cut into chunks.
- Reordering records never makes `contents` differ.
- Interleaving different keys never makes `key_order` differ, even if they share a bucket.
- If each key went whole to one worker, `contents` and `key_order` match in any order of joining.
- When a finding says `:differs`, the streams really differ in that way, and so does each bucket that
  it lists.

Nothing is missed unless fingerprints collide (`no_silence`):
- Every fingerprint that differs is reported, whether it's a bucket's or the whole stream's.
- If a bucket has more records on one side than on the other, `contents` lists it.
- If the only accident is one changed record, `contents` lists the original's bucket. If it's one swap
  of neighbors, `order` differs, and if they have the same key, `key_order` lists its bucket. Either
  accident can only be missed if its two records are mixed down to the same 61-bit number.
- A bucket that one finding lists is listed by the later ones too. The reverse can fail: if the sums
  collide, a change of contents is reported as a change of order.
- Buckets are listed once each, in ascending order. Only `order` can differ without listing any.

The two lists agree with the settings and the findings (`sound_lists`):
- `records` is kept just when both sides have the same allowance, above 0. `keys` also needs both to
  still track key order.
- If nothing differs, a list that's kept is named and empty.
- A named list has its entries once each, in ascending order.
- `contents` lists each named record's bucket, and `key_order` lists just the named keys' buckets.
- If the second side is put right just as a named `records` says, `contents` then matches
  (`compare_after_repair`).

Those last two are checked on every call: a list that fails them gives up. That real differences do
get named, and rightly, is only tested.

The lists don't depend on how the streams were read (`compare_twice`):
- Cutting, joining and trips through bytes never change a list, or whether it gives up.
- Neither reordering nor a key limit ever changes `records` or `contents`.
- Interleaving different keys never changes `keys`.

A key limit either keeps key order whole or drops it:
- A tally that started with key order tracks it just when its stream has no more distinct keys than
  the limit, and then tracks it for every key. With no limit, it always does (`tally_of`).
- Within the limit, the summary is the one that there would be with no limit. Past it, it's that of a
  tally that was started without key order (`summarize_twice`).

The rest are promises about single calls:
- If contents probably match and order differs, the text says whether key order differs, probably
  matches or wasn't checked, just as `key_order` has it (`Comparison.headline`, in text.stet).
- `decode` accepts what `encode` wrote, and gives back the same fingerprints and key limit. It refuses
  bytes that don't end with their checksum (in encoding.stet).
- A join fails only for different settings or more than 2^63 - 1 records, and then changes nothing
  (`Tally.join`, in streamprint.stet).
- A comparison fails only for different numbers of buckets (`compare`, in comparison.stet).
- Every call ends without a panic, whatever bytes it's given, apart from running out of memory and the
  checks that are described under "The calls" (the `must` lines of streamprint.stet). How soon it ends
  isn't proved.

Apart from that promise about the text, the proofs end at the findings and lists of `compare`. They take
as given how a record is mixed down to a number, a bucket and the cells that name it, and what Stet's
`bytes` and `xxh` libraries claim of themselves.

## What's only tested
Tests check each of these, but nothing proves them.
- Other accidents are noticed too, such as several changes or a distant move, and each bucket whose own
  records differ is named. No checksum can promise that for every input. It's tested against a model
  that keeps both streams.
- A named list has exactly the records or keys that differ in that model, and an allowance leaves the
  findings as they were.
- The three examples above print what's shown. When the records are named, doing just what
  demo/lost_rows.stet prints makes the contents match, if no two ids share a text.
- A list within its allowance gives up at most once in 10,000 comparisons. In a long run of
  test/give_up_rate.stet, one list or the other gave up in 185 of 25 million. That was mostly at
  allowances up to 100, with 80,000 comparisons at 1,600 and only 200 at 100,000. sketch.stet has the
  reasoning.
- With 256 buckets and an allowance of 1,000, a summary is under 400 KB and adding takes at most five
  times as long. Comparing takes under a second at any allowance.
- The mixing spreads records and keys well, and never changes. Bytes that the first version saved
  still match, and with no allowance or key limit the same bytes are still written.
- Damage to bytes spoils their checksum, and a tally isn't read as a summary or the reverse.
- The rest of a comparison's text agrees with its findings and lists, and calls each match and named
  list probable. A failure gives the right reason.
- A key takes 48 to 96 bytes, and ordinary keys don't pile up in their table. No grouping of joins is
  slow if each `next` is given up.
- demo/join_list.stet gives the summary of one pass, and joins 400,000 keys in under 150 MB, whether
  they're in 400 tallies or 4,000.
- A table doesn't grow past its key limit, and is freed when the limit is passed. With a limit of a
  million, 50 million keys take under 200 MB.
- A program doesn't compile if it passes a setting straight from its check, or asks for a key's bucket
  without the number of buckets.
- `stet add` warns a user of no guard or loop. slow/added.sh checks that, and is run by hand.

## What it costs
The figures in this section were only measured.

### A billion records
slow/billion.stet generates a billion records, and finds the two that were swapped. These times are from
one run of it, on four cores of an AMD EPYC.

| Keys | One pass | Four workers, joined and compared |
|-|-|-|
| 1,000 | 18 s | 4 s |
| 1,000, with an allowance of 1,000 | 31 s | 8 s |
| 10 million | 33 s | 11 s, and 4.3 GB at the peak |
| All different, with key order not tracked | 9 s | 2 s |

### An allowance
test/costs.stet measured these, with 256 buckets and 1,000 keys, on a 4-core Xeon. Adding is compared
with the same tally without an allowance.

| Allowance | Summary's bytes | Extra memory in a tally | Adding | Adding, key order not tracked | Comparing |
|-|-|-|-|-|-|
| 10 | 30 KB | 11 KB | 2.4 times | 3.1 times | 0.1 ms |
| 100 | 73 KB | 36 KB | 2.5 times | 3.2 times | 0.1 ms |
| 1,000 | 203 KB | 113 KB | 2.5 to 2.9 times | 2.8 to 3.9 times | 0.7 ms |
| 10,000 | 1.5 MB | 0.9 MB | 2.9 times | 4.1 times | 7 ms |
| 100,000 | 14 MB | 9 MB | 8 times | 12 times | 130 ms |

The bytes are for a huge stream. The settings fix how many numbers a summary has, but small numbers
are saved in fewer bytes. Every join reads the extra memory, so use long chunks with a large allowance.

### A key limit
To choose a limit, divide the bytes that you can spare for one tally by 72, and round down to a power
of two. The table of keys grows by doubling, so any other limit costs as much as the next power of two.
Allow about twice as much to join two tallies or encode one, and three times as much to decode one
while you hold another. Each worker that runs at the same time needs its own share, and an allowance's
memory is extra.

| Key limit | One tally, at its peak | Joining two | Decoding one beside another |
|-|-|-|-|
| 131,072 | 10 MB | 19 MB | 20 MB |
| 1,000,000 or 1,048,576 | 76 MB | 155 MB | 200 MB |
| 8,388,608 | 0.6 GB | 1.0 GB | 1.2 GB |
| 33,554,432 | 2.4 GB | 4.0 GB | 4.7 GB |

Those are the peaks of a whole program. With a limit of a million, 50 million keys also took 76 MB.

## Changing the package
`stet prove` checks the claims, and `stet test --scripts` runs the tests and the scripts in test/. The
scripts in slow/ are run by hand. NOTES.md has the rules that a change has to keep.

The tests in tests/ are filed by subject, and see the package as a user does. Those that need private
names are beside the code that they test. test/helpers.stet has the helpers that tests and scripts
share.
