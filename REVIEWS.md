# Reviews

## 2027-01-08, after the key limit
**No bug was found.** Everything was tried from a separate project that added the package.

### What was tried
- 150,000 pairs of streams, against a new model that keeps both whole. They had ties, patterned keys
  and hashes, and limits at and next to the number of keys, and were cut, joined and sent as bytes at
  random. Every finding, named list and summary was right.
- Differences that just fill allowances from 1 to 100,000 were all named, in 60 ms at most. At
  allowances of 2, 10 and 30, 33 of 6 million such lists gave up, which is within the promise.
- 46,000 cut, flipped or doubled encodings were all refused. 800,000 that were altered and given a
  right checksum caused no panic or hang.
- A tally of 50 million keys came through 1.2 GB of bytes with the same summary. One that was joined
  to itself until that was refused still named its 2^61 copies of a record.
- Memory matched README.md for limits up to 8,388,608, with random 64-bit keys, when adding, joining,
  encoding and decoding. 50 million keys took 76 MB with a limit of a million.
- Sequential, strided and bucket-sorted keys were as fast as random ones. Limits of 0 and -1 panic.

### For the owner to decide
These follow from what README.md or NOTES.md says, but could hurt a user. The worst is first.

1. **Workers that split by key lose their only check of order when the limit is passed, and the text
   doesn't say so.** Take (n mod 100,000, n) for n below 300,000, and copy it by four workers that
   split on key mod 4. With a limit of 100,000, swapping (7, 7) and (7, 100,007) gives "key order
   differs in bucket 1". With 99,999, the swapped copy and a faithful one give the same text: "order
   differs in buckets 0, 1, … and 246 more; contents probably match". README.md tells such a user to
   ignore `order`, so the swapped copy passes unless they notice that `key_order` is none. Should the
   text say that key order wasn't checked? The ticket's case 2 rules that out today.
2. **Joining a list of tallies in place, from last to first, takes memory and time that grow with the
   square of their number.** With 400 chunks of 1,000 new keys each,
   `for i in reverse 1..n { tallies[i - 1].join(tallies[i]) }` took 5.7 GB and 4.7 s. Popping each
   tally off the list first took 46 MB and 0.09 s. README.md warns that `next` is copied "if you use it
   again afterward", but this caller only leaves it in the list. Should it show the loop that pops?
3. **A bad limit that's checked with `KeyLimit.of` becomes no limit.**
   `Tally.new(key_limit: KeyLimit.of(0))`, or -1, is accepted, and took 604 MB for 5 million keys.
   Passing the number itself panics, as the ticket asks.
4. **`bucket_of(key)` assumes 256 buckets.** With 1,024, losing (1, 10) gives "contents differ in
   bucket 213", while `bucket_of(1)` is 53. A caller who leaves the count out checks the wrong rows,
   with no warning. Should the count be required?
5. **With mixed settings, whether a join is refused depends on its grouping.** Let A have passed a limit
   of 2, B be started without key order, and C be within a limit of 2. A joins B and then C, but B
   refuses C. No answer is wrong. This belongs with the open questions in NOTES.md.

Keys that were chosen to collide are still slow, which the owner has accepted: 200,000 took about 30 s
on a busy machine, with no limit or one of a million, and 0.05 s with a limit of 10,000.

## 2027-01-08, a second look
**No bug was found.** This review went where the one above didn't, and its five points still stand.

### What was tried
- **Older versions,** built from this history, on 500 drawn streams that were cut and joined. With no
  limit, the bytes are those of 06ee0aa (before limits) and a67ad42 (before allowances). The first build,
  eab47fe, writes the same summaries, and other bytes for 58 tallies, which open with the same summary.
  Old versions refuse an allowance, or a tally with a limit from 1 to 2^63 - 1, and read a limited
  tally's summary. With no limit, adding is as fast as in 06ee0aa, as far as a noisy machine shows.
- **Other targets.** 3,000 comparisons gave the same bytes and text as native code, a development build,
  JavaScript and Wasm. They had keys and hashes at the edges of 53, 61 and 64 bits, and up to 2^52
  copies of a record.
- **Large sizes.** A tally of 100 million keys came through 2.4 GB of bytes with the same summary. 30
  million buckets still named one lost record and its bucket. 2^32 + 2 single calls of `add` were
  counted rightly.
- **Long runs.** 100 tables in a row, each read by four parallel workers, stayed under 370 MB with a
  limit of a million. The limit was just met, or passed in the join or in each worker. The first and
  last tables were checked, and had the summary of one pass.
- **Full allowances where README.md has few runs.** At 1,600, 6 of 400,000 lists gave up, which is within
  the promise. None did of 20,000 at 10,000, or of 2,000 at 100,000. Every named list was right.
- **Settings that are read at run time,** in a project that added the package. Each one out of range
  panics, also when a limit is passed as an `Int?`.
- **Raw values as hashes.** For 15 plain changes, such as adding 1 or flipping a sign or an exponent bit,
  no two of 33 million keys could trade values unnoticed (searched in a copy of the mixing). A change
  that was built against the mixing can: keys 29647448 and 26002422, trading the hashes 0 and
  0x8000000200000008, give "contents and key order probably match". That's forgery, which SPEC.md
  leaves out.

### For the owner to decide
1. **A slightly larger allowance usually gives up again.** When a list gives up by chance, README.md and
   the text say to try a larger allowance, which means reading both streams again. But the second try
   isn't a fresh chance. Losing just (1247790, 1247790) and (3644944, 3644944) makes `records` give up at
   allowances of 1,000, 1,001, 1,500 and 2,000. Of 1,089 such pairs that give up at 1,000, 60% still do
   at 1,100, 15% at 2,000, 1% at 4,000 and one pair at 10,000. The promised rate holds for each try by
   itself. Should README.md say to try ten times the allowance?
2. **The recipe for lost rows ignores `copies`.** In demo/lost_rows.stet, which README.md shows, let the
   source hold one row three times and the copy hold it twice. The list rightly says "the first has 1
   more", but the recipe prints "copy again" three times, which would leave two too many. The demo's
   own rows are all different, but a caller who copies it for a log with repeated lines isn't warned.
