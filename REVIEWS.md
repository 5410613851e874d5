# Reviews

## 2027-01-08, after the key limit
**No bug was found.** Everything was tried from a separate project that added the package.

### What was tried
- 150,000 pairs of streams, against a new model that keeps both whole. They had ties, patterned keys
  and hashes, and limits at and next to the number of keys, and were cut, joined and sent as bytes at
  random. Every finding, named list and summary was right.
- Differences that just fill allowances from 1 to 100,000 were all named, in 60 ms at most. At
  allowances of 2, 10 and 30, 33 of 6 million such lists gave up, which is within the promise.
- 46,000 cut, flipped or doubled encodings were all refused. 800,000 that were altered and given a
  right checksum caused no panic or hang.
- A tally of 50 million keys came through 1.2 GB of bytes with the same summary. One that was joined
  to itself until that was refused still named its 2^61 copies of a record.
- Memory matched README.md for limits up to 8,388,608, with random 64-bit keys, when adding, joining,
  encoding and decoding. 50 million keys took 76 MB with a limit of a million.
- Sequential, strided and bucket-sorted keys were as fast as random ones. Limits of 0 and -1 panic.

### For the owner to decide
These follow from what README.md or NOTES.md says, but could hurt a user. The worst is first.

1. **Workers that split by key lose their only check of order when the limit is passed, and the text
   doesn't say so.** Take (n mod 100,000, n) for n below 300,000, and copy it by four workers that
   split on key mod 4. With a limit of 100,000, swapping (7, 7) and (7, 100,007) gives "key order
   differs in bucket 1". With 99,999, the swapped copy and a faithful one give the same text: "order
   differs in buckets 0, 1, … and 246 more; contents probably match". README.md tells such a user to
   ignore `order`, so the swapped copy passes unless they notice that `key_order` is none. Should the
   text say that key order wasn't checked? The ticket's case 2 rules that out today.
2. **Joining a list of tallies in place, from last to first, takes memory and time that grow with the
   square of their number.** With 400 chunks of 1,000 new keys each,
   `for i in reverse 1..n { tallies[i - 1].join(tallies[i]) }` took 5.7 GB and 4.7 s. Popping each
   tally off the list first took 46 MB and 0.09 s. README.md warns that `next` is copied "if you use it
   again afterward", but this caller only leaves it in the list. Should it show the loop that pops?
3. **A bad limit that's checked with `KeyLimit.of` becomes no limit.**
   `Tally.new(key_limit: KeyLimit.of(0))`, or -1, is accepted, and took 604 MB for 5 million keys.
   Passing the number itself panics, as the ticket asks.
4. **`bucket_of(key)` assumes 256 buckets.** With 1,024, losing (1, 10) gives "contents differ in
   bucket 213", while `bucket_of(1)` is 53. A caller who leaves the count out checks the wrong rows,
   with no warning. Should the count be required?
5. **With mixed settings, whether a join is refused depends on its grouping.** Let A have passed a limit
   of 2, B be started without key order, and C be within a limit of 2. A joins B and then C, but B
   refuses C. No answer is wrong. This belongs with the open questions in NOTES.md.

Keys that were chosen to collide are still slow, which the owner has accepted: 200,000 took about 30 s
on a busy machine, with no limit or one of a million, and 0.05 s with a limit of 10,000.
