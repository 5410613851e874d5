# Notes

## Open questions
- **How small can the per-key fingerprint be?** SPEC.md asks for small checksums, and says that
  interleaving different keys never changes the per-key one. One polynomial for each bucket would be
  small, but it changes when two keys of one bucket are interleaved, which is a false alarm. So a
  tally keeps a polynomial for each distinct key for as long as it can be joined, and only its
  summary has a fixed size. A caller with too many keys can turn that off. The tally then has a
  fixed size too, and a comparison gives no answer on key order.

  No small tally can do this job. Two chunks with no record in common give the same key order in
  either order of joining just when they share no key, and telling that takes space for every key.
  So what's open is the default, which tracks key order. That peaks at 9 GB for 100 million distinct
  keys, and would at 72 GB for a billion. Should callers have to ask for it?
- **Must keys that were chosen to collide be fast too?** The key table has no secret seed, so such
  keys, or a tally's bytes that hold them, take time that grows with the square of their number.
  SPEC.md offers no defense against deliberate forgery, so README.md only warns of it. A defense
  would take a secret from the caller, in `Tally.new` and `Tally.decode`.
- **Should `compare` refuse two summaries if only one tracked key order?** It answers the other two
  questions, and `key_order` is none. So a caller who reads only `key_order` hears of nothing, not
  even a lost record. `join` refuses the same mismatch.

## Rules that must always hold
1. Equal streams match, wherever they were cut into chunks.
2. Reordering my records never changes the contents fingerprint.
3. Interleaving different keys never changes the per-key fingerprint, even if they share a bucket.
4. A reported difference is real, and so is the trouble in each bucket that it names.
5. A match is only ever called probable.
6. An accident, such as a record that's lost, repeated, changed or moved, is noticed, and its bucket
   is named, unless two 61-bit fingerprints collide by chance. A record that only moved past those of
   other buckets is noticed, but no bucket is named.
7. The findings never contradict each other. A bucket that `contents` lists is listed by `key_order`
   too, and one that either lists is listed by `order`.
8. No call hangs or panics, whatever bytes it's given, unless it adds a record to a full tally or asks
   for fewer than one bucket. Keys that were chosen to collide can make one slow (see above).
9. A tally or a summary that was sent as bytes has the same fingerprints when it arrives.
10. Joining chunks never rereads the keys of the side that has more, so no grouping of joins is slow.

## Other rules
- The numbers drawn from a record, the modulus and the base never change, since a summary saved by
  one version has to match the same stream in the next. There's no seed.
- The same hash under another key is another record, so moving it shows as a change of contents.
- Buckets count from 0.
- A comparison's text gives only the most serious finding (contents, then key order, then order), and
  shows at most ten buckets. The findings list them all.
- Equal streams give equal bytes for their summaries, but not always for their tallies.
- A tally is full at 2^63 - 1 records, and only repeated joins can get that far. `add` and `add_all`
  require room for their records, and panic before adding any if there isn't.
