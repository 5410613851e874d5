# Notes

## Open questions
- **How small can the per-key fingerprint be?** SPEC.md asks for small checksums, and says that
  interleaving different keys never changes the per-key one. One polynomial for each bucket would be
  small, but it changes when two keys of one bucket are interleaved, which is a false alarm. So a
  tally keeps a polynomial for each distinct key for as long as it can be joined, and only its
  summary has a fixed size. A caller with too many keys can turn that off. The tally then has a
  fixed size too, and a comparison gives no answer on key order.

## Rules that must always hold
1. Equal streams match, wherever they were cut into chunks.
2. Reordering my records never changes the contents fingerprint.
3. Interleaving different keys never changes the per-key fingerprint, even if they share a bucket.
4. A reported difference is real, and so is the trouble in each bucket that it names.
5. A match is only ever called probable.
6. An accident, such as a record that's lost, repeated, changed or moved, is noticed, and its bucket
   is named, unless two 61-bit fingerprints collide by chance.
7. The findings never contradict each other. A bucket that `contents` lists is listed by `key_order`
   too, and one that either lists is listed by `order`.
8. No call hangs or panics, whatever bytes it's given, unless it adds a record to a full tally.
9. A tally or a summary that was sent as bytes has the same fingerprints when it arrives.

## Other rules
- The numbers drawn from a record, the modulus and the base never change, since a summary saved by
  one version has to match the same stream in the next. There's no seed.
- The same hash under another key is another record, so moving it shows as a change of contents.
- Buckets count from 0.
- A comparison's text gives only the most serious finding (contents, then key order, then order), and
  shows at most ten buckets. The findings list them all.
- Equal streams give equal bytes for their summaries, but not always for their tallies.
- A tally is full at 2^63 - 1 records, and only repeated joins can get that far. `add` and `add_all`
  require room for their records, and panic before adding any if there isn't.
