# Notes

## Open questions
- **Should the example for lost rows print each row's id too?** It prints just the text, as the ticket
  asks. If rows with different ids have the same text, "remove: x" doesn't say which one to remove, so
  rule 21 takes a line to mean the row that it was printed for.

## Rules that must always hold
1. Equal streams match, wherever they were cut into chunks.
2. Reordering my records never changes the contents fingerprint.
3. Interleaving different keys never changes the per-key fingerprint, even if they share a bucket.
4. A reported difference is real, and so is the trouble in each bucket that it names.
5. A match, or a named list, is only ever called probable.
6. An accident, such as a record that's lost, repeated, changed or moved, is noticed, and its bucket
   is named, unless two 61-bit fingerprints collide by chance. A record that only moved past those of
   other buckets is noticed, but no bucket is named.
7. The findings never contradict each other. A bucket that `contents` lists is listed by `key_order`
   too, and one that either lists is listed by `order`.
8. No call hangs or panics, whatever bytes it's given, unless it adds a record to a full tally, or asks
   for fewer than one bucket, an allowance outside 0 to 100,000 or a key limit below 1. Keys that were
   chosen to collide can make one slow.
9. A tally or a summary that was sent as bytes has the same fingerprints when it arrives, and a tally
   has the same key limit.
10. Joining chunks never rereads the keys of the side that has more, so no grouping of joins is slow,
    unless the caller keeps `next`, even in a list, which copies it. Joining a list as README.md shows
    takes time and memory in step with the keys.
11. An allowance never changes the three findings. With an allowance of 0 and no key limit, the bytes
    are those of the first version, and so is the text, apart from "; key order wasn't checked".
12. A named list of records accounts for the whole difference: put right exactly what it names, and
    the contents match. Part of a list is never given.
13. Nothing is named without a certain difference behind it: `contents` lists each named record's
    bucket, and `key_order` each named key's.
14. Cutting, joining and trips through bytes never change either list. Reordering never changes the
    records list, and interleaving different keys never changes the keys list.
15. A list with no more entries than the allowance gives up at most once in 10,000 comparisons,
    however many buckets there are, and however many copies of a record differ.
16. A summary's size is set by its settings and by whether it tracks key order, and doesn't grow with
    the stream.
17. A key limit never changes the contents finding or the records list.
18. Key order is checked for every key or for none, never for only some.
19. A stream with no more distinct keys than its limit has the summary that it would have with no
    limit. One with more has the summary of a tally that was started without key order.
20. If contents probably match and order differs, the text always says whether key order differs,
    probably matches or wasn't checked.
21. When the records are named, doing just what the example for lost rows prints makes the contents
    match.
22. A setting that failed its check is never accepted, and a key's bucket is never given for a guessed
    number of buckets.

## Other rules
- The numbers drawn from a record, the modulus, the base and the cells that an allowance gets never
  change, since a summary saved by one version has to match the same stream in the next. There's no
  seed.
- The same hash under another key is another record, so moving it shows as a change of contents.
- Buckets count from 0.
- A comparison's first line gives only the most serious finding (contents, then key order, then
  order), and shows at most ten buckets. The findings list them all. Each list that has something to
  say follows on lines of its own, records first, with hashes in decimal.
- If tallies differ in several settings, a join reports the buckets first, then key tracking, then
  the allowances, then the key limits.
- A tally that passed its key limit joins one with the same limit, whether or not that has passed it,
  and one that was started without key order. It refuses any other limit, or no limit. So with mixed
  settings, a refusal can depend on how the joins are grouped.
- A join keeps the settings of the tally that's joined into.
- A list that sees a difference that its finding missed gives up, even within its allowance. That
  takes a collision.
- Equal streams give equal bytes for their summaries, but not always for their tallies.
- A version from before allowances refuses bytes that have one as unreadable. So does one from before
  key limits, for a tally that has a limit. A summary doesn't hold the limit.
- A tally that an earlier version saved with a limit of 2^63 - 1 opens with no limit.
- A tally is full at 2^63 - 1 records, and only repeated joins can get that far. `add` and `add_all`
  require room for their records, and panic before adding any if there isn't.
