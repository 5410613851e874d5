# Notes

## Rules that must always hold
1. Cutting, joining and trips through bytes never change a fingerprint or a list, so equal streams
   match. Reordering never changes the contents fingerprint or the records list. Interleaving different
   keys never changes the per-key fingerprint or the keys list, even if the keys share a bucket.
2. A reported difference is real, and so is the trouble in each bucket that it names.
3. An accident, such as a record that's lost, repeated, changed or moved, is noticed, and its bucket
   is named, unless two 61-bit fingerprints collide by chance. A record that only moved past those of
   other buckets is noticed, but no bucket is named.
4. A comparison never contradicts itself. A bucket that `contents` lists is listed by `key_order` too,
   and one that either lists is listed by `order`. `contents` lists each named record's bucket, and
   `key_order` each named key's.
5. The text never promises more than was checked. A match, or a named list, is only ever called
   probable. If contents probably match and order differs, the text says whether key order differs,
   probably matches or wasn't checked.
6. A named list of records accounts for the whole difference, and part of a list is never given. Put
   right exactly what it names, as the example for lost rows does, and the contents match.
7. An allowance never changes the three findings. A list with no more entries than the allowance gives
   up at most once in 10,000 comparisons, however many buckets there are, and however many copies of a
   record differ.
8. Key order is checked for every key or for none. A stream with no more distinct keys than its limit
   has the summary that it would have with no limit, and one with more has that of a tally that was
   started without key order. So a limit never changes the contents finding or the records list.
9. What any version saved still opens, with its settings, and matches the same stream. So the numbers
   drawn from a record, the modulus, the base and the cells that an allowance gets never change, and
   there's no seed.
10. A summary's size is set by its settings and by whether it tracks key order, and doesn't grow with
    the stream.
11. Joining chunks never rereads the keys of the side that has more, so no grouping of joins is slow,
    unless the caller keeps `next`, even in a list, which copies it. Joining a list as README.md shows
    takes time and memory in step with the keys.
12. No call hangs or panics, whatever bytes it's given, unless it adds a record to a full tally or is
    given a setting that's out of range. Keys that were chosen to collide can make one slow.
13. A setting that failed its check is never accepted, and a key's bucket is never given for a guessed
    number of buckets.

## Other rules
- The same hash under another key is another record, so moving it shows as a change of contents.
- A comparison's first line gives only the most serious finding (contents, then key order, then
  order). Each list that has something to say follows on lines of its own, records first, with hashes
  in decimal. The text shows at most ten buckets, and ten entries of each list, and counts the rest.
- If a join could be refused for several reasons, it reports the buckets first, then key tracking,
  then the allowances, then the key limits, and last that there are too many records.
- A tally that passed its key limit joins one with the same limit, whether or not that has passed it,
  and one that was started without key order. It refuses any other limit, or no limit. A join keeps the
  settings of the tally that's joined into, so with mixed settings, a refusal can depend on how the
  joins are grouped.
- A list that sees a difference that its finding missed gives up, even within its allowance. That
  takes a collision.
- Equal streams give equal bytes for their summaries, but not always for their tallies.
- A version from before allowances refuses bytes that have one as unreadable. So does one from before
  key limits, for a tally that has a limit. A summary doesn't hold the limit.
- A tally that an earlier version saved with a limit of 2^63 - 1 opens with no limit.
- If a tally hasn't room for a whole batch, `add_all` panics before adding any of it.
