// Checksums that tell whether two streams held the same records, in the same order, or in the same
// order within each key.
//
// Each side adds its records to a Tally, and joins the tallies of consecutive chunks. The
// fingerprints catch accidents, and are no defense against deliberate forgery.

pub module

must not panic
must terminate

part comparison
part encoding
part naming
part text
part proofs/buckets
part proofs/comparison
part proofs/naming
part proofs/same_lists

import ./key_table { KeyTable }
import ./key_tracking { KeyTracking }
import ./mixing
import ./polynomial { Count, Polynomial }
import ./record { is_before }
import ./residue { Residue, modulus }
import ./sketch { Entry, Sketch, records_of_extended, records_of_joined }
import ./streams { bucket_for, contents_value, in_bucket, is_interleaving, is_order_of }

pub type Record = record.Record
pub type BucketCount = record.BucketCount
pub type Allowance = sketch.Allowance
pub type KeyLimit = key_table.KeyLimit

pub const default_bucket_count: BucketCount = 256

// The largest key limit, which can never be passed, and so counts as none. A key limit isn't
// optional, or else one that failed `KeyLimit.of` would be taken for no limit.
pub const no_key_limit: KeyLimit = key_table.no_key_limit

// Returns the bucket that a key's records go in, counting from 0. Give it the `bucket_count()` of
// the tally or the summary.
pub fn bucket_of(key: u64, bucket_count: BucketCount) -> Size {
  claim result < bucket_count and result == streams.bucket_for(key, bucket_count)

  mixing.bucket_of(key, bucket_count)
}

// The fingerprints of the records in one bucket of keys. `contents` is the sum of their weights.
data Bucket { contents: Residue = 0, order: Polynomial = Polynomial {} }

inline fn Bucket.extended(self, weight: Residue) -> Bucket {
  proved require @order.count < Int.max_value()
  claim result.is_extension(self, weight)

  Bucket { contents: residue.add(@contents, weight), order: @order.extended(weight) }
}

fn Bucket.joined(self, next: Bucket) -> Bucket {
  proved require @order.count + next.order.count <= Int.max_value()
  claim result.is_join(self, next)

  Bucket { contents: residue.add(@contents, next.contents), order: @order.joined(next.order) }
}

inline fn joined_buckets(first: [Bucket], second: [Bucket]) -> List<Bucket> {
  proved require first.size == second.size
  proved require record_count_of(first) + record_count_of(second) <= Int.max_value()
  claim result.size == first.size
  claim every at in 0..first.size { result[at].is_join(first[at], second[at]) }
  claim record_count_of(result) == record_count_of(first) + record_count_of(second)

  // A user's project proves this again with a shorter search, so it's spelled out.
  proof counts_can_be_added(first, second)
  both = List.filled_by(first.size, at => first[at].joined(second[at]))
  proof counts_of_joined(first, second, both)
  both
}

// The running fingerprints of a stream, or of one chunk of it.
pub type Tally { order: Polynomial, buckets: List<Bucket>, keys: KeyTracking, sketch: Sketch? }
  where buckets.size >= 1
  // No bucket or key can have more records than the total, so only the total can overflow.
  claim record_count_of(@buckets) == @order.count
  claim if @keys is :tracking(_, _) { @keys.tracked_count() == @order.count }
  claim @keys.is_sound()
  claim every pub method {
    @bucket_count() == (old self).bucket_count()
      and @allowance() == (old self).allowance()
      and @key_limit() == (old self).key_limit()
      // Only a limit can end the tracking of key order, and nothing brings it back.
      and (@tracks_key_order() == (old self).tracks_key_order()
        or (@key_limit() is not none and not @tracks_key_order()))
  }

// Why two tallies can't be joined. Allowances and limits are the tally's own, and then the next
// one's.
pub type JoinError =
  | different_bucket_counts
  | different_key_tracking
  | too_many_records
  | different_allowances(Allowance, Allowance)
  | different_key_limits(KeyLimit?, KeyLimit?)

// Starts an empty tally. More buckets narrow a difference down further, and take 24 bytes each.
//
// Tracking the order within each key takes 48 to 96 bytes for each distinct key. Without it, a
// tally has a fixed size.
//
// The allowance is how many records, and how many keys, a comparison should be able to name. Both
// sides need the same one.
//
// A tally that gets more distinct keys than its key limit stops tracking their order for good, and
// frees that memory. One that doesn't track key order to begin with ignores the limit.
pub fn Tally.new(
  bucket_count: BucketCount = default_bucket_count,
  tracks_key_order: Bool = true,
  allowance: Allowance = 0,
  key_limit: KeyLimit = no_key_limit,
) -> Tally {
  claim result.describes([])
  claim result.bucket_count() == bucket_count and result.tracks_key_order() == tracks_key_order
  claim result.allowance() == allowance
  claim result.key_limit()
    == if tracks_key_order and key_limit != no_key_limit { key_limit } else { none }

  Tally {
    order: Polynomial {},
    buckets: List.filled(bucket_count, Bucket {}),
    keys: if tracks_key_order { :tracking(KeyTable.new(), key_limit) } else { :never_tracked },
    sketch: if allowance > 0 { Sketch.new(allowance) } else { none },
  }
}

pub fn Tally.record_count(self) -> Int { @order.count }

pub fn Tally.bucket_count(self) -> BucketCount { @buckets.size }

// Returns false once the tally has passed its key limit.
pub fn Tally.tracks_key_order(self) -> Bool { @keys is :tracking(_, _) }

pub fn Tally.allowance(self) -> Allowance { @sketch?.allowance else 0 }

// Returns the limit even once it's passed, but none for a tally that was started with
// `no_key_limit`, or without key order.
pub fn Tally.key_limit(self) -> KeyLimit? {
  if @keys.limit() == no_key_limit { none } else { @keys.limit() }
}

// Adds the stream's next record. Only repeated joins can leave a tally too full for that.
pub inline fn Tally.add(edit self, record: Record) {
  require @record_count() < Int.max_value()
  claim @record_count() == (old self).record_count() + 1
  claim every stream: Stream {
    if (old self).describes(stream.records) { @describes(stream.records + [record]) }
  } by {
    buckets_of_extended(old @buckets, @buckets, stream.records, record)
    if (old @sketch) is some(before) and @sketch is some(after) {
      records_of_extended(before, after, stream.records, record)
    }
  }

  weight = mixing.weight(record)
  at = mixing.bucket_of(record.key, @buckets.size)
  @order = @order.extended(weight)
  @buckets[at] = @buckets[at].extended(weight)
  @keys.add(record, weight)
  if edit @sketch is some(sketch) { sketch.add(Entry { record, copies: 1 }) }
}

// How many records ahead a batch fetches the slots of its keys.
const lookahead = 16

// Adds the stream's next records, in order. With many keys, this is faster than calling `add`.
pub fn Tally.add_all(edit self, batch: [Record]) {
  require @record_count() <= Int.max_value() - batch.size
  claim @record_count() == (old self).record_count() + batch.size
  claim every stream: Stream {
    if (old self).describes(stream.records) { @describes(stream.records + batch) }
  }

  for at, record in batch {
    invariant every stream: Stream {
      if (old self).describes(stream.records) { @describes(stream.records + batch[..at]) }
    }

    if @keys is :tracking(table, _) and batch.get(at + lookahead) is some(later) {
      table.prefetch(later.key)
    }

    @add(record)

    prove every stream: Stream {
      if (old self).describes(stream.records) { @describes(stream.records + batch[..at + 1]) }
    } by {
      so_far = Stream { records: stream.records + batch[..at] }
      prove @describes(so_far.records + [record])
    }
  }
}

// Adds the chunk that comes right after this one, as if its records had been added one by one. A
// join that fails changes nothing. Key order is dropped if the two pass their key limit between
// them, or either has already.
//
// It only reads the keys of whichever side has fewer, but `next` is copied if you use it afterward,
// or leave it in a list. So join a list with `for next in take tallies`, as README.md shows.
pub fn Tally.join(edit self, take next: Tally) fails JoinError {
  spec later = old next

  claim fails
    == (old @buckets.size != later.buckets.size
      or not (old @keys).may_join(later.keys)
      or (old self).allowance() != later.allowance()
      or old @order.count + later.order.count > Int.max_value())
  claim if fails { identical(self, old self) }
  claim every a: Stream {
    every b: Stream {
      if succeeds and (old self).describes(a.records) and later.describes(b.records) {
        @describes(a.records + b.records)
      }
    }
  } by {
    if succeeds and (old self).describes(a.records) and later.describes(b.records) {
      streams.order_of_joined(old @order, later.order, @order, a.records, b.records)
      buckets_of_joined(old @buckets, later.buckets, @buckets, a.records, b.records)
      if (old @sketch) is some(first) and later.sketch is some(second) and @sketch is some(both) {
        records_of_joined(first, second, both, a.records, b.records)
      }
    }
  }

  if @refusal_of(next) is some(reason) { fail reason }

  @order = @order.joined(next.order)
  @buckets = joined_buckets(@buckets, next.buckets)
  if edit @sketch is some(sketch) and next.sketch is some(next_sketch) { sketch.join(next_sketch) }
  @keys.join(take next.keys)
}

// Returns the first reason that the next tally can't be joined to this one, if there is any.
fn Tally.refusal_of(self, next: Tally) -> JoinError? {
  clash = @keys.clash_with(next.keys)
  if @buckets.size != next.buckets.size { return :different_bucket_counts }
  if clash is some(:only_one_tracks) { return :different_key_tracking }
  if @allowance() != next.allowance() {
    return :different_allowances(@allowance(), next.allowance())
  }

  if clash is some(:different_limits) {
    return :different_key_limits(@key_limit(), next.key_limit())
  }

  if @order.count.checked_add(next.order.count) is none { return :too_many_records }
  none
}

// What a summary keeps if it has an allowance.
data Sketches is Bytes { records: Sketch, keys: Sketch? }
  where if keys is some(sketch) { sketch.allowance == records.allowance }

// A stream's finished fingerprints. Its size doesn't grow with the stream.
pub type Summary {
  order: Polynomial,
  buckets: List<Bucket>,
  key_order: List<Residue>?,
  sketches: Sketches? = none,
}
  where buckets.size >= 1
    and if key_order is some(sums) { sums.size == buckets.size }
    and if sketches is some(kept) { (kept.keys is none) == (key_order is none) }
  claim record_count_of(@buckets) == @order.count

// Returns the fingerprints of the records so far. More can still be added afterward.
pub fn Tally.summary(self) -> Summary {
  claim result.bucket_count() == @bucket_count()
    and result.tracks_key_order() == @tracks_key_order()
    and result.allowance() == @allowance()
  claim every stream: Stream {
    if @describes(stream.records) { result.describes(stream.records) }
  }

  Summary {
    order: @order,
    buckets: @buckets,
    key_order: @keys.table().map(table => table.bucket_sums(@buckets.size)),
    sketches: @sketch.map(sketch => Sketches {
      records: sketch,
      keys: @keys.table().map(table => table.sketch(sketch.allowance)),
    }),
  }
}

pub fn Summary.record_count(self) -> Int { @order.count }

pub fn Summary.bucket_count(self) -> BucketCount { @buckets.size }

pub fn Summary.tracks_key_order(self) -> Bool { @key_order is not none }

pub fn Summary.allowance(self) -> Allowance { @sketches?.records.allowance else 0 }

// The claims above are written in terms of these definitions, which are never compiled.

// A stream of any length.
pub type Stream = streams.Stream

// Whether this tally has the fingerprints of that stream.
pub spec fn Tally.describes(self, stream: [Record]) -> Bool {
  is_order_of(@order, stream)
    and are_buckets_of(@buckets, stream)
    and @keys.describes(stream)
    and if @sketch is some(sketch) { sketch.holds_records(stream) }
}

pub spec fn Summary.describes(self, stream: [Record]) -> Bool {
  is_order_of(@order, stream)
    and are_buckets_of(@buckets, stream)
    and (if @key_order is some(sums) { streams.are_key_orders_of(sums, stream) })
    and if @sketches is some(kept) { kept.describes(stream) }
}

spec fn Sketches.describes(self, stream: [Record]) -> Bool {
  @records.holds_records(stream)
    and if @keys is some(sketch) { key_table.is_key_sketch_of(sketch, stream) }
}

spec fn are_buckets_of(buckets: [Bucket], stream: [Record]) -> Bool {
  1 <= buckets.size <= 1 << 56
    and every at in 0..buckets.size { buckets[at].describes(in_bucket(stream, at, buckets.size)) }
}

spec fn Bucket.describes(self, stream: [Record]) -> Bool {
  @contents == contents_value(stream) and is_order_of(@order, stream)
}
