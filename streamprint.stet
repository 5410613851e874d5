// Checksums that tell whether two streams held the same records, in the same order, or in the same
// order within each key.
//
// Each side adds its records to a Tally, and joins the tallies of consecutive chunks. The
// fingerprints catch accidents, and are no defense against deliberate forgery.

pub module

part comparison, encoding

import ./key_table { KeyTable }
import ./polynomial { Count, Polynomial }
import ./record as records
import ./residue { Residue }

pub type Record = records.Record
pub type BucketCount = records.BucketCount

pub const default_bucket_count: BucketCount = 256

// Returns the bucket that a key's records go in, counting from 0.
pub fn bucket_of(key: u64, bucket_count: BucketCount = default_bucket_count) -> Size {
  claim result < bucket_count

  records.bucket_of(key, bucket_count)
}

// The fingerprints of the records in one bucket of keys. `contents` is the sum of their weights.
data Bucket { contents: Residue = 0, order: Polynomial = Polynomial {} }

inline fn Bucket.extended(self, weight: Residue) -> Bucket {
  Bucket { contents: residue.add(@contents, weight), order: @order.extended(weight) }
}

fn Bucket.joined(self, next: Bucket) -> Bucket {
  Bucket { contents: residue.add(@contents, next.contents), order: @order.joined(next.order) }
}

// The running fingerprints of a stream, or of one chunk of it.
pub type Tally { order: Polynomial, buckets: List<Bucket>, keys: KeyTable? } where buckets.size >= 1

// Why two tallies can't be joined.
pub type JoinError = different_bucket_counts | different_key_tracking | too_many_records

JoinError is Shown {
  fn text(self) -> Text {
    match self {
      :different_bucket_counts => "the tallies have different numbers of buckets"
      :different_key_tracking => "only one of the tallies tracks key order"
      :too_many_records => "the tallies have more than 2^63 - 1 records between them"
    }
  }
}

// Starts an empty tally. More buckets narrow a difference down further, and take 24 bytes each.
//
// Tracking the order within each key takes 48 to 96 bytes for each distinct key. Without it, a
// tally has a fixed size.
pub fn Tally.new(
  bucket_count: BucketCount = default_bucket_count,
  tracks_key_order: Bool = true,
) -> Tally {
  Tally {
    order: Polynomial {},
    buckets: List.filled(bucket_count, Bucket {}),
    keys: if tracks_key_order { KeyTable.new() } else { none },
  }
}

pub fn Tally.record_count(self) -> Int { @order.count }

// Adds the stream's next record.
pub inline fn Tally.add(edit self, record: Record) {
  weight = records.weight(record)
  at = records.bucket_of(record.key, @buckets.size)
  @order = @order.extended(weight)
  @buckets[at] = @buckets[at].extended(weight)
  if edit @keys is some(keys) { keys.add(record.key, weight) }
}

// How many records ahead a batch fetches the slots of its keys.
const lookahead = 16

// Adds the stream's next records, in order. With many keys, this is faster than calling `add`.
pub fn Tally.add_all(edit self, batch: [Record]) {
  for at, record in batch {
    if @keys is some(keys) and batch.get(at + lookahead) is some(later) { keys.prefetch(later.key) }
    @add(record)
  }
}

// Adds the chunk that comes right after this one, as if its records had been added one by one. A
// join that fails changes nothing.
pub fn Tally.join(edit self, next: Tally) fails JoinError {
  if @buckets.size != next.buckets.size { fail :different_bucket_counts }
  if (@keys is none) != (next.keys is none) { fail :different_key_tracking }
  if @order.count.checked_add(next.order.count) is none { fail :too_many_records }

  @order = @order.joined(next.order)
  for at, bucket in next.buckets { @buckets[at] = @buckets[at].joined(bucket) }
  if edit @keys is some(keys) and next.keys is some(next_keys) { keys.join(next_keys.slots) }
}

// A stream's finished fingerprints. Its size depends only on the number of buckets.
pub type Summary { order: Polynomial, buckets: List<Bucket>, key_order: List<Residue>? }
  where buckets.size >= 1 and if key_order is some(sums) { sums.size == buckets.size }

// Returns the fingerprints of the records so far. More can still be added afterward.
pub fn Tally.summary(self) -> Summary {
  Summary {
    order: @order,
    buckets: @buckets,
    key_order: @keys.map(keys => keys.bucket_sums(@buckets.size)),
  }
}

pub fn Summary.record_count(self) -> Int { @order.count }

pub fn Summary.bucket_count(self) -> BucketCount { @buckets.size }
