// Tallies and summaries as bytes, to save or to send to another process.
//
// The bytes end with a checksum. Without one, a bit that flipped on the way would be reported as a
// difference between the streams.

part of streamprint

import bytes { Bytes }
import xxh
import ./key_table { Slot }

// The bytes were damaged, or didn't come from the matching `encode`.
pub data Unreadable {}

Unreadable is Shown {
  fn text(self) -> Text {
    "the fingerprint's bytes are damaged, or are of another kind"
  }
}

data SavedTally is Bytes { order: Polynomial, buckets: List<Bucket>, keys: List<Slot>? }
data SavedSummary is Bytes { order: Polynomial, buckets: List<Bucket>, key_order: List<Residue>? }

// Each kind seeds its checksum differently, so that one is never read as the other.
const tally_seed: u64 = 1
const summary_seed: u64 = 2

// Returns bytes for a worker to send to whoever joins the chunks. Equal streams needn't give equal
// bytes, so compare their summaries.
pub fn Tally.encode(self) -> List<u8> {
  keys = @keys.map(table => table.slots.filter(slot => not slot.is_vacant()))
  with_checksum(bytes.encode(SavedTally { order: @order, buckets: @buckets, keys }), tally_seed)
}

pub fn Tally.decode(encoded: [u8]) -> Tally fails Unreadable {
  saved = bytes.try_decode<SavedTally>(checked(encoded, tally_seed)) else fail Unreadable {}
  if not buckets_add_up(saved.buckets, saved.order) { fail Unreadable {} }

  keys: KeyTable? = if saved.keys is some(slots) { table_of(slots, saved.order) } else { none }
  Tally { order: saved.order, buckets: saved.buckets, keys }
}

pub fn Summary.encode(self) -> List<u8> {
  saved = SavedSummary { order: @order, buckets: @buckets, key_order: @key_order }
  with_checksum(bytes.encode(saved), summary_seed)
}

pub fn Summary.decode(encoded: [u8]) -> Summary fails Unreadable {
  saved = bytes.try_decode<SavedSummary>(checked(encoded, summary_seed)) else fail Unreadable {}
  if not buckets_add_up(saved.buckets, saved.order) { fail Unreadable {} }
  if saved.key_order is some(sums) and sums.size != saved.buckets.size { fail Unreadable {} }

  Summary { order: saved.order, buckets: saved.buckets, key_order: saved.key_order }
}

fn with_checksum(take body: List<u8>, seed: u64) -> List<u8> {
  checksum = xxh.xxh64(body, seed)
  body.put_le64(checksum)
  body
}

// Returns the bytes before the checksum.
fn checked(encoded: [u8], seed: u64) -> [u8] fails Unreadable {
  if encoded.size < 8 { fail Unreadable {} }
  body = encoded[..encoded.size - 8]
  if encoded.le64(body.size) != xxh.xxh64(body, seed) { fail Unreadable {} }
  body
}

// A join only checks the total for overflow, so the counts of buckets and keys have to add up to
// it.
fn buckets_add_up(buckets: [Bucket], whole: Polynomial) -> Bool {
  buckets.size >= 1 and buckets.sum(bucket => i128(bucket.order.count)) == whole.count
}

fn table_of(slots: [Slot], whole: Polynomial) -> KeyTable fails Unreadable {
  if slots.sum(slot => i128(slot.order.count)) != whole.count { fail Unreadable {} }

  var table = KeyTable.new()
  table.join(slots)
  if table.size != slots.size { fail Unreadable {} }  // A key is there twice, or has no records.
  table
}
