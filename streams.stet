// What each fingerprint of a stream is, written as plainly as possible for the claims to use. None
// of this is compiled.

part proofs/streams, proofs/slips, proofs/distinct_keys

import ./mixing
import ./polynomial { Polynomial, base }
import ./record { BucketCount, Record }
import ./residue { Residue, modulus }

// A stream of any length, even one that's too long for a list in memory.
pub spec data Stream { records: List<Record> }

pub spec fn weight_of(record: Record) -> Int {
  opaque

  claim 0 <= result < modulus

  mixing.weight(record)
}

pub spec fn bucket_for(key: u64, bucket_count: BucketCount) -> Int {
  opaque

  claim 0 <= result < bucket_count

  mixing.bucket_of(key, bucket_count)
}

pub spec fn in_bucket(stream: [Record], bucket: Int, bucket_count: BucketCount) -> [Record] {
  stream.filter(record => bucket_for(record.key, bucket_count) == bucket)
}

pub spec fn contents_value(stream: [Record]) -> Int {
  stream.sum(record => weight_of(record)) % modulus
}

pub spec fn order_value(stream: [Record]) -> Int {
  claim 0 <= result < modulus

  last = stream.last() else return 0
  (order_value(stream[..stream.size - 1]) * base + weight_of(last)) % modulus
}

pub spec fn is_order_of(order: Polynomial, stream: [Record]) -> Bool {
  order.count == stream.size and order.value == order_value(stream)
}

pub spec fn of_key(stream: [Record], key: u64) -> [Record] {
  stream.filter(record => record.key == key)
}

pub spec fn without_key(stream: [Record], key: u64) -> [Record] {
  stream.filter(record => record.key != key)
}

// How many records are the first of their key.
pub spec fn distinct_keys(stream: [Record]) -> Int {
  claim 0 <= result <= stream.size

  last = stream.last() else return 0
  earlier = stream[..stream.size - 1]
  distinct_keys(earlier) + if of_key(earlier, last.key).is_empty() { 1 } else { 0 }
}

pub spec fn fits_limit(stream: [Record], limit: Int) -> Bool { distinct_keys(stream) <= limit }

// Whether two streams differ at most in how their keys are interleaved.
pub spec fn is_interleaving(a: [Record], b: [Record]) -> Bool {
  every key: u64 { of_key(a, key) == of_key(b, key) }
}

// The records that each worker took, in the order that their tallies were joined.
pub spec data Shares { workers: List<List<Record>> }

pub spec fn Shares.joined(self) -> [Record] { flattened(@workers) }

spec fn flattened(parts: [List<Record>]) -> [Record] {
  last = parts.last() else return []
  flattened(parts[..parts.size - 1]) + last
}

// Whether each key of the stream went whole to one worker. The workers' order plays no part in
// this.
pub spec fn Shares.split_by_key(self, stream: [Record]) -> Bool {
  every key: u64 {
    any owner in 0..@workers.size {
      every at in 0..@workers.size {
        of_key(@workers[at], key) == if at == owner { of_key(stream, key) } else { [] }
      }
    }
  }
}

// The sum of each key's order value. A new record changes just its own key's part of it.
pub spec fn key_order_total(stream: [Record]) -> Int {
  last = stream.last() else return 0
  earlier = stream[..stream.size - 1]
  key_order_total(earlier)
    - order_value(of_key(earlier, last.key))
    + order_value(of_key(stream, last.key))
}

pub spec fn are_key_orders_of(sums: [Residue], stream: [Record]) -> Bool {
  1 <= sums.size <= 1 << 56 and every at in 0..sums.size {
    sums[at] == key_order_total(in_bucket(stream, at, sums.size)) % modulus
  }
}

// Whether each kind of fingerprint tells two streams apart.

pub spec fn contents_fingerprints_differ(a: [Record], b: [Record]) -> Bool {
  a.size != b.size or contents_value(a) != contents_value(b)
}

pub spec fn key_order_fingerprints_differ(a: [Record], b: [Record]) -> Bool {
  key_order_total(a) % modulus != key_order_total(b) % modulus
}

pub spec fn order_fingerprints_differ(a: [Record], b: [Record]) -> Bool {
  a.size != b.size or order_value(a) != order_value(b)
}

// An accident with two records that have different weights, at one place in a stream.
pub spec data Slip { before: List<Record>, first: Record, second: Record, after: List<Record> }

// Whether the second record took the place of the first.
pub spec fn Slip.is_change(self, x: [Record], y: [Record]) -> Bool {
  weight_of(@first) != weight_of(@second)
    and x == @before + [@first] + @after
    and y == @before + [@second] + @after
}

// Whether the two were neighbors, and traded places.
pub spec fn Slip.is_swap(self, x: [Record], y: [Record]) -> Bool {
  weight_of(@first) != weight_of(@second)
    and x == @before + [@first, @second] + @after
    and y == @before + [@second, @first] + @after
}
