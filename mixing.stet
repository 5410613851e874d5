// The numbers that are drawn from each record.
//
// Both sides of a comparison have to draw the same numbers, perhaps years apart, so nothing that's
// computed here may change.

import splitmix
import ./record { BucketCount, Record }
import ./residue { Residue }

// The first 64 fraction bits of the square root of 2. It keeps a key of 0 from scrambling to 0.
const key_offset: u64 = 0x6a09_e667_f3bc_c908

pub inline fn scrambled(key: u64) -> u64 { splitmix.mix(key +% key_offset) }

// The number that stands for this record in every fingerprint. Without the mixing, hashes of 1 and
// 4 would have the sum of 2 and 3, and two keys could trade records unnoticed.
pub inline fn weight(record: Record) -> Residue {
  residue.reduce(splitmix.mix(scrambled(record.key) +% record.hash))
}

// The number that places this record in a sketch, and confirms it when it's read back. It isn't
// drawn from the weight, so records that weigh the same are still told apart.
pub inline fn signature(record: Record) -> u64 {
  splitmix.mix(scrambled(record.key) +% record.hash *% splitmix.increment)
}

pub inline fn bucket_of(key: u64, bucket_count: BucketCount) -> Size {
  claim result < bucket_count

  Size(scrambled(key).mul_high(u64(bucket_count)))
}
