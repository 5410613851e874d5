// What a stream is made of.

// The hash of a record's key, and the hash of the record itself. They needn't be well mixed, so a
// numeric id will do as a key.
pub data Record { key: u64, hash: u64 }

pub type BucketCount = Size where it >= 1

// Whether two records are different, and in order of key and then hash.
pub spec fn is_before(a: Record, b: Record) -> Bool {
  a.key < b.key or (a.key == b.key and a.hash < b.hash)
}
