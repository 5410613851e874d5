test "keys that follow a pattern are spread over the buckets" {
  stride: u64 = each(1, 16, 1 << 32, 1 << 48)
  var sizes = [0; 16]
  for n in 0..16_000 { sizes[bucket_of(u64(n) * stride, 16)] += 1 }
  expect sizes.all(size => 850 < size < 1150)
}

test "small keys and hashes all have different weights" {
  var weights = Set<Residue>()
  for key in 0..100 {
    for hash in 0..100 {
      weights.add(weight(Record { key: u64(key), hash: u64(hash) }))
    }
  }

  expect weights.size == 100 * 100
}
