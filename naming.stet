// Names what two streams differ in, from their summaries' sketches.
//
// A sketch only proposes a list. It's then checked against the buckets' fingerprints, so that not
// even a collision or forged bytes can make a list contradict the findings.

part of streamprint

// A list of what differs. It's only probable, since it rests on fingerprints, but it's never given
// in part.
pub type Listing<Item> =
  // Everything that differs, which may be nothing.
  | probably(List<Item>)
  // There were more entries than the allowance, or else the comparison was very unlucky.
  | gave_up
  // The summaries' settings don't allow this list.
  | not_kept

// One of the two summaries, in the order that `compare` was given them.
pub type Side = first | second

pub type Copies = Int where it >= 1

// A record that one side holds more often than the other, and how many more copies that side has.
pub data Surplus { record: Record, side: Side, copies: Copies }

// How many copies the second side has to gain to catch up, which is negative if it has too many.
fn Surplus.shortfall(self) -> Int {
  if @side is :first { @copies } else { -@copies }
}

fn named_records(a: Summary, b: Summary) -> Listing<Surplus> {
  require a.buckets.size == b.buckets.size
  claim (result is :not_kept) == (a.allowance() == 0 or a.allowance() != b.allowance())
  claim if result is :probably(surpluses) {
    are_in_record_order(surpluses)
      and is_made_up_by(a.buckets, b.buckets, surpluses)
      and every surplus in surpluses {
        bucket_differs_in_contents(a, b, bucket_for(surplus.record.key, a.buckets.size))
      }
  }

  first = a.sketches?.records else return :not_kept
  second = b.sketches?.records else return :not_kept
  if first.allowance != second.allowance { return :not_kept }

  entries = first.differences(second) else return :gave_up
  surpluses = entries.map(entry => Surplus {
    record: entry.record,
    side: if entry.copies > 0 { :first } else { :second },
    copies: entry.copies.abs(),
  })

  is_backed = surpluses.all(
    surplus => bucket_differs_in_contents(a, b, bucket_of(surplus.record.key, a.buckets.size))
  )
  if is_backed and puts_right(a.buckets, b.buckets, surpluses) {
    :probably(surpluses)
  } else {
    :gave_up
  }
}

// Whether making up each shortfall would give the second buckets the contents of the first.
fn puts_right(first: [Bucket], second: [Bucket], surpluses: [Surplus]) -> Bool {
  require first.size == second.size, first.size >= 1
  claim result == is_made_up_by(first, second, surpluses)

  var counts = second.map(bucket => i128(bucket.order.count))
  var sums = second.map(bucket => bucket.contents)
  for done, surplus in surpluses {
    invariant every at in 0..first.size {
      counts[at] == second[at].order.count + missing_count(surpluses[..done], at, first.size)
    }

    invariant every at in 0..first.size {
      sums[at]
        == (second[at].contents + missing_weight(surpluses[..done], at, first.size)).floor_mod(
          modulus
        )
    }

    at = bucket_of(surplus.record.key, first.size)
    times = u64(surplus.shortfall().floor_mod(Int(modulus)))
    counts[at] += surplus.shortfall()
    sums[at] = residue.multiply_add(times, mixing.weight(surplus.record), sums[at])
  }

  every at, bucket in first {
    counts[at] == bucket.order.count and sums[at] == bucket.contents
  }
}

fn named_keys(a: Summary, b: Summary) -> Listing<u64> {
  require a.buckets.size == b.buckets.size
  claim (result is :not_kept)
    == (a.allowance() == 0
      or a.allowance() != b.allowance()
      or not a.tracks_key_order()
      or not b.tracks_key_order())
  claim if result is :probably(keys) {
    are_in_key_order(keys) and every at in 0..a.buckets.size {
      has_key_in(keys, at, a.buckets.size) == bucket_differs_in_key_order(a, b, at)
    }
  }

  first = a.sketches?.keys else return :not_kept
  second = b.sketches?.keys else return :not_kept
  if first.allowance != second.allowance { return :not_kept }

  entries = first.differences(second) else return :gave_up
  if entries.any(entry => entry.record.hash != 0) { return :gave_up }  // These aren't keys.

  keys = entries.map(entry => entry.record.key)
  if are_in_just_the_differing_buckets(a, b, keys) { :probably(keys) } else { :gave_up }
}

// Whether the buckets that these keys are in are just those whose key order differs.
fn are_in_just_the_differing_buckets(a: Summary, b: Summary, keys: [u64]) -> Bool {
  require a.buckets.size == b.buckets.size
  claim result == every at in 0..a.buckets.size {
    has_key_in(keys, at, a.buckets.size) == bucket_differs_in_key_order(a, b, at)
  }

  var has_key = List.filled(a.buckets.size, false)
  for done, key in keys {
    invariant every at in 0..a.buckets.size {
      has_key[at] == has_key_in(keys[..done], at, a.buckets.size)
    }

    has_key[bucket_of(key, a.buckets.size)] = true
  }

  every at in 0..a.buckets.size { has_key[at] == bucket_differs_in_key_order(a, b, at) }
}

// The claims here and on `compare` are written in terms of these definitions, which are never
// compiled.

// Whether each list is kept just when the two sides' settings allow it.
pub spec fn Comparison.keeps_lists_for(self, first: Allowance, second: Allowance) -> Bool {
  (@records is not :not_kept) == (first > 0 and first == second)
    and (@keys is not :not_kept) == (first > 0 and first == second and @key_order is not none)
}

// Whether each list has its entries once each, in ascending order.
pub spec fn Comparison.names_in_order(self) -> Bool {
  (if @records is :probably(surpluses) { are_in_record_order(surpluses) })
    and (if @keys is :probably(keys) { are_in_key_order(keys) })
}

// Whether `contents` lists each named record's bucket, and `key_order` lists just the named keys'.
pub spec fn Comparison.has_findings_behind_names(self, count: BucketCount) -> Bool {
  (if @records is :probably(surpluses) {
    every surplus in surpluses { @contents.lists(bucket_for(surplus.record.key, count)) }
  })
    and (if @keys is :probably(keys) {
      @key_order is some(found)
        and every at in 0..count { found.lists(at) == has_key_in(keys, at, count) }
    })
}

// Whether `contents` lists only buckets whose contents fingerprints differ, and none would if each
// side were given the named records that it lacks.
pub spec fn Comparison.accounts_for_contents(
  self,
  x: [Record],
  y: [Record],
  count: BucketCount,
) -> Bool {
  every at in 0..count {
    (if @contents.lists(at) {
      streams.contents_fingerprints_differ(in_bucket(x, at, count), in_bucket(y, at, count))
    })
      and if @records is :probably(surpluses) {
        not streams.contents_fingerprints_differ(
          in_bucket(x + extra_on(:second, surpluses), at, count),
          in_bucket(y + extra_on(:first, surpluses), at, count),
        )
      }
  }
}

// Every copy that the list says one side has more than the other.
pub spec fn extra_on(side: Side, surpluses: [Surplus]) -> [Record] {
  last = surpluses.last() else return []
  extra_on(side, surpluses[..surpluses.size - 1])
    + if last.side == side { copies_of(last.record, last.copies) } else { [] }
}

spec fn copies_of(record: Record, count: Int) -> [Record] {
  if count <= 0 { [] } else { copies_of(record, count - 1) + [record] }
}

spec fn are_in_record_order(surpluses: [Surplus]) -> Bool {
  every at in 1..surpluses.size { is_before(surpluses[at - 1].record, surpluses[at].record) }
}

spec fn are_in_key_order(keys: [u64]) -> Bool {
  every at in 1..keys.size { keys[at - 1] < keys[at] }
}

spec fn has_key_in(keys: [u64], bucket: Int, count: BucketCount) -> Bool {
  any key in keys { bucket_for(key, count) == bucket }
}
