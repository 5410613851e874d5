// Names what two streams differ in, from their summaries' sketches.
//
// A sketch only proposes a list. It's then checked against the buckets' fingerprints, so that not
// even a collision or forged bytes can make a list contradict the findings.

part of streamprint

// A list of what differs. It's only probable, since it rests on fingerprints, but it's never given
// in part.
pub type Listing<Item> =
  // Everything that differs, which may be nothing.
  | probably(List<Item>)
  // There were more entries than the allowance, or else the comparison was very unlucky.
  | gave_up
  // The summaries' settings don't allow this list.
  | not_kept

// One of the two summaries, in the order that `compare` was given them.
pub type Side = first | second

pub type Copies = Int where it >= 1

// A record that one side holds more often than the other, and how many more copies that side has.
pub data Surplus { record: Record, side: Side, copies: Copies }

Surplus is Shown {
  fn text(self) -> Text {
    "({@record.key}, {@record.hash}): the {@side.name} has {@copies.with_commas()} more"
  }
}

// How many copies the second side has to gain to catch up, which is negative if it has too many.
fn Surplus.shortfall(self) -> Int {
  if @side is :first { @copies } else { -@copies }
}

fn named_records(a: Summary, b: Summary) -> Listing<Surplus> {
  require a.buckets.size == b.buckets.size

  first = a.sketches?.records else return :not_kept
  second = b.sketches?.records else return :not_kept
  if first.allowance != second.allowance { return :not_kept }

  entries = first.differences(second) else return :gave_up
  surpluses = entries.map(entry => Surplus {
    record: entry.record,
    side: if entry.copies > 0 { :first } else { :second },
    copies: entry.copies.abs(),
  })

  is_backed =
    surpluses.all(surplus => contents_differ(a, b, bucket_of(surplus.record.key, a.buckets.size)))
  if is_backed and puts_right(a.buckets, b.buckets, surpluses) {
    :probably(surpluses)
  } else {
    :gave_up
  }
}

// Whether making up each shortfall would give the second buckets the contents of the first.
fn puts_right(first: [Bucket], second: [Bucket], surpluses: [Surplus]) -> Bool {
  require first.size == second.size, first.size >= 1

  var counts = second.map(bucket => i128(bucket.order.count))
  var sums = second.map(bucket => bucket.contents)
  for surplus in surpluses {
    at = bucket_of(surplus.record.key, first.size)
    times = u64(surplus.shortfall().floor_mod(Int(modulus)))
    counts[at] += surplus.shortfall()
    sums[at] = residue.multiply_add(times, records.weight(surplus.record), sums[at])
  }

  every at, bucket in first {
    counts[at] == bucket.order.count and sums[at] == bucket.contents
  }
}

fn named_keys(a: Summary, b: Summary) -> Listing<u64> {
  require a.buckets.size == b.buckets.size

  first = a.sketches?.keys else return :not_kept
  second = b.sketches?.keys else return :not_kept
  if first.allowance != second.allowance { return :not_kept }

  entries = first.differences(second) else return :gave_up
  if entries.any(entry => entry.record.hash != 0) { return :gave_up }  // These aren't keys.

  keys = entries.map(entry => entry.record.key)
  if fill_differing_buckets(a, b, keys) { :probably(keys) } else { :gave_up }
}

// Whether the buckets that these keys are in are just those whose key order differs.
fn fill_differing_buckets(a: Summary, b: Summary, keys: [u64]) -> Bool {
  require a.buckets.size == b.buckets.size

  var has_key = List.filled(a.buckets.size, false)
  for key in keys { has_key[bucket_of(key, a.buckets.size)] = true }
  every at in 0..a.buckets.size { has_key[at] == key_order_differs(a, b, at) }
}
