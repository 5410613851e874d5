// Times the package on a generated stream, and checks its answers at that size. The source is read
// in one pass. The copy is read by parallel workers, and has two records of one key swapped.

import parallel
import splitmix
import streamprint { Allowance, Comparison, Finding, Record, Tally }
import ../test/helpers { WrongAnswer }

const batch_size = 4096
const worker_count = 4

data Stream { size: Int, key_count: u64, has_swap: Bool }

// The first and last records have key 0, so swapping them changes the order within that key.
fn Stream.record_at(self, position: Int) -> Record {
  last = @size - 1
  is_at_end = position == 0 or position == last
  hash = splitmix.mix(u64(if is_at_end and @has_swap { last - position } else { position }))
  Record { key: if is_at_end { 0 } else { hash.mul_high(@key_count) }, hash }
}

fn Stream.tally(self, from: Int, to: Int, empty: Tally) -> Tally {
  var tally = copy empty
  for start in from..to by batch_size {
    tally.add_all(List.filled_by(min(batch_size, to - start), at => @record_at(start + at)))
  }

  tally
}

pub fn run(size: Int, key_count: u64, tracks_key_order: Bool, allowance: Allowance = 0) {
  Console.print(
    "{size.with_commas()} records, {key_count} keys, key order tracked: {tracks_key_order}"
      + ", allowance: {allowance}"
  )
  empty = Tally.new(tracks_key_order: tracks_key_order, allowance: allowance)
  start = Clock.monotonic()
  source = Stream { size, key_count, has_swap: false }.tally(0, size, empty).summary()
  middle = Clock.monotonic()
  Console.print("  one pass: {middle - start}")

  swapped = Stream { size, key_count, has_swap: true }
  share = size.ceil_div(worker_count)
  chunks = parallel.filled_by(worker_count, worker => {
    swapped.tally(worker * share, min((worker + 1) * share, size), empty)
  })

  var copied = copy empty
  for chunk in take chunks { copied.join(chunk) }
  comparison = streamprint.compare(source, copied.summary())
  Console.print("  {worker_count} workers, joined and compared: {Clock.monotonic() - middle}")
  Console.print("  {comparison}")

  order: Finding = :differs([streamprint.bucket_of(0, source.bucket_count())])
  key_order: Finding? = if tracks_key_order { order } else { none }
  expected = Comparison {
    contents: :probably_same,
    key_order,
    order,
    records: if allowance > 0 { :probably([]) } else { :not_kept },
    keys: if allowance > 0 and tracks_key_order { :probably([0]) } else { :not_kept },
  }

  if comparison != expected { fail WrongAnswer { about: "{comparison}" } }
}
