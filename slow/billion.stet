// Finds one swap among a billion records. This takes a few minutes.

import ./trial

fn main() {
  trial.run(1_000_000_000, key_count: 1000, tracks_key_order: true)
  trial.run(1_000_000_000, key_count: 1000, tracks_key_order: true, allowance: 1000)
  trial.run(1_000_000_000, key_count: 10_000_000, tracks_key_order: true)
  trial.run(1_000_000_000, key_count: u64.max_value(), tracks_key_order: false)
}
