// A smaller run of slow/billion.stet, which still grows and joins tables of a million keys.

import ../slow/trial

fn main() {
  trial.run(5_000_000, key_count: 1_000_000, tracks_key_order: true)
  trial.run(5_000_000, key_count: u64.max_value(), tracks_key_order: false)
}
