import ./polynomial { Polynomial }

type Step = add(u8, Residue) | join(List<(u8, Residue)>)

fn KeyTable.expect_to_hold(self, model: Map<u64, Polynomial>) {
  expect @size == model.size and @slots.count(slot => not slot.is_vacant()) == model.size
  for key, order in model { expect @get(key) == order }
}

fn add_to_model(edit model: Map<u64, Polynomial>, key: u64, weight: Residue) {
  model[key] = (model.get(key) else Polynomial {}).extended(weight)
}

test "it behaves like a Map" (steps: List<Step>, other_key: u64) {
  var table = KeyTable.new(), model = Map<u64, Polynomial>()
  for step in steps {
    match step {
      :add(key, weight) => {
        table.add(key, weight, no_key_limit)
        add_to_model(edit model, key, weight)
      }
      :join(chunk) => {
        var next = KeyTable.new()
        for (key, weight) in chunk {
          next.add(key, weight, no_key_limit)
          add_to_model(edit model, key, weight)
        }

        table.join(next, no_key_limit)
      }
    }

    table.expect_to_hold(model)
    expect table.get(other_key) == (model.get(other_key) else Polynomial {})
  }
}

test "keys that all start at the last slot wrap around, and survive growth" {
  var table = KeyTable.new(), model = Map<u64, Polynomial>()
  for n in 0..10_000 {
    if home(u64(n), 256) != 255 { continue }
    table.add(u64(n), 7, no_key_limit)
    add_to_model(edit model, u64(n), 7)
    table.expect_to_hold(model)
  }

  expect table.size > 16
}

test "joining the same keys again takes no more room" {
  var table = KeyTable.new(), chunk = KeyTable.new()
  for n in 0..1024 { chunk.add(u64(n), 7, no_key_limit) }
  for _ in 0..3 { table.join(chunk, no_key_limit) }
  expect table.size == 1024 and table.slots.size == chunk.slots.size
}

test "a join leaves the table as large as adding the keys would" {
  (own, joined) = (each(0, 8, 100), each(1, 8, 9, 1000))
  var table = KeyTable.new(), chunk = KeyTable.new(), expected = KeyTable.new()
  for n in 0..own { table.add(u64(n), 7, no_key_limit) }
  for n in own..own + joined { chunk.add(u64(n), 7, no_key_limit) }
  for n in 0..own + joined { expected.add(u64(n), 7, no_key_limit) }
  table.join(chunk, no_key_limit)
  expect table.size == own + joined and table.slots.size == expected.slots.size
}

// With a limit that's a power of two, the next key is just the one that would double the table.
test "a table doesn't grow for keys that are past its limit" {
  var table = KeyTable.new(), chunk = KeyTable.new()
  for n in 0..64 { table.add(u64(n), 7, 64) }
  chunk.add(64, 7, 64)
  expect table.add(64, 7, 64) fails TooManyKeys {}
  expect table.join(chunk, 64) fails TooManyKeys {}
  expect table.slots.size == 128
}

// README.md promises 48 to 96 bytes for each key, and a slot takes 24.
test "a table has from two to four slots for each key" {
  var table = KeyTable.new()
  for n in 0..5000 {
    table.add(u64(n), 7, no_key_limit)
    expect 2 * table.size <= table.slots.size <= max(4 * table.size, 16)
  }
}

// How many other slots are passed, in all, to find each key once.
fn KeyTable.slots_passed(self) -> Int {
  var total = 0
  for at, slot in @slots {
    if not slot.is_vacant() {
      total += (at - home(slot.key, @slots.size)).floor_mod(@slots.size)
    }
  }

  total
}

// Random keys in a table that's half full pass half a slot each.
test "keys that follow a pattern, or all share a bucket, don't pile up" {
  stride: u64 = each(1, 1 << 12, 1 << 32, 1 << 44)
  bucket_count = each(1, 16)
  var table = KeyTable.new(), key: u64 = 0
  while table.size < 2048 {
    if mixing.bucket_of(key, bucket_count) == 0 { table.add(key, 7, no_key_limit) }
    key += stride
  }

  expect table.slots_passed() < table.size
}
