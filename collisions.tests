// Streams that were built so that one kind of fingerprint collides. No accident is likely to give
// these, but they show how the three findings may disagree.

import ./streamprint { Comparison, Finding, Record, Surplus, Tally }
import ./mixing
import ./polynomial { base }
import ./residue { Residue, modulus }
import ./test/helpers { compared }

const one_bucket = Tally.new(bucket_count: 1)
const with_lists = Tally.new(bucket_count: 1, allowance: 10)

const same: Finding = :probably_same
const differs: Finding = :differs([0])

// Works backward through the mixing, to the hash that gives this weight.
fn weighing(weight: Residue, key: u64 = 1) -> Record {
  var n = weight ^ (weight >> 31) ^ (weight >> 62)
  n = n *% 0x3196_42b2_d24d_8ec3
  n = (n ^ (n >> 27) ^ (n >> 54)) *% 0x96de_1b17_3f11_9089
  record = Record { key, hash: (n ^ (n >> 30) ^ (n >> 60)) -% mixing.scrambled(key) }
  expect mixing.weight(record) == weight
  record
}

test "losing a record that weighs nothing shows in every finding" {
  weightless = Record { key: 0x95f6_1998_0c43_36f8, hash: 0 }
  expect mixing.weight(weightless) == 0
  expect compared([weightless], [], one_bucket)
    == Comparison { contents: differs, key_order: differs, order: differs }
}

test "other contents show in every finding, even if the polynomials collide" {
  expect compared([weighing(1), weighing(0)], [weighing(0), weighing(base)], one_bucket)
    == Comparison { contents: differs, key_order: differs, order: differs }
}

test "another key order shows in `order`, even if the bucket's polynomials collide" {
  // Both streams have the value 0.
  (first, second, other) = (weighing(0), weighing(1), weighing(modulus - base, key: 2))
  expect compared([first, second, other], [second, other, first], one_bucket)
    == Comparison { contents: same, key_order: differs, order: differs }
}

test "other contents can pass for another order, so a match is only probable" {
  comparison = compared([weighing(1), weighing(4)], [weighing(2), weighing(3)], one_bucket)
  expect comparison == Comparison { contents: same, key_order: differs, order: differs }
}

test "records aren't named if `contents` missed them, and nor is the list called empty" {
  comparison = compared([weighing(1), weighing(4)], [weighing(2), weighing(3)], with_lists)
  expect comparison.contents == same and comparison.records == :gave_up
}

test "records that weigh nothing, or the same, are named like any others" {
  weight = each(Residue(0), 5)
  lost = [weighing(weight), weighing(weight, key: 2)]
  expect compared(lost, [], with_lists).records
    == :probably(lost.map(record => Surplus { record, side: :first, copies: 1 }))
}

test "a key is named if it only lost a record that weighs nothing" {
  expect compared([weighing(0), weighing(7)], [weighing(7)], with_lists).keys == :probably([1])
}

test "keys aren't named if `key_order` missed them" {
  comparison = compared([weighing(5)], [weighing(5, key: 2)], with_lists)
  expect comparison.key_order == same and comparison.keys == :gave_up
}
