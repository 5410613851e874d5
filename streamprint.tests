// The numbers that must never change. They were worked out from the formulas, with big integers in
// another language. If a test here has to change, summaries that were saved earlier will show
// differences that aren't real.

import ./test/helpers { stream_of, tally_of }

test "the fingerprints never change" {
  stream = stream_of([(0, 10), (2, 20), (1, 30), (0, u64.max_value())])
  tally = tally_of(stream, Tally.new(bucket_count: 2))

  expect tally.summary() == Summary {
    order: Polynomial { count: 4, value: 0x0310_f654_ebe5_499f },
    buckets: [
      Bucket {
        contents: 0x0301_65ea_fc02_ecc9,
        order: Polynomial { count: 3, value: 0x1bff_358d_8bb9_8fea },
      },
      Bucket {
        contents: 0x13c6_f379_347a_8110,
        order: Polynomial { count: 1, value: 0x13c6_f379_347a_8110 },
      },
    ],
    key_order: [0x0922_905e_78f9_525f, 0x13c6_f379_347a_8110],
  }
}

test "a key's entry in a sketch never changes" {
  var expected = Sketch.new(1)
  expected.add(Entry { record: Record { key: 2, hash: 0 }, copies: 0x6ef9_4215_5cd0_066f })
  tally = tally_of(stream_of([(2, 20)]), Tally.new(bucket_count: 3, allowance: 1))
  expect tally.summary().sketches?.keys == expected
}
