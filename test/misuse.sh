#!/bin/sh
# Calls that would quietly do the wrong thing mustn't compile.
set -eu

mkdir -p tmp
program=tmp/misuse.stet
trap 'rm -f "$program"' EXIT

# Prints what the compiler says of a user's program that makes this call.
check() {
  cat > "$program" <<END
import streamprint { Allowance, BucketCount, KeyLimit, Tally, bucket_of }

fn main() { _ = $1 }
END
  stet check "$program" 2>&1
}

# Takes an error code, a call that has to be refused with it, and the call that was meant.
refused() {
  check "$3" > /dev/null || { check "$3"; exit 1; }
  check "$2" | grep -q "error: $1:" || { echo "$2 wasn't refused with $1"; exit 1; }
}

refused arg-count 'bucket_of(1)' 'bucket_of(1, 1024)'

# A caller has to deal with a setting that failed its check, whichever it is.
for value in 0 -1 100_001; do
  for call in \
    "Tally.new(bucket_count: BucketCount.of($value)" \
    "Tally.new(allowance: Allowance.of($value)" \
    "Tally.new(key_limit: KeyLimit.of($value)" \
    "bucket_of(1, BucketCount.of($value)"
  do
    refused type-mismatch "$call)" "$call else return)"
  done
done
