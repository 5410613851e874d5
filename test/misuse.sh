#!/bin/sh
# Calls that would quietly do the wrong thing mustn't compile.
set -eu

mkdir -p tmp
program=tmp/misuse.stet
trap 'rm -f "$program"' EXIT

# Prints what the compiler says of a user's program that makes this call.
check() {
  printf 'import streamprint\n\nfn main() {\n  _ = streamprint.%s\n}\n' "$1" > "$program"
  stet check "$program" 2>&1
}

# Takes an error code, a call that has to be refused with it, and the call that was meant.
refused() {
  check "$3" > /dev/null || { check "$3"; exit 1; }
  check "$2" | grep -q "error: $1:" || { echo "$2 wasn't refused with $1"; exit 1; }
}

refused arg-count 'bucket_of(1)' 'bucket_of(1, 1024)'
