#!/bin/sh
# The sums and the models must have the same bits on any number of cores, and with or without
# AVX-512. On a processor that lacks AVX-512, both builds run the same code.
set -eu

folder=$(mktemp -d)
trap 'rm -rf "$folder"' EXIT

stet build bench/fingerprint.stet -o "$folder/with-avx512"
stet build bench/fingerprint.stet --no-avx512 -o "$folder/without-avx512"

STET_CORES=1 "$folder/with-avx512" > "$folder/expected"
test -s "$folder/expected"

for build in with-avx512 without-avx512; do
  for cores in 1 2 3 8; do
    echo "$build on $cores cores"
    STET_CORES=$cores "$folder/$build" > "$folder/actual"
    diff "$folder/expected" "$folder/actual"
  done
done
