#!/bin/sh
# The other tests run vector code a lane at a time, on one thread. This runs the real instructions on
# all the cores, with and without AVX-512. The sizes leave a partial slice and a partial batch.
set -e
folder=$(mktemp -d)
trap 'rm -rf "$folder"' EXIT
for flag in "" --no-avx512; do
  stet build bench/main.stet $flag -o "$folder/bench"
  "$folder/bench" 5003 2003
  "$folder/bench" 300001 11
  stet build bench/study.stet $flag -o "$folder/study"
  "$folder/study" 10007 435
  "$folder/study" 100003 19
  stet build bench/shapes.stet $flag -o "$folder/shapes"
  "$folder/shapes" 100
  stet build bench/assembly.stet $flag -o "$folder/assembly"
  "$folder/assembly" 23
done

# On the full mesh, the median change of one element has to beat the median product. It does so
# about five times over, and more cores than four would only speed up the product.
STET_CORES=4 "$folder/assembly" 420 whole > "$folder/times"
cat "$folder/times"
awk '$1 == "whole" && $5 < $7 { faster++ } END { exit faster != 3 }' "$folder/times"
