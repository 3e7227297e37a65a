#!/bin/sh
# The other tests run vector code a lane at a time, on one thread. This runs the real instructions on
# all the cores. Its argument, if any, is a flag for the builds. The sizes leave a partial slice and
# a partial batch.
set -e
folder=$(mktemp -d)
trap 'rm -rf "$folder"' EXIT
flag=$1
stet build bench/main.stet $flag -o "$folder/bench"
"$folder/bench" 5003 2003
"$folder/bench" 300001 11
stet build bench/study.stet $flag -o "$folder/study"
"$folder/study" 10007 435
"$folder/study" 100003 19
stet build checks/shapes.stet $flag -o "$folder/shapes"
"$folder/shapes" 100
stet build bench/adding.stet $flag -o "$folder/adding"
"$folder/adding" 10007 35
stet build bench/assembly.stet $flag -o "$folder/assembly"
"$folder/assembly" 23

# On the full mesh, the median change of one element has to beat the median product. It does so
# about five times over, and more cores than four would only speed up the product.
STET_CORES=4 "$folder/assembly" 420 whole > "$folder/times"
cat "$folder/times"
awk '$1 == "whole" && $5 < $7 { faster++ } END { exit faster != 3 }' "$folder/times"
