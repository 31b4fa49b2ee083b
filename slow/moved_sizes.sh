#!/bin/sh
# Times the two rows on four threads, as they are and with one sounding moved a unit south, which
# may take at most three times as long. Run it from the project's top, on an idle machine. It takes
# about a minute and 4 GB.
set -e

stet build bench/main.stet -o tmp/sizes-bench

# Takes the number of triangles and the benchmark's arguments, and sets `ms`.
measure() {
  triangles=$1
  shift
  start=$(date +%s%N)
  STET_CORES=4 timeout 900 tmp/sizes-bench "$@" | grep "^$triangles triangles"
  ms=$((($(date +%s%N) - start) / 1000000))
}

for count in 2000000 8000000 16000000 50000000; do
  measure $((count - 2)) rows $count
  allowed=$((3 * ms))
  measure $((3 * count / 2 - 5)) rows $count --move 200000 200000 -1
  [ $ms -le $allowed ]
done
