#!/bin/sh
# Meshes each shape of survey on real threads. Each mesh has to pass the audit, and be the same on
# any number of threads. The time limit catches work that has become quadratic.
set -e

stet build bench/main.stet -o tmp/threads-bench

check() {
  expected=$(STET_CORES=4 timeout 60 tmp/threads-bench "$1" "$2" --audit)
  echo "$1: $expected"
  for threads in 1 2 3; do
    found=$(STET_CORES=$threads timeout 60 tmp/threads-bench "$1" "$2")
    if [ "$found" != "$expected" ]; then
      echo "with STET_CORES=$threads: $found" >&2
      exit 1
    fi
  done
}

check campaign 2000000
check estuary 2000000
for shape in scatter grid strip crowd clusters tracks fan ring; do
  check $shape 400000
done
