#!/bin/sh
# Meshes charts with a limit on real threads. Each mesh has to be just the short triangles of the
# one with no limit, have the same soundings ashore, and be the same on fewer threads. The largest
# takes about 20 seconds and 3 GB.
set -e

stet build bench/main.stet -o tmp/limit-bench

check() {
  expected=$(STET_CORES=4 timeout 600 tmp/limit-bench "$1" "$2" --limit "$3" --audit)
  echo "$1: $expected"
  echo "$expected" | grep -q "^$4 triangles"
  echo "$expected" | grep -q "as a set $5"
  echo "$expected" | grep -q "$7"
  for threads in $6; do
    found=$(STET_CORES=$threads timeout 600 tmp/limit-bench "$1" "$2" --limit "$3")
    if [ "$found" != "$expected" ]; then
      echo "with STET_CORES=$threads: $found" >&2
      exit 1
    fi
  done
}

# On these grids, a triangle with no edge over 15 is half of a square, so each has an area of 50.
check gap 2000000 15 3992004 b6c00082b3c96d9a "1 2 3" " 0 stranded"
check strays 2000000 15 3994002 6fce181ad8def5cb "1 2 3" " 200 stranded, from 2000000 to 2000199"
check islands 1000000 2000 1619464 d8a9d05d4af55e7e "1 2 3" "^179295 ashore, 2458 stranded"
check gap 50000000 15 99960004 bf01d16a30279cd1 2 " 0 stranded"
