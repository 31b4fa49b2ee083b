#!/bin/bash
# Meshes charts with a limit on real threads. Each mesh has to be just the short triangles of the
# one with no limit, have the same soundings ashore, and be the same on fewer threads. The largest
# takes about 20 seconds and 3 GB.
set -e
source checks/bench.sh

# On these grids, a triangle with no edge over 15 is half of a square, so each has an area of 50.
check_mesh "gap 2000000 --limit 15" seconds=600 \
  triangles=3992004 stranded=0 fingerprint=b6c00082b3c96d9a
check_mesh "strays 2000000 --limit 15" seconds=600 \
  triangles=3994002 stranded=200 stranded_from="2000000 to 2000199" fingerprint=6fce181ad8def5cb
check_mesh "gap 50000000 --limit 15" seconds=600 same_on=2 \
  triangles=99960004 stranded=0 fingerprint=bf01d16a30279cd1

check_mesh "islands 1000000 --limit 2000" seconds=600 \
  triangles=1619464 ashore=179295 stranded=2458 fingerprint=d8a9d05d4af55e7e
