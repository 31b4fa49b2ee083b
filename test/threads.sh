#!/bin/sh
# Meshes each shape of survey on real threads. Each mesh has to pass the audit, have the triangles
# that earlier versions of the mesher gave, and be the same on any number of threads. The time limit
# catches work that has become quadratic.
set -e

stet build bench/main.stet -o tmp/threads-bench

check() {
  expected=$(STET_CORES=4 timeout 60 tmp/threads-bench "$1" "$2" --audit)
  echo "$1: $expected"
  echo "$expected" | grep -q "as a set $3"
  for threads in 1 2 3; do
    found=$(STET_CORES=$threads timeout 60 tmp/threads-bench "$1" "$2")
    if [ "$found" != "$expected" ]; then
      echo "with STET_CORES=$threads: $found" >&2
      exit 1
    fi
  done
}

check campaign 2000000 9320feae5b58ea09
check estuary 2000000 2524d4dae4fb2ab0
check scatter 400000 a58fbb5f76ecb843
check grid 400000 6397b213757cd207
check strip 400000 5e76d5ff236b8032
check crowd 400000 02eb15a10067016a
check clusters 400000 20d54686f23082c9
check tracks 400000 a9f43ba9852936f4
check fan 400000 29534beb0513eeb4
check ring 400000 1572af7063149ee2
check plaid 400000 e40b3a5719dc6a44
check kites 400000 feb2017907b1862b
check hoops 400000 e0aeae7e9ab9c6a6
check ambush 400000 db0ff42d8992a42a
check rows 400000 f26331c2d3a12ae7
check map_rows 400000 f26331c2d3a12ae7
