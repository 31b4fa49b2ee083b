#!/bin/sh
# Meshes each layout of shores and breaklines on real threads. Each mesh has to have the triangles
# that earlier versions gave, and be the same on any number of threads. The time limit catches work
# that has become quadratic.
set -e

stet build bench/main.stet -o tmp/water-bench

check() {
  expected=$(STET_CORES=4 timeout 60 tmp/water-bench "$1" "$2" $5)
  echo "$1: $expected"
  echo "$expected" | grep -q "^$3 triangles"
  echo "$expected" | grep -q "as a set $4"
  for threads in 1 2 3; do
    found=$(STET_CORES=$threads timeout 60 tmp/water-bench "$1" "$2")
    if [ "$found" != "$expected" ]; then
      echo "with STET_CORES=$threads: $found" >&2
      exit 1
    fi
  done
}

# No triangle on the zigzag's grid has an area under 50, so this many cover it only if each has 50.
check zigzag 2000000 3959802 6c124c75d77506be --audit
check diagonal 2000000 3994002 de67e2a4bdaaeffd --audit
check islands 1000000 1662045 5c81a1ad2c858453 --audit
check canal 400000 400000 1fb87c96728836cd --audit
check basin 400000 755165 13ea3afb7f0bfdd8 --audit
check furrows 400000 796322 e68c05d0c3a4cee2 --audit
check star 400000 400000 d1af2f2402e589bf --audit
check gap 2000000 3994002 6fce181ad8def5cb --audit

# The audit itself is quadratic on these, so water.tests audits smaller ones.
check lanes 400000 399998 85288bfe4c9fde57
check retraced 400000 399998 f26331c2d3a12ae7
check comb 400000 408152 91fca22a536df893
