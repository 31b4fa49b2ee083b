#!/bin/bash
# Moving one sounding may make a survey take at most three times as long. Other scripts run beside
# this one, so it compares the processor time of one thread. slow/moved_sizes.sh compares the real
# time on four, up to fifty million. Each mesh has to have the triangles that earlier versions gave.
set -e

stet build bench/main.stet -o tmp/moved-bench

# Takes the number of triangles, their fingerprint and the benchmark's arguments, and sets `ms`.
measure() {
  local TIMEFORMAT='%3U %3S' LC_ALL=C user system
  { time STET_CORES=1 timeout 300 tmp/moved-bench "${@:3}" &> tmp/moved-mesh; } 2> tmp/moved-time
  read -r user system < tmp/moved-time
  ms=$((10#${user/./} + 10#${system/./}))
  echo "${*:3}: $ms ms"
  grep "^$1 triangles" tmp/moved-mesh
  grep "as a set $2" tmp/moved-mesh
}

unmoved() {
  survey=("$1" "$2")
  measure "$3" "$4" "${survey[@]}"
  allowed=$((3 * ms))
}

moved() {
  measure "$4" "$5" "${survey[@]}" --move "$1" "$2" "$3"
  if ((ms > allowed)); then
    echo "that's over $allowed ms" >&2
    exit 1
  fi
}

unmoved rows 2000000 1999998 e65cf09ec1b78956
moved 200000 200000 -1 2999995 24b8e9dad63e1d97

unmoved rows 4000000 3999998 c20f396d3882b0eb
moved 100000 100000 -1 5999995 2d4bfa7e21f672ab
moved 300000 300000 -1 5999995 3eef5aada320b14c
moved 400000 400000 -1 5999995 67af8de10f5e4ff2

unmoved map_rows 4000000 3999998 c20f396d3882b0eb
moved 600000 49000000 569999999 5999995 4a32ccf865b8d175

# The moved sounding is a corner of a fan of thin triangles, all along one side of the rows.
unmoved ambush 400000 399998 db0ff42d8992a42a
moved 1 -90000000 14 599997 98eb92518395c22b
