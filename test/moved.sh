#!/bin/bash
# Moving one sounding may make a survey take at most three times as long. Other scripts run beside
# this one, so it compares the processor time of one thread. slow/moved_sizes.sh compares the real
# time on four, up to fifty million. Each mesh has to have the triangles that earlier versions gave.
set -e
source checks/bench.sh

processor_ms() { time_mesh processor "$@" threads=1 seconds=300; }

unmoved=$(processor_ms "rows 2000000" triangles=1999998 fingerprint=e65cf09ec1b78956)
moved=$(processor_ms "rows 2000000 --move 200000 200000 -1" \
  triangles=2999995 fingerprint=24b8e9dad63e1d97)
check_at_most_triple "$moved" "$unmoved"

unmoved=$(processor_ms "rows 4000000" triangles=3999998 fingerprint=c20f396d3882b0eb)
moved=$(processor_ms "rows 4000000 --move 100000 100000 -1" \
  triangles=5999995 fingerprint=2d4bfa7e21f672ab)
check_at_most_triple "$moved" "$unmoved"
moved=$(processor_ms "rows 4000000 --move 300000 300000 -1" \
  triangles=5999995 fingerprint=3eef5aada320b14c)
check_at_most_triple "$moved" "$unmoved"
moved=$(processor_ms "rows 4000000 --move 400000 400000 -1" \
  triangles=5999995 fingerprint=67af8de10f5e4ff2)
check_at_most_triple "$moved" "$unmoved"

unmoved=$(processor_ms "map_rows 4000000" triangles=3999998 fingerprint=c20f396d3882b0eb)
moved=$(processor_ms "map_rows 4000000 --move 600000 49000000 569999999" \
  triangles=5999995 fingerprint=4a32ccf865b8d175)
check_at_most_triple "$moved" "$unmoved"

# The moved sounding is a corner of a fan of thin triangles, all along one side of the rows.
unmoved=$(processor_ms "ambush 400000" triangles=399998 fingerprint=db0ff42d8992a42a)
moved=$(processor_ms "ambush 400000 --move 1 -90000000 14" \
  triangles=599997 fingerprint=98eb92518395c22b)
check_at_most_triple "$moved" "$unmoved"
