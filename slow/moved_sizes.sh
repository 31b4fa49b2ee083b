#!/bin/bash
# Times the two rows on four threads, as they are and with one sounding moved a unit south, which
# may take at most three times as long. Run it from the project's top, on an idle machine. It takes
# about a minute and 4 GB.
set -e
source checks/bench.sh

for count in 2000000 8000000 16000000 50000000; do
  unmoved=$(time_mesh real "rows $count" seconds=900 triangles=$((count - 2)))
  moved=$(time_mesh real "rows $count --move 200000 200000 -1" seconds=900 \
    triangles=$((3 * count / 2 - 5)))
  check_at_most_triple "$moved" "$unmoved"
done
