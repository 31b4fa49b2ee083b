#!/bin/sh
# Meshes fifty million soundings with a million steps and 5,041 islands. It takes about 20 seconds
# and 3.5 GB. slow/full_water_audit.sh shows that this fingerprint is the right mesh's.
set -e

stet build bench/main.stet -o tmp/full-water-bench

found=$(timeout 900 tmp/full-water-bench islands 50000000)
echo "$found"
echo "$found" | grep -q "^8397328 ashore"
echo "$found" | grep -q "as a set e995cf3275e763ff"
