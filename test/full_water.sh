#!/bin/bash
# Meshes fifty million soundings with a million steps and 5,041 islands. It takes about 20 seconds
# and 3.5 GB. slow/full_water_audit.sh shows that this fingerprint is the right mesh's.
set -e
source checks/bench.sh

check_mesh "islands 50000000" seconds=900 same_on= audit=no \
  ashore=8397328 fingerprint=e995cf3275e763ff
