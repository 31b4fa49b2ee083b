#!/bin/bash
# Audits the mesh of test/full_water.sh, and compares it with one thread's. Run it from the
# project's top. It takes about three minutes and 5 GB.
set -e
source checks/bench.sh

check_mesh "islands 50000000" seconds=900 same_on=1 fingerprint=e995cf3275e763ff
