#!/bin/sh
# Audits the mesh of test/full_water.sh, and compares it with one thread's. Run it from the project's
# top. It takes about three minutes and 4.5 GB.
set -e

stet build bench/main.stet -o tmp/audit-bench

audited=$(timeout 1800 tmp/audit-bench islands 50000000 --audit)
on_one=$(STET_CORES=1 timeout 900 tmp/audit-bench islands 50000000)
echo "$audited"
echo "$audited" | grep -q "as a set e995cf3275e763ff"
[ "$on_one" = "$audited" ]
