#!/bin/sh
# Meshes the full estuary's fifty million soundings twice, and audits the result. It takes about
# 20 seconds, and the audit needs about 5 GB.
set -e

stet build bench/main.stet -o tmp/full-bench

audited=$(timeout 1200 tmp/full-bench campaign 50000000 --audit)
on_two=$(STET_CORES=2 timeout 600 tmp/full-bench campaign 50000000)
echo "$audited"
echo "$audited" | grep -q "as a set 68fb577935b5c0e2"
[ "$on_two" = "$audited" ]
