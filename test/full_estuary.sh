#!/bin/bash
# Meshes the full estuary's fifty million soundings twice, and audits the result. It takes about
# 20 seconds, and the audit needs about 5 GB.
set -e
source checks/bench.sh

check_mesh "campaign 50000000" seconds=600 same_on=2 fingerprint=68fb577935b5c0e2
