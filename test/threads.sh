#!/bin/bash
# Meshes each shape of survey on real threads. Each mesh has to pass the audit, have the triangles
# that earlier versions of the mesher gave, and be the same on any number of threads.
set -e
source checks/bench.sh

check_mesh "campaign 2000000" fingerprint=9320feae5b58ea09
check_mesh "estuary 2000000" fingerprint=2524d4dae4fb2ab0
check_mesh "scatter 400000" fingerprint=a58fbb5f76ecb843
check_mesh "grid 400000" fingerprint=6397b213757cd207
check_mesh "strip 400000" fingerprint=5e76d5ff236b8032
check_mesh "crowd 400000" fingerprint=02eb15a10067016a
check_mesh "clusters 400000" fingerprint=20d54686f23082c9
check_mesh "tracks 400000" fingerprint=a9f43ba9852936f4
check_mesh "fan 400000" fingerprint=29534beb0513eeb4
check_mesh "ring 400000" fingerprint=1572af7063149ee2
check_mesh "plaid 400000" fingerprint=e40b3a5719dc6a44
check_mesh "kites 400000" fingerprint=feb2017907b1862b
check_mesh "hoops 400000" fingerprint=e0aeae7e9ab9c6a6
check_mesh "ambush 400000" fingerprint=db0ff42d8992a42a
check_mesh "rows 400000" fingerprint=f26331c2d3a12ae7
check_mesh "map_rows 400000" fingerprint=f26331c2d3a12ae7
