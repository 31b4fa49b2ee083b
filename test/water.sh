#!/bin/bash
# Meshes each layout of shores and breaklines on real threads. Each mesh has to have the triangles
# that earlier versions gave, and be the same on any number of threads.
set -e
source checks/bench.sh

# No triangle on the zigzag's grid has an area under 50, so this many cover it only if each has 50.
check_mesh "zigzag 2000000" triangles=3959802 fingerprint=6c124c75d77506be
check_mesh "diagonal 2000000" triangles=3994002 fingerprint=de67e2a4bdaaeffd
check_mesh "islands 1000000" triangles=1662045 fingerprint=5c81a1ad2c858453
check_mesh "canal 400000" triangles=400000 fingerprint=1fb87c96728836cd
check_mesh "basin 400000" triangles=755165 fingerprint=13ea3afb7f0bfdd8
check_mesh "furrows 400000" triangles=796322 fingerprint=e68c05d0c3a4cee2
check_mesh "star 400000" triangles=400000 fingerprint=d1af2f2402e589bf
check_mesh "gap 2000000" triangles=3994002 fingerprint=6fce181ad8def5cb

# The audit itself is quadratic on these, so water.tests audits smaller ones.
check_mesh "lanes 400000" triangles=399998 fingerprint=85288bfe4c9fde57 audit=no
check_mesh "retraced 400000" triangles=399998 fingerprint=f26331c2d3a12ae7 audit=no
check_mesh "comb 400000" triangles=408152 fingerprint=91fca22a536df893 audit=no
