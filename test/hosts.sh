#!/bin/sh
# Builds the library for C++, and runs the C++ tests and the demo. It runs in the package's folder.
set -eu

stet build --lib c handling.stet -o dist/c
make --silent --always-make
dist/tests
dist/save_tests write dist/slide.save
dist/save_tests read dist/slide.save
dist/demo dist/laps.svg
grep -q polyline dist/laps.svg
