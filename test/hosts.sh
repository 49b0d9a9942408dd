#!/bin/sh
# Builds the library for C++, and runs the C++ tests and the demo. It runs in the package's folder.
set -eu

stet build --lib c handling.stet -o dist/c
make --silent --always-make
dist/tests
dist/setup_tests
dist/save_tests write dist/slide.save
dist/save_tests read dist/slide.save
dist/demo dist/laps.svg
grep -q polyline dist/laps.svg

# README.md's examples have to run, and the rollback has to print what's shown.
block() { awk -v fence="\`\`\`$1" -v n="$2" '/^```/ { inside = $0 == fence && ++seen == n; next } inside' README.md; }
block c 1 > dist/game.c
cc -Wall -Werror -Idist/c dist/game.c dist/*.o dist/c/libhandling.a -pthread -o dist/game
dist/game | grep -qx '6 gears'

# The third block is only a fragment.
for example in 1 2 4; do
  block cpp $example > dist/game.cpp
  c++ -std=c++20 -Icpp -Idist/c dist/game.cpp dist/*.o dist/c/libhandling.a -pthread -o dist/game
  dist/game > dist/game.txt
done
block text 1 | diff - dist/game.txt
