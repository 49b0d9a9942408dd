#!/bin/sh
# Builds the library for C++, and runs the C++ tests and the demo. It runs in the package's folder.
set -eu

stet build --lib c handling.stet -o dist/c
make --silent --always-make
dist/tests
dist/setup_tests
dist/save_tests write dist/slide.save
dist/save_tests read dist/slide.save
dist/demo dist/laps.svg
grep -q polyline dist/laps.svg

# README.md's examples go by the names after their fences, as in ```cpp drive.cpp. Each has to print
# what the block named like drive.txt shows.
block() { awk -v name="$1" '/^```/ { inside = $2 == name; next } inside' README.md; }

if grep -Ex '```(c|cpp)' README.md; then
  echo "An example in README.md has no name." >&2
  exit 1
fi

examples=$(awk '/^```(c|cpp) / { print $2 }' README.md)
test -n "$examples"
for example in $examples; do
  case $example in
    *.c) compiler="cc -Wall -Werror" ;;
    *) compiler="c++ -std=c++20" ;;
  esac

  block "$example" > "dist/$example"
  $compiler -Icpp -Idist/c "dist/$example" dist/*.o dist/c/libhandling.a -pthread -o dist/example
  dist/example > dist/example.txt
  block "${example%.*}.txt" | diff - dist/example.txt
done

# The commands that README.md gives for its first example have to work as they stand.
folder=$(mktemp -d)
trap 'rm -r "$folder"' EXIT
ln -s "$PWD/cpp" "$PWD/dist" "$folder"
block drive.cpp > "$folder/drive.cpp"
block drive.sh | (cd "$folder" && sh -e) > dist/example.txt
block drive.txt | diff - dist/example.txt
