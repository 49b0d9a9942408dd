#!/bin/sh
# Builds the library for C++, and runs the C++ tests. It runs in the package's folder.
set -eu

stet build --lib c handling.stet -o dist/c
(cd dist/c && cc -O2 -c handling_rt.c handling_try.c && ar rs libhandling.a handling_rt.o handling_try.o)

c++ -std=c++20 -O2 -Wall -Werror -Idist/c cpp/tests.cpp dist/c/libhandling.a -pthread -o dist/tests
dist/tests
