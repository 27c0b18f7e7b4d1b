#!/bin/sh
# Builds the library for C++, and runs the tests and the demo. It runs in the package's folder.
set -eu

stet build --lib c coatline.stet -o dist

# A call stops if its entry point refuses an argument, so a push has to take any value of each.
# The header says why each call may stop, and a push's only reason may be a lack of memory.
grep 'Aligner.push_.* may stop' dist/coatline.h > dist/stops.txt
if grep -v 'may stop: uses the heap' dist/stops.txt; then exit 1; fi

(cd dist && cc -O2 -c coatline_rt.c coatline_try.c)

build() {
  c++ -std=c++17 -O2 -Wall -Wextra -Werror -isystem dist "hosts/cpp/$1.cpp" \
    dist/coatline_rt.o dist/coatline_try.o dist/libcoatline.a -pthread -o "dist/$1"
}

build tests
dist/tests

build demo
dist/demo > dist/demo.csv 2>&1
diff hosts/cpp/demo.csv dist/demo.csv
