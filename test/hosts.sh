#!/bin/sh
# Builds the library for C++, and runs the tests, the demo and README.md's example. It runs in the
# package's folder.
set -eu

stet build --lib c coatline.stet -o dist

# A call stops if its entry point refuses an argument, so a push has to take any value of each.
# The header says why each call may stop, and a push's only reason may be a lack of memory.
grep 'Aligner.push_.* may stop' dist/coatline.h > dist/stops.txt
if grep -v 'may stop: uses the heap' dist/stops.txt; then exit 1; fi

(cd dist && cc -O2 -c coatline_rt.c coatline_try.c)

build() {
  program="dist/$(basename "$1" .cpp)"
  c++ -std=c++17 -O2 -Wall -Wextra -Werror -isystem dist -Ihosts/cpp "$1" \
    dist/coatline_rt.o dist/coatline_try.o dist/libcoatline.a -pthread -o "$program"
}

build hosts/cpp/tests.cpp
dist/tests

build hosts/cpp/demo.cpp
dist/demo > dist/demo.csv 2>&1
diff hosts/cpp/demo.csv dist/demo.csv

# Prints README.md's first block in the given language.
readme_block() {
  awk -v fence='```' -v language="$1" \
    'inside && $0 == fence { exit } inside { print } $0 == fence language { inside = 1 }' README.md
}

readme_block cpp > dist/example.cpp
build dist/example.cpp
dist/example > dist/example.txt 2>&1
readme_block text | diff - dist/example.txt
