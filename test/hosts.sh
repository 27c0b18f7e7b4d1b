#!/bin/sh
# Builds the library for C++, and runs the tests and the demo. It runs in the package's folder.
set -eu

stet build --lib c coatline.stet -o dist
(cd dist && cc -O2 -c coatline_rt.c coatline_try.c)

build() {
  c++ -std=c++17 -O2 -Wall -Wextra -Werror -isystem dist "hosts/cpp/$1.cpp" \
    dist/coatline_rt.o dist/coatline_try.o dist/libcoatline.a -pthread -o "dist/$1"
}

build tests
dist/tests

build demo
dist/demo > dist/demo.csv 2>&1
diff hosts/cpp/demo.csv dist/demo.csv
