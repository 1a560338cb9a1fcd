#!/bin/sh
set -eu
# Builds the library for C++, and runs the programs that call it. It runs in the package's folder.

stet build saltdeck.stet --lib c -o dist/c
(cd dist/c && cc -O2 -c saltdeck_rt.c saltdeck_try.c && ar rs libsaltdeck.a saltdeck_rt.o saltdeck_try.o)

compile() {
  c++ -std=c++20 -O2 -Wall -Wextra -Werror -Idist/c "hosts/cpp/$1.cpp" dist/c/libsaltdeck.a \
    -pthread -o "dist/$1"
}

compile tests
dist/tests

compile planner
dist/planner > dist/planner.txt
diff hosts/cpp/planner.txt dist/planner.txt

compile large
dist/large 40 250 40

compile pace
dist/pace
