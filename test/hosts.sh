#!/bin/sh
set -eu
# Builds the library for C++, and runs the programs that call it. It runs in the package's folder.

out=dist/hosts
. hosts/cpp/build.sh

compile tests
"$out/tests"

compile floors
"$out/floors"

compile planner
"$out/planner" > "$out/planner.txt"
diff hosts/cpp/planner.txt "$out/planner.txt"

compile large
"$out/large" 40 250 40
