#!/bin/sh
set -eu
# Builds the library for C++, and runs the programs that call it. It runs in the package's folder.

out=dist
. hosts/cpp/build.sh

compile tests
dist/tests

compile floors
dist/floors

compile planner
dist/planner > dist/planner.txt
diff hosts/cpp/planner.txt dist/planner.txt

compile large
dist/large 40 250 40
