#!/bin/sh
set -eu
# Runs README.md's examples by its own commands, and checks that each prints what it shows. It runs
# in the package's folder.

out=dist/readme
rm -rf "$out"
mkdir -p "$out"

# The nth block of each language goes in a file such as 2.cpp.
awk -v out="$out" '
  /^```$/ { file = ""; next }
  /^```/ { language = substr($0, 4); file = out "/" ++count[language] "." language; next }
  file { print > file }' README.md

build="$out/1.sh"
run="$out/2.sh"
sh -e "$build"
for example in "$out"/*.cpp; do
  cp "$example" dist/example.cpp
  sh -e "$run" > "$out/printed"
  diff "${example%.cpp}.text" "$out/printed"
done
