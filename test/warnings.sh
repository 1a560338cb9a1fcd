#!/bin/sh
set -eu
# Checks that the header leaves a caller's warnings as they were set. It runs in the package's folder.

out=dist/warned
stet build saltdeck.stet --lib c -o "$out/c"

careless() { c++ -std=c++20 -I"$out/c" "$@" hosts/cpp/careless.cpp; }

careless -fsyntax-only -Wall -Wextra 2> "$out/warnings.txt"
if ! grep -q 'careless.cpp.*join_gap_mm.*missing-.*field-initializers' "$out/warnings.txt"; then
  echo "The compiler didn't warn of the fields that were left out." >&2
  exit 1
fi

# A header may change a warning for its own lines, between a push and a pop, and for no others.
careless -E -o "$out/careless.ii"
awk '
  /^#pragma (GCC|clang) diagnostic/ {
    if ($4 == "push") depth++
    else if ($4 == "pop" && depth > 0) depth--
    else if (depth == 0) { print "This reaches the caller: " $0; leaks = 1 }
  }
  END {
    if (depth > 0) print "A push has no pop."
    exit leaks || depth > 0
  }' "$out/careless.ii" >&2
