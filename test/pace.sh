#!/bin/sh
set -eu
# Checks that awkward decks, plans and inspections stay quick. It runs in the package's folder.

out=dist/timed
. hosts/cpp/build.sh

compile pace
"$out/pace"
