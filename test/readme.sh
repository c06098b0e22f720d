#!/bin/sh
# Checks that README.md's first program prints what it's shown to.
set -eu
. test/shared/build.sh

# Prints README.md's first block in the given language.
first_block() {
  awk -v fence='```'"$1" 'is_inside && /^```/ { exit } is_inside; $0 == fence { is_inside = 1 }' README.md
}

first_block cpp > $out/planner.cpp
compile $out/planner.cpp -O2 -o $out/planner
$out/planner > $out/printed
first_block text | diff - $out/printed
