#!/bin/sh
# Builds the library, and runs the C++ programs that call it.
set -eu
. test/shared/build.sh

# The sanitizers catch a result that the wrapper leaks or frees twice.
for program in plates_test numbers_test spellings_test; do
  run $program -g -fsanitize=address,undefined -fno-sanitize-recover=all
done

run demo -O2 | diff hosts/cpp/demo.expected -
run large_test -O2
