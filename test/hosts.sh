#!/bin/sh
# Builds the library, and runs the C++ programs that call it.
set -eu
. test/shared/build.sh

# The sanitizers catch a result that the wrapper leaks or frees twice.
run plates_test -g -fsanitize=address,undefined -fno-sanitize-recover=all

run demo -O2 | diff hosts/cpp/demo.expected -
run large_test -O2
