#!/bin/sh
# Builds the library, and runs the C++ programs that call it.
set -eu

stet build --lib c plates.stet -o dist/c

compile() {
  name=$1
  shift
  c++ -std=c++17 -Wall -Wextra -Werror "$@" -iquote dist/c "hosts/cpp/$name.cpp" \
    dist/c/libplates.a -pthread -o "dist/$name"
}

# The sanitizers catch a result that the wrapper leaks or frees twice.
compile plates_test -g -fsanitize=address,undefined -fno-sanitize-recover=all
dist/plates_test

compile demo -O2
dist/demo | diff hosts/cpp/demo.expected -

compile large_test -O2
dist/large_test
