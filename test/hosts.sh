#!/bin/sh
# Builds the library, and runs the C++ programs that call it.
set -eu

stet build --lib c plates.stet -o dist/c

# This one passes if it compiles.
c++ -std=c++17 -fsyntax-only -iquote dist/c hosts/cpp/arguments_test.cpp

# Compiles a call with a number in place of its N, and with any flags that follow.
compile_call() {
  source="#include \"plates.hpp\"
    using namespace plates;
    void plan(Stack &stack, Well a1, Well a2, double part) { ${1%N*}$2${1#*N}; }"
  shift 2
  echo "$source" | c++ -std=c++17 -fsyntax-only "$@" -iquote dist/c -iquote hosts/cpp -x c++ -
}

# The call has to compile with a whole number, which shows that the other is refused for its type.
refuses() {
  compile_call "$1" 1
  for flags in "" "-Wall -Wextra"; do
    if compile_call "$1" "$2" $flags 2>/dev/null; then
      echo "failed: $1 compiles when N is $2"
      exit 1
    fi
  done
}

refuses 'stack.fill(a1, N)' 12.9
refuses 'stack.transfer(a1, a2, N)' 'part * 100'
refuses 'stack.transfer(a1, a2, N)' 40.0
refuses 'stack.transfer_column({0, 0}, {0, 1}, Lanes::all(), N)' 2.5f
refuses 'stack.copy_plate(0, 1, Lanes::all(), Lanes::all(), N)' 0.5
refuses 'stack.normalize({{a1, a2}}, a1, 1, {10, 1}, N)' 100.0
refuses 'stack.concentration(a1, N)' 1.5
refuses 'Lanes::only(N)' 0.5

compile() {
  name=$1
  shift
  c++ -std=c++17 -Wall -Wextra -Werror "$@" -iquote dist/c "hosts/cpp/$name.cpp" \
    dist/c/libplates.a -pthread -o "dist/$name"
}

# The sanitizers catch a result that the wrapper leaks or frees twice.
compile plates_test -g -fsanitize=address,undefined -fno-sanitize-recover=all
dist/plates_test

compile demo -O2
dist/demo | diff hosts/cpp/demo.expected -

compile large_test -O2
dist/large_test
