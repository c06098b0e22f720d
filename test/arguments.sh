#!/bin/sh
# Checks that plates.hpp won't compile an argument that C++ would misread.
set -eu
. test/shared/build.sh

# This one passes if it compiles. C++20 has more ways to build a struct.
for standard in c++17 c++20; do
  c++ -std=$standard -fsyntax-only -iquote $out hosts/cpp/arguments_test.cpp
done

# Precompiling the header makes the calls below several times faster.
cp hosts/cpp/plates.hpp $out
mkdir -p $out/plates.hpp.gch
for standard in c++17 c++20; do
  c++ -std=$standard -w $out/plates.hpp -o $out/plates.hpp.gch/$standard
done

# Compiles a call with some text in place of its N, and with any flags that follow.
compile_call() {
  source="#include \"plates.hpp\"
    using namespace plates;
    void plan(Stack &stack, Well a1, Well a2, double part, double strength, int small, int64_t big) {
      std::vector<Move> moves;
      ${1%N*}$2${1#*N};
    }"
  shift 2
  echo "$source" | c++ -std=c++17 -fsyntax-only "$@" -iquote $out -x c++ -
}

# The call mustn't compile with the second argument as its N. It has to with the third, or with 1 if
# there's none, which shows that nothing else is at fault.
refuses() {
  compile_call "$1" "${3-1}"
  for flags in "" "-Wall -Wextra" "-std=c++20 -w -fpermissive"; do
    if compile_call "$1" "$2" $flags 2>/dev/null; then
      echo "failed: $1 compiles when N is $2"
      exit 1
    fi
  done
}

refuses 'stack.fill(a1, N)' 12.9
refuses 'stack.transfer(a1, a2, N)' 'part * 100'
refuses 'stack.transfer(a1, a2, N)' 40.0
refuses 'stack.transfer(a1, a2, {N})' '{strength}'
refuses 'stack.transfer_column({0, 0}, {0, 1}, Lanes::all(), N)' 2.5f
refuses 'stack.copy_plate(0, 1, Lanes::all(), Lanes::all(), N)' 0.5
refuses 'stack.normalize({{a1, a2}}, a1, 1, {10, 1}, N)' 100.0
refuses 'stack.concentration(a1, N)' 1.5
refuses 'Lanes::only(N)' 0.5

refuses 'stack.normalize({{a1, a2}}, a1, 1, {N, 1}, 100)' strength small
refuses 'stack.transfer_all({{a1, a2, N}})' 'part * 100' big
refuses 'moves.emplace_back(a1, a2, N)' 'part * 100' small
refuses 'stack.fill(a1, 100, {{1, N}})' 'part * 100' big
refuses 'stack.add_plate({8, 12, 200, N})' strength small
refuses 'stack.fill({0, N, 0}, 100)' strength big
refuses 'stack.transfer(a1, {{0, N, 0}}, 1)' strength small
refuses 'stack.transfer_column({0, N}, {0, 1}, Lanes::all(), 1)' strength big

refuses 'stack.fill({N}, 100)' '1, 2' '0, 1, 2'
refuses 'stack.transfer_column({N}, {0, 1}, Lanes::all(), 1)' 1 '0, 1'
refuses 'stack.fill(a1, 100, {{N}})' 1 '1, 500'
refuses 'stack.normalize({{a1, a2}}, a1, 1, {N}, 100)' 10 '10, 1'
refuses 'stack.add_plate({N})' '8, 12, 200' '8, 12, 200, 10'
refuses 'stack.transfer_all({{N}})' 'a1, a2' 'a1, a2, 5'
refuses 'stack.transfer_all({{{N}, a2, 5}})' '1, 2' '0, 1, 2'
refuses 'stack.transfer_all({{a1, {N}, 5}})' '1, 2' '0, 1, 2'
refuses 'stack.transfer_all({{a1, {{N}}, 5}})' '1, 2' '0, 1, 2'
refuses 'stack.normalize({{a1, {N}}}, a1, 1, {10, 1}, 100)' '1, 2' '0, 1, 2'
refuses 'moves.at(0).to.well = {N}' '1, 2' '0, 1, 2'
refuses 'WellPair pair{a1, a2}; pair.sample = {N}' '1, 2' '0, 1, 2'
