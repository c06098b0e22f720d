#!/bin/sh
# Builds a planner and a shared library that both link the archive, and passes stacks between them.
set -eu
. test/shared/build.sh

# Both parts get the flags in the first argument, and the planner gets any arguments that follow.
shares_with() {
  flags=$1
  shift
  compile hosts/cpp/sharing_test.cpp $flags -DIS_SHARED_LIBRARY -fPIC -shared -o $out/libpart.so
  compile hosts/cpp/sharing_test.cpp $flags "$@" -o $out/planner
  $out/planner $out/libpart.so
}

shares_with -O2 -Wl,--no-as-needed $out/libpart.so

# With nothing inlined, the loader gives the shared library the planner's copy of each method.
shares_with -O0 -Wl,--no-as-needed $out/libpart.so

# As a plugin, which shares no symbol with the planner, and which dlclose could unload.
shares_with "-O2 -fvisibility=hidden -fno-gnu-unique"
