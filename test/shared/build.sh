# Each script in test/ begins by reading this, which builds the library in $out. The scripts run side
# by side, so each has a folder of its own.
out=dist/$(basename "$0" .sh)
stet build --lib c plates.stet -o $out

# Compiles a C++ file, with any flags, and links it with the library.
compile() {
  c++ -std=c++17 -Wall -Wextra -Werror -iquote $out -iquote hosts/cpp "$@" $out/libplates.a -pthread
}

# Builds a program in hosts/cpp/, with the flags that follow its name, and runs it.
run() {
  name=$1
  shift
  compile hosts/cpp/$name.cpp "$@" -o $out/$name
  $out/$name
}
