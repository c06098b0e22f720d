// What the tests of large campaigns share.
#pragma once

#include <cstdio>
#include <ctime>
#include <string>

#include "plates.hpp"

constexpr plates::Format plate_1536{32, 48, 12'000, 1'000};
constexpr int64_t wells_per_plate = plate_1536.rows * plate_1536.columns, copies = 500;

// Counts a column at a time, as a copy does.
inline plates::Well nth_well(int64_t plate, int64_t n) {
  return {plate, n % plate_1536.rows, n / plate_1536.rows};
}

// This is processor time, which other work on the machine barely changes.
inline double seconds() { return double(std::clock()) / CLOCKS_PER_SEC; }

// Does the work, and prints how long it took.
template <class Work>
void timed(const std::string &what, Work work) {
  double start = seconds();
  work();
  std::printf("%s: %.2f s\n", what.c_str(), seconds() - start);
}
