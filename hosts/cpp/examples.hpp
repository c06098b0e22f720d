// The numbers, wells and stacks that the worked examples share.
#pragma once

#include <limits>

#include "plates.hpp"

using namespace plates;

constexpr int64_t dye = 1, salt = 2;
constexpr int64_t most = std::numeric_limits<int64_t>::max();
constexpr int64_t least = std::numeric_limits<int64_t>::min();
constexpr Format plate_96{8, 12, 200, 10};
constexpr Format no_dead_volume{8, 12, 200, 0};
constexpr Well a1{0, 0, 0}, a2{0, 0, 1}, a3{0, 0, 2}, trough{2, 0, 0};

// Returns a plate with 100 of salty dye in A1.
inline Stack dyed_plate() {
  Stack stack;
  stack.add_plate(plate_96);
  stack.fill(a1, 100, {{salt, 50}, {dye, 1000}});
  return stack;
}

// Returns a plate that has no dead volume, with this in A1.
inline Stack plate_with(int64_t volume, const std::vector<Portion> &portions = {}) {
  Stack stack;
  stack.add_plate(no_dead_volume);
  stack.fill(a1, volume, portions);
  return stack;
}

// Returns a plate for samples, one of 384 wells for destinations, and a trough of plain diluent.
inline Stack normalizing_stack() {
  Stack stack;
  for (Format format : {plate_96, Format{16, 24, 100, 5}, Format{1, 1, 10'000, 100}}) {
    stack.add_plate(format);
  }
  stack.fill(trough, 1000);
  return stack;
}

inline bool is_made(const PairLine &line, int64_t sample, int64_t diluent, int64_t amount) {
  return line.made && !line.skipped && line.made->sample_volume == sample &&
         line.made->diluent_volume == diluent && line.made->concentration.amount == amount &&
         line.made->concentration.volume == sample + diluent;
}
