// Runs a campaign of about a million moves through the built library, and a copy and two
// normalizations to the largest plate. It prints how long each part took.
#include <cassert>
#include <chrono>
#include <cstdio>

#include "plates.hpp"

using namespace plates;

constexpr Format plate_1536{32, 48, 12'000, 1'000};
constexpr int64_t wells_per_plate = 1536, copies = 500;

template <class Work>
static void timed(const char *what, Work work) {
  auto start = std::chrono::steady_clock::now();
  work();
  std::chrono::duration<double> taken = std::chrono::steady_clock::now() - start;
  std::printf("%s: %.2f s\n", what, taken.count());
}

static Well nth_well(int64_t plate, int64_t n) { return {plate, n / 48, n % 48}; }

// A plate with a different dye in each well is copied many times, and then pooled.
static void many_plates() {
  Stack stack;
  int64_t library = stack.add_plate(plate_1536), pool = stack.add_plate({1, 1, 1'000'000, 0});
  for (int64_t n = 0; n < wells_per_plate; n++) stack.fill(nth_well(library, n), 12'000, {{n, 36'000}});

  timed("500 copies of a 1536-well plate", [&] {
    for (int64_t n = 0; n < copies; n++) {
      stack.copy_plate(library, stack.add_plate(plate_1536), Lanes::all(), Lanes::all(), 20);
    }
  });

  timed("the contents and contributors of all of their wells", [&] {
    for (int64_t plate = pool + 1; plate <= pool + copies; plate++) {
      for (int64_t n = 0; n < wells_per_plate; n++) {
        assert(stack.contents(nth_well(plate, n)).portions.at(0).amount == 60);
        assert(stack.contributors(nth_well(plate, n)).size() == 1);
      }
    }
  });

  timed("1536 dyes pooled, and spread over a plate", [&] {
    stack.copy_plate(library, pool, Lanes::all(), Lanes::all(), 500);
    int64_t spread = stack.add_plate(plate_1536);
    stack.copy_plate(pool, spread, Lanes::all(), Lanes::all(), 500);
    Well last = nth_well(spread, wells_per_plate - 1);
    assert(stack.contents(Well{pool, 0, 0}).volume == 0);
    assert(stack.contributors(last).size() == wells_per_plate + 1);
  });
}

static void deep_history() {
  Stack stack;
  int64_t plate = stack.add_plate(plate_1536);
  Well a{plate, 0, 0}, b{plate, 0, 1};
  stack.fill(a, 5'000, {{1, 1'000'000}});
  stack.fill(b, 5'000);

  timed("200,000 moves between two wells, and their history", [&] {
    for (int n = 0; n < 100'000; n++) {
      stack.transfer(a, b, 333);
      stack.transfer(b, a, 333);
    }
    assert(stack.history_of(a).size() == 200'002);
  });

  assert(stack.concentration(a, 1).amount + stack.concentration(b, 1).amount == 1'000'000);
}

static void largest_plate() {
  Stack stack;
  int64_t trough = stack.add_plate({1, 1, 2'097'152, 0});
  int64_t plate = stack.add_plate({1024, 1024, 10, 0});
  stack.fill({trough, 0, 0}, 2'097'152, {{1, 6'291'456}});

  timed("a trough spread over the largest plate",
        [&] { stack.copy_plate(trough, plate, Lanes::all(), Lanes::all(), 2); });

  Contents left = stack.contents({trough, 0, 0}), last = stack.contents({plate, 1023, 1023});
  assert(left.volume == 0 && left.portions.empty());
  assert(last.volume == 2 && last.portions.size() == 1 && last.portions[0].amount == 6);
}

// Every well of the largest plate is made, from a stock and a buffer that both have the ingredient.
static void largest_normalization() {
  constexpr int64_t wells = 1024 * 1024;
  Stack stack;
  int64_t stock = stack.add_plate({1, 1, wells, 0}), trough = stack.add_plate({1, 1, 8 * wells, 0});
  int64_t plate = stack.add_plate({1024, 1024, 10, 0});
  Well buffer{trough, 0, 0};
  stack.fill({stock, 0, 0}, wells, {{1, 100 * wells}});
  stack.fill(buffer, 8 * wells, {{1, 80 * wells}});

  Lanes all = Lanes::all();
  timed("a preview of the largest normalization", [&] {
    auto lines = stack.preview_normalize_plate(stock, plate, all, all, buffer, 1, {20, 1}, 9);
    assert(lines.size() == wells && lines.back().made.value().concentration.amount == 180);
  });

  timed("the largest normalization",
        [&] { stack.normalize_plate(stock, plate, all, all, buffer, 1, {20, 1}, 9); });

  Concentration last = stack.concentration({plate, 1023, 1023}, 1);
  assert(last.amount == 180 && last.volume == 9 && stack.contents(buffer).volume == 0);
}

// Every well of the largest plate is loaded with 5 of a salty buffer, and then needs 3 more.
static void largest_loaded_normalization() {
  constexpr int64_t wells = 1024 * 1024;
  Stack stack;
  int64_t stock = stack.add_plate({1, 1, wells, 0}), trough = stack.add_plate({1, 1, 8 * wells, 0});
  int64_t plate = stack.add_plate({1024, 1024, 10, 0});
  Well buffer{trough, 0, 0}, last{plate, 1023, 1023};
  stack.fill({stock, 0, 0}, wells, {{1, 180 * wells}});
  stack.fill(buffer, 8 * wells, {{2, 16 * wells}});

  Lanes all = Lanes::all();
  stack.copy_plate(trough, plate, all, all, 5);
  timed("a preview of the largest normalization into loaded wells", [&] {
    auto lines = stack.preview_normalize_plate(stock, plate, all, all, buffer, 1, {20, 1}, 9);
    assert(lines.size() == wells && lines.back().made.value().diluent_volume == 3);
  });

  timed("the largest normalization into loaded wells",
        [&] { stack.normalize_plate(stock, plate, all, all, buffer, 1, {20, 1}, 9); });

  assert(stack.concentration(last, 1).amount == 180 && stack.concentration(last, 2).amount == 16);
  assert(stack.contents(last).volume == 9 && stack.contents(buffer).volume == 0);
}

int main() {
  many_plates();
  deep_history();
  largest_plate();
  largest_normalization();
  largest_loaded_normalization();
}
