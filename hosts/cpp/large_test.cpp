// Runs a campaign of about a million moves through the built library, and a copy and two
// normalizations to the largest plate. It prints how long each part took.
#include "campaign.hpp"
#include "expect.hpp"
#include "plates.hpp"

using namespace plates;

constexpr Format largest_format{1024, 1024, 10, 0};
constexpr int64_t most_wells = largest_format.rows * largest_format.columns;

// A plate with a different dye in each well is copied many times, and then pooled.
static void many_plates() {
  Stack stack;
  int64_t library = stack.add_plate(plate_1536), pool = stack.add_plate({1, 1, 1'000'000, 0});
  for (int64_t n = 0; n < wells_per_plate; n++) stack.fill(nth_well(library, n), 12'000, {{n, 36'000}});

  timed("500 copies of a 1536-well plate", [&] {
    for (int64_t n = 0; n < copies; n++) {
      stack.copy_plate(library, stack.add_plate(plate_1536), Lanes::all(), Lanes::all(), 20);
    }
  });

  timed("the contents and contributors of all of their wells", [&] {
    for (int64_t plate = pool + 1; plate <= pool + copies; plate++) {
      for (int64_t n = 0; n < wells_per_plate; n++) {
        EXPECT(stack.contents(nth_well(plate, n)).portions.at(0).amount == 60);
        EXPECT(stack.contributors(nth_well(plate, n)).size() == 1);
      }
    }
  });

  timed("1536 dyes pooled, and spread over a plate", [&] {
    stack.copy_plate(library, pool, Lanes::all(), Lanes::all(), 500);
    int64_t spread = stack.add_plate(plate_1536);
    stack.copy_plate(pool, spread, Lanes::all(), Lanes::all(), 500);
    Well last = nth_well(spread, wells_per_plate - 1);
    EXPECT(stack.contents(Well{pool, 0, 0}).volume == 0);
    EXPECT(stack.contributors(last).size() == wells_per_plate + 1);
  });
}

static void deep_history() {
  Stack stack;
  int64_t plate = stack.add_plate(plate_1536);
  Well a{plate, 0, 0}, b{plate, 0, 1};
  stack.fill(a, 5'000, {{1, 1'000'000}});
  stack.fill(b, 5'000);

  timed("200,000 moves between two wells, and their history", [&] {
    for (int n = 0; n < 100'000; n++) {
      stack.transfer(a, b, 333);
      stack.transfer(b, a, 333);
    }
    EXPECT(stack.history_of(a).size() == 200'002);
  });

  EXPECT(stack.concentration(a, 1).amount + stack.concentration(b, 1).amount == 1'000'000);
}

static void largest_plate() {
  Stack stack;
  int64_t trough = stack.add_plate({1, 1, 2'097'152, 0});
  int64_t plate = stack.add_plate(largest_format);
  stack.fill({trough, 0, 0}, 2'097'152, {{1, 6'291'456}});

  timed("a trough spread over the largest plate",
        [&] { stack.copy_plate(trough, plate, Lanes::all(), Lanes::all(), 2); });

  Contents left = stack.contents({trough, 0, 0}), last = stack.contents({plate, 1023, 1023});
  EXPECT(left.volume == 0 && left.portions.empty());
  EXPECT(last.volume == 2 && last.portions.size() == 1 && last.portions[0].amount == 6);
}

// The largest plate, with a stock that has 1 for each of its wells, and a buffer that has 8.
struct LargestNormalization {
  static constexpr Well stock{0, 0, 0}, buffer{1, 0, 0}, last{2, 1023, 1023};
  Stack stack;

  LargestNormalization(Portion in_stock, Portion in_buffer) {
    stack.add_plate({1, 1, most_wells, 0});
    stack.add_plate({1, 1, 8 * most_wells, 0});
    stack.add_plate(largest_format);
    stack.fill(stock, most_wells, {in_stock});
    stack.fill(buffer, 8 * most_wells, {in_buffer});
  }

  // Previews and then makes every well, as 180 in 9, which has to use up the buffer.
  void check(const std::string &what, int64_t diluent_volume) {
    Lanes all = Lanes::all();
    int64_t from = stock.plate, to = last.plate;
    timed("a preview of " + what, [&] {
      auto lines = stack.preview_normalize_plate(from, to, all, all, buffer, 1, {20, 1}, 9);
      EXPECT(lines.size() == most_wells);
      Mix mix = lines.back().made.value();
      EXPECT(mix.concentration.amount == 180 && mix.diluent_volume == diluent_volume);
    });

    timed(what, [&] { stack.normalize_plate(from, to, all, all, buffer, 1, {20, 1}, 9); });

    Concentration made = stack.concentration(last, 1);
    EXPECT(made.amount == 180 && made.volume == 9);
    EXPECT(stack.contents(last).volume == 9 && stack.contents(buffer).volume == 0);
  }
};

// The stock and the buffer both have the ingredient.
static void largest_normalization() {
  LargestNormalization job({1, 100 * most_wells}, {1, 80 * most_wells});
  job.check("the largest normalization", 8);
}

// Every well is loaded with 5 of a salty buffer, and then needs 3 more.
static void largest_loaded_normalization() {
  LargestNormalization job({1, 180 * most_wells}, {2, 16 * most_wells});
  job.stack.copy_plate(job.buffer.plate, job.last.plate, Lanes::all(), Lanes::all(), 5);
  job.check("the largest normalization into loaded wells", 3);
  EXPECT(job.stack.concentration(job.last, 2).amount == 16);
}

int main() {
  many_plates();
  deep_history();
  largest_plate();
  largest_normalization();
  largest_loaded_normalization();
}
