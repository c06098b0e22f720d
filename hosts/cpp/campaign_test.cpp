// Lists the contributors of every well in campaigns whose sources have long histories.
#include <algorithm>
#include <random>

#include "campaign.hpp"
#include "expect.hpp"
#include "plates.hpp"

using namespace plates;

namespace {

constexpr Format reservoir{1, 1, 100'000'000, 1'000'000};
const Lanes all = Lanes::all();

// Checks the contributors of every well of `count` plates, at a rate of 500 plates in 10 seconds.
template <class Check>
void list_contributors(const Stack &stack, int64_t first, int64_t count, Check check) {
  double deadline = seconds() + 10.0 * count / copies;
  timed("the contributors of " + std::to_string(count) + " plates", [&] {
    for (int64_t plate = first; plate < first + count; plate++) {
      for (int64_t n = 0; n < wells_per_plate; n++) {
        check(nth_well(plate, n), stack.contributors(nth_well(plate, n)));
      }
      EXPECT(seconds() < deadline);
    }
  });
}

bool are_same(const std::vector<Well> &found, const std::vector<Well> &wanted) {
  return std::equal(found.begin(), found.end(), wanted.begin(), wanted.end(), is_at);
}

void a_source_plate_is_mixed_before_each_copy() {
  Stack stack;
  stack.add_plate(plate_1536);
  for (int n = 0; n < wells_per_plate; n++) stack.fill(nth_well(0, n), 12'000, {{n, 36'000}});
  for (int copy = 0; copy < copies; copy++) {
    for (int mix = 0; mix < 5; mix++) stack.copy_plate(0, 0, all, all, 500);
    stack.copy_plate(0, stack.add_plate(plate_1536), all, all, 20);
  }

  list_contributors(stack, 1, copies, [](Well well, const std::vector<Well> &found) {
    EXPECT(are_same(found, {{0, well.row, well.column}}));
  });
  EXPECT(stack.history_of({copies, 31, 47}).size() == 2502);
}

void a_trough_is_topped_up_after_each_column(bool has_bottle) {
  Stack stack;
  Well trough{stack.add_plate(reservoir), 0, 0}, bottle{stack.add_plate(reservoir), 0, 0};
  stack.fill(trough, 20'000'000);
  if (has_bottle) stack.fill(bottle, 80'000'000);
  for (int copy = 0; copy < copies; copy++) {
    int64_t plate = stack.add_plate(plate_1536);
    for (int column = 0; column < 48; column++) {
      stack.transfer_column({trough.plate, 0}, {plate, column}, all, 100);
      has_bottle ? stack.transfer(bottle, trough, 3200) : stack.fill(trough, 3200);
    }
  }

  std::vector<Well> one{trough}, both{trough, bottle};
  list_contributors(stack, 2, copies, [&](Well well, const std::vector<Well> &found) {
    bool is_first_column = well.plate == 2 && well.column == 0;
    EXPECT(are_same(found, has_bottle && !is_first_column ? both : one));
  });
  EXPECT(stack.history_of({copies + 1, 31, 47}).size() == (has_bottle ? 24'002 : 24'001));
}

// Between columns, four supply wells go through a routine that the seed picks, of fills, mixes, moves
// and drainings. No well can have more than four contributors, so listing them has to stay quick.
void any_routine_of_upkeep_is_quick_to_list(unsigned seed) {
  constexpr int supplies = 4, count = 30;
  Stack stack;
  stack.add_plate({1, supplies, 1'000'000'000'000, 0});
  for (int n = 0; n < supplies; n++) stack.fill({0, 0, n}, 1'000'000'000);
  auto volume_in = [&](Well well) { return stack.contents(well).volume; };

  for (int copy = 0; copy < count; copy++) {
    int64_t plate = stack.add_plate(plate_1536);
    for (int column = 0; column < 48; column++) {
      std::mt19937 random(seed);
      for (int steps = 1 + random() % 8; steps > 0; steps--) {
        Well from{0, 0, random() % supplies}, to{0, 0, steps > 1 ? random() % supplies : 0};
        switch (random() % 6) {
          case 0: stack.fill(to, 3200); break;
          case 1: stack.transfer(from, to, volume_in(from)); break;
          case 2: stack.transfer(from, Place::waste(), volume_in(from)); break;
          default: stack.transfer(from, to, volume_in(from) / 500);
        }
      }
      if (volume_in({0, 0, 0}) < 32) stack.fill({0, 0, 0}, 3200);
      stack.transfer_column({0, 0}, {plate, column}, all, 1);
    }
  }

  list_contributors(stack, 1, count, [](Well, const std::vector<Well> &found) {
    EXPECT(is_at(found.at(0), {0, 0, 0}) && found.size() <= supplies);
  });

  for (int plate = 1; plate <= count; plate++) {
    std::vector<Addition> history = stack.history_of({plate, 0, 0});
    std::vector<Well> sources;
    for (int n = 0; n < supplies; n++) {
      auto is_from_it = [n](const Addition &each) { return each.from && each.from->column == n; };
      if (std::any_of(history.begin(), history.end(), is_from_it)) sources.push_back({0, 0, n});
    }
    EXPECT(are_same(stack.contributors({plate, 0, 0}), sources));
  }
}

}  // namespace

int main() {
  for (unsigned seed = 0; seed < 60; seed++) any_routine_of_upkeep_is_quick_to_list(seed);
  a_source_plate_is_mixed_before_each_copy();
  a_trough_is_topped_up_after_each_column(false);
  a_trough_is_topped_up_after_each_column(true);
}
