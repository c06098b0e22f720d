// Tests that each way to write an argument means what it says. arguments_test.cpp has the ways that
// mustn't compile.
#include <atomic>
#include <cmath>

#include "examples.hpp"
#include "expect.hpp"

namespace {

void a_move_goes_to_the_well_that_its_numbers_name() {
  Stack stack = dyed_plate();
  stack.add_plate(plate_96);
  stack.transfer_all({{{0, 0, 0}, {1, 2, 3}, 50}, {{0, 0, 0}, {0, 1, 4}, 20}});

  EXPECT(stack.contents(Well{1, 2, 3}).volume == 50 && stack.contents(Well{0, 1, 4}).volume == 20);
  EXPECT(stack.contents(Place::waste()).volume == 0);
  EXPECT_REFUSED(stack.transfer_all({{a1, {2, 0, 0}, 1}}), no_such_well);
}

void a_destination_can_be_written_in_any_way() {
  Stack stack = dyed_plate();
  int64_t plate = stack.add_plate(plate_96);
  Well c4{plate, 2, 3};
  stack.transfer_all({{a1, c4, 1}, {a1, Place(c4), 2}, {a1, {plate, 2, 3}, 4}});
  stack.transfer(a1, {plate, 2, 3}, 8);
  stack.transfer(a1, {{plate, 2, 3}}, 16);
  stack.transfer(a1, Place({plate, 2, 3}), 32);
  EXPECT(stack.contents({plate, 2, 3}).volume == 63 && stack.contents(a1).volume == 37);
}

void any_whole_number_type_is_a_volume() {
  Stack stack = plate_with(100);
  stack.transfer(a1, a2, int{1});
  stack.transfer(a1, a2, size_t{2});
  stack.transfer(a1, a2, int64_t{4});
  EXPECT(stack.contents(a2).volume == 7);

  enum { drop = 8 };
  struct { unsigned volume : 5; } packed{16};
  std::atomic<int> shared{32};
  stack.transfer(a1, a2, drop);
  stack.transfer(a1, a2, packed.volume);
  stack.transfer(a1, a2, shared);
  stack.transfer(a1, a2, {});
  EXPECT(stack.contents(a2).volume == 63);
}

void a_volume_that_the_caller_rounds_is_moved() {
  Stack stack = plate_with(100);
  double part = 0.29;
  stack.transfer(a1, a2, std::llround(part * 100));
  EXPECT(stack.contents(a1).volume == 71 && stack.contents(a2).volume == 29);
}

void a_target_with_a_fraction_is_written_as_two_whole_numbers() {
  Stack stack = normalizing_stack();
  stack.fill(a1, 100, {{dye, 1000}});
  EXPECT(is_made(stack.normalize({{a1, a2}}, trough, dye, {29, 10}, 100).lines.at(0), 29, 71, 290));
}

void fields_are_plain_numbers_that_can_be_read_and_set() {
  Stack stack = dyed_plate();
  Move move{a3, a2, size_t{1}};
  int64_t &volume = move.volume;
  volume = 40;
  move.from.column = 0;
  stack.transfer_all({move});

  auto [amount, in_volume] = stack.concentration(a2, dye);
  EXPECT(amount == 400 && in_volume == 40);
}

void what_a_call_gives_can_be_passed_to_another() {
  Stack stack = normalizing_stack();
  stack.fill(a1, 100, {{dye, 2000}});
  PairLine line;
  line = stack.normalize({{a1, a2}}, trough, dye, {10, 1}, 100).lines.at(0);
  EXPECT(stack.diluent_needed(line.sample, dye, line.made.value().concentration) == 50);
  stack.fill(a3, 100, stack.contents(stack.history_of(a2).back().to).portions);
  EXPECT(stack.diluent_needed(stack.contributors(a2).at(0), dye, stack.concentration(a3, dye)) == 50);

  Well full = refusal([&] { stack.fill(a2, 101); }).problem.overflow.well;
  Well low = refusal([&] { stack.transfer(a3, a1, 91); }).problem.overdraw.well;
  Well missing = refusal([&] { stack.fill({7, 8, 9}, 1); }).problem.no_such_well;
  EXPECT(is_at(full, a2) && is_at(low, a3) && is_at(missing, {7, 8, 9}));
  EXPECT(stack.concentration(Move{a1, a2, 1}.to.well, dye).amount == 1000);
}

}  // namespace

int main() {
  a_move_goes_to_the_well_that_its_numbers_name();
  a_destination_can_be_written_in_any_way();
  any_whole_number_type_is_a_volume();
  a_volume_that_the_caller_rounds_is_moved();
  a_target_with_a_fraction_is_written_as_two_whole_numbers();
  fields_are_plain_numbers_that_can_be_read_and_set();
  what_a_call_gives_can_be_passed_to_another();
}
