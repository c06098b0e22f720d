// Tests that 64-bit numbers pass through plates.hpp whole, in both directions.
#include "examples.hpp"
#include "expect.hpp"

namespace {

void wild_numbers_are_refused_and_dont_abort() {
  Stack stack = dyed_plate();
  EXPECT_REFUSED(stack.add_plate({least, most, most, 0}), bad_format);
  EXPECT_REFUSED(stack.contents(Well{most, least, 0}), no_such_well);
  EXPECT_REFUSED(stack.fill(a1, least), bad_liquid);
  EXPECT_REFUSED(stack.fill(a1, most), overflow);
  EXPECT_REFUSED(stack.fill(a2, 1, {{dye, most}}), too_large);
  EXPECT_REFUSED(stack.transfer(a1, a2, least), negative_volume);
  EXPECT_REFUSED(stack.transfer(a1, a2, most), overdraw);
}

// Nothing about the header is proved, so this shows that it doesn't narrow or clamp a number.
void numbers_keep_all_of_their_bits() {
  Stack stack;
  for (int n = 0; n < 4; n++) stack.add_plate({1, 1, most, 0});
  Well last{3, 0, 0};
  stack.fill(a1, most, {{least, most}});
  EXPECT_REFUSED(stack.transfer_column({0, 0}, {1, 0}, Lanes::all(), -1), negative_volume);
  EXPECT_REFUSED(stack.copy_plate(0, 1, Lanes::all(), Lanes::all(), -1), negative_volume);

  stack.transfer(a1, Well{1, 0, 0}, most);
  stack.transfer_column({1, 0}, {2, 0}, Lanes::all(), most);
  stack.copy_plate(2, 3, Lanes::all(), Lanes::all(), most);
  EXPECT(stack.contents(last).volume == most && stack.concentration(last, least).amount == most);
  Addition latest = stack.history_of(last).at(3);
  EXPECT(latest.volume == most && latest.portions.at(0).ingredient == least);
}

void each_form_of_normalization_keeps_all_64_bits() {
  constexpr int64_t e18 = 1'000'000'000'000'000'000, volume = 3 * e18;
  constexpr Concentration target{e18, 2 * e18};
  Well sample{0, 0, 0}, destination{1, 0, 0};
  Lanes all = Lanes::all();
  auto filled = [&] {
    Stack stack;
    for (int n = 0; n < 3; n++) stack.add_plate({1, 1, most, 0});
    stack.fill(sample, 4 * e18, {{least, 4 * e18 + 1}});
    stack.fill(trough, 4 * e18, {{least, e18}});
    return stack;
  };

  for (const std::vector<PairLine> &lines : {
           filled().normalize({{sample, destination}}, trough, least, target, volume).lines,
           filled().preview_normalize({{sample, destination}}, trough, least, target, volume),
           filled().normalize_plate(0, 1, all, all, trough, least, target, volume).lines,
           filled().preview_normalize_plate(0, 1, all, all, trough, least, target, volume),
       }) {
    EXPECT(is_made(lines.at(0), e18 - 1, 2 * e18 + 1, 1'499'999'999'999'999'999));
  }
}

void any_64_bit_number_can_name_an_ingredient() {
  // Cut to 32 bits, the first of these would be the dye.
  for (int64_t ingredient : {int64_t{4'294'967'297}, least, most}) {
    Stack stack = plate_with(100, {{ingredient, 1000}, {dye, 400}});
    EXPECT(stack.diluent_needed(a1, ingredient, {8, 1}) == 25);
  }
}

// Each of these would go through if its number were cut to 32 bits, which would leave 0.
void a_huge_number_is_not_taken_for_a_small_one() {
  Stack stack = dyed_plate();
  int64_t huge = int64_t{1} << 32;
  Lanes all = Lanes::all();
  EXPECT_REFUSED(stack.transfer_all({{a1, a2, huge}}), overdraw);
  EXPECT_REFUSED(stack.copy_plate(huge, 0, all, all, 0), no_such_plate);
  EXPECT_REFUSED(stack.copy_plate(0, huge, all, all, 0), no_such_plate);
  EXPECT_REFUSED(stack.copy_plate(0, 0, Lanes::only(huge), all, 0), bad_offset);
  for (Place place : {Place(huge, 0, 0), Place(0, huge, 0), Place(0, 0, huge)}) {
    EXPECT_REFUSED(stack.contents(place), no_such_well);
  }
}

void a_huge_plate_number_refuses_a_normalization() {
  Stack stack = normalizing_stack();
  stack.fill(a1, 100, {{dye, 2000}});
  Lanes all = Lanes::all();
  int64_t huge = int64_t{1} << 32;
  for (int64_t from : {int64_t{0}, huge}) {
    int64_t to = huge - from;
    EXPECT_REFUSED(stack.normalize_plate(from, to, all, all, trough, dye, {10, 1}, 20), no_such_plate);
    EXPECT_REFUSED(stack.preview_normalize_plate(from, to, all, all, trough, dye, {10, 1}, 20),
                   no_such_plate);
  }
}

}  // namespace

int main() {
  wild_numbers_are_refused_and_dont_abort();
  numbers_keep_all_of_their_bits();
  each_form_of_normalization_keeps_all_64_bits();
  any_64_bit_number_can_name_an_ingredient();
  a_huge_number_is_not_taken_for_a_small_one();
  a_huge_plate_number_refuses_a_normalization();
}
