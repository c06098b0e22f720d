// Tests the library through plates.hpp, as a C++ program calls it.
#include <atomic>
#include <cmath>
#include <limits>
#include <thread>

#include "expect.hpp"
#include "plates.hpp"

using namespace plates;

namespace {

constexpr int64_t dye = 1, salt = 2;
constexpr int64_t most = std::numeric_limits<int64_t>::max();
constexpr int64_t least = std::numeric_limits<int64_t>::min();
constexpr Format plate_96{8, 12, 200, 10};
constexpr Format no_dead_volume{8, 12, 200, 0};
constexpr Well a1{0, 0, 0}, a2{0, 0, 1}, a3{0, 0, 2};

// Returns a plate with 100 of salty dye in A1.
Stack dyed_plate() {
  Stack stack;
  stack.add_plate(plate_96);
  stack.fill(a1, 100, {{salt, 50}, {dye, 1000}});
  return stack;
}

// Returns a plate that has no dead volume, with this in A1.
Stack plate_with(int64_t volume, const std::vector<Portion> &portions = {}) {
  Stack stack;
  stack.add_plate(no_dead_volume);
  stack.fill(a1, volume, portions);
  return stack;
}

void transfers_reach_wells_and_waste() {
  Stack stack = dyed_plate();
  stack.transfer(a1, a2, 40);
  stack.transfer_all({{a2, Place::waste(), 10}});

  Contents well = stack.contents(a2);
  EXPECT(well.volume == 30 && well.reachable == 20 && well.portions.size() == 2);
  EXPECT(well.portions[0].ingredient == dye && well.portions[0].amount == 300);
  EXPECT(well.portions[1].ingredient == salt && well.portions[1].amount == 15);
  EXPECT(stack.contents(Place::waste()).volume == 10);
}

void a_move_goes_to_the_well_that_its_numbers_name() {
  Stack stack = dyed_plate();
  stack.add_plate(plate_96);
  stack.transfer_all({{{0, 0, 0}, {1, 2, 3}, 50}, {{0, 0, 0}, {0, 1, 4}, 20}});

  EXPECT(stack.contents(Well{1, 2, 3}).volume == 50 && stack.contents(Well{0, 1, 4}).volume == 20);
  EXPECT(stack.contents(Place::waste()).volume == 0);
  EXPECT_REFUSED(stack.transfer_all({{a1, {2, 0, 0}, 1}}), no_such_well);
}

void a_destination_can_be_written_in_any_way() {
  Stack stack = dyed_plate();
  int64_t plate = stack.add_plate(plate_96);
  Well c4{plate, 2, 3};
  stack.transfer_all({{a1, c4, 1}, {a1, Place(c4), 2}, {a1, {plate, 2, 3}, 4}});
  stack.transfer(a1, {plate, 2, 3}, 8);
  stack.transfer(a1, {{plate, 2, 3}}, 16);
  stack.transfer(a1, Place({plate, 2, 3}), 32);
  EXPECT(stack.contents({plate, 2, 3}).volume == 63 && stack.contents(a1).volume == 37);
}

void a_refusal_says_why_and_changes_nothing() {
  Stack stack = dyed_plate();
  Refused refused = refusal([&] { stack.transfer_all({{a1, Place(a2), 50}, {a1, Place(a2), 50}}); });
  EXPECT(refused.problem.kind == plates_Problem_overdraw);
  EXPECT(refused.problem.overdraw.available == 40);
  EXPECT(refused.what() == std::string("plate 0, row 0, column 0 has 40 within reach, not 50"));
  EXPECT(stack.contents(a1).volume == 100 && stack.contents(a2).portions.empty());
}

void a_refusal_has_a_message_for_a_person() {
  Stack stack;
  for (int n = 0; n < 2; n++) stack.add_plate(plate_96);
  Lanes all = Lanes::all();
  auto message = [](auto call) { return std::string(refusal(call).what()); };

  EXPECT(refusal([&] { stack.copy_plate(0, 7, all, all, 1); }).problem.no_such_plate == 7);
  EXPECT(message([&] { stack.copy_plate(0, 7, all, all, 1); }) == "there's no plate 7");
  EXPECT(message([&] { stack.fill({0, 8, 0}, 1); }) ==
         "there's no well at plate 0, row 8, column 0");
  EXPECT(message([&] { stack.copy_plate(0, 1, Lanes::only(1), all, 1); }) ==
         "the denser plate has no lane at that offset");
  EXPECT(message([&] { stack.transfer(a1, a2, -1); }) == "a volume can't be negative");
  EXPECT(message([&] { stack.concentration(a1, dye); }) == "an empty well has no concentration");
}

void a_problem_can_be_passed_to_c() {
  Stack stack = dyed_plate();
  Refused refused = refusal([&] { stack.transfer(a2, a1, 5); });
  const plates_Problem *plain = &refused.problem;
  plates_Shortfall shortfall = refused.problem.overdraw;
  EXPECT(plain->kind == plates_Problem_overdraw && plain->overdraw.well.column == 1);
  EXPECT(shortfall.well.column == 1 && shortfall.wanted == 5 && shortfall.available == 0);
}

// The first tip's half a unit rounds to the even 0, which leaves all of the dye for the second.
void tips_draw_from_one_well_in_the_order_listed() {
  for (auto [first, second] : {std::pair(a2, a3), std::pair(a3, a2)}) {
    Stack stack = plate_with(2, {{dye, 1}});
    stack.transfer_all({{a1, first, 1}, {a1, second, 1}});
    EXPECT(stack.concentration(first, dye).amount == 0);
    EXPECT(stack.concentration(second, dye).amount == 1);
  }
}

void a_list_with_any_bad_move_is_refused_whole() {
  Stack stack = plate_with(100);
  EXPECT_REFUSED(stack.transfer_all({{a1, a2, 10}, {a1, a3, -1}}), negative_volume);
  EXPECT_REFUSED(stack.transfer_all({{a1, a2, 10}, {a1, {0, 8, 0}, 0}}), no_such_well);
  EXPECT(stack.contents(a1).volume == 100 && stack.contents(a2).volume == 0);
}

void columns_and_plates_are_copied() {
  Stack stack;
  int64_t trough = stack.add_plate({1, 1, 50'000, 1'000});
  int64_t sparse = stack.add_plate(plate_96), dense = stack.add_plate({16, 24, 50, 5});
  stack.fill({trough, 0, 0}, 20'000, {{dye, 40'000}});
  stack.copy_plate(trough, sparse, Lanes::all(), Lanes::all(), 100);
  stack.copy_plate(sparse, dense, Lanes::only(1), Lanes::only(0), 20);
  stack.transfer_column({sparse, 3}, {dense, 1}, Lanes::only(0), 7);

  EXPECT(stack.contents(Well{dense, 15, 22}).portions.at(0).amount == 40);
  EXPECT(stack.contents(Well{dense, 14, 23}).volume == 0);
  EXPECT(stack.contents(Well{dense, 14, 1}).volume == 7);
  EXPECT(stack.contents(Well{sparse, 7, 3}).volume == 73);
  EXPECT_REFUSED(stack.copy_plate(sparse, dense, Lanes::only(most), Lanes::all(), 1), bad_offset);
}

void the_quoted_diluent_reaches_the_target() {
  Stack stack = dyed_plate();
  stack.fill(a1, stack.diluent_needed(a1, dye, {8, 1}));
  Concentration now = stack.concentration(a1, dye);
  EXPECT(now.amount == 1000 && now.volume == 125);
  EXPECT(refusal([&] { stack.diluent_needed(a1, dye, {1, 1}); }).problem.overflow.wanted == 875);
  EXPECT_REFUSED(stack.diluent_needed(a1, dye, {least, 0}), bad_target);
}

void a_history_reaches_back_to_the_fill() {
  Stack stack = dyed_plate();
  int64_t step = stack.transfer(a1, a2, 40);

  std::vector<Addition> history = stack.history_of(a2);
  EXPECT(history.size() == 2 && !history[0].from && history[0].volume == 100);
  EXPECT(history[1].step == step && history[1].from.value().column == 0);
  EXPECT(history[1].to.column == 1 && history[1].portions.at(0).amount == 400);
  EXPECT(stack.contributors(a2).size() == 1 && stack.contributors(a1).empty());
}

void wild_numbers_are_refused_and_dont_abort() {
  Stack stack = dyed_plate();
  EXPECT_REFUSED(stack.add_plate({least, most, most, 0}), bad_format);
  EXPECT_REFUSED(stack.contents(Well{most, least, 0}), no_such_well);
  EXPECT_REFUSED(stack.fill(a1, least), bad_liquid);
  EXPECT_REFUSED(stack.fill(a1, most), overflow);
  EXPECT_REFUSED(stack.fill(a2, 1, {{dye, most}}), too_large);
  EXPECT_REFUSED(stack.transfer(a1, a2, least), negative_volume);
  EXPECT_REFUSED(stack.transfer(a1, a2, most), overdraw);
}

void an_oversized_plate_is_refused_with_the_limit() {
  Stack stack;
  for (Format format : {Format{1025, 1, 200, 10}, Format{1, 1025, 200, 10},
                        Format{200'000, 10'000, 200, 10}, Format{most, most, 200, 10}}) {
    Refused refused = refusal([&] { stack.add_plate(format); });
    EXPECT(refused.problem.kind == plates_Problem_bad_format);
    EXPECT(std::string(refused.what()).find("1024") != std::string::npos);
  }
  EXPECT(stack.add_plate({1024, 1024, 200, 10}) == 0);
}

// Nothing about the header is proved, so this shows that it doesn't narrow or clamp a number.
void numbers_keep_all_of_their_bits() {
  Stack stack;
  for (int n = 0; n < 4; n++) stack.add_plate({1, 1, most, 0});
  Well last{3, 0, 0};
  stack.fill(a1, most, {{least, most}});
  EXPECT_REFUSED(stack.transfer_column({0, 0}, {1, 0}, Lanes::all(), -1), negative_volume);
  EXPECT_REFUSED(stack.copy_plate(0, 1, Lanes::all(), Lanes::all(), -1), negative_volume);

  stack.transfer(a1, Well{1, 0, 0}, most);
  stack.transfer_column({1, 0}, {2, 0}, Lanes::all(), most);
  stack.copy_plate(2, 3, Lanes::all(), Lanes::all(), most);
  EXPECT(stack.contents(last).volume == most && stack.concentration(last, least).amount == most);
  Addition latest = stack.history_of(last).at(3);
  EXPECT(latest.volume == most && latest.portions.at(0).ingredient == least);
}

void any_64_bit_number_can_name_an_ingredient() {
  // Cut to 32 bits, the first of these would be the dye.
  for (int64_t ingredient : {int64_t{4'294'967'297}, least, most}) {
    Stack stack = plate_with(100, {{ingredient, 1000}, {dye, 400}});
    EXPECT(stack.diluent_needed(a1, ingredient, {8, 1}) == 25);
  }
}

// Each of these would go through if its number were cut to 32 bits, which would leave 0.
void a_huge_number_is_not_taken_for_a_small_one() {
  Stack stack = dyed_plate();
  int64_t huge = int64_t{1} << 32;
  Lanes all = Lanes::all();
  EXPECT_REFUSED(stack.transfer_all({{a1, a2, huge}}), overdraw);
  EXPECT_REFUSED(stack.copy_plate(huge, 0, all, all, 0), no_such_plate);
  EXPECT_REFUSED(stack.copy_plate(0, huge, all, all, 0), no_such_plate);
  EXPECT_REFUSED(stack.copy_plate(0, 0, Lanes::only(huge), all, 0), bad_offset);
  for (Place place : {Place(huge, 0, 0), Place(0, huge, 0), Place(0, 0, huge)}) {
    EXPECT_REFUSED(stack.contents(place), no_such_well);
  }
}

void a_volume_that_the_caller_rounds_is_moved() {
  Stack stack = plate_with(100);
  double part = 0.29;
  stack.transfer(a1, a2, std::llround(part * 100));
  EXPECT(stack.contents(a1).volume == 71 && stack.contents(a2).volume == 29);
}

void any_whole_number_type_is_a_volume() {
  Stack stack = plate_with(100);
  stack.transfer(a1, a2, int{1});
  stack.transfer(a1, a2, size_t{2});
  stack.transfer(a1, a2, int64_t{4});
  EXPECT(stack.contents(a2).volume == 7);

  enum { drop = 8 };
  struct { unsigned volume : 5; } packed{16};
  std::atomic<int> shared{32};
  stack.transfer(a1, a2, drop);
  stack.transfer(a1, a2, packed.volume);
  stack.transfer(a1, a2, shared);
  stack.transfer(a1, a2, {});
  EXPECT(stack.contents(a2).volume == 63);
}

constexpr Well trough{2, 0, 0};

// Returns a plate for samples, one of 384 wells for destinations, and a trough of plain diluent.
Stack normalizing_stack() {
  Stack stack;
  for (Format format : {plate_96, Format{16, 24, 100, 5}, Format{1, 1, 10'000, 100}}) {
    stack.add_plate(format);
  }
  stack.fill(trough, 1000);
  return stack;
}

bool is_made(const PairLine &line, int64_t sample, int64_t diluent, int64_t amount) {
  return line.made && !line.skipped && line.made->sample_volume == sample &&
         line.made->diluent_volume == diluent && line.made->concentration.amount == amount &&
         line.made->concentration.volume == sample + diluent;
}

void a_plate_is_normalized_as_its_preview_says() {
  Stack stack = normalizing_stack();
  stack.fill({0, 0, 0}, 100, {{salt, 3000}});
  stack.fill({0, 1, 0}, 150, {{salt, 1490}});
  stack.fill({0, 2, 0}, 100, {{salt, 100'100}});
  stack.fill({0, 3, 0}, 59, {{salt, 1180}});

  Lanes rows = Lanes::only(0), columns = Lanes::only(1);
  auto previewed = stack.preview_normalize_plate(0, 1, rows, columns, trough, salt, {10, 1}, 100);
  Normalization done = stack.normalize_plate(0, 1, rows, columns, trough, salt, {10, 1}, 100);
  EXPECT(done.step == 6 && stack.contents(trough).volume == 933);
  for (const std::vector<PairLine> &lines : {previewed, done.lines}) {
    EXPECT(lines.size() == 96 && is_made(lines[0], 33, 67, 990) && !lines[1].made);
    EXPECT(lines[1].skipped == Skip::too_weak && lines[2].skipped == Skip::too_strong);
    EXPECT(lines[3].skipped == Skip::too_little && lines[95].skipped == Skip::empty);
    EXPECT(is_at(lines[0].sample, a1) && is_at(lines[0].destination, {1, 0, 1}));
    EXPECT(is_at(lines[9].sample, {0, 1, 1}) && is_at(lines[9].destination, {1, 2, 3}));
  }
}

void a_list_of_pairs_is_passed_on_whole_and_in_order() {
  Stack stack = normalizing_stack();
  stack.fill(a1, 80, {{salt, 1600}});
  std::vector<WellPair> pairs{{a1, {1, 5, 6}}, {{0, 0, 0}, {1, 0, 0}}, {a2, a3}};

  auto previewed = stack.preview_normalize(pairs, trough, salt, {10, 1}, 100);
  Normalization done = stack.normalize(pairs, trough, salt, {10, 1}, 100);
  EXPECT(done.step == 3 && stack.concentration({1, 5, 6}, salt).amount == 1000);
  for (const std::vector<PairLine> &lines : {previewed, done.lines}) {
    EXPECT(lines.size() == 3 && is_made(lines[0], 50, 50, 1000));
    EXPECT(lines[1].skipped == Skip::too_little && lines[2].skipped == Skip::empty);
  }

  EXPECT(stack.preview_normalize({}, trough, salt, {10, 1}, 100).empty());
  EXPECT(stack.normalize({}, trough, salt, {10, 1}, 100).step == 4);
}

void a_loaded_destination_gets_only_the_missing_diluent() {
  Stack stack = normalizing_stack();
  stack.fill(a1, 100, {{dye, 4000}});
  stack.fill(a2, 30, {{salt, 600}});
  stack.fill(a3, 76);
  PairLine line = stack.normalize({{a1, a3}}, trough, dye, {10, 1}, 100).lines.at(0);
  EXPECT(line.skipped == Skip::too_full && stack.contents(a3).volume == 76);

  Mix mix = stack.normalize({{a1, a2}}, trough, dye, {10, 1}, 100).lines.at(0).made.value();
  EXPECT(mix.sample_volume == 25 && mix.diluent_volume == 45);
  EXPECT(mix.concentration.amount == 1000 && mix.concentration.volume == 100);
  EXPECT(stack.concentration(a2, salt).amount == 600 && stack.contents(trough).volume == 955);
}

void a_target_with_a_fraction_is_written_as_two_whole_numbers() {
  Stack stack = normalizing_stack();
  stack.fill(a1, 100, {{dye, 1000}});
  EXPECT(is_made(stack.normalize({{a1, a2}}, trough, dye, {29, 10}, 100).lines.at(0), 29, 71, 290));
}

void fields_are_plain_numbers_that_can_be_read_and_set() {
  Stack stack = dyed_plate();
  Move move{a3, a2, size_t{1}};
  int64_t &volume = move.volume;
  volume = 40;
  move.from.column = 0;
  stack.transfer_all({move});

  auto [amount, in_volume] = stack.concentration(a2, dye);
  EXPECT(amount == 400 && in_volume == 40);
}

void what_a_call_gives_can_be_passed_to_another() {
  Stack stack = normalizing_stack();
  stack.fill(a1, 100, {{dye, 2000}});
  PairLine line;
  line = stack.normalize({{a1, a2}}, trough, dye, {10, 1}, 100).lines.at(0);
  EXPECT(stack.diluent_needed(line.sample, dye, line.made.value().concentration) == 50);
  stack.fill(a3, 100, stack.contents(stack.history_of(a2).back().to).portions);
  EXPECT(stack.diluent_needed(stack.contributors(a2).at(0), dye, stack.concentration(a3, dye)) == 50);

  Well full = refusal([&] { stack.fill(a2, 101); }).problem.overflow.well;
  Well low = refusal([&] { stack.transfer(a3, a1, 91); }).problem.overdraw.well;
  Well missing = refusal([&] { stack.fill({7, 8, 9}, 1); }).problem.no_such_well;
  EXPECT(is_at(full, a2) && is_at(low, a3) && is_at(missing, {7, 8, 9}));
  EXPECT(stack.concentration(Move{a1, a2, 1}.to.well, dye).amount == 1000);
}

void a_normalization_says_why_it_is_refused() {
  Stack stack = normalizing_stack();
  stack.fill(a1, 100, {{dye, 2000}});
  Refused refused = refusal([&] { stack.normalize({{a1, a2}, {a1, a2}}, trough, dye, {10, 1}, 20); });
  EXPECT(refused.problem.kind == plates_Problem_destination_not_empty);
  EXPECT(is_at(refused.problem.destination_not_empty, a2));
  EXPECT_REFUSED(stack.preview_normalize({{a1, a2}}, a1, dye, {20, 1}, 20), diluent_too_strong);
  EXPECT_REFUSED(stack.preview_normalize({}, trough, dye, {10, 1}, least), bad_target);
  EXPECT_REFUSED(stack.normalize({}, trough, dye, {10, 1}, least), bad_target);

  stack.fill(trough, 1, {{dye, 1}});
  stack.fill(a2, 5);
  refused = refusal([&] { stack.normalize({{a1, a2}}, trough, dye, {10, 1}, 20); });
  EXPECT(refused.problem.kind == plates_Problem_diluent_has_ingredient);
  EXPECT(is_at(refused.problem.diluent_has_ingredient, trough));

  Lanes all = Lanes::all();
  int64_t huge = int64_t{1} << 32;
  for (int64_t from : {int64_t{0}, huge}) {
    int64_t to = huge - from;
    EXPECT_REFUSED(stack.normalize_plate(from, to, all, all, trough, dye, {10, 1}, 20), no_such_plate);
    EXPECT_REFUSED(stack.preview_normalize_plate(from, to, all, all, trough, dye, {10, 1}, 20),
                   no_such_plate);
  }
}

void each_form_of_normalization_keeps_all_64_bits() {
  constexpr int64_t e18 = 1'000'000'000'000'000'000, volume = 3 * e18;
  constexpr Concentration target{e18, 2 * e18};
  Well sample{0, 0, 0}, destination{1, 0, 0};
  Lanes all = Lanes::all();
  auto filled = [&] {
    Stack stack;
    for (int n = 0; n < 3; n++) stack.add_plate({1, 1, most, 0});
    stack.fill(sample, 4 * e18, {{least, 4 * e18 + 1}});
    stack.fill(trough, 4 * e18, {{least, e18}});
    return stack;
  };

  for (const std::vector<PairLine> &lines : {
           filled().normalize({{sample, destination}}, trough, least, target, volume).lines,
           filled().preview_normalize({{sample, destination}}, trough, least, target, volume),
           filled().normalize_plate(0, 1, all, all, trough, least, target, volume).lines,
           filled().preview_normalize_plate(0, 1, all, all, trough, least, target, volume),
       }) {
    EXPECT(is_made(lines.at(0), e18 - 1, 2 * e18 + 1, 1'499'999'999'999'999'999));
  }
}

// Each of these has a result type of its own, and the header reads them all with one constant.
void every_reading_can_be_refused() {
  Stack stack = dyed_plate();
  Well missing{0, 8, 0};
  EXPECT_REFUSED(stack.concentration(missing, dye), no_such_well);
  EXPECT_REFUSED(stack.history_of(missing), no_such_well);
  EXPECT_REFUSED(stack.contributors(missing), no_such_well);
}

void a_stack_can_be_moved() {
  Stack first = dyed_plate(), second(std::move(first)), third;
  third = std::move(second);
  EXPECT(third.contents(a1).volume == 100);
}

void a_stack_that_was_moved_from_starts_afresh() {
  Stack first = dyed_plate(), second(std::move(first));
  EXPECT_REFUSED(first.contents(a1), no_such_well);
  EXPECT(first.add_plate(plate_96) == 0 && first.fill(a1, 30) == 1);
  EXPECT(second.fill(a1, 5) == 2);
  EXPECT(first.contents(a1).volume == 30 && second.contents(a1).volume == 105);
}

void several_threads_can_read_at_once() {
  Stack stack = dyed_plate();
  stack.transfer(a1, a2, 40);

  std::vector<std::thread> readers;
  for (int reader = 0; reader < 4; reader++) {
    readers.emplace_back([&stack] {
      for (int n = 0; n < 1000; n++) {
        EXPECT(stack.contents(a2).portions.at(0).amount == 400 && stack.history_of(a2).size() == 2);
        EXPECT(is_made(stack.preview_normalize({{a1, a3}}, a3, dye, {10, 1}, 20).at(0), 20, 0, 200));
      }
    });
  }
  for (std::thread &reader : readers) reader.join();
}

}  // namespace

int main() {
  transfers_reach_wells_and_waste();
  a_move_goes_to_the_well_that_its_numbers_name();
  a_destination_can_be_written_in_any_way();
  a_refusal_says_why_and_changes_nothing();
  a_refusal_has_a_message_for_a_person();
  a_problem_can_be_passed_to_c();
  tips_draw_from_one_well_in_the_order_listed();
  a_list_with_any_bad_move_is_refused_whole();
  columns_and_plates_are_copied();
  the_quoted_diluent_reaches_the_target();
  a_history_reaches_back_to_the_fill();
  wild_numbers_are_refused_and_dont_abort();
  an_oversized_plate_is_refused_with_the_limit();
  numbers_keep_all_of_their_bits();
  any_64_bit_number_can_name_an_ingredient();
  a_huge_number_is_not_taken_for_a_small_one();
  a_volume_that_the_caller_rounds_is_moved();
  any_whole_number_type_is_a_volume();
  a_plate_is_normalized_as_its_preview_says();
  a_list_of_pairs_is_passed_on_whole_and_in_order();
  a_loaded_destination_gets_only_the_missing_diluent();
  a_target_with_a_fraction_is_written_as_two_whole_numbers();
  fields_are_plain_numbers_that_can_be_read_and_set();
  what_a_call_gives_can_be_passed_to_another();
  a_normalization_says_why_it_is_refused();
  each_form_of_normalization_keeps_all_64_bits();
  every_reading_can_be_refused();
  a_stack_can_be_moved();
  a_stack_that_was_moved_from_starts_afresh();
  several_threads_can_read_at_once();
}
