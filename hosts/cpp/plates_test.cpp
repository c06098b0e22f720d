// Tests the library through plates.hpp, as a C++ program calls it.
#include <thread>

#include "examples.hpp"
#include "expect.hpp"

namespace {

// ---- Transfers ----

void transfers_reach_wells_and_waste() {
  Stack stack = dyed_plate();
  stack.transfer(a1, a2, 40);
  stack.transfer_all({{a2, Place::waste(), 10}});

  Contents well = stack.contents(a2);
  EXPECT(well.volume == 30 && well.reachable == 20 && well.portions.size() == 2);
  EXPECT(well.portions[0].ingredient == dye && well.portions[0].amount == 300);
  EXPECT(well.portions[1].ingredient == salt && well.portions[1].amount == 15);
  EXPECT(stack.contents(Place::waste()).volume == 10);
}

// The first tip's half a unit rounds to the even 0, which leaves all of the dye for the second.
void tips_draw_from_one_well_in_the_order_listed() {
  for (auto [first, second] : {std::pair(a2, a3), std::pair(a3, a2)}) {
    Stack stack = plate_with(2, {{dye, 1}});
    stack.transfer_all({{a1, first, 1}, {a1, second, 1}});
    EXPECT(stack.concentration(first, dye).amount == 0);
    EXPECT(stack.concentration(second, dye).amount == 1);
  }
}

void columns_and_plates_are_copied() {
  Stack stack;
  int64_t trough = stack.add_plate({1, 1, 50'000, 1'000});
  int64_t sparse = stack.add_plate(plate_96), dense = stack.add_plate({16, 24, 50, 5});
  stack.fill({trough, 0, 0}, 20'000, {{dye, 40'000}});
  stack.copy_plate(trough, sparse, Lanes::all(), Lanes::all(), 100);
  stack.copy_plate(sparse, dense, Lanes::only(1), Lanes::only(0), 20);
  stack.transfer_column({sparse, 3}, {dense, 1}, Lanes::only(0), 7);

  EXPECT(stack.contents(Well{dense, 15, 22}).portions.at(0).amount == 40);
  EXPECT(stack.contents(Well{dense, 14, 23}).volume == 0);
  EXPECT(stack.contents(Well{dense, 14, 1}).volume == 7);
  EXPECT(stack.contents(Well{sparse, 7, 3}).volume == 73);
  EXPECT_REFUSED(stack.copy_plate(sparse, dense, Lanes::only(most), Lanes::all(), 1), bad_offset);
}

// ---- Readings ----

void the_quoted_diluent_reaches_the_target() {
  Stack stack = dyed_plate();
  stack.fill(a1, stack.diluent_needed(a1, dye, {8, 1}));
  Concentration now = stack.concentration(a1, dye);
  EXPECT(now.amount == 1000 && now.volume == 125);
  EXPECT(refusal([&] { stack.diluent_needed(a1, dye, {1, 1}); }).problem.overflow.wanted == 875);
  EXPECT_REFUSED(stack.diluent_needed(a1, dye, {least, 0}), bad_target);
}

void a_history_reaches_back_to_the_fill() {
  Stack stack = dyed_plate();
  int64_t step = stack.transfer(a1, a2, 40);

  std::vector<Addition> history = stack.history_of(a2);
  EXPECT(history.size() == 2 && !history[0].from && history[0].volume == 100);
  EXPECT(history[1].step == step && history[1].from.value().column == 0);
  EXPECT(history[1].to.column == 1 && history[1].portions.at(0).amount == 400);
  EXPECT(stack.contributors(a2).size() == 1 && stack.contributors(a1).empty());
}

// ---- Normalizations ----

void a_plate_is_normalized_as_its_preview_says() {
  Stack stack = normalizing_stack();
  stack.fill({0, 0, 0}, 100, {{salt, 3000}});
  stack.fill({0, 1, 0}, 150, {{salt, 1490}});
  stack.fill({0, 2, 0}, 100, {{salt, 100'100}});
  stack.fill({0, 3, 0}, 59, {{salt, 1180}});

  Lanes rows = Lanes::only(0), columns = Lanes::only(1);
  auto previewed = stack.preview_normalize_plate(0, 1, rows, columns, trough, salt, {10, 1}, 100);
  Normalization done = stack.normalize_plate(0, 1, rows, columns, trough, salt, {10, 1}, 100);
  EXPECT(done.step == 6 && stack.contents(trough).volume == 933);
  for (const std::vector<PairLine> &lines : {previewed, done.lines}) {
    EXPECT(lines.size() == 96 && is_made(lines[0], 33, 67, 990) && !lines[1].made);
    EXPECT(lines[1].skipped == Skip::too_weak && lines[2].skipped == Skip::too_strong);
    EXPECT(lines[3].skipped == Skip::too_little && lines[95].skipped == Skip::empty);
    EXPECT(is_at(lines[0].sample, a1) && is_at(lines[0].destination, {1, 0, 1}));
    EXPECT(is_at(lines[9].sample, {0, 1, 1}) && is_at(lines[9].destination, {1, 2, 3}));
  }
}

void a_list_of_pairs_is_passed_on_whole_and_in_order() {
  Stack stack = normalizing_stack();
  stack.fill(a1, 80, {{salt, 1600}});
  std::vector<WellPair> pairs{{a1, {1, 5, 6}}, {{0, 0, 0}, {1, 0, 0}}, {a2, a3}};

  auto previewed = stack.preview_normalize(pairs, trough, salt, {10, 1}, 100);
  Normalization done = stack.normalize(pairs, trough, salt, {10, 1}, 100);
  EXPECT(done.step == 3 && stack.concentration({1, 5, 6}, salt).amount == 1000);
  for (const std::vector<PairLine> &lines : {previewed, done.lines}) {
    EXPECT(lines.size() == 3 && is_made(lines[0], 50, 50, 1000));
    EXPECT(lines[1].skipped == Skip::too_little && lines[2].skipped == Skip::empty);
  }

  EXPECT(stack.preview_normalize({}, trough, salt, {10, 1}, 100).empty());
  EXPECT(stack.normalize({}, trough, salt, {10, 1}, 100).step == 4);
}

void a_loaded_destination_gets_only_the_missing_diluent() {
  Stack stack = normalizing_stack();
  stack.fill(a1, 100, {{dye, 4000}});
  stack.fill(a2, 30, {{salt, 600}});
  stack.fill(a3, 76);
  PairLine line = stack.normalize({{a1, a3}}, trough, dye, {10, 1}, 100).lines.at(0);
  EXPECT(line.skipped == Skip::too_full && stack.contents(a3).volume == 76);

  Mix mix = stack.normalize({{a1, a2}}, trough, dye, {10, 1}, 100).lines.at(0).made.value();
  EXPECT(mix.sample_volume == 25 && mix.diluent_volume == 45);
  EXPECT(mix.concentration.amount == 1000 && mix.concentration.volume == 100);
  EXPECT(stack.concentration(a2, salt).amount == 600 && stack.contents(trough).volume == 955);
}

// ---- Refusals ----

void a_refusal_says_why_and_changes_nothing() {
  Stack stack = dyed_plate();
  Refused refused = refusal([&] { stack.transfer_all({{a1, Place(a2), 50}, {a1, Place(a2), 50}}); });
  EXPECT(refused.problem.kind == plates_Problem_overdraw);
  EXPECT(refused.problem.overdraw.available == 40);
  EXPECT(refused.what() == std::string("plate 0, row 0, column 0 has 40 within reach, not 50"));
  EXPECT(stack.contents(a1).volume == 100 && stack.contents(a2).portions.empty());
}

void a_refusal_has_a_message_for_a_person() {
  Stack stack;
  for (int n = 0; n < 2; n++) stack.add_plate(plate_96);
  Lanes all = Lanes::all();
  auto message = [](auto call) { return std::string(refusal(call).what()); };

  EXPECT(refusal([&] { stack.copy_plate(0, 7, all, all, 1); }).problem.no_such_plate == 7);
  EXPECT(message([&] { stack.copy_plate(0, 7, all, all, 1); }) == "there's no plate 7");
  EXPECT(message([&] { stack.fill({0, 8, 0}, 1); }) ==
         "there's no well at plate 0, row 8, column 0");
  EXPECT(message([&] { stack.copy_plate(0, 1, Lanes::only(1), all, 1); }) ==
         "the denser plate has no lane at that offset");
  EXPECT(message([&] { stack.transfer(a1, a2, -1); }) == "a volume can't be negative");
  EXPECT(message([&] { stack.concentration(a1, dye); }) == "an empty well has no concentration");
}

void a_problem_can_be_passed_to_c() {
  Stack stack = dyed_plate();
  Refused refused = refusal([&] { stack.transfer(a2, a1, 5); });
  const plates_Problem *plain = &refused.problem;
  plates_Shortfall shortfall = refused.problem.overdraw;
  EXPECT(plain->kind == plates_Problem_overdraw && plain->overdraw.well.column == 1);
  EXPECT(shortfall.well.column == 1 && shortfall.wanted == 5 && shortfall.available == 0);
}

void an_oversized_plate_is_refused_with_the_limit() {
  Stack stack;
  for (Format format : {Format{1025, 1, 200, 10}, Format{1, 1025, 200, 10},
                        Format{200'000, 10'000, 200, 10}, Format{most, most, 200, 10}}) {
    Refused refused = refusal([&] { stack.add_plate(format); });
    EXPECT(refused.problem.kind == plates_Problem_bad_format);
    EXPECT(std::string(refused.what()).find("1024") != std::string::npos);
  }
  EXPECT(stack.add_plate({1024, 1024, 200, 10}) == 0);
}

void a_list_with_any_bad_move_is_refused_whole() {
  Stack stack = plate_with(100);
  EXPECT_REFUSED(stack.transfer_all({{a1, a2, 10}, {a1, a3, -1}}), negative_volume);
  EXPECT_REFUSED(stack.transfer_all({{a1, a2, 10}, {a1, {0, 8, 0}, 0}}), no_such_well);
  EXPECT(stack.contents(a1).volume == 100 && stack.contents(a2).volume == 0);
}

// Each of these has a result type of its own, and the header reads them all with one constant.
void every_reading_can_be_refused() {
  Stack stack = dyed_plate();
  Well missing{0, 8, 0};
  EXPECT_REFUSED(stack.concentration(missing, dye), no_such_well);
  EXPECT_REFUSED(stack.history_of(missing), no_such_well);
  EXPECT_REFUSED(stack.contributors(missing), no_such_well);
}

void a_normalization_says_why_it_is_refused() {
  Stack stack = normalizing_stack();
  stack.fill(a1, 100, {{dye, 2000}});
  Refused refused = refusal([&] { stack.normalize({{a1, a2}, {a1, a2}}, trough, dye, {10, 1}, 20); });
  EXPECT(refused.problem.kind == plates_Problem_destination_not_empty);
  EXPECT(is_at(refused.problem.destination_not_empty, a2));
  EXPECT_REFUSED(stack.preview_normalize({{a1, a2}}, a1, dye, {20, 1}, 20), diluent_too_strong);
  EXPECT_REFUSED(stack.preview_normalize({}, trough, dye, {10, 1}, least), bad_target);
  EXPECT_REFUSED(stack.normalize({}, trough, dye, {10, 1}, least), bad_target);

  stack.fill(trough, 1, {{dye, 1}});
  stack.fill(a2, 5);
  refused = refusal([&] { stack.normalize({{a1, a2}}, trough, dye, {10, 1}, 20); });
  EXPECT(refused.problem.kind == plates_Problem_diluent_has_ingredient);
  EXPECT(is_at(refused.problem.diluent_has_ingredient, trough));
}

// ---- The stack itself ----

void a_stack_can_be_moved() {
  Stack first = dyed_plate(), second(std::move(first)), third;
  third = std::move(second);
  EXPECT(third.contents(a1).volume == 100);
}

void a_stack_that_was_moved_from_starts_afresh() {
  Stack first = dyed_plate(), second(std::move(first));
  EXPECT_REFUSED(first.contents(a1), no_such_well);
  EXPECT(first.add_plate(plate_96) == 0 && first.fill(a1, 30) == 1);
  EXPECT(second.fill(a1, 5) == 2);
  EXPECT(first.contents(a1).volume == 30 && second.contents(a1).volume == 105);
}

void several_threads_can_read_at_once() {
  Stack stack = dyed_plate();
  stack.transfer(a1, a2, 40);

  std::vector<std::thread> readers;
  for (int reader = 0; reader < 4; reader++) {
    readers.emplace_back([&stack] {
      for (int n = 0; n < 1000; n++) {
        EXPECT(stack.contents(a2).portions.at(0).amount == 400 && stack.history_of(a2).size() == 2);
        EXPECT(is_made(stack.preview_normalize({{a1, a3}}, a3, dye, {10, 1}, 20).at(0), 20, 0, 200));
      }
    });
  }
  for (std::thread &reader : readers) reader.join();
}

}  // namespace

int main() {
  transfers_reach_wells_and_waste();
  tips_draw_from_one_well_in_the_order_listed();
  columns_and_plates_are_copied();

  the_quoted_diluent_reaches_the_target();
  a_history_reaches_back_to_the_fill();

  a_plate_is_normalized_as_its_preview_says();
  a_list_of_pairs_is_passed_on_whole_and_in_order();
  a_loaded_destination_gets_only_the_missing_diluent();

  a_refusal_says_why_and_changes_nothing();
  a_refusal_has_a_message_for_a_person();
  a_problem_can_be_passed_to_c();
  an_oversized_plate_is_refused_with_the_limit();
  a_list_with_any_bad_move_is_refused_whole();
  every_reading_can_be_refused();
  a_normalization_says_why_it_is_refused();

  a_stack_can_be_moved();
  a_stack_that_was_moved_from_starts_afresh();
  several_threads_can_read_at_once();
}
