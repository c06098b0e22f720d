// A small planner. It makes a twofold dilution series of a dye, copies that to a 384-well plate, and
// asks what ended up where. Then it normalizes the series. Volumes are in nanoliters and amounts in
// femtomoles, so a concentration is in micromoles per liter.
#include <iostream>
#include <string>

#include "plates.hpp"

using namespace plates;

constexpr int64_t dye = 1;
constexpr int64_t microliters = 1'000;

static std::string name(Well well) {
  static const std::string plate_names[] = {"trough", "series", "assay", "normalized"};
  return plate_names[well.plate] + " " + char('A' + well.row) + std::to_string(well.column + 1);
}

static const char *reason(Skip skip) {
  switch (skip) {
    case Skip::empty: return "empty";
    case Skip::too_weak: return "too weak";
    case Skip::too_strong: return "too strong";
    case Skip::too_little: return "too little";
    case Skip::too_full: return "too full";
  }
  return "";
}

int main() {
  Stack stack;
  int64_t trough = stack.add_plate({1, 2, 20'000 * microliters, 1'000 * microliters});
  int64_t series = stack.add_plate({8, 12, 300 * microliters, 10 * microliters});
  int64_t assay = stack.add_plate({16, 24, 80 * microliters, 5 * microliters});

  // The trough's first channel has the dye at 100 uM, and its second has buffer.
  stack.fill({trough, 0, 0}, 3'000 * microliters, {{dye, 100 * 3'000 * microliters}});
  stack.fill({trough, 0, 1}, 12'000 * microliters);

  stack.transfer_column({trough, 0}, {series, 0}, Lanes::all(), 200 * microliters);
  for (int64_t column = 1; column < 12; column++) {
    stack.transfer_column({trough, 1}, {series, column}, Lanes::all(), 100 * microliters);
    stack.transfer_column({series, column - 1}, {series, column}, Lanes::all(), 100 * microliters);
  }

  // Each well of the series goes to all four of the wells beneath it.
  stack.copy_plate(series, assay, Lanes::all(), Lanes::all(), 20 * microliters);

  for (int64_t column = 0; column < 8; column += 2) {
    Well well{assay, 0, column};
    Concentration found = stack.concentration(well, dye);
    std::cout << name(well) << ": " << double(found.amount) / found.volume << " uM\n";
  }

  Well sample{assay, 2, 2};
  std::cout << name(sample) << " came through:\n";
  for (Well source : stack.contributors(sample)) std::cout << "  " << name(source) << "\n";

  std::cout << "Its history:\n";
  for (const Addition &addition : stack.history_of(sample)) {
    std::cout << "  step " << addition.step << ": " << addition.volume << " nL from "
              << (addition.from ? name(*addition.from) : "outside") << " to " << name(addition.to)
              << "\n";
  }

  std::cout << "To reach 15 uM, add " << stack.diluent_needed(sample, dye, {15, 1}) << " nL\n";

  try {
    stack.copy_plate(series, assay, Lanes::all(), Lanes::all(), 20 * microliters);
  } catch (const Refused &refused) {
    std::cout << "A second copy is refused: " << refused.what() << "\n";
  }

  // What's left of the series is brought to 25 uL at 6 uM, with buffer from the trough.
  int64_t normalized = stack.add_plate({8, 12, 300 * microliters, 10 * microliters});
  Normalization done = stack.normalize_plate(series, normalized, Lanes::all(), Lanes::all(),
                                             {trough, 0, 1}, dye, {6, 1}, 25 * microliters);
  std::cout << "Step " << done.step << " normalizes the series. Its first row begins:\n";
  for (const PairLine &line : done.lines) {
    if (line.sample.row > 0 || line.sample.column > 5) continue;
    std::cout << "  " << name(line.sample) << " to " << name(line.destination) << ": ";
    if (line.made) {
      Concentration found = line.made->concentration;
      std::cout << line.made->sample_volume << " nL and " << line.made->diluent_volume
                << " nL of buffer, at " << double(found.amount) / found.volume << " uM\n";
    } else {
      std::cout << "skipped as " << reason(*line.skipped) << "\n";
    }
  }
}
