// Worked examples of normalizations. Samples are on plate 0, and destinations on plate 1.

import ../dilution { Concentration }
import ../history { Addition }
import ../layout { Format, Well }
import ../mixture { Portion }
import ../normalization { Mix, PairLine, Recipe, WellPair }
import ../patterns { Lanes }
import ../plates { Normalization, Stack, describe }
import ../problem { Problem, Shortfall }
import ./examples { dye, dyed, per, plate_96, stack_of }
import ./pairing { Pairing, normalize_pairing, preview_pairing }

const trough = Well { plate: 2, row: 0, column: 0 }

fn new_stack(samples: Format = plate_96) -> Stack {
  stack_of([samples, plate_96, Format { rows: 1, columns: 1, capacity: 10_000, dead_volume: 100 }])
}

// Returns a well by the name that's printed on its plate, such as "B3".
fn at(plate: Int, name: Str) -> Well {
  number = name[1..].to_int() else panic("a name ends in a number")
  Well { plate, row: Int(name[0] - 'A'), column: number - 1 }
}

fn pair(sample: Str, destination: Str) -> WellPair {
  WellPair { sample: at(0, sample), destination: at(1, destination) }
}

fn recipe_for(target: Concentration, volume: Int) -> Recipe {
  Recipe { diluent: trough, ingredient: dye, target, volume }
}

const into_a1: List<WellPair> = [pair("A1", "A1")]
const to_100 = recipe_for(per(10, 1), 100)

// Writes each line as its sample volume, its diluent volume and its concentration, or its reason.
fn texts(lines: [PairLine]) -> List<Text> {
  lines.map(line => match line.outcome {
    :skipped(reason) => "{reason.name}"
    :made(Mix { sample_volume, diluent_volume, concentration }) =>
      "{sample_volume} + {diluent_volume}, {concentration.amount} in {concentration.volume}"
  })
}

// Makes the call, and checks that a preview said just what it then did.
fn normalize_as_previewed(edit stack: Stack, pairing: Pairing, recipe: Recipe) -> Normalization
    fails Problem {
  before = copy stack
  previewed = preview_pairing(stack, pairing, recipe) catch problem {
    expect normalize_pairing(edit stack, pairing, recipe) fails problem
    expect stack == before
    fail problem
  }

  done = normalize_pairing(edit stack, pairing, recipe) catch problem {
    panic("the preview missed a refusal: {problem}")
  }

  expect done.lines == previewed
  for line in done.lines {
    if line.outcome is :made(mix) {
      expect stack.concentration(line.destination, recipe.ingredient) == mix.concentration
    }
  }

  done
}

fn normalize(edit stack: Stack, pairs: [WellPair], recipe: Recipe) -> Normalization fails Problem {
  done = normalize_as_previewed(edit stack, :listed(pairs), recipe)
  expect done.lines.map(line => WellPair { sample: line.sample, destination: line.destination })
    == pairs
  done
}

fn normalize_plate(
  edit stack: Stack,
  recipe: Recipe,
  to: Int = 1,
  rows: Lanes = :all,
  columns: Lanes = :all,
) -> Normalization fails Problem {
  normalize_as_previewed(edit stack, :plates(0, to, rows, columns), recipe)
}

fn volume_in(stack: Stack, well: Well) -> Int { stack.contents(:well(well)).volume }

fn portion(ingredient: Int, amount: Int) -> Portion { Portion { ingredient, amount } }

// A trough of plain diluent, a sample that takes 25 for `to_100`, and a loaded destination.
fn loaded_stack(held: Int, portions: [Portion] = [], in_trough: Int = 1000) -> Stack {
  var stack = new_stack()
  if in_trough > 0 { stack.fill(trough, in_trough, []) }
  stack.fill(at(0, "A1"), 100, dyed(4000))
  stack.fill(at(1, "A1"), held, portions)
  stack
}

fn stack_with_a_dyed_trough(in_trough: Int) -> Stack {
  var stack = new_stack()
  stack.fill(trough, 1000, dyed(in_trough))
  stack.fill(at(0, "A1"), 100, dyed(4000))
  stack
}

// Three destinations hold 30 each. The sample in B1 is so weak that it would take 71.
fn stack_with_a_weak_sample() -> Stack {
  var stack = loaded_stack(30)
  for (name, amount) in [("B1", 1400), ("C1", 1420)] {
    stack.fill(at(0, name), 100, dyed(amount))
    stack.fill(at(1, name), 30, [])
  }

  stack
}

// ---- Mixing ----

test "a buffer that has the ingredient is allowed for, and other ingredients come along" {
  (sample, destination) = (at(0, "A1"), at(1, "A1"))
  buffer = [portion(dye, 10_000), portion(2, 2000)]
  stock = [portion(dye, 10_000), portion(3, 500)]
  var stack = new_stack()
  stack.fill(trough, 1000, buffer)
  stack.fill(sample, 100, stock)

  done = normalize(edit stack, [pair("A1", "A1")], recipe_for(per(20, 1), 90))
  expect done.step == 3 and texts(done.lines) == ["10 + 80, 1800 in 90"]
  expect stack.contents(:well(destination)).portions
    == [portion(dye, 1800), portion(2, 160), portion(3, 50)]
  of_buffer = [portion(dye, 800), portion(2, 160)]
  of_stock = [portion(dye, 1000), portion(3, 50)]
  expect stack.history_of(destination) == [
    Addition { step: 1, from: none, to: trough, volume: 1000, portions: buffer },
    Addition { step: 2, from: none, to: sample, volume: 100, portions: stock },
    Addition { step: 3, from: trough, to: destination, volume: 80, portions: of_buffer },
    Addition { step: 3, from: sample, to: destination, volume: 10, portions: of_stock },
  ]
  expect stack.contributors(destination) == [sample, trough]
  expect volume_in(stack, trough) == 920 and volume_in(stack, sample) == 90
}

test "tips draw in turn, and round" {
  var stack = new_stack(Format { ..plate_96, dead_volume: 0 })
  stack.fill(trough, 1000, [])
  stack.fill(at(0, "A1"), 5, dyed(13))
  pairs = ["A1", "A2", "A3", "A4"].map(name => pair("A1", name))
  expect texts(normalize(edit stack, pairs, recipe_for(per(1, 1), 5)).lines)
    == ["1 + 4, 3 in 5", "2 + 3, 5 in 5", "2 + 3, 5 in 5", "empty"]

  stack.fill(at(0, "B1"), 2, dyed(7))
  expect texts(normalize(edit stack, [pair("B1", "B1")], recipe_for(per(1, 2), 7)).lines)
    == ["1 + 6, 4 in 7"]
}

test "a destination can end far below its target" {
  var stack = new_stack()
  stack.fill(trough, 1000, [])
  stack.fill(at(0, "A1"), 100, dyed(50_100))
  expect texts(normalize(edit stack, into_a1, to_100).lines) == ["1 + 99, 501 in 100"]

  sample = at(0, "B1")
  stack.fill(sample, 100, dyed(4))
  expect texts(normalize(edit stack, [pair("B1", "B1")], recipe_for(per(1, 200), 100)).lines)
    == ["12 + 88, 0 in 100"]
  expect stack.concentration(sample, dye) == per(4, 88)
  expect stack.contributors(at(1, "B1")) == [sample, trough]
}

test "large numbers are exact" {
  e18 = 1_000_000_000_000_000_000
  var stack = Stack.new()
  _ = stack.add_plate(Format { rows: 1, columns: 3, capacity: Int.max_value(), dead_volume: 0 })
  stack.fill(at(0, "A1"), 4 * e18, dyed(4 * e18 + 1))
  stack.fill(at(0, "A2"), 4 * e18, dyed(e18))

  pairs = [WellPair { sample: at(0, "A1"), destination: at(0, "A3") }]
  recipe = Recipe { ..recipe_for(per(e18, 2 * e18), 3 * e18), diluent: at(0, "A2") }
  expect texts(normalize(edit stack, pairs, recipe).lines)
    == ["{e18 - 1} + {2 * e18 + 1}, 1499999999999999999 in {3 * e18}"]
}

test "an empty diluent well serves for a sample that needs none" {
  var stack = new_stack()
  stack.fill(at(0, "A1"), 100, dyed(1000))
  expect texts(stack.preview_normalize([pair("A1", "A1")], recipe_for(per(10, 1), 50)))
    == ["50 + 0, 500 in 50"]
  expect stack.preview_normalize([pair("A1", "A1")], recipe_for(per(5, 1), 50)) fails :overdraw(
    Shortfall { well: trough, wanted: 25, available: 0 }
  )
}

// ---- Whole plates ----

test "a partly filled plate has a line for every well" {
  var stack = new_stack()
  stack.fill(trough, 1000, [])
  stack.fill(at(1, "H1"), 50, [])
  samples = [(100, 3000), (150, 1491), (150, 1490), (100, 100_100), (59, 1180), (60, 1200)]
  for row, (volume, amount) in samples {
    stack.fill(Well { plate: 0, row, column: 0 }, volume, dyed(amount))
  }

  recipe = recipe_for(per(10, 1), 100)
  lines = normalize_plate(edit stack, recipe).lines
  expect lines.size == 96
  expect texts(lines[..6]) == [
    "33 + 67, 990 in 100",
    "100 + 0, 994 in 100",
    "too_weak",
    "too_strong",
    "too_little",
    "50 + 50, 1000 in 100",
  ]
  expect lines[6..].all(line => line.outcome == :skipped(:empty))
  expect volume_in(stack, trough) == 883
}

test "a plate is normalized into a quadrant, a column at a time" {
  var stack = new_stack()
  dense = stack.add_plate(Format { rows: 16, columns: 24, capacity: 100, dead_volume: 5 })
  stack.fill(trough, 10_000, [])
  for column in 0..10 {
    for row in 0..8 {
      stack.fill(Well { plate: 0, row, column }, 100, dyed(2000 + 1000 * column))
    }
  }

  recipe = recipe_for(per(10, 1), 60)
  lines = normalize_plate(edit stack, recipe, dense, :only(0), :only(1)).lines
  expect lines.size == 96
  for (nth, sample, destination, text) in [
    (0, "A1", "A2", "30 + 30, 600 in 60"),
    (9, "B2", "C4", "20 + 40, 600 in 60"),
    (79, "H10", "O20", "5 + 55, 550 in 60"),
  ] {
    expect lines[nth].sample == at(0, sample) and lines[nth].destination == at(dense, destination)
    expect texts(lines)[nth] == text
  }

  expect lines[80..].all(line => line.outcome == :skipped(:empty))
  expect volume_in(stack, trough) == 6152
}

test "a denser plate goes into a sparser one, until two of its samples share a destination" {
  var stack = new_stack(Format { ..plate_96, rows: 16, columns: 24 })
  stack.fill(trough, 1000, [])
  stack.fill(at(0, "B2"), 100, dyed(4000))
  lines = stack.preview_normalize_plate(0, 1, :all, :all, to_100)
  expect lines.size == 384 and texts(lines)[17] == "25 + 75, 1000 in 100"
  expect lines[17].sample == at(0, "B2") and lines[17].destination == at(1, "A1")
  expect lines.count(line => line.outcome == :skipped(:empty)) == 383

  stack.fill(at(0, "A1"), 100, dyed(4000))
  expect normalize_plate(edit stack, to_100) fails :destination_not_empty(at(1, "A1"))
}

// ---- Loaded destinations ----

test "a loaded well gets only the missing diluent, and keeps its ingredients and its history" {
  (sample, destination) = (at(0, "A1"), at(1, "A1"))
  var stack = loaded_stack(30, [portion(2, 600)])
  done = normalize(edit stack, into_a1, to_100)
  expect done.step == 4 and texts(done.lines) == ["25 + 45, 1000 in 100"]
  expect volume_in(stack, destination) == 100 and volume_in(stack, trough) == 955
  expect stack.contents(:well(destination)).portions == [portion(dye, 1000), portion(2, 600)]
  expect stack.history_of(destination) == [
    Addition { step: 1, from: none, to: trough, volume: 1000, portions: [] },
    Addition { step: 2, from: none, to: sample, volume: 100, portions: dyed(4000) },
    Addition { step: 3, from: none, to: destination, volume: 30, portions: [portion(2, 600)] },
    Addition { step: 4, from: trough, to: destination, volume: 45, portions: [] },
    Addition { step: 4, from: sample, to: destination, volume: 25, portions: dyed(1000) },
  ]
}

test "a well that holds just enough needs nothing from the trough" {
  var stack = loaded_stack(75, in_trough: 0)
  expect texts(normalize(edit stack, into_a1, to_100).lines) == ["25 + 0, 1000 in 100"]
  expect stack.contributors(at(1, "A1")) == [at(0, "A1")]
}

test "a load that's too low to reach still counts" {
  var stack = loaded_stack(7)
  expect texts(normalize(edit stack, into_a1, to_100).lines) == ["25 + 68, 1000 in 100"]
}

test "only the missing diluent has to be within reach" {
  var stack = loaded_stack(30, in_trough: 144)
  short = Shortfall { well: trough, wanted: 45, available: 44 }
  expect normalize(edit stack, into_a1, to_100) fails :overdraw(short)

  expect stack.fill(trough, 1, []) == 4
  done = normalize(edit stack, into_a1, to_100)
  expect done.step == 5 and texts(done.lines) == ["25 + 45, 1000 in 100"]
}

test "a whole plate is loaded and then normalized, but only once" {
  var stack = new_stack()
  stack.fill(trough, 10_000, [])
  stack.copy_plate(trough.plate, 1, :all, :all, 40)
  for column, amount in [2000, 5000] {
    for row in 0..8 {
      stack.fill(Well { plate: 0, row, column }, 100, dyed(amount))
    }
  }

  lines = normalize_plate(edit stack, to_100).lines
  expect lines.size == 96
  expect texts(lines[..8]).all(text => text == "50 + 10, 1000 in 100")
  expect texts(lines[8..16]).all(text => text == "20 + 40, 1000 in 100")
  expect lines[..16].all(line => stack.concentration(line.destination, dye) == per(1000, 100))
  expect lines[16..].all(line => line.outcome == :skipped(:empty))
  expect lines[16..].all(line => volume_in(stack, line.destination) == 40)
  expect volume_in(stack, trough) == 5760

  again = Problem.destination_not_empty(at(1, "A2"))
  expect normalize_plate(edit stack, to_100) fails again
}

// ---- Wells in two roles ----

test "the diluent well can be a sample, from what the earlier pairs left in it" {
  var stack = new_stack()
  stack.fill(trough, 250, dyed(2491))
  stack.fill(at(0, "A1"), 100, dyed(1010))
  pairs = [pair("A1", "A1"), WellPair { sample: trough, destination: at(1, "A2") }]
  expect texts(normalize(edit stack, pairs, recipe_for(per(10, 1), 80)).lines)
    == ["21 + 59, 800 in 80", "80 + 0, 797 in 80"]
}

test "a well that a pair fills is still empty to later pairs, as a sample or as diluent" {
  var stack = new_stack()
  stack.fill(at(0, "A1"), 200, dyed(2000))
  stack.fill(at(0, "A2"), 100, dyed(2000))
  into_trough = WellPair { sample: at(0, "A1"), destination: trough }
  out_of_trough = WellPair { sample: trough, destination: at(1, "A1") }
  recipe = recipe_for(per(10, 1), 160)
  expect normalize(edit stack, [into_trough, pair("A2", "A2")], recipe) fails :overdraw(Shortfall {
    well: trough,
    wanted: 80,
    available: 0,
  })

  expect texts(normalize(edit stack, [into_trough, out_of_trough], recipe).lines)
    == ["160 + 0, 1600 in 160", "empty"]
}

test "a loaded well is too weak to be a sample, before or after a pair fills it" {
  var stack = loaded_stack(30)
  onward = WellPair { sample: at(1, "A1"), destination: at(1, "A2") }
  expect texts(normalize(edit stack, [onward, pair("A1", "A1"), onward], to_100).lines)
    == ["too_weak", "25 + 45, 1000 in 100", "too_weak"]
}

test "a sample that a pair draws dry still can't be a destination" {
  var stack = new_stack(Format { ..plate_96, dead_volume: 0 })
  for name in ["A1", "A2"] { stack.fill(at(0, name), 50, dyed(500)) }
  pairs = [pair("A1", "A1"), WellPair { sample: at(0, "A2"), destination: at(0, "A1") }]
  expect normalize(edit stack, pairs, recipe_for(per(10, 1), 50)) fails :destination_not_empty(
    at(0, "A1")
  )
}

// ---- Skipped pairs ----

test "a pair is skipped for the first reason that applies" {
  var stack = new_stack()
  stack.fill(trough, 1000, [])

  // None of these has any liquid within reach.
  stack.fill(at(0, "B1"), 10, dyed(90))
  stack.fill(at(0, "C1"), 10, dyed(10_001))
  stack.fill(at(0, "D1"), 10, dyed(91))
  pairs = ["A1", "B1", "C1", "D1"].map(name => pair(name, name))
  expect texts(stack.preview_normalize(pairs, recipe_for(per(10, 1), 100)))
    == ["empty", "too_weak", "too_strong", "too_little"]
}

// The first tip's 0.48 of dye rounds to none, which leaves 1 in 108.
test "diluent that rounding makes too strong skips a later pair, and refuses nothing" {
  var stack = new_stack()
  stack.fill(trough, 207, dyed(1))
  stack.fill(at(0, "A1"), 100, dyed(40))
  lines =
    stack.preview_normalize([pair("A1", "A1"), pair("A1", "A2")], recipe_for(per(1, 108), 100))
  expect texts(lines) == ["1 + 99, 0 in 100", "too_strong"]
}

test "a well that would end above the final volume is too full, and the call takes a step" {
  held = each(76, 100, 101, 150, 176, 200)
  var stack = loaded_stack(held)
  done = normalize(edit stack, into_a1, to_100)
  expect done.step == 4 and texts(done.lines) == ["too_full"]
  expect [at(0, "A1"), at(1, "A1"), trough].map(well => volume_in(stack, well)) == [100, held, 1000]
}

test "any other reason to skip a pair comes before too full" {
  (amount, held, reason) =
    each((1000, 30, "too_little"), (900, 30, "too_weak"), (100_100, 150, "too_strong"))
  var stack = loaded_stack(held)
  stack.fill(at(0, "B1"), 100, dyed(amount))
  expect texts(normalize(edit stack, [pair("B1", "A1"), pair("C1", "A1")], to_100).lines)
    == [reason, "empty"]
}

test "a weak sample stops no other pair, in a list or on a plate" {
  var stack = stack_with_a_weak_sample()
  before = copy stack
  is_whole_plate = each(false, true)
  lines = if is_whole_plate {
    normalize_plate(edit stack, to_100).lines
  } else {
    normalize(edit stack, ["A1", "B1", "C1"].map(name => pair(name, name)), to_100).lines
  }

  expect lines.size == if is_whole_plate { 96 } else { 3 }
  expect texts(lines[..3]) == ["25 + 45, 1000 in 100", "too_full", "70 + 0, 994 in 100"]
  expect lines[3..].all(line => line.outcome == :skipped(:empty))
  expect volume_in(stack, trough) == 955
  for well in [at(0, "B1"), at(1, "B1")] {
    expect stack.contents(:well(well)) == before.contents(:well(well))
    expect stack.history_of(well) == before.history_of(well)
  }
}

test "a later pair may use a destination that was too full" {
  var stack = stack_with_a_weak_sample()
  pairs = [pair("A1", "A1"), pair("B1", "B1"), pair("C1", "C1"), pair("A1", "B1")]
  expect texts(normalize(edit stack, pairs, to_100).lines)
    == ["25 + 45, 1000 in 100", "too_full", "70 + 0, 994 in 100", "25 + 45, 1000 in 100"]
  expect volume_in(stack, trough) == 910
}

// ---- Refusals ----

test "each fault refuses the whole call, and an empty list takes a step" {
  var stack = new_stack()
  stack.fill(trough, 1000, dyed(5000))
  stack.fill(at(0, "A1"), 100, dyed(10_000))
  stack.fill(at(1, "A2"), 1, [])
  (first, recipe) = (pair("A1", "A1"), recipe_for(per(10, 1), 100))

  expect normalize(edit stack, [first], Recipe { ..recipe, volume: 0 }) fails :bad_target
  expect normalize(edit stack, [first], recipe_for(per(5, 1), 100)) fails :diluent_too_strong
  over = Shortfall { well: at(1, "A1"), wanted: 201, available: 200 }
  expect normalize(edit stack, [first], Recipe { ..recipe, volume: 201 }) fails :overflow(over)
  expect normalize(edit stack, [pair("A1", "A2")], recipe) fails :diluent_has_ingredient(trough)
  expect normalize(edit stack, [first, first], recipe) fails :destination_not_empty(at(1, "A1"))
  expect normalize(edit stack, [first, pair("A3", "I1")], recipe) fails :no_such_well(at(1, "I1"))
  expect normalize(edit stack, [], recipe) == Normalization { step: 4, lines: [] }
}

test "a refusal is for the first reason that applies" {
  var stack = new_stack()
  stack.fill(trough, 110, dyed(550))
  stack.fill(at(0, "A1"), 100, dyed(10_000))
  stack.fill(at(1, "A2"), 1, [])
  stack.fill(at(1, "A4"), 1, dyed(1))
  nowhere = at(3, "A1")

  // Each of these mends one fault, and leaves the rest.
  var first = pair("I1", "J1"), recipe = Recipe { ..recipe_for(per(5, 0), 201), diluent: nowhere }
  last = pair("K1", "A3")
  expect stack.preview_normalize([first, last], recipe) fails :bad_target
  recipe.target = per(5, 1)
  expect stack.preview_normalize([first, last], recipe) fails :no_such_well(nowhere)
  recipe.diluent = trough
  expect stack.preview_normalize([first, last], recipe) fails :diluent_too_strong
  recipe.target = per(10, 1)
  expect stack.preview_normalize([first, last], recipe) fails :no_such_well(first.sample)
  first = pair("A1", "J1")
  expect stack.preview_normalize([first, last], recipe) fails :no_such_well(first.destination)
  first = pair("A1", "A4")
  expect stack.preview_normalize([first, last], recipe) fails :destination_not_empty(at(1, "A4"))
  first = pair("A1", "A2")
  expect stack.preview_normalize([first, last], recipe) fails :diluent_has_ingredient(trough)
  first = pair("A1", "A1")
  expect stack.preview_normalize([first, last], recipe) fails :overflow(_)
  recipe.volume = 200
  expect stack.preview_normalize([first, last], recipe) fails :overdraw(_)
  stack.fill(trough, 200, dyed(1000))
  expect stack.preview_normalize([first, last], recipe) fails :no_such_well(last.sample)
}

test "plates that a copy would refuse come before any other fault" {
  var stack = new_stack()
  plate_48 = stack.add_plate(Format { ..plate_96, rows: 6, columns: 8 })
  (to, rows, problem) = each(
    (4, Lanes.all, Problem.no_such_plate(4)),
    (plate_48, Lanes.all, Problem.mismatched_plates),
    (1, Lanes.only(1), Problem.bad_offset),
    (1, Lanes.only(0), Problem.bad_target),
  )

  recipe = recipe_for(per(0, 1), 100)
  expect normalize_plate(edit stack, recipe, to, rows) fails problem
}

test "a trough that runs short refuses every pair, and uses up no step number" {
  var stack = new_stack()
  stack.fill(trough, 199, [])
  for name in ["A1", "A2"] { stack.fill(at(0, name), 100, dyed(2000)) }
  (pairs, recipe) = ([pair("A1", "A1"), pair("A2", "A2")], recipe_for(per(10, 1), 100))
  short = Shortfall { well: trough, wanted: 50, available: 49 }
  expect normalize(edit stack, pairs, recipe) fails :overdraw(short)

  expect stack.fill(trough, 1, []) == 4
  done = normalize(edit stack, pairs, recipe)
  expect done.step == 5 and texts(done.lines) == ["50 + 50, 1000 in 100", "50 + 50, 1000 in 100"]
}

test "an overflow gives the final volume and the capacity, however much the well holds" {
  var stack = loaded_stack(each(30, 200))
  over = Shortfall { well: at(1, "A1"), wanted: 201, available: 200 }
  expect normalize(edit stack, into_a1, Recipe { ..to_100, volume: 201 }) fails :overflow(over)
}

test "a well that an earlier pair fills is not empty, even to a pair that would be too full" {
  var stack = stack_with_a_weak_sample()
  pairs = [pair("A1", "B1"), pair("B1", "B1")]
  expect normalize(edit stack, pairs, to_100) fails :destination_not_empty(at(1, "B1"))
}

test "a loaded well is refused if it or the trough has the ingredient, and the reason says which" {
  (in_destination, in_trough, problem) = each(
    (1, 0, Problem.destination_not_empty(at(1, "A1"))),
    (1, 1, Problem.destination_not_empty(at(1, "A1"))),
    (0, 1, Problem.diluent_has_ingredient(trough)),
  )

  var stack = stack_with_a_dyed_trough(in_trough)
  stack.fill(at(1, "A1"), each(30, 76, 150), dyed(in_destination))
  recipe = Recipe { ..to_100, volume: each(100, 201) }
  expect normalize(edit stack, into_a1, recipe) fails problem
  expect normalize_plate(edit stack, recipe) fails problem
}

test "a loaded well is refused if an earlier pair fills it, or it's the diluent well" {
  destination = at(1, "A1")
  (pairs, diluent) = each((into_a1 + into_a1, trough), (copy into_a1, destination))
  var stack = loaded_stack(30)
  recipe = Recipe { ..to_100, diluent }
  expect normalize(edit stack, pairs, recipe) fails :destination_not_empty(destination)
}

// The first tip's 0.75 of dye rounds to 1, which leaves the trough plain.
test "a loaded well is refused even if an earlier tip takes the trough's last dye" {
  var stack = new_stack()
  diluent = at(0, "H12")
  stack.fill(diluent, 100, dyed(1))
  stack.fill(at(0, "A1"), 100, dyed(3900))
  stack.fill(at(1, "A2"), 75, [])
  (pairs, recipe) = ([pair("A1", "A1"), pair("A1", "A2")], Recipe { ..to_100, diluent })
  expect normalize(edit stack, pairs, recipe) fails :diluent_has_ingredient(diluent)
  expect texts(normalize(edit stack, pairs[..1], recipe).lines) == ["25 + 75, 976 in 100"]
}

test "dye in the trough isn't blamed for an empty well, or one that's at fault itself" {
  var stack = stack_with_a_dyed_trough(1)
  into_trough = WellPair { sample: at(0, "A1"), destination: trough }
  expect normalize(edit stack, [into_trough], to_100) fails :destination_not_empty(trough)
  expect texts(normalize(edit stack, into_a1, to_100).lines) == ["24 + 76, 960 in 100"]
}

expect describe(:diluent_too_strong) == "the diluent is as strong as the target, or stronger"

expect describe(:destination_not_empty(at(1, "A2")))
  == "plate 1, row 0, column 1 already has the ingredient, is the diluent well, "
    + "or is filled by an earlier pair"

expect describe(:diluent_has_ingredient(trough))
  == "the diluent well at plate 2, row 0, column 0 has the ingredient, "
    + "so a destination can't be loaded first"

expect describe(:bad_target).contains("final volume")
