// Worked examples of normalizations. Samples are on plate 0, and destinations on plate 1.

import ../dilution { Concentration }
import ../layout { Format, Well }
import ../mixture { Portion }
import ../normalization { Mix, Outcome, PairLine, Recipe, WellPair }
import ../plates { Stack, describe }
import ../problem { Shortfall }

const dye = 1
const plate_96 = Format { rows: 8, columns: 12, capacity: 200, dead_volume: 10 }
const trough = Well { plate: 2, row: 0, column: 0 }

fn new_stack(samples: Format = plate_96) -> Stack {
  var stack = Stack.new()
  trough_format = Format { rows: 1, columns: 1, capacity: 10_000, dead_volume: 100 }
  for format in [samples, plate_96, trough_format] { _ = stack.add_plate(format) }
  stack
}

// Returns a well by the name that's printed on its plate, such as "B3".
fn at(plate: Int, name: Str) -> Well {
  number = name[1..].to_int() else panic("a name ends in a number")
  Well { plate, row: Int(name[0] - 'A'), column: number - 1 }
}

fn pair(sample: Str, destination: Str) -> WellPair {
  WellPair { sample: at(0, sample), destination: at(1, destination) }
}

fn dyed(amount: Int) -> List<Portion> { [Portion { ingredient: dye, amount }] }

fn per(amount: Int, volume: Int) -> Concentration { Concentration { amount, volume } }

fn recipe_for(target: Concentration, volume: Int) -> Recipe {
  Recipe { diluent: trough, ingredient: dye, target, volume }
}

// Writes each line as its sample volume, its diluent volume and its concentration, or its reason.
fn texts(lines: [PairLine]) -> List<Text> {
  lines.map(line => match line.outcome {
    :skipped(reason) => "{reason.name}"
    :made(Mix { sample_volume, diluent_volume, concentration }) =>
      "{sample_volume} + {diluent_volume}, {concentration.amount} in {concentration.volume}"
  })
}

test "a pair is skipped for the first reason that applies" {
  var stack = new_stack()
  stack.fill(trough, 1000, [])

  // None of these has any liquid within reach.
  stack.fill(at(0, "B1"), 10, dyed(90))
  stack.fill(at(0, "C1"), 10, dyed(10_001))
  stack.fill(at(0, "D1"), 10, dyed(91))
  pairs = ["A1", "B1", "C1", "D1"].map(name => pair(name, name))
  expect texts(stack.preview_normalize(pairs, recipe_for(per(10, 1), 100)))
    == ["empty", "too_weak", "too_strong", "too_little"]
}

test "a refusal is for the first reason that applies" {
  var stack = new_stack()
  stack.fill(trough, 110, dyed(550))
  stack.fill(at(0, "A1"), 100, dyed(10_000))
  stack.fill(at(1, "A2"), 1, [])
  nowhere = at(3, "A1")

  // Each of these mends one fault, and leaves the rest.
  var first = pair("I1", "J1"), recipe = Recipe { ..recipe_for(per(5, 0), 201), diluent: nowhere }
  last = pair("K1", "A3")
  expect stack.preview_normalize([first, last], recipe) fails :bad_target
  recipe.target = per(5, 1)
  expect stack.preview_normalize([first, last], recipe) fails :no_such_well(nowhere)
  recipe.diluent = trough
  expect stack.preview_normalize([first, last], recipe) fails :diluent_too_strong
  recipe.target = per(10, 1)
  expect stack.preview_normalize([first, last], recipe) fails :no_such_well(first.sample)
  first = pair("A1", "J1")
  expect stack.preview_normalize([first, last], recipe) fails :no_such_well(first.destination)
  first = pair("A1", "A2")
  expect stack.preview_normalize([first, last], recipe) fails :destination_not_empty(at(1, "A2"))
  first = pair("A1", "A1")
  expect stack.preview_normalize([first, last], recipe) fails :overflow(_)
  recipe.volume = 200
  expect stack.preview_normalize([first, last], recipe) fails :overdraw(_)
  stack.fill(trough, 200, dyed(1000))
  expect stack.preview_normalize([first, last], recipe) fails :no_such_well(last.sample)
}

expect describe(:diluent_too_strong) == "the diluent is as strong as the target, or stronger"

expect describe(:destination_not_empty(at(1, "A2")))
  == "plate 1, row 0, column 1 already has liquid, or an earlier pair fills it"

test "an empty diluent well serves for a sample that needs none" {
  var stack = new_stack()
  stack.fill(at(0, "A1"), 100, dyed(1000))
  expect texts(stack.preview_normalize([pair("A1", "A1")], recipe_for(per(10, 1), 50)))
    == ["50 + 0, 500 in 50"]
  expect stack.preview_normalize([pair("A1", "A1")], recipe_for(per(5, 1), 50)) fails :overdraw(
    Shortfall { well: trough, wanted: 25, available: 0 }
  )
}

// The first tip's 0.48 of dye rounds to none, which leaves 1 in 108.
test "diluent that rounding makes too strong skips a later pair, and refuses nothing" {
  var stack = new_stack()
  stack.fill(trough, 207, dyed(1))
  stack.fill(at(0, "A1"), 100, dyed(40))
  lines =
    stack.preview_normalize([pair("A1", "A1"), pair("A1", "A2")], recipe_for(per(1, 108), 100))
  expect texts(lines) == ["1 + 99, 0 in 100", "too_strong"]
}
