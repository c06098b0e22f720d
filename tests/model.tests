// Runs generated protocols on a Stack and on a slow, plain model, which shares no code with it. The
// model carries a whole history along with each drop, and lines plates up by where their wells lie.

import big { Integer }
import random
import ../dilution { Concentration }
import ../history { Addition }
import ../layout { Format, Move, Place, Well }
import ../mixture { Portion }
import ../normalization { Mix, PairLine, Recipe, Skip, WellPair }
import ../patterns { Column, Lanes }
import ../plates { Contents, Normalization, Stack }
import ../problem { Problem, Shortfall }

// The plates are tiny, so that steps often meet. The last two don't line up with each other.
const small_formats = [
  Format { rows: 1, columns: 1, capacity: 60, dead_volume: 3 },
  Format { rows: 2, columns: 2, capacity: 16, dead_volume: 0 },
  Format { rows: 4, columns: 2, capacity: 12, dead_volume: 1 },
  Format { rows: 1, columns: 3, capacity: 9, dead_volume: 0 },
]

const ingredients = [Int.min_value(), -7, 0, 1, 1_000_003, Int.max_value()]
const ingredient_count = 6

// `behind` has the positions in the log of all that went into this liquid.
data Liquid { volume: Int = 0, amounts: [Int; 6] = [0; 6], behind: Set<Int> = Set() }

data Model {
  formats: List<Format>,
  wells: Map<Well, Liquid>,
  waste: Liquid = Liquid {},
  log: List<Addition> = [],
  steps: Int = 0,
}

fn all_wells() -> List<Well> {
  var wells = List<Well>()
  for plate, format in small_formats {
    for column in 0..format.columns {
      for row in 0..format.rows { wells.push(Well { plate, row, column }) }
    }
  }

  wells
}

const missing_wells = [
  Well { plate: 1, row: 2, column: 0 },
  Well { plate: 2, row: 0, column: -1 },
  Well { plate: 3, row: 0, column: 3 },
  Well { plate: 4, row: 0, column: 0 },
]

const named_wells: List<Well> = all_wells() + missing_wells

fn Liquid.recipe(self) -> List<Portion> {
  List.filled_by(ingredient_count, nth => Portion {
    ingredient: ingredients[nth],
    amount: @amounts[nth],
  })
}

fn Liquid.portions(self) -> List<Portion> { @recipe().filter(portion => portion.amount > 0) }

fn Liquid.mix_in(edit self, other: Liquid) {
  @volume += other.volume
  for ingredient in 0..ingredient_count { @amounts[ingredient] += other.amounts[ingredient] }
  @behind.add_all(other.behind)
}

// Tries the whole numbers on either side, and keeps the closer. If they tie, it keeps the even one.
fn nearest(amount: Int, part: Int, whole: Int) -> Int {
  exact = i128(amount) * part
  below = Int(exact / whole)
  [below, below + 1].min_by(n => (Int(i128(n) * whole - exact).abs(), n % 2))
    else panic("two are tried")
}

fn Model.check_exists(self, well: Well) fails Problem {
  if not @wells.has(well) { fail :no_such_well(well) }
}

fn Model.pour(edit self, from: Well?, to: Well, liquid: Liquid) fails Problem {
  @check_exists(to)
  available = @formats[to.plate].capacity - @wells[to].volume
  if liquid.volume > available {
    fail :overflow(Shortfall { well: to, wanted: liquid.volume, available })
  }

  if liquid.volume == 0 { return }
  @wells[to].mix_in(liquid)
  @wells[to].behind.add(@log.size)
  @log.push(Addition { step: @steps, from, to, volume: liquid.volume, portions: liquid.portions() })
}

fn Model.draw(edit self, from: Well, volume: Int) -> Liquid fails Problem {
  if volume < 0 { fail :negative_volume }
  @check_exists(from)
  if volume == 0 { return Liquid {} }
  edit source = @wells[from]
  available = max(source.volume - @formats[from.plate].dead_volume, 0)
  if volume > available {
    fail :overdraw(Shortfall { well: from, wanted: volume, available })
  }

  var tip = Liquid { volume, behind: source.behind }
  for ingredient in 0..ingredient_count {
    tip.amounts[ingredient] = nearest(source.amounts[ingredient], volume, source.volume)
    source.amounts[ingredient] -= tip.amounts[ingredient]
  }

  source.volume -= volume
  if source.volume == 0 { source.behind.clear() }
  tip
}

fn Model.filled(self, well: Well, liquid: Liquid) -> Model fails Problem {
  @check_exists(well)
  if liquid.volume < 0 or (liquid.volume == 0 and liquid.amounts != [0; 6]) { fail :bad_liquid }
  var next = Model { ..self, steps: @steps + 1 }
  next.pour(none, well, liquid)
  next
}

fn Model.transferred(self, moves: [Move]) -> Model fails Problem {
  var next = Model { ..self, steps: @steps + 1 }, tips = List<(Move, Liquid)>()
  for move in moves { tips.push((move, next.draw(move.from, move.volume))) }
  for (move, tip) in tips {
    match move.to {
      :well(to) => next.pour(move.from, to, tip)
      :waste => next.waste.mix_in(tip)
    }
  }

  next
}

// Every plate is 12 long on each side. Two lanes are paired if the narrower starts inside the
// wider, as many of its own widths along as the offset says.
fn are_paired(a: Int, a_count: Int, b: Int, b_count: Int, lanes: Lanes) -> Bool {
  if a_count > b_count { return are_paired(b, b_count, a, a_count, lanes) }
  along = b * (12 / b_count) - a * (12 / a_count)
  0 <= along < 12 / a_count and (lanes == :all or lanes == :only(along / (12 / b_count)))
}

// Returns each lane of the source with a lane of the destination that it goes to.
fn lane_pairs(from_count: Int, to_count: Int, lanes: Lanes) -> List<(Int, Int)> fails Problem {
  if from_count % to_count != 0 and to_count % from_count != 0 { fail :mismatched_plates }
  var pairs = List<(Int, Int)>()
  for from in 0..from_count {
    for to in 0..to_count {
      if are_paired(from, from_count, to, to_count, lanes) { pairs.push((from, to)) }
    }
  }

  if pairs.is_empty() { fail :bad_offset }
  pairs
}

fn Model.format_of(self, plate: Int) -> Format fails Problem {
  @formats.get(plate) else fail :no_such_plate(plate)
}

fn paired_moves(
  from_plate: Int,
  to_plate: Int,
  rows: [(Int, Int)],
  columns: [(Int, Int)],
  volume: Int,
) -> List<Move> {
  var moves = List<Move>()
  for (from_column, to_column) in columns {
    for (from_row, to_row) in rows {
      from = Well { plate: from_plate, row: from_row, column: from_column }
      to = Well { plate: to_plate, row: to_row, column: to_column }
      moves.push(Move { from, to: :well(to), volume })
    }
  }

  moves
}

fn Model.copy_moves(
  self,
  from: Int,
  to: Int,
  rows: Lanes,
  columns: Lanes,
  volume: Int,
) -> List<Move> fails Problem {
  (source, target) = (@format_of(from), @format_of(to))
  row_pairs = lane_pairs(source.rows, target.rows, rows)
  column_pairs = lane_pairs(source.columns, target.columns, columns)
  paired_moves(from, to, row_pairs, column_pairs, volume)
}

type Call =
  | fill(Well, Liquid)
  | transfer(Move)
  | transfer_all(List<Move>)
  | column(Column, Column, Lanes, Int)
  | copy_plate(Int, Int, Lanes, Lanes, Int)

fn Model.after(self, call: Call) -> Model fails Problem {
  match call {
    :fill(well, liquid) => @filled(well, liquid)
    :transfer(move) => @transferred([move])
    :transfer_all(moves) => @transferred(moves)
    :column(from, to, rows, volume) => {
      row_pairs = lane_pairs(@format_of(from.plate).rows, @format_of(to.plate).rows, rows)
      @transferred(
        paired_moves(from.plate, to.plate, row_pairs, [(from.column, to.column)], volume)
      )
    }
    :copy_plate(from, to, rows, columns, volume) =>
      @transferred(@copy_moves(from, to, rows, columns, volume))
  }
}

fn run(edit stack: Stack, call: Call) -> Int {
  match call {
    :fill(well, liquid) => stack.fill(well, liquid.volume, liquid.recipe().reversed())
    :transfer(move) => stack.transfer(move.from, move.to, move.volume)
    :transfer_all(moves) => stack.transfer_all(moves)
    :column(from, to, rows, volume) => stack.transfer_column(from, to, rows, volume)
    :copy_plate(from, to, rows, columns, volume) =>
      stack.copy_plate(from, to, rows, columns, volume)
  }
}

// Adds a unit at a time, from just short of the target. It returns none if the well is empty, would
// overflow, or is so weak that it would meet the target with a unit less.
fn diluent_by_drops(liquid: Liquid, capacity: Int, target: Concentration) -> Int? {
  var volume = max(liquid.amounts[0] * target.volume / target.amount - 2, 0)
  while liquid.amounts[0] * target.volume > target.amount * volume { volume += 1 }
  if 0 < liquid.volume <= volume <= capacity { volume - liquid.volume } else { none }
}

fn expect_same(stack: Stack, model: Model) {
  expect stack.contents(:waste)
    == Contents { volume: model.waste.volume, reachable: 0, portions: model.waste.portions() }
  for well, liquid in model.wells {
    format = model.formats[well.plate]
    reachable = max(liquid.volume - format.dead_volume, 0)
    expect stack.contents(:well(well))
      == Contents { volume: liquid.volume, reachable, portions: liquid.portions() }

    history = liquid.behind.keys().sorted().map(at => model.log[at])
    expect stack.history_of(well) == history
    sources =
      all_wells().filter(other => other != well and history.any(addition => addition.from == other))
    expect stack.contributors(well) == sources.sorted_by(other => (other.plate, other.row))

    target = Concentration { amount: 3, volume: 2 }
    quoted: Int? = stack.diluent_needed(well, ingredients[0], target) catch _ { none }
    expect quoted == diluent_by_drops(liquid, format.capacity, target)
  }

  for well in missing_wells {
    expect stack.contents(:well(well)) fails :no_such_well(well)
    expect stack.history_of(well) fails :no_such_well(well)
    expect stack.contributors(well) fails :no_such_well(well)
  }
}

type Outcome = done(Int) | refused(Problem)
data Bench { stack: Stack, model: Model }

// Each well holds `scale` times what it does in `small_formats`.
fn Bench.new(scale: Int) -> Bench {
  formats = small_formats.map(format => Format {
    ..format,
    capacity: format.capacity * scale,
    dead_volume: format.dead_volume * scale,
  })

  var stack = Stack.new()
  for format in formats { _ = stack.add_plate(format) }
  Bench { stack, model: Model { formats, wells: Map.of(all_wells(), well => (well, Liquid {})) } }
}

// Compares the answers to a call, and all that can be read after it.
fn Bench.compare(edit self, call: Call) {
  expected = {
    @model = @model.after(call)
    Outcome.done(@model.steps)
  } catch problem {
    :refused(problem)
  }

  outcome = Outcome.done(run(edit @stack, call)) catch problem { :refused(problem) }
  expect outcome == expected
  expect_same(@stack, @model)
}

// Each of these ranges includes something that has to be refused.
type WellNumber = Int where 0 <= it < 20
type PlateNumber = Int where 0 <= it <= 4
type Volume = Int where -1 <= it <= 8
type Offset = Int where -1 <= it <= 2

type Amount = Int where 0 <= it <= 40
data Hop { from: WellNumber, to: WellNumber?, volume: Volume }

type Step =
  | fill(WellNumber, Volume, Amount, Amount)
  | transfer(Hop)
  | transfer_all(List<Hop>)
  | column(WellNumber, WellNumber, Offset?, Volume)
  | copy_plate(PlateNumber, PlateNumber, Offset?, Offset?, Volume)

fn Hop.move(self) -> Move {
  to: Place = if @to is some(number) { :well(named_wells[number]) } else { :waste }
  Move { from: named_wells[@from], to, volume: @volume }
}

fn lanes_of(offset: Offset?) -> Lanes {
  if offset is some(n) { :only(n) } else { :all }
}

fn column_of(well: Well) -> Column { Column { plate: well.plate, column: well.column } }

fn Step.call(self) -> Call {
  match self {
    :fill(well, volume, a, b) =>
      :fill(named_wells[well], Liquid { volume, amounts: [a, 0, 0, b, 0, 0] })
    :transfer(hop) => :transfer(hop.move())
    :transfer_all(hops) => :transfer_all(hops.map(hop => hop.move()))
    :column(from, to, rows, volume) =>
      :column(column_of(named_wells[from]), column_of(named_wells[to]), lanes_of(rows), volume)
    :copy_plate(from, to, rows, columns, volume) =>
      :copy_plate(from, to, lanes_of(rows), lanes_of(columns), volume)
  }
}

test "a stack agrees with a plain model" (steps: List<Step>, starts_wet: Bool) {
  // From dry plates, most transfers would be refused.
  fills: List<Step> =
    List.filled_by(if starts_wet { 16 } else { 0 }, well => :fill(well, 5, 2 * well, well % 3))
  var bench = Bench(1)
  for step in fills + steps { bench.compare(step.call()) }
}

// Some of these moves take all that a tip can reach, so that wells run dry at any scale.
fn Model.likely_move(self, edit rng: random.Rng, scale: Int) -> Move {
  from = named_wells[rng.below(16)]
  to: Place = if rng.below(4) == 0 { :waste } else { :well(named_wells[rng.below(16)]) }
  reachable = max(@wells[from].volume - @formats[from.plate].dead_volume, 0)
  Move {
    from,
    to,
    volume: if rng.below(3) == 0 { reachable } else { rng.between(0, min(reachable, 2 * scale)) },
  }
}

fn likely_lanes(edit rng: random.Rng) -> Lanes {
  if rng.below(2) == 0 { :all } else { :only(rng.below(3) / 2) }
}

// Returns a call that has a good chance of going through.
fn Model.likely_call(self, edit rng: random.Rng, scale: Int) -> Call {
  (from, to) = (named_wells[rng.below(16)], named_wells[rng.below(16)])
  match rng.below(6) {
    0 | 1 => {
      var liquid = Liquid { volume: rng.between(1, 6 * scale) }
      for _ in 0..rng.below(4) {
        liquid.amounts[rng.below(ingredient_count)] =
          rng.between(1, if rng.below(2) == 0 { 3 } else { 40 * scale })
      }

      :fill(to, liquid)
    }
    2 => :transfer(@likely_move(edit rng, scale))
    3 => :transfer_all(List.filled_by(rng.below(6), _ => @likely_move(edit rng, scale)))
    4 => :column(column_of(from), column_of(to), likely_lanes(edit rng), rng.between(1, scale))
    else => :copy_plate(
      from.plate,
      to.plate,
      likely_lanes(edit rng),
      likely_lanes(edit rng),
      rng.between(1, scale),
    )
  }
}

// Generated lists are short and often refused, so their histories stay shallow.
test "a long protocol agrees with the model, at any scale" (seed: u64) {
  set_time_limit(120s)
  scale = each(1, 1_000_000, 1 << 49)
  var bench = Bench(scale), rng = random.new(seed)
  for _ in 0..120 { bench.compare(bench.model.likely_call(edit rng, scale)) }
  expect bench.model.steps >= 30
}

fn product(factors: [Int]) -> Integer {
  var total = Integer.from_int(1)
  for factor in factors { total = total.mul_int(factor) }
  total
}

fn Liquid.amount_of(self, ingredient: Int) -> Int {
  @amounts[ingredients.find(ingredient) else panic("a recipe uses one of the six")]
}

// Compares an unrounded mix with the target, and is negative if the mix is weaker.
fn versus_target(sample: Liquid, taken: Int, diluent: Liquid, recipe: Recipe) -> Int {
  (sample_in, diluent_in) = (max(sample.volume, 1), max(diluent.volume, 1))
  of_sample = product([taken, sample.amount_of(recipe.ingredient), diluent_in])
  of_diluent = product([recipe.volume - taken, diluent.amount_of(recipe.ingredient), sample_in])
  allowed = product([recipe.volume, recipe.target.amount, sample_in, diluent_in])
  of_sample.add(of_diluent).mul_int(recipe.target.volume).compare(allowed)
}

// Searches for a pair's sample volume, by halves.
fn Model.sample_volume(self, from: Well, recipe: Recipe) -> Int fails Skip {
  (sample, diluent) = (@wells[from], @wells[recipe.diluent])
  if sample.volume == 0 { fail :empty }
  with_a_unit_less = product([recipe.target.amount, sample.volume - 1])
  if product([sample.amount_of(recipe.ingredient), recipe.target.volume]).compare(with_a_unit_less)
      <= 0 {
    fail :too_weak
  }

  var low = 0, high = recipe.volume
  if versus_target(sample, high, diluent, recipe) <= 0 { low = high }
  while high - low > 1 {
    middle = (low + high) / 2
    if versus_target(sample, middle, diluent, recipe) <= 0 { low = middle } else { high = middle }
  }

  if low == 0 { fail :too_strong }
  if low > sample.volume - @formats[from.plate].dead_volume { fail :too_little }
  low
}

type Pairing = listed(List<WellPair>) | plates(Int, Int, Lanes, Lanes)

fn Model.pairs(self, pairing: Pairing) -> List<WellPair> fails Problem {
  match pairing {
    :listed(pairs) => pairs
    :plates(from, to, rows, columns) => @copy_moves(from, to, rows, columns, 0).map(move => {
      :well(destination) = move.to else panic("a copy never uses the waste")
      WellPair { sample: move.from, destination }
    })
  }
}

// Draws from a scratch model to find the moves, makes them, and then reads the destinations.
fn Model.normalize(edit self, pairing: Pairing, recipe: Recipe) -> Normalization fails Problem {
  pairs = @pairs(pairing)
  if min(recipe.volume, min(recipe.target.amount, recipe.target.volume)) < 1 { fail :bad_target }
  @check_exists(recipe.diluent)
  if versus_target(Liquid {}, 0, @wells[recipe.diluent], recipe) >= 0 { fail :diluent_too_strong }

  var scratch = copy self, moves = List<Move>(), lines = List<PairLine>()
  for pair in pairs {
    (sample, destination) = (pair.sample, pair.destination)
    for well in [sample, destination] { @check_exists(well) }
    sample_volume = scratch.sample_volume(sample, recipe) catch reason {
      lines.push(PairLine { sample, destination, outcome: :skipped(reason) })
      continue
    }

    held = @wells[destination].volume
    has_ingredient = @wells[destination].amount_of(recipe.ingredient) > 0
    if (held > 0 and (has_ingredient or destination == recipe.diluent))
        or moves.any(move => move.to == :well(destination)) {
      fail :destination_not_empty(destination)
    }

    if held > 0 and @wells[recipe.diluent].amount_of(recipe.ingredient) > 0 {
      fail :diluent_has_ingredient(recipe.diluent)
    }

    available = @formats[destination.plate].capacity
    if recipe.volume > available {
      fail :overflow(Shortfall { well: destination, wanted: recipe.volume, available })
    }

    if held + sample_volume > recipe.volume {
      lines.push(PairLine { sample, destination, outcome: :skipped(:too_full) })
      continue
    }

    diluent_volume = recipe.volume - sample_volume - held
    for (from, volume) in [(recipe.diluent, diluent_volume), (sample, sample_volume)] {
      _ = scratch.draw(from, volume)
      moves.push(Move { from, to: :well(destination), volume })
    }

    ended = @transferred(moves).wells[destination]
    concentration = Concentration {
      amount: ended.amount_of(recipe.ingredient),
      volume: ended.volume,
    }

    outcome = Mix { sample_volume, diluent_volume, concentration }
    lines.push(PairLine { sample, destination, outcome: :made(outcome) })
  }

  self = @transferred(moves)
  Normalization { step: @steps, lines }
}

fn preview(stack: Stack, pairing: Pairing, recipe: Recipe) -> List<PairLine> fails Problem {
  match pairing {
    :listed(pairs) => stack.preview_normalize(pairs, recipe)
    :plates(from, to, rows, columns) =>
      stack.preview_normalize_plate(from, to, rows, columns, recipe)
  }
}

fn normalize(edit stack: Stack, pairing: Pairing, recipe: Recipe) -> Normalization fails Problem {
  match pairing {
    :listed(pairs) => stack.normalize(pairs, recipe)
    :plates(from, to, rows, columns) => stack.normalize_plate(from, to, rows, columns, recipe)
  }
}

// Compares a preview and then the call with the model. Returns a word for each thing that happened.
fn Bench.compare_normalization(edit self, pairing: Pairing, recipe: Recipe) -> List<Text> {
  expected = @model.normalize(pairing, recipe) catch problem {
    expect preview(@stack, pairing, recipe) fails problem
    expect normalize(edit @stack, pairing, recipe) fails problem
    expect_same(@stack, @model)
    return [
      match problem {
        :overdraw(_) => "overdraw"
        :overflow(_) => "overflow"
        :diluent_too_strong => "diluent_too_strong"
        :destination_not_empty(_) => "destination_not_empty"
        :diluent_has_ingredient(_) => "diluent_has_ingredient"
        :no_such_well(_) => "no_such_well"
        :bad_target => "bad_target"
        else => "plates"
      },
    ]
  }

  expect preview(@stack, pairing, recipe) == expected.lines
  expect normalize(edit @stack, pairing, recipe) == expected
  expect_same(@stack, @model)
  expected.lines.map(line => match line.outcome {
    :skipped(reason) => "{reason.name}"
    :made(mix) => if mix.diluent_volume == 0 { "neat" } else { "diluted" }
  })
}

// This is nearly always a well that exists, and often one that's wet or dry as asked.
fn Model.likely_well(self, edit rng: random.Rng, is_wet: Bool) -> Well {
  fitting = all_wells().filter(well => (@wells[well].volume > 0) == is_wet)
  if rng.below(8) > 0 and rng.choice(fitting) is some(well) { return well }
  named_wells[rng.below(20)]
}

fn Model.likely_pairing(self, edit rng: random.Rng) -> Pairing {
  if rng.below(3) == 0 {
    return :plates(rng.below(5), rng.below(4), likely_lanes(edit rng), likely_lanes(edit rng))
  }

  :listed(List.filled_by(rng.below(5), _ => WellPair {
    sample: @likely_well(edit rng, true),
    destination: @likely_well(edit rng, false),
  }))
}

// Each round refills the trough and some other wells, normalizes, and may then start afresh.
fn normalize_at_random(seed: u64, scale: Int, rounds: Int) -> Set<Text> {
  var bench = Bench(scale), rng = random.new(seed), happened = Set<Text>()
  trough = named_wells[0]
  for _ in 0..rounds {
    buffer = [rng.below(3 * scale), 0, 0, rng.below(9 * scale), 0, 0]
    bench.compare(:fill(trough, Liquid { volume: rng.between(1, 20 * scale), amounts: buffer }))
    for _ in 0..2 {
      stock = [rng.below(30 * scale), 0, 5, 0, 0, rng.below(scale)]
      liquid = Liquid { volume: rng.between(1, 9 * scale), amounts: stock }
      bench.compare(:fill(named_wells[rng.between(1, 15)], liquid))
    }

    recipe = Recipe {
      diluent: if rng.below(4) > 0 { trough } else { named_wells[rng.below(20)] },
      ingredient: ingredients[if rng.below(8) > 0 { 0 } else { 3 }],
      target: Concentration { amount: rng.below(12 * scale), volume: rng.between(1, 6 * scale) },
      volume: rng.below(14 * scale),
    }

    happened.extend(bench.compare_normalization(bench.model.likely_pairing(edit rng), recipe))
    if rng.below(4) == 0 { bench = Bench(scale) }
  }

  happened
}

test "normalizations agree with the model, at any scale" (seed: u64) {
  set_time_limit(120s)
  _ = normalize_at_random(seed, each(1, 1_000_000, 1 << 49), 20)
}

// The two that need a loaded destination are reached further down.
test "generated normalizations reach every kind of line and refusal" {
  expect normalize_at_random(1, 1, 500).keys().sorted() == [
    "bad_target", "destination_not_empty", "diluent_too_strong", "diluted", "empty", "neat",
    "no_such_well", "overdraw", "overflow", "plates", "too_little", "too_strong", "too_weak",
  ]
}

// The trough above nearly always has the ingredient, which rules out a loaded destination. Here it
// seldom does, and the samples on plate 1 go to plate 2, where about half of the wells are loaded.
fn loaded_bench(edit rng: random.Rng, scale: Int) -> Bench {
  var bench = Bench(scale)
  for well in all_wells().filter(well => well.plate <= 2) {
    traces = [if rng.below(12) == 0 { 1 } else { 0 }, rng.below(3 * scale), 0, 0, 0, 0]
    liquid = match well.plate {
      0 => Liquid { volume: rng.between(1, 40 * scale), amounts: traces }
      1 => Liquid { volume: 8 * scale, amounts: [rng.below(80 * scale), 0, 5, 0, 0, 0] }
      else => Liquid { volume: rng.between(1, 6) * scale, amounts: traces }
    }

    if well.plate < 2 or rng.below(2) == 0 {
      bench.model = bench.model.filled(well, liquid)
      _ = run(edit bench.stack, :fill(well, liquid))
    }
  }

  bench
}

// Returns a word for each thing that happened, and "topped_up" if a loaded well was made.
fn normalize_into_loaded_wells(seed: u64, scale: Int, rounds: Int) -> Set<Text> {
  var rng = random.new(seed), happened = Set<Text>()
  for _ in 0..rounds {
    var bench = loaded_bench(edit rng, scale)
    before = copy bench.model
    pairing: Pairing = if rng.below(3) == 0 {
      :plates(1, 2, likely_lanes(edit rng), :all)
    } else {
      :listed(List.filled_by(rng.between(1, 3), _ => WellPair {
        sample: named_wells[rng.between(1, 5)],
        destination: named_wells[rng.between(4, 12)],
      }))
    }

    recipe = Recipe {
      diluent: named_wells[if rng.below(6) > 0 { 0 } else { rng.between(5, 12) }],
      ingredient: ingredients[0],
      target: Concentration { amount: rng.between(1, 3), volume: 1 },
      volume: rng.between(4, 13) * scale,
    }

    happened.extend(bench.compare_normalization(pairing, recipe))
    for well, liquid in before.wells {
      if 0 < liquid.volume < bench.model.wells[well].volume { happened.add("topped_up") }
    }
  }

  happened
}

test "normalizations into loaded wells agree with the model, at any scale" (seed: u64) {
  set_time_limit(120s)
  _ = normalize_into_loaded_wells(seed, each(1, 1_000_000, 1 << 49), 10)
}

test "generated normalizations reach loaded wells, and each of their refusals" {
  happened = normalize_into_loaded_wells(1, each(1, 1 << 49), 100)
  expect happened.has("topped_up") and happened.has("too_full")
  for word in ["destination_not_empty", "diluent_has_ingredient", "overflow", "overdraw"] {
    expect happened.has(word)
  }
}
