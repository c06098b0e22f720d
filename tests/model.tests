// A slow, plain model of a Stack, which shares no code with it. The model carries a whole history
// along with each drop, and lines plates up by where their wells lie. bench.tests compares the two.

import big { Integer }
import ../dilution { Concentration }
import ../history { Addition }
import ../layout { Format, Move, Well }
import ../mixture { Portion }
import ../normalization { Mix, PairLine, Recipe, Skip, WellPair }
import ../patterns { Column, Lanes }
import ../plates { Normalization }
import ../problem { Problem, Shortfall }
import ./pairing { Pairing }

pub const ingredients = [Int.min_value(), -7, 0, 1, 1_000_003, Int.max_value()]
pub const ingredient_count = 6

// `behind` has the positions in the log of all that went into this liquid.
pub data Liquid { volume: Int = 0, amounts: [Int; 6] = [0; 6], behind: Set<Int> = Set() }

pub data Model {
  formats: List<Format>,
  wells: Map<Well, Liquid>,
  waste: Liquid = Liquid {},
  log: List<Addition> = [],
  steps: Int = 0,
}

// ---- Liquids ----

// Lists every ingredient, even with an amount of 0.
pub fn Liquid.all_portions(self) -> List<Portion> {
  List.filled_by(ingredient_count, nth => Portion {
    ingredient: ingredients[nth],
    amount: @amounts[nth],
  })
}

pub fn Liquid.portions(self) -> List<Portion> {
  @all_portions().filter(portion => portion.amount > 0)
}

fn Liquid.amount_of(self, ingredient: Int) -> Int {
  @amounts[ingredients.find(ingredient) else panic("a recipe uses one of the six")]
}

fn Liquid.mix_in(edit self, other: Liquid) {
  @volume += other.volume
  for ingredient in 0..ingredient_count { @amounts[ingredient] += other.amounts[ingredient] }
  @behind.add_all(other.behind)
}

// Tries the whole numbers on either side, and keeps the closer. If they tie, it keeps the even one.
fn nearest(amount: Int, part: Int, whole: Int) -> Int {
  exact = i128(amount) * part
  below = Int(exact / whole)
  [below, below + 1].min_by(n => (Int(i128(n) * whole - exact).abs(), n % 2))
    else panic("two are tried")
}

// ---- Fills and moves ----

fn Model.check_exists(self, well: Well) fails Problem {
  if not @wells.has(well) { fail :no_such_well(well) }
}

fn Model.pour(edit self, from: Well?, to: Well, liquid: Liquid) fails Problem {
  @check_exists(to)
  available = @formats[to.plate].capacity - @wells[to].volume
  if liquid.volume > available {
    fail :overflow(Shortfall { well: to, wanted: liquid.volume, available })
  }

  if liquid.volume == 0 { return }
  @wells[to].mix_in(liquid)
  @wells[to].behind.add(@log.size)
  @log.push(Addition { step: @steps, from, to, volume: liquid.volume, portions: liquid.portions() })
}

fn Model.draw(edit self, from: Well, volume: Int) -> Liquid fails Problem {
  if volume < 0 { fail :negative_volume }
  @check_exists(from)
  if volume == 0 { return Liquid {} }
  edit source = @wells[from]
  available = max(source.volume - @formats[from.plate].dead_volume, 0)
  if volume > available {
    fail :overdraw(Shortfall { well: from, wanted: volume, available })
  }

  var tip = Liquid { volume, behind: source.behind }
  for ingredient in 0..ingredient_count {
    tip.amounts[ingredient] = nearest(source.amounts[ingredient], volume, source.volume)
    source.amounts[ingredient] -= tip.amounts[ingredient]
  }

  source.volume -= volume
  if source.volume == 0 { source.behind.clear() }
  tip
}

pub fn Model.filled(self, well: Well, liquid: Liquid) -> Model fails Problem {
  @check_exists(well)
  if liquid.volume < 0 or (liquid.volume == 0 and liquid.amounts != [0; 6]) { fail :bad_liquid }
  var next = Model { ..self, steps: @steps + 1 }
  next.pour(none, well, liquid)
  next
}

fn Model.transferred(self, moves: [Move]) -> Model fails Problem {
  var next = Model { ..self, steps: @steps + 1 }, tips = List<(Move, Liquid)>()
  for move in moves { tips.push((move, next.draw(move.from, move.volume))) }
  for (move, tip) in tips {
    match move.to {
      :well(to) => next.pour(move.from, to, tip)
      :waste => next.waste.mix_in(tip)
    }
  }

  next
}

// ---- Columns and whole plates ----

// Every plate is 12 long on each side. Two lanes are paired if the narrower starts inside the
// wider, as many of its own widths along as the offset says.
fn are_paired(a: Int, a_count: Int, b: Int, b_count: Int, lanes: Lanes) -> Bool {
  if a_count > b_count { return are_paired(b, b_count, a, a_count, lanes) }
  along = b * (12 / b_count) - a * (12 / a_count)
  0 <= along < 12 / a_count and (lanes == :all or lanes == :only(along / (12 / b_count)))
}

// Returns each lane of the source with a lane of the destination that it goes to.
fn lane_pairs(from_count: Int, to_count: Int, lanes: Lanes) -> List<(Int, Int)> fails Problem {
  if from_count % to_count != 0 and to_count % from_count != 0 { fail :mismatched_plates }
  var pairs = List<(Int, Int)>()
  for from in 0..from_count {
    for to in 0..to_count {
      if are_paired(from, from_count, to, to_count, lanes) { pairs.push((from, to)) }
    }
  }

  if pairs.is_empty() { fail :bad_offset }
  pairs
}

fn Model.format_of(self, plate: Int) -> Format fails Problem {
  @formats.get(plate) else fail :no_such_plate(plate)
}

fn paired_moves(
  from_plate: Int,
  to_plate: Int,
  rows: [(Int, Int)],
  columns: [(Int, Int)],
  volume: Int,
) -> List<Move> {
  var moves = List<Move>()
  for (from_column, to_column) in columns {
    for (from_row, to_row) in rows {
      from = Well { plate: from_plate, row: from_row, column: from_column }
      to = Well { plate: to_plate, row: to_row, column: to_column }
      moves.push(Move { from, to: :well(to), volume })
    }
  }

  moves
}

fn Model.copy_moves(
  self,
  from: Int,
  to: Int,
  rows: Lanes,
  columns: Lanes,
  volume: Int,
) -> List<Move> fails Problem {
  (source, target) = (@format_of(from), @format_of(to))
  row_pairs = lane_pairs(source.rows, target.rows, rows)
  column_pairs = lane_pairs(source.columns, target.columns, columns)
  paired_moves(from, to, row_pairs, column_pairs, volume)
}

// ---- Any fill or transfer ----

pub type Call =
  | fill(Well, Liquid)
  | transfer(Move)
  | transfer_all(List<Move>)
  | column(Column, Column, Lanes, Int)
  | copy_plate(Int, Int, Lanes, Lanes, Int)

pub fn Model.after(self, call: Call) -> Model fails Problem {
  match call {
    :fill(well, liquid) => @filled(well, liquid)
    :transfer(move) => @transferred([move])
    :transfer_all(moves) => @transferred(moves)
    :column(from, to, rows, volume) => {
      row_pairs = lane_pairs(@format_of(from.plate).rows, @format_of(to.plate).rows, rows)
      @transferred(
        paired_moves(from.plate, to.plate, row_pairs, [(from.column, to.column)], volume)
      )
    }
    :copy_plate(from, to, rows, columns, volume) =>
      @transferred(@copy_moves(from, to, rows, columns, volume))
  }
}

// ---- Diluent and normalizations ----

// Adds a unit at a time, from just short of the target. It returns none if the well is empty, would
// overflow, or is so weak that it would meet the target with a unit less.
pub fn diluent_by_drops(liquid: Liquid, capacity: Int, target: Concentration) -> Int? {
  var volume = max(liquid.amounts[0] * target.volume / target.amount - 2, 0)
  while liquid.amounts[0] * target.volume > target.amount * volume { volume += 1 }
  if 0 < liquid.volume <= volume <= capacity { volume - liquid.volume } else { none }
}

fn product(factors: [Int]) -> Integer {
  var total = Integer.from_int(1)
  for factor in factors { total = total.mul_int(factor) }
  total
}

// Compares an unrounded mix with the target, and is negative if the mix is weaker.
fn versus_target(sample: Liquid, taken: Int, diluent: Liquid, recipe: Recipe) -> Int {
  (sample_in, diluent_in) = (max(sample.volume, 1), max(diluent.volume, 1))
  of_sample = product([taken, sample.amount_of(recipe.ingredient), diluent_in])
  of_diluent = product([recipe.volume - taken, diluent.amount_of(recipe.ingredient), sample_in])
  allowed = product([recipe.volume, recipe.target.amount, sample_in, diluent_in])
  of_sample.add(of_diluent).mul_int(recipe.target.volume).compare(allowed)
}

// Searches for a pair's sample volume, by halves.
fn Model.sample_volume(self, from: Well, recipe: Recipe) -> Int fails Skip {
  (sample, diluent) = (@wells[from], @wells[recipe.diluent])
  if sample.volume == 0 { fail :empty }
  with_a_unit_less = product([recipe.target.amount, sample.volume - 1])
  if product([sample.amount_of(recipe.ingredient), recipe.target.volume]).compare(with_a_unit_less)
      <= 0 {
    fail :too_weak
  }

  var low = 0, high = recipe.volume
  if versus_target(sample, high, diluent, recipe) <= 0 { low = high }
  while high - low > 1 {
    middle = (low + high) / 2
    if versus_target(sample, middle, diluent, recipe) <= 0 { low = middle } else { high = middle }
  }

  if low == 0 { fail :too_strong }
  if low > sample.volume - @formats[from.plate].dead_volume { fail :too_little }
  low
}

fn Model.pairs(self, pairing: Pairing) -> List<WellPair> fails Problem {
  match pairing {
    :listed(pairs) => pairs
    :plates(from, to, rows, columns) => @copy_moves(from, to, rows, columns, 0).map(move => {
      :well(destination) = move.to else panic("a copy never uses the waste")
      WellPair { sample: move.from, destination }
    })
  }
}

// Draws from a scratch model to find the moves, makes them, and then reads the destinations.
pub fn Model.normalize(edit self, pairing: Pairing, recipe: Recipe) -> Normalization fails Problem {
  pairs = @pairs(pairing)
  if min(recipe.volume, min(recipe.target.amount, recipe.target.volume)) < 1 { fail :bad_target }
  @check_exists(recipe.diluent)
  if versus_target(Liquid {}, 0, @wells[recipe.diluent], recipe) >= 0 { fail :diluent_too_strong }

  var scratch = copy self, moves = List<Move>(), lines = List<PairLine>()
  for pair in pairs {
    (sample, destination) = (pair.sample, pair.destination)
    for well in [sample, destination] { @check_exists(well) }
    sample_volume = scratch.sample_volume(sample, recipe) catch reason {
      lines.push(PairLine { sample, destination, outcome: :skipped(reason) })
      continue
    }

    held = @wells[destination].volume
    has_ingredient = @wells[destination].amount_of(recipe.ingredient) > 0
    if (held > 0 and (has_ingredient or destination == recipe.diluent))
        or moves.any(move => move.to == :well(destination)) {
      fail :destination_not_empty(destination)
    }

    if held > 0 and @wells[recipe.diluent].amount_of(recipe.ingredient) > 0 {
      fail :diluent_has_ingredient(recipe.diluent)
    }

    available = @formats[destination.plate].capacity
    if recipe.volume > available {
      fail :overflow(Shortfall { well: destination, wanted: recipe.volume, available })
    }

    if held + sample_volume > recipe.volume {
      lines.push(PairLine { sample, destination, outcome: :skipped(:too_full) })
      continue
    }

    diluent_volume = recipe.volume - sample_volume - held
    for (from, volume) in [(recipe.diluent, diluent_volume), (sample, sample_volume)] {
      _ = scratch.draw(from, volume)
      moves.push(Move { from, to: :well(destination), volume })
    }

    ended = @transferred(moves).wells[destination]
    concentration = Concentration {
      amount: ended.amount_of(recipe.ingredient),
      volume: ended.volume,
    }

    outcome = Mix { sample_volume, diluent_volume, concentration }
    lines.push(PairLine { sample, destination, outcome: :made(outcome) })
  }

  self = @transferred(moves)
  Normalization { step: @steps, lines }
}
