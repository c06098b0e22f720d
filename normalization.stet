// Works out how to bring samples to one strength and one volume, before any liquid moves.

part normalization_rules, proofs/normalization

import ./dilution {
  Concentration, is_already_weaker, is_weaker, is_within, most_within, rounding_adds_at_most_one,
  sample_volume_for,
}
import ./forecast { Forecast, after_draw, held_in }
import ./layout { Format, Move, Place, Well, added_to, drawn_from, format_at }
import ./limits { format_of, is_allowed, reachable }
import ./liquids { Liquids, no_two_places_exceed_the_total }
import ./mixture { Ingredient, rounded_share }
import ./patterns { Lanes, are_plate_moves, plate_moves, plates_line_up }
import ./problem { Problem, Shortfall }
import ./tips { Tip, amount_from, amount_to, are_fair, are_loaded_for, volume_from }

pub data WellPair { sample: Well, destination: Well }

// Each destination is to end at `volume`, with the ingredient at the target.
pub data Recipe { diluent: Well, ingredient: Ingredient, target: Concentration, volume: Int }

// Why a pair moves nothing.
pub type Skip = empty | too_weak | too_strong | too_little | too_full

// What the tips bring to a destination, on top of what it already held. `concentration` is what it
// really ends at, once the tips round.
pub data Mix { sample_volume: Int, diluent_volume: Int, concentration: Concentration }

pub type Outcome = skipped(Skip) | made(Mix)

// What becomes of one pair.
pub data PairLine { sample: Well, destination: Well, outcome: Outcome }

// An empty diluent well counts as having none of the ingredient.
fn as_diluent(held: Concentration) -> Concentration {
  if held.volume == 0 { Concentration { amount: 0, volume: 1 } } else { held }
}

// Returns a pair's sample volume, or fails with the reason to skip it.
fn measure_sample(
  sample: Concentration,
  within_reach: Int,
  diluent: Concentration,
  recipe: Recipe,
) -> Int fails Skip {
  proved require min(sample.amount, sample.volume) >= 0 and min(diluent.amount, diluent.volume) >= 0
  proved require recipe.target.is_valid_target() and recipe.volume > 0

  if sample.volume == 0 { fail :empty }
  if is_already_weaker(sample, recipe.target) { fail :too_weak }
  volume = sample_volume_for(sample, as_diluent(diluent), recipe.target, recipe.volume)
  if volume == 0 { fail :too_strong }
  if volume > within_reach { fail :too_little }
  volume
}

// Fails with the first reason that a destination refuses the call. `load` is the volume in it.
fn check_destination(
  liquids: Liquids,
  destination: Well,
  load: Int,
  capacity: Int,
  recipe: Recipe,
  filled: Set<Well>,
) fails Problem {
  has_unusable_load = load > 0
    and (destination == recipe.diluent or liquids.amount(:well(destination), recipe.ingredient) > 0)
  if has_unusable_load or filled.has(destination) { fail :destination_not_empty(destination) }
  if load > 0 and liquids.amount(:well(recipe.diluent), recipe.ingredient) > 0 {
    fail :diluent_has_ingredient(recipe.diluent)
  }

  if recipe.volume > capacity {
    fail :overflow(Shortfall { well: destination, wanted: recipe.volume, available: capacity })
  }
}

// What a pair's two tips are to draw.
data TipVolumes { sample: Int, diluent: Int }

// Fails with the first reason to skip the pair or to refuse the call.
fn measure_pair(
  formats: [Format],
  liquids: Liquids,
  pair: WellPair,
  recipe: Recipe,
  forecast: Forecast,
  filled: Set<Well>,
) -> TipVolumes fails Skip | Problem {
  proved require every format in formats { format.is_valid() }
  proved require recipe.target.is_valid_target() and recipe.volume > 0

  sample = forecast.left_in(liquids, pair.sample)
  diluent = forecast.left_in(liquids, recipe.diluent)
  sample_in_reach = reachable(format_of(formats, pair.sample), sample.volume)
  capacity = format_of(formats, pair.destination).capacity

  sample_volume = measure_sample(sample, sample_in_reach, diluent, recipe)
  load = liquids.volume(:well(pair.destination))
  check_destination(liquids, pair.destination, load, capacity, recipe, filled)

  missing = recipe.volume - sample_volume - load
  if missing < 0 { fail Skip.too_full }
  available = reachable(format_of(formats, recipe.diluent), diluent.volume)
  if missing > available {
    fail Problem.overdraw(Shortfall { well: recipe.diluent, wanted: missing, available })
  }

  TipVolumes { sample: sample_volume, diluent: missing }
}

spec fn Job.is_tracked_by(self, forecast: Forecast, filled: Set<Well>, lines: [PairLine]) -> Bool {
  (every well: Well { forecast.left_in(@liquids, well) == @left_in(well, lines) })
    and every well: Well { filled.has(well) == fills(lines, well) }
}

// Works one pair. `forecast` and `filled` have what the earlier pairs drew and filled.
fn work_pair(
  formats: [Format],
  liquids: Liquids,
  pair: WellPair,
  recipe: Recipe,
  edit forecast: Forecast,
  edit filled: Set<Well>,
  earlier: ProofOnly<List<PairLine>>,
) -> PairLine fails Problem {
  spec job = Job { formats, liquids, recipe }
  proved require every format in formats { format.is_valid() }
  proved require liquids.total_amount(recipe.ingredient) <= Int.max_value()
  proved require job.recipe_problem() is none and job.is_tracked_by(forecast, filled, earlier)
  claim if fails problem {
    job.pair_problem(pair.sample, pair.destination, earlier) == problem
  }

  claim if succeeds {
    result.sample == pair.sample
      and result.destination == pair.destination
      and job.is_right(result, earlier)
      and job.is_tracked_by(forecast, filled, earlier + [result])
  }

  (sample, destination) = (pair.sample, pair.destination)
  volumes = measure_pair(formats, liquids, pair, recipe, forecast, filled) catch Skip(reason) {
    return PairLine { sample, destination, outcome: :skipped(reason) }
  }

  filled.add(destination)
  from_diluent = forecast.draw(liquids, recipe.diluent, volumes.diluent)
  from_sample = forecast.draw(liquids, sample, volumes.sample)
  if sample != recipe.diluent {
    proof no_two_places_exceed_the_total(
      liquids,
      :well(sample),
      :well(recipe.diluent),
      recipe.ingredient,
    )
  }

  concentration = Concentration { amount: from_diluent + from_sample, volume: recipe.volume }
  mix = Mix { sample_volume: volumes.sample, diluent_volume: volumes.diluent, concentration }
  PairLine { sample, destination, outcome: :made(mix) }
}

// Returns a line for each pair, in order, or fails with the first reason to refuse them all.
pub fn plan(
  formats: [Format],
  liquids: Liquids,
  pairs: [WellPair],
  recipe: Recipe,
) -> List<PairLine> fails Problem {
  spec job = Job { formats, liquids, recipe }
  proved require every format in formats { format.is_valid() }
  proved require liquids.total_amount(recipe.ingredient) <= Int.max_value()
  claim if succeeds { job.has_lines(pairs, result) }
  claim if fails problem { job.has_refusal(pairs, problem) }

  if not recipe.target.is_valid_target() or recipe.volume < 1 { fail :bad_target }
  _ = format_of(formats, recipe.diluent)

  var forecast = Forecast.new(recipe.ingredient), filled = Set<Well>(), lines = List<PairLine>()
  diluent = as_diluent(forecast.left_in(liquids, recipe.diluent))
  if not is_weaker(diluent, recipe.target) { fail :diluent_too_strong }

  for at, pair in pairs {
    invariant job.has_lines(pairs[..at], lines) and job.is_tracked_by(forecast, filled, lines)

    lines.push(
      work_pair(formats, liquids, pair, recipe, edit forecast, edit filled, proof_only(lines))
    )
  }

  lines
}

// Lists a move of diluent and then a move of sample, for each pair that's made.
pub fn moves_for(lines: [PairLine], diluent: Well) -> List<Move> {
  claim result == moves_of(lines, diluent)

  var moves = List<Move>()
  for line in lines {
    :made(mix) = line.outcome else continue
    moves.push(Move { from: diluent, to: :well(line.destination), volume: mix.diluent_volume })
    moves.push(Move { from: line.sample, to: :well(line.destination), volume: mix.sample_volume })
  }

  moves
}

// Pairs the wells of two plates as a copy does, in the same order.
pub fn plate_pairs(
  formats: [Format],
  from: Int,
  to: Int,
  rows: Lanes,
  columns: Lanes,
) -> List<WellPair> fails Problem {
  proved require every format in formats { format.is_valid() }
  claim succeeds == plates_line_up(formats, from, to, rows, columns)
  claim if succeeds {
    are_plate_moves(as_moves(result), formats, from, to, rows, columns, 0)
  }

  plate_moves(formats, from, to, rows, columns, 0).map(move => {
    :well(destination) = move.to else panic("a copy never uses the waste")
    WellPair { sample: move.from, destination }
  })
}
