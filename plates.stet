// Tracks what every well in a stack of laboratory plates contains, and how it got there.
//
// Volumes and amounts are whole numbers, in units that the caller chooses. Arguments are plain
// numbers with no ranges on their types, since a number out of range would abort a C++ caller, and
// a Problem only refuses the call. Each fill or transfer that goes through returns its step number,
// which counts from 1 and is how a history refers to it.

part proofs/plates

import ./dilution { Concentration, is_within, volume_at }
import ./history { Addition, History, are_in_order, brings, explanations_are_inherited, pours_into }
import ./layout { Format, Move, Place, Well, added_to, drawn_from, format_at }
import ./limits { check_transfer, format_of, is_allowed }
import ./liquids { Liquids }
import ./mixture { Ingredient, Mixture, Portion, are_tidy, is_possible_liquid, listed }
import ./normalization {
  Job, PairLine, Recipe, WellPair, as_moves, destinations_match_their_lines, moves_for, moves_of,
  plan, plate_pairs, right_lines_are_allowed, right_lines_are_on_target,
}
import ./patterns {
  Column, Lanes, are_column_moves, are_plate_moves, column_moves, plate_moves, plates_line_up,
  rows_line_up,
}
import ./problem { Problem, Shortfall }
import ./tips {
  Tip, amount_from, amount_to, are_fair, are_loaded_for, dispense_all, draw_all, volume_from,
  volume_to,
}

// A panic would end the caller's process.
must only panic explicitly

// The plates and the waste. `supplied` is all that has ever been put in from outside.
pub type Stack { formats: List<Format>, liquids: Liquids, supplied: Mixture, history: History }
  claim every format in @formats { format.is_valid() }
  claim every format in @formats { format.rows <= 1024 and format.columns <= 1024 }
  // Nothing is ever lost or made up.
  claim @liquids.total_volume() == @supplied.volume
  claim every ingredient: Ingredient {
    @liquids.total_amount(ingredient) == @supplied.amount(ingredient)
  }
  // No well is ever over its capacity, and there's no liquid outside the wells and the waste.
  claim every well: Well {
    @liquids.volume(:well(well)) <= (format_at(@formats, well)?.capacity else 0)
  }
  // A well has a history just when it has liquid, and that accounts for each of its ingredients.
  claim every well: Well {
    @history.has_past(well) == (@liquids.volume(:well(well)) > 0)
  }
  claim every well: Well {
    every ingredient: Ingredient {
      if @liquids.amount(:well(well), ingredient) > 0 { @history.explains(well, ingredient) }
    }
  }
  // Only a fill changes the totals, a plate keeps its format, and a refused call changes nothing.
  claim every method except [fill] { identical(@supplied, old @supplied) }
  claim every method except [add_plate] { @formats == old @formats }
  claim every method {
    if fails { identical(self, old self) }
  }

// `volume` includes the liquid that's too low for a tip, and `reachable` leaves it out. `portions`
// has the ingredients that are present, in the order of their numbers.
pub data Contents { volume: Int, reachable: Int, portions: List<Portion> }

// `lines` has one for each pair, in order.
pub data Normalization { step: Int, lines: List<PairLine> }

export fn Stack.new() -> Stack {
  claim result.formats.is_empty() and result.liquids.total_volume() == 0
  claim result.history.steps == 0 and result.history.log().is_empty()

  Stack { formats: [], liquids: Liquids.new(), supplied: Mixture.empty(), history: History.new() }
}

// Adds an empty plate, and returns its number.
export fn Stack.add_plate(edit self, format: Format) -> Int fails Problem {
  // This is spelled out apart from Format.is_valid, so that a slip there can't change the rule too.
  claim succeeds
    == (min(format.rows, format.columns) >= 1
      and max(format.rows, format.columns) <= 1024
      and format.capacity >= max(format.dead_volume, 1)
      and format.dead_volume >= 0)
  claim if fails { fails :bad_format }
  claim if succeeds {
    result == old @formats.size and @formats == old @formats + [format]
  }

  claim identical(@liquids, old @liquids) and identical(@history, old @history)

  if not format.is_valid() { fail :bad_format }
  @formats.push(format)
  @formats.size - 1
}

// Adds liquid from outside the stack to a well. `portions` is what the whole volume carries, and
// is empty for plain diluent.
export fn Stack.fill(edit self, well: Well, volume: Int, portions: [Portion]) -> ignorable Int
    fails Problem {
  spec before = old @liquids
  spec format = format_at(old @formats, well)
  spec fits = before.volume(:well(well)) + volume <= (format?.capacity else 0)
  spec is_countable = before.total_volume() + volume <= Int.max_value()
    and every ingredient: Ingredient {
      before.total_amount(ingredient) + listed(portions, ingredient) <= Int.max_value()
    }

  claim if succeeds {
    result == @history.steps and @history.is_after_fill(old @history, well, volume, portions)
  }

  // These are the only refusals.
  claim if format is none {
    fails :no_such_well(missing) and missing == well
  } else if not is_possible_liquid(volume, portions) {
    fails :bad_liquid
  } else if not fits {
    fails :overflow(_)
  } else if not is_countable {
    fails :too_large
  } else {
    succeeds
  }

  claim if succeeds {
    every place: Place {
      spec added = if place == :well(well) { volume } else { 0 }
      @liquids.volume(place) == before.volume(place) + added
    }
  }

  claim if succeeds {
    every place: Place {
      every ingredient: Ingredient {
        spec added = if place == :well(well) { listed(portions, ingredient) } else { 0 }
        @liquids.amount(place, ingredient) == before.amount(place, ingredient) + added
      }
    }
  }

  room = format_of(@formats, well).capacity - @liquids.volume(:well(well))
  liquid = Mixture.of(volume, portions) else fail :bad_liquid
  if volume > room {
    fail :overflow(Shortfall { well, wanted: volume, available: room })
  }

  // With the totals limited here, no transfer can overflow a number.
  if not @supplied.can_count(liquid) { fail :too_large }

  @supplied.add(liquid)
  @liquids.pour(:well(well), liquid)
  @history.record_fill(well, liquid)
}

// Whether this is what `before` becomes in one transfer of just these moves.
spec fn Stack.is_after(self, before: Stack, moves: [Move]) -> Bool {
  @has_volumes_after(before, moves)
    and @has_kept_dead_volumes(before)
    and @has_invented_nothing(before, moves)
    and any loaded: List<Tip> {
      are_loaded_for(loaded, moves)
        and are_fair(loaded, before.liquids)
        and @has_amounts_after(before, loaded)
        and @has_histories_after(before, loaded)
    }
}

spec fn Stack.has_volumes_after(self, before: Stack, moves: [Move]) -> Bool {
  every place: Place {
    @liquids.volume(place)
      == before.liquids.volume(place) - drawn_from(moves, place) + added_to(moves, place)
  }
}

// A well that goes down still has all of its dead volume.
spec fn Stack.has_kept_dead_volumes(self, before: Stack) -> Bool {
  every well: Well {
    if @liquids.volume(:well(well)) < before.liquids.volume(:well(well)) {
      format_at(@formats, well) is some(format)
        and @liquids.volume(:well(well)) >= format.dead_volume
    }
  }
}

// A place gains an ingredient only from a source that had it.
spec fn Stack.has_invented_nothing(self, before: Stack, moves: [Move]) -> Bool {
  every place: Place {
    every ingredient: Ingredient {
      if @liquids.amount(place, ingredient) > before.liquids.amount(place, ingredient) {
        any move in moves {
          move.to == place and before.liquids.amount(:well(move.from), ingredient) > 0
        }
      }
    }
  }
}

// Each tip carries its load from its source to its destination, and nothing else moves.
spec fn Stack.has_amounts_after(self, before: Stack, loaded: [Tip]) -> Bool {
  every place: Place {
    every ingredient: Ingredient {
      @liquids.amount(place, ingredient)
        == before.liquids.amount(place, ingredient)
          - amount_from(loaded, place, ingredient)
          + amount_to(loaded, place, ingredient)
    }
  }
}

// Those same loads are logged, and history goes wherever liquid goes.
spec fn Stack.has_histories_after(self, before: Stack, loaded: [Tip]) -> Bool {
  @history.has_logged(before.history, loaded) and every well: Well {
    has_kept_liquid = before.liquids.volume(:well(well)) > volume_from(loaded, :well(well))
    @history.has_inherited(before.history, loaded, well, has_kept_liquid)
  }
}

// Makes all of the moves or none of them. Every tip draws before any dispenses.
export fn Stack.transfer_all(edit self, moves: [Move]) -> ignorable Int fails Problem {
  spec before = old @liquids
  claim succeeds == is_allowed(old @formats, before, moves)
  claim if succeeds { @is_after(old self, moves) and result == @history.steps }
  claim @liquids.total_volume() == before.total_volume()
  claim every ingredient: Ingredient {
    @liquids.total_amount(ingredient) == before.total_amount(ingredient)
  }

  check_transfer(@formats, @liquids, moves)
  tips = draw_all(edit @liquids, moves)
  spec left = @liquids
  step = @history.record_transfer(tips, @liquids)
  dispense_all(edit @liquids, tips)
  proof just_wet_wells_have_a_past(old self, @history, tips, left, @liquids)
  proof ingredients_stay_explained(old self, @history, tips, left, @liquids)
  prove @has_invented_nothing(old self, moves)
  prove @has_amounts_after(old self, tips)
  prove every place: Place { volume_from(tips, place) == drawn_from(moves, place) }
  prove @has_histories_after(old self, tips)
  step
}

// Moves liquid from one well to another, or to the waste.
export fn Stack.transfer(edit self, from: Well, to: Place, volume: Int) -> ignorable Int
    fails Problem {
  spec moves = [Move { from, to, volume }]
  claim succeeds == is_allowed(old @formats, old @liquids, moves)
  claim if succeeds { @is_after(old self, moves) and result == @history.steps }

  @transfer_all([Move { from, to, volume }])
}

// Moves `volume` along each picked row, from one column to another, as a single transfer.
export fn Stack.transfer_column(
  edit self,
  from: Column,
  to: Column,
  rows: Lanes,
  volume: Int,
) -> ignorable Int fails Problem {
  spec formats = old @formats
  claim if rows_line_up(formats, from.plate, to.plate, rows) {
    any moves: List<Move> {
      are_column_moves(moves, formats, from, to, rows, volume)
        and succeeds == is_allowed(formats, old @liquids, moves)
        and (fails or @is_after(old self, moves))
    }
  } else {
    fails
  }

  claim if succeeds { result == @history.steps }

  @transfer_all(column_moves(@formats, from, to, rows, volume))
}

// Moves `volume` between each picked pair of wells on two plates, as a single transfer.
export fn Stack.copy_plate(
  edit self,
  from: Int,
  to: Int,
  rows: Lanes,
  columns: Lanes,
  volume: Int,
) -> ignorable Int fails Problem {
  spec formats = old @formats
  claim if plates_line_up(formats, from, to, rows, columns) {
    any moves: List<Move> {
      are_plate_moves(moves, formats, from, to, rows, columns, volume)
        and succeeds == is_allowed(formats, old @liquids, moves)
        and (fails or @is_after(old self, moves))
    }
  } else {
    fails
  }

  claim if succeeds { result == @history.steps }

  @transfer_all(plate_moves(@formats, from, to, rows, columns, volume))
}

// Each destination that's made holds just the final volume and the amount on its line, which is at
// most one unit more than the target allows.
spec fn Stack.has_destinations_of(self, lines: [PairLine], recipe: Recipe) -> Bool {
  every line in lines {
    if line.outcome is :made(mix) {
      volume = @liquids.volume(:well(line.destination))
      amount = @liquids.amount(:well(line.destination), recipe.ingredient)
      volume == recipe.volume
        and is_within(amount - 1, volume, recipe.target)
        and mix.concentration == Concentration { amount, volume }
    }
  }
}

// No destination that's made loses any of an ingredient, or any of its history.
spec fn Stack.has_kept_loads_of(self, before: Stack, lines: [PairLine]) -> Bool {
  every line in lines {
    if line.outcome is :made(_) { @has_kept_load(before, line.destination) }
  }
}

spec fn Stack.has_kept_load(self, before: Stack, well: Well) -> Bool {
  (every ingredient: Ingredient {
    @liquids.amount(:well(well), ingredient) >= before.liquids.amount(:well(well), ingredient)
  })
    and every at: Size {
      if before.history.is_behind(well, at) { @history.is_behind(well, at) }
    }
}

// Brings each pair's sample to the recipe's strength and volume in its destination, as a single
// transfer. What a destination already holds counts as diluent. It skips a pair whose sample can't
// get there, or wouldn't fit within the final volume.
export fn Stack.normalize(edit self, pairs: [WellPair], recipe: Recipe) -> Normalization
    fails Problem {
  spec before = old self
  spec job = Job { formats: before.formats, liquids: before.liquids, recipe }
  claim if before.preview_normalize(pairs, recipe) returns lines {
    succeeds and result.lines == lines
  }

  claim if before.preview_normalize(pairs, recipe) fails problem {
    fails refusal and refusal == problem
  }

  claim if succeeds {
    @is_after(before, moves_of(result.lines, recipe.diluent)) and result.step == @history.steps
  }

  claim if succeeds { @has_destinations_of(result.lines, recipe) }
  claim if succeeds { @has_kept_loads_of(before, result.lines) }

  lines = @preview_normalize(pairs, recipe)
  proof right_lines_are_allowed(job, lines)
  step = @transfer_all(moves_for(lines, recipe.diluent))
  proof right_lines_are_on_target(job, lines)
  prove every tips: List<Tip> {
    if are_loaded_for(tips, moves_of(lines, recipe.diluent))
        and are_fair(tips, before.liquids)
        and @has_amounts_after(before, tips) {
      @has_destinations_of(lines, recipe)
    }
  } by {
    destinations_match_their_lines(job, lines, tips, @liquids)
  }

  prove every line in lines {
    if line.outcome is :made(_) { @has_kept_load(before, line.destination) }
  } by {
    an_undrawn_well_keeps_its_load(before, self, moves_of(lines, recipe.diluent), line.destination)
  }

  Normalization { step, lines }
}

// Returns the lines or the refusal that `normalize` would give, and changes nothing.
export fn Stack.preview_normalize(self, pairs: [WellPair], recipe: Recipe) -> List<PairLine>
    fails Problem {
  spec job = Job { formats: @formats, liquids: @liquids, recipe }
  claim if succeeds { job.has_lines(pairs, result) }
  claim if fails problem { job.has_refusal(pairs, problem) }

  plan(@formats, @liquids, pairs, recipe)
}

// Normalizes each picked pair of wells on two plates, in the order that a copy takes them.
export fn Stack.normalize_plate(
  edit self,
  from: Int,
  to: Int,
  rows: Lanes,
  columns: Lanes,
  recipe: Recipe,
) -> Normalization fails Problem {
  spec before = old self
  claim if before.preview_normalize_plate(from, to, rows, columns, recipe) returns lines {
    succeeds and result.lines == lines
  }

  claim if before.preview_normalize_plate(from, to, rows, columns, recipe) fails problem {
    fails refusal and refusal == problem
  }

  claim if succeeds {
    @is_after(before, moves_of(result.lines, recipe.diluent)) and result.step == @history.steps
  }

  claim if succeeds { @has_destinations_of(result.lines, recipe) }
  claim if succeeds { @has_kept_loads_of(before, result.lines) }

  @normalize(plate_pairs(@formats, from, to, rows, columns), recipe)
}

// Returns the lines or the refusal that `normalize_plate` would give, and changes nothing.
export fn Stack.preview_normalize_plate(
  self,
  from: Int,
  to: Int,
  rows: Lanes,
  columns: Lanes,
  recipe: Recipe,
) -> List<PairLine> fails Problem {
  spec job = Job { formats: @formats, liquids: @liquids, recipe }
  claim if plates_line_up(@formats, from, to, rows, columns) {
    any pairs: List<WellPair> {
      are_plate_moves(as_moves(pairs), @formats, from, to, rows, columns, 0)
        and ((succeeds and job.has_lines(pairs, result))
          or (fails problem and job.has_refusal(pairs, problem)))
    }
  } else {
    fails
  }

  @preview_normalize(plate_pairs(@formats, from, to, rows, columns), recipe)
}

// Returns what's in a well or the waste.
export fn Stack.contents(self, place: Place) -> Contents fails Problem {
  claim fails == (place is :well(well) and format_at(@formats, well) is none)
  claim if succeeds {
    result.volume == @liquids.volume(place) and are_tidy(result.portions)
  }

  claim if succeeds {
    every ingredient: Ingredient {
      listed(result.portions, ingredient) == @liquids.amount(place, ingredient)
    }
  }

  claim if succeeds and place is :well(well) and format_at(@formats, well) is some(format) {
    result.reachable == max(result.volume - format.dead_volume, 0)
  }

  claim if succeeds and place == :waste { result.reachable == 0 }

  volume = @liquids.volume(place)
  reachable = match place {
    :well(well) => limits.reachable(format_of(@formats, well), volume)
    :waste => 0
  }

  Contents { volume, reachable, portions: @liquids.at(place)?.portions() else [] }
}

// Returns an ingredient's amount in a well, over all of the well's volume.
export fn Stack.concentration(self, well: Well, ingredient: Ingredient) -> Concentration
    fails Problem {
  claim succeeds == (@liquids.volume(:well(well)) > 0)
  claim if succeeds {
    result.amount == @liquids.amount(:well(well), ingredient)
      and result.volume == @liquids.volume(:well(well))
  }

  _ = format_of(@formats, well)
  volume = @liquids.volume(:well(well))
  if volume == 0 { fail :empty_well }
  Concentration { amount: @liquids.amount(:well(well), ingredient), volume }
}

// Returns the least volume of diluent that leaves the ingredient no stronger than the target. The
// diluent is taken to have none of that ingredient. If it wouldn't fit, the call fails with an
// overflow that says how much it would be.
export fn Stack.diluent_needed(
  self,
  well: Well,
  ingredient: Ingredient,
  target: Concentration,
) -> Int fails Problem {
  spec amount = @liquids.amount(:well(well), ingredient)
  spec volume = @liquids.volume(:well(well))
  spec capacity = format_at(@formats, well)?.capacity else 0

  // The answer reaches the target, and one unit less wouldn't.
  claim if succeeds {
    is_within(amount, volume + result, target)
      and not is_within(amount, volume + result - 1, target)
  }

  claim if succeeds { 0 <= result <= capacity - volume }

  // There's an answer whenever the well isn't past the target yet, and can get there.
  claim succeeds
    == (volume > 0
      and target.amount > 0
      and target.volume > 0
      and not is_within(amount, volume - 1, target)
      and is_within(amount, capacity, target))

  now = @concentration(well, ingredient)
  if not target.is_valid_target() { fail :bad_target }
  diluted = volume_at(now.amount, target) else fail :too_large
  if diluted < now.volume { fail :already_weaker }

  wanted = diluted - now.volume
  available = format_of(@formats, well).capacity - now.volume
  if wanted > available { fail :overflow(Shortfall { well, wanted, available }) }
  wanted
}

// Returns every fill and move behind the mixture that's in a well now, oldest first.
export fn Stack.history_of(self, well: Well) -> List<Addition> fails Problem {
  claim fails == (format_at(@formats, well) is none)
  claim if succeeds { @history.lists(well, result) }

  // A dry well is never blamed for what it once held, and no liquid comes from nowhere.
  claim if succeeds { result.is_empty() == (@liquids.volume(:well(well)) == 0) }

  // Whoever finds an ingredient in a well can find a fill that brought it.
  claim if succeeds {
    every ingredient: Ingredient {
      if @liquids.amount(:well(well), ingredient) > 0 {
        any addition in result { brings(addition, ingredient) }
      }
    }
  }

  _ = format_of(@formats, well)
  @history.additions(well)
}

// Returns the other wells that this one's liquid has been in, by plate, row and column.
export fn Stack.contributors(self, well: Well) -> List<Well> fails Problem {
  claim fails == (format_at(@formats, well) is none)
  claim if succeeds {
    are_in_order(result) and every source: Well {
      result.has(source) == (source != well and @history.has_passed_through(well, source))
    }
  }

  _ = format_of(@formats, well)
  @history.contributors(well)
}

// Returns a problem as a sentence for a person.
export fn describe(problem: Problem) -> Text { problem.text() }
