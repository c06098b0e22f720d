// What a normalization has to do, as its claims say it. None of this is built.

part of normalization

// A normalization, and the plates as they were before it.
pub spec data Job { formats: [Format], liquids: Liquids, recipe: Recipe }

// What the tips of these lines leave in a well.
spec fn Job.left_in(self, well: Well, lines: [PairLine]) -> Concentration {
  claim 0 <= result.amount <= @liquids.amount(:well(well), @recipe.ingredient)
  claim 0 <= result.volume <= @liquids.volume(:well(well))

  last = lines.last() else return held_in(@liquids, well, @recipe.ingredient)
  var held = @left_in(well, lines[..lines.size - 1])
  if last.outcome is :made(mix) {
    if well == @recipe.diluent { held = after_draw(held, mix.diluent_volume) }
    if well == last.sample { held = after_draw(held, mix.sample_volume) }
  }

  held
}

spec fn Job.within_reach(self, well: Well, lines: [PairLine]) -> Int {
  dead_volume = format_at(@formats, well)?.dead_volume else 0
  max(@left_in(well, lines).volume - max(dead_volume, 0), 0)
}

// An empty diluent well counts as having none of the ingredient.
spec fn Job.diluent(self, lines: [PairLine]) -> Concentration {
  held = @left_in(@recipe.diluent, lines)
  if held.volume > 0 { held } else { Concentration { amount: 0, volume: 1 } }
}

// The most of a sample that would reach the target if tips didn't round, and so the least diluent.
spec fn Job.sample_volume(self, sample: Well, earlier: [PairLine]) -> Int {
  most_within(
    @left_in(sample, earlier),
    @recipe.volume,
    @diluent(earlier),
    @recipe.volume,
    @recipe.target,
  )
}

spec fn Job.fault_of_sample(self, sample: Well, earlier: [PairLine]) -> Skip? {
  held = @left_in(sample, earlier)
  if held.volume == 0 { return :empty }
  if is_within(held.amount, held.volume - 1, @recipe.target) { return :too_weak }
  if @sample_volume(sample, earlier) < 1 { return :too_strong }
  if @sample_volume(sample, earlier) > @within_reach(sample, earlier) { return :too_little }
  none
}

// What a destination lacks of the final volume once it has its sample. It's negative for an excess.
spec fn Job.missing_diluent(self, sample: Well, destination: Well, earlier: [PairLine]) -> Int {
  @recipe.volume - @liquids.volume(:well(destination)) - @sample_volume(sample, earlier)
}

spec fn Job.reason_to_skip(self, sample: Well, destination: Well, earlier: [PairLine]) -> Skip? {
  if @fault_of_sample(sample, earlier) is some(reason) { return reason }
  if @missing_diluent(sample, destination, earlier) < 0 { :too_full } else { none }
}

spec fn fills(lines: [PairLine], destination: Well) -> Bool {
  any line in lines { line.destination == destination and line.outcome is :made(_) }
}

// The first reason to refuse the call before any pair is looked at.
spec fn Job.recipe_problem(self) -> Problem? {
  target = @recipe.target
  if target.amount < 1 or target.volume < 1 or @recipe.volume < 1 { return :bad_target }
  if format_at(@formats, @recipe.diluent) is none { return :no_such_well(@recipe.diluent) }
  diluent = @diluent([])
  if diluent.amount * target.volume >= target.amount * diluent.volume { return :diluent_too_strong }
  none
}

// Whether a well held liquid that can't count toward a destination's diluent.
spec fn Job.has_unusable_load(self, well: Well) -> Bool {
  held = held_in(@liquids, well, @recipe.ingredient)
  held.volume > 0 and (held.amount > 0 or well == @recipe.diluent)
}

// The first reason to refuse the call at this pair.
spec fn Job.pair_problem(self, sample: Well, destination: Well, earlier: [PairLine]) -> Problem? {
  if format_at(@formats, sample) is none { return :no_such_well(sample) }
  format = format_at(@formats, destination) else return :no_such_well(destination)
  if @fault_of_sample(sample, earlier) is not none { return none }
  if @has_unusable_load(destination) or fills(earlier, destination) {
    return :destination_not_empty(destination)
  }

  if @liquids.volume(:well(destination)) > 0 and @diluent([]).amount > 0 {
    return :diluent_has_ingredient(@recipe.diluent)
  }

  if @recipe.volume > format.capacity {
    return :overflow(Shortfall {
      well: destination,
      wanted: @recipe.volume,
      available: format.capacity,
    })
  }

  if @reason_to_skip(sample, destination, earlier) == :too_full { return none }

  wanted = @missing_diluent(sample, destination, earlier)
  available = @within_reach(@recipe.diluent, earlier)
  if wanted > available {
    return :overdraw(Shortfall { well: @recipe.diluent, wanted, available })
  }

  none
}

// How much of the ingredient a tip takes, after those of the earlier lines.
spec fn Job.share(self, from: Well, volume: Int, earlier: [PairLine]) -> Int {
  held = @left_in(from, earlier)
  rounded_share(held.amount, volume, held.volume)
}

spec fn Job.is_right(self, line: PairLine, earlier: [PairLine]) -> Bool {
  opaque
  @pair_problem(line.sample, line.destination, earlier) is none and match line.outcome {
    :skipped(reason) => @reason_to_skip(line.sample, line.destination, earlier) == reason
    :made(mix) => @reason_to_skip(line.sample, line.destination, earlier) is none
      and mix.sample_volume == @sample_volume(line.sample, earlier)
      and @liquids.volume(:well(line.destination)) + mix.diluent_volume + mix.sample_volume
        == @recipe.volume
      and (line.sample != @recipe.diluent or mix.diluent_volume == 0)
      and mix.concentration.volume == @recipe.volume
      and mix.concentration.amount
        == @share(@recipe.diluent, mix.diluent_volume, earlier)
          + @share(line.sample, mix.sample_volume, earlier)
  }
}

spec fn Job.are_right(self, lines: [PairLine]) -> Bool {
  every at, line in lines { @is_right(line, lines[..at]) }
}

spec fn are_lines_for(lines: [PairLine], pairs: [WellPair]) -> Bool {
  lines.size == pairs.size and every at, line in lines {
    line.sample == pairs[at].sample and line.destination == pairs[at].destination
  }
}

// Whether nothing refuses these pairs, and these are their lines.
pub spec fn Job.has_lines(self, pairs: [WellPair], lines: [PairLine]) -> Bool {
  @recipe_problem() is none and are_lines_for(lines, pairs) and @are_right(lines)
}

// Whether this is the first reason to refuse these pairs.
pub spec fn Job.has_refusal(self, pairs: [WellPair], problem: Problem) -> Bool {
  @recipe_problem() == problem or any earlier: List<PairLine> {
    pairs.get(earlier.size) is some(pair)
      and @has_lines(pairs[..earlier.size], earlier)
      and @pair_problem(pair.sample, pair.destination, earlier) == problem
  }
}

// A move of diluent and then a move of sample, for each pair that's made.
pub spec fn moves_of(lines: [PairLine], diluent: Well) -> [Move] {
  last = lines.last() else return []
  earlier = moves_of(lines[..lines.size - 1], diluent)
  :made(mix) = last.outcome else return earlier
  earlier + [
    Move { from: diluent, to: :well(last.destination), volume: mix.diluent_volume },
    Move { from: last.sample, to: :well(last.destination), volume: mix.sample_volume },
  ]
}

// Lets pairs be compared with a plate copy of no volume.
pub spec fn as_moves(pairs: [WellPair]) -> [Move] {
  pairs.map(pair => Move { from: pair.sample, to: :well(pair.destination), volume: 0 })
}
