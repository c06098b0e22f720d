// Lemmas for normalization.stet.

part of normalization

// No transfer of right lines can be refused, so a preview never promises more than the call does.
pub proof fn right_lines_are_allowed(job: Job, lines: [PairLine]) {
  spec moves = moves_of(lines, job.recipe.diluent)

  require job.formats.size <= Size.max_items()
  require every format in job.formats { format.is_valid() }
  require every well: Well {
    job.liquids.volume(:well(well)) <= (format_at(job.formats, well)?.capacity else 0)
  }

  require job.recipe_problem() is none and job.are_right(lines)
  decreases lines.size

  claim is_allowed(job.formats, job.liquids, moves)
  claim every well: Well {
    job.left_in(well, lines).volume
      == job.liquids.volume(:well(well)) - drawn_from(moves, :well(well))
  }

  claim every well: Well {
    spec missing = job.recipe.volume - job.liquids.volume(:well(well))
    added_to(moves, :well(well)) == if fills(lines, well) { missing } else { 0 }
  }

  // A well that gets filled was empty or too weak to be a sample, so no tip draws from it.
  claim every well: Well {
    if fills(lines, well) { not job.has_unusable_load(well) }
  }

  claim every well: Well {
    if not job.has_unusable_load(well) { drawn_from(moves, :well(well)) == 0 }
  }

  if lines.last() is some(last) {
    earlier = lines[..lines.size - 1]
    prove job.is_right(last, earlier)
    right_lines_are_allowed(job, earlier)
  }
}

// The real tips leave what the lines say, and bring each destination the amount on its line.
proof fn tips_follow_the_lines(job: Job, lines: [PairLine], tips: [Tip]) {
  spec ingredient = job.recipe.ingredient

  require job.formats.size <= Size.max_items()
  require job.recipe_problem() is none and job.are_right(lines)
  require are_loaded_for(tips, moves_of(lines, job.recipe.diluent)) and are_fair(tips, job.liquids)
  decreases lines.size

  claim every well: Well {
    left = job.left_in(well, lines)
    left.volume == job.liquids.volume(:well(well)) - volume_from(tips, :well(well))
      and left.amount
        == job.liquids.amount(:well(well), ingredient) - amount_from(tips, :well(well), ingredient)
  }

  claim every well: Well {
    if not fills(lines, well) { amount_to(tips, :well(well), ingredient) == 0 }
  }

  claim every line in lines {
    if line.outcome is :made(mix) {
      amount_to(tips, :well(line.destination), ingredient) == mix.concentration.amount
    }
  }

  if lines.last() is some(last) {
    earlier = lines[..lines.size - 1]
    prove job.is_right(last, earlier)
    done = moves_of(earlier, job.recipe.diluent).size
    prove are_loaded_for(tips[..done], moves_of(earlier, job.recipe.diluent))
    prove are_fair(tips[..done], job.liquids)
    tips_follow_the_lines(job, earlier, tips[..done])
    if last.outcome is :made(mix) {
      prove tips == tips[..done] + [tips[done], tips[done + 1]]
      prove tips[done].liquid.amount(ingredient)
        == job.share(job.recipe.diluent, mix.diluent_volume, earlier)
      prove tips[done + 1].liquid.amount(ingredient)
        == job.share(last.sample, mix.sample_volume, earlier)
    }
  }
}

// `after` is what these tips made of the job's liquids.
pub proof fn destinations_match_their_lines(
  job: Job,
  lines: [PairLine],
  tips: [Tip],
  after: Liquids,
) {
  spec recipe = job.recipe

  require job.formats.size <= Size.max_items()
  require job.recipe_problem() is none and job.are_right(lines)
  require are_loaded_for(tips, moves_of(lines, recipe.diluent)) and are_fair(tips, job.liquids)
  require every place: Place {
    after.amount(place, recipe.ingredient)
      == job.liquids.amount(place, recipe.ingredient)
        - amount_from(tips, place, recipe.ingredient)
        + amount_to(tips, place, recipe.ingredient)
  }

  claim every at, line in lines {
    if line.outcome is :made(mix) {
      after.amount(:well(line.destination), recipe.ingredient) == mix.concentration.amount
    }
  } by {
    prove job.is_right(line, lines[..at])
    prove job.left_in(line.destination, lines).amount == 0
  }

  tips_follow_the_lines(job, lines, tips)
}

pub proof fn right_lines_are_on_target(job: Job, lines: [PairLine]) {
  spec recipe = job.recipe

  require job.formats.size <= Size.max_items()
  require job.recipe_problem() is none and job.are_right(lines)

  claim every at, line in lines {
    if line.outcome is :made(mix) {
      mix.concentration.volume == recipe.volume
        and is_within(mix.concentration.amount - 1, recipe.volume, recipe.target)
    }
  } by {
    earlier = lines[..at]
    if line.outcome is :made(made) {
      rounding_adds_at_most_one(
        job.left_in(line.sample, earlier),
        made.sample_volume,
        job.diluent(earlier),
        recipe.volume,
        recipe.target,
        job.share(line.sample, made.sample_volume, earlier),
        job.share(recipe.diluent, made.diluent_volume, earlier),
      )
    }
  }
}
