// Lemmas for normalization.stet.

part of normalization

// No transfer of right lines can be refused, so a preview never promises more than the call does.
pub proof fn right_lines_are_allowed(job: Job, lines: [PairLine]) {
  spec moves = moves_of(lines, job.recipe.diluent)

  require job.formats.size <= Size.max_items()
  require every format in job.formats { format.is_valid() }
  require every well: Well {
    job.liquids.volume(:well(well)) <= (format_at(job.formats, well)?.capacity else 0)
  }

  require job.recipe_problem() is none and job.are_right(lines)
  decreases lines.size

  claim is_allowed(job.formats, job.liquids, moves)
  claim every well: Well {
    job.left_in(well, lines).volume
      == job.liquids.volume(:well(well)) - drawn_from(moves, :well(well))
  }

  claim every well: Well {
    added_to(moves, :well(well)) == if fills(lines, well) { job.recipe.volume } else { 0 }
  }

  claim every well: Well {
    if fills(lines, well) { job.liquids.volume(:well(well)) == 0 }
  }

  if lines.last() is some(last) {
    earlier = lines[..lines.size - 1]
    prove job.is_right(last, earlier)
    right_lines_are_allowed(job, earlier)
  }
}
