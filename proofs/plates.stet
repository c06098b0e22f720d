// Lemmas for plates.stet.

part of plates

// `left` is what a transfer's draws left, and `after` is what its tips made of that.
proof fn just_wet_wells_have_a_past(
  before: Stack,
  history: History,
  tips: [Tip],
  left: Liquids,
  after: Liquids,
) {
  require every well: Well {
    history.has_past(well)
      == ((before.history.has_past(well) and left.volume(:well(well)) > 0)
        or any tip in tips { pours_into(tip, well) })
  }

  require every place: Place {
    left.volume(place) <= before.liquids.volume(place)
      and after.volume(place) == left.volume(place) + volume_to(tips, place)
  }

  claim every well: Well { history.has_past(well) == (after.volume(:well(well)) > 0) }
}

// After a transfer, an ingredient in a well either stayed there or came in a tip, and either way
// the fill that explained it before is in the well's history.
proof fn ingredients_stay_explained(
  before: Stack,
  history: History,
  tips: [Tip],
  left: Liquids,
  after: Liquids,
) {
  require history.has_logged(before.history, tips)
  require every well: Well {
    history.has_inherited(before.history, tips, well, left.volume(:well(well)) > 0)
  }

  require every tip in tips {
    every ingredient: Ingredient {
      tip.liquid.amount(ingredient) <= before.liquids.amount(:well(tip.move.from), ingredient)
    }
  }

  require every place: Place {
    every ingredient: Ingredient {
      left.amount(place, ingredient) <= before.liquids.amount(place, ingredient)
        and after.amount(place, ingredient)
          == left.amount(place, ingredient) + amount_to(tips, place, ingredient)
    }
  }

  claim every well: Well {
    every ingredient: Ingredient {
      if after.amount(:well(well), ingredient) > 0 { history.explains(well, ingredient) }
    }
  } by {
    explanations_are_inherited(
      before.history,
      history,
      tips,
      well,
      left.volume(:well(well)) > 0,
      ingredient,
    )
    some_tip_brought_it(tips, well, ingredient)
  }
}

proof fn some_tip_brought_it(tips: [Tip], well: Well, ingredient: Ingredient) {
  claim if amount_to(tips, :well(well), ingredient) > 0 {
    any tip in tips { pours_into(tip, well) and tip.liquid.amount(ingredient) > 0 }
  }
}

proof fn an_undrawn_well_keeps_its_load(before: Stack, after: Stack, moves: [Move], well: Well) {
  require after.is_after(before, moves) and drawn_from(moves, :well(well)) == 0
  claim after.has_kept_load(before, well)

  prove every tips: List<Tip> {
    if are_loaded_for(tips, moves)
        and after.has_amounts_after(before, tips)
        and after.has_histories_after(before, tips) {
      after.has_kept_load(before, well)
    }
  } by {
    empty_tips_take_nothing(tips, moves, well)
  }
}

proof fn empty_tips_take_nothing(tips: [Tip], moves: [Move], well: Well) {
  require are_loaded_for(tips, moves) and drawn_from(moves, :well(well)) == 0
  claim volume_from(tips, :well(well)) == 0
  claim every ingredient: Ingredient { amount_from(tips, :well(well), ingredient) == 0 }
}
