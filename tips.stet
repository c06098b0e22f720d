// The two halves of a transfer: every tip draws, and then every tip dispenses.

import ./layout { Move, Place, drawn_from }
import ./liquids { Liquids }
import ./mixture { Ingredient, Mixture, rounded_share }

// A tip that has drawn its liquid.
pub data Tip { move: Move, liquid: Mixture }

pub spec fn volume_from(tips: [Tip], place: Place) -> Int {
  tips.sum(tip => if place == :well(tip.move.from) { tip.liquid.volume } else { 0 })
}

pub spec fn volume_to(tips: [Tip], place: Place) -> Int {
  tips.sum(tip => if place == tip.move.to { tip.liquid.volume } else { 0 })
}

pub spec fn amount_from(tips: [Tip], place: Place, ingredient: Ingredient) -> Int {
  tips.sum(tip => if place == :well(tip.move.from) { tip.liquid.amount(ingredient) } else { 0 })
}

pub spec fn amount_to(tips: [Tip], place: Place, ingredient: Ingredient) -> Int {
  tips.sum(tip => if place == tip.move.to { tip.liquid.amount(ingredient) } else { 0 })
}

pub spec fn volume_in(tips: [Tip]) -> Int { tips.sum(tip => tip.liquid.volume) }

pub spec fn amount_in(tips: [Tip], ingredient: Ingredient) -> Int {
  tips.sum(tip => tip.liquid.amount(ingredient))
}

pub spec fn are_loaded_for(tips: [Tip], moves: [Move]) -> Bool {
  tips.size == moves.size and every at, tip in tips {
    tip.move == moves[at] and tip.liquid.volume == tip.move.volume
  }
}

// Whether each tip has its fair share of what the tips before it left in its well.
pub spec fn are_fair(tips: [Tip], before: Liquids) -> Bool {
  every at, tip in tips { is_fair(tip, tips[..at], before) }
}

spec fn is_fair(tip: Tip, earlier: [Tip], before: Liquids) -> Bool {
  from: Place = :well(tip.move.from)
  volume_left = before.volume(from) - volume_from(earlier, from)
  every ingredient: Ingredient {
    amount_left = before.amount(from, ingredient) - amount_from(earlier, from, ingredient)
    tip.liquid.amount(ingredient) == rounded_share(amount_left, tip.liquid.volume, volume_left)
  }
}

// Tips that share a well draw in turn, so that their rounding can't add up to more than it holds.
pub fn draw_all(edit liquids: Liquids, moves: [Move]) -> List<Tip> {
  proved require every move in moves { move.volume >= 0 }
  proved require every place: Place { drawn_from(moves, place) <= liquids.volume(place) }
  spec before = old liquids
  claim are_loaded_for(result, moves) and are_fair(result, before)
  claim liquids.total_volume() + volume_in(result) == before.total_volume()
  claim every ingredient: Ingredient {
    liquids.total_amount(ingredient) + amount_in(result, ingredient)
      == before.total_amount(ingredient)
  }

  claim every place: Place {
    liquids.volume(place) == before.volume(place) - drawn_from(moves, place)
  }

  claim every place: Place {
    every ingredient: Ingredient {
      liquids.amount(place, ingredient)
        == before.amount(place, ingredient) - amount_from(result, place, ingredient)
    }
  }

  claim every tip in result {
    every ingredient: Ingredient {
      tip.liquid.amount(ingredient) <= before.amount(:well(tip.move.from), ingredient)
    }
  }

  var tips = List<Tip>()
  for at, move in moves {
    invariant are_loaded_for(tips, moves[..at]) and are_fair(tips, before)
    invariant every place: Place { volume_from(tips, place) == drawn_from(moves[..at], place) }
    invariant liquids.total_volume() + volume_in(tips) == before.total_volume()
    invariant every ingredient: Ingredient {
      liquids.total_amount(ingredient) + amount_in(tips, ingredient)
        == before.total_amount(ingredient)
    }

    invariant every place: Place {
      liquids.volume(place) == before.volume(place) - drawn_from(moves[..at], place)
    }

    invariant every place: Place {
      every ingredient: Ingredient {
        liquids.amount(place, ingredient)
          == before.amount(place, ingredient) - amount_from(tips, place, ingredient)
      }
    }

    invariant every tip in tips {
      every ingredient: Ingredient {
        tip.liquid.amount(ingredient) <= before.amount(:well(tip.move.from), ingredient)
      }
    }

    tips.push(Tip { move, liquid: liquids.draw(:well(move.from), move.volume) })
  }

  tips
}

pub fn dispense_all(edit liquids: Liquids, tips: [Tip]) {
  proved require liquids.total_volume() + volume_in(tips) <= Int.max_value()
  proved require every ingredient: Ingredient {
    liquids.total_amount(ingredient) + amount_in(tips, ingredient) <= Int.max_value()
  }

  spec before = old liquids
  claim liquids.total_volume() == before.total_volume() + volume_in(tips)
  claim every ingredient: Ingredient {
    liquids.total_amount(ingredient)
      == before.total_amount(ingredient) + amount_in(tips, ingredient)
  }

  claim every place: Place {
    liquids.volume(place) == before.volume(place) + volume_to(tips, place)
  }

  claim every place: Place {
    every ingredient: Ingredient {
      liquids.amount(place, ingredient)
        == before.amount(place, ingredient) + amount_to(tips, place, ingredient)
    }
  }

  for at, tip in tips {
    invariant liquids.total_volume() == before.total_volume() + volume_in(tips[..at])
    invariant every ingredient: Ingredient {
      liquids.total_amount(ingredient)
        == before.total_amount(ingredient) + amount_in(tips[..at], ingredient)
    }

    liquids.pour(tip.move.to, tip.liquid)
  }
}
