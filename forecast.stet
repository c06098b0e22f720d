// Follows one ingredient through the draws of a transfer, without moving any liquid.

import ./dilution { Concentration }
import ./layout { Well }
import ./liquids { Liquids }
import ./mixture { Ingredient, share_of }

// `left` has just the wells that have been drawn from so far.
pub type Forecast { ingredient: Ingredient, left: Map<Well, Concentration> }

pub fn Forecast.new(ingredient: Ingredient) -> Forecast { Forecast { ingredient, left: Map() } }

// Returns what the tips so far would leave in a well. Its volume is 0 if that's nothing.
pub fn Forecast.left_in(self, liquids: Liquids, well: Well) -> Concentration {
  @left.get(well) else Concentration {
    amount: liquids.amount(:well(well), @ingredient),
    volume: liquids.volume(:well(well)),
  }
}

// Returns how much of the ingredient the next tip would carry.
pub fn Forecast.draw(edit self, liquids: Liquids, from: Well, volume: Int) -> Int {
  if volume == 0 { return 0 }

  held = @left_in(liquids, from)
  share = share_of(held.amount, volume, held.volume)
  @left[from] = Concentration { amount: held.amount - share, volume: held.volume - volume }
  share
}
