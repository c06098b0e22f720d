// Follows one ingredient through the draws of a transfer, without moving any liquid.

import ./dilution { Concentration }
import ./layout { Well }
import ./liquids { Liquids }
import ./mixture { Ingredient, rounded_share, share_of }

// `left` has just the wells that have been drawn from so far.
pub type Forecast { ingredient: Ingredient, left: Map<Well, Concentration> }
  claim every _, held in @left { held.amount >= 0 and held.volume >= 0 }

pub spec fn held_in(liquids: Liquids, well: Well, ingredient: Ingredient) -> Concentration {
  Concentration {
    amount: liquids.amount(:well(well), ingredient),
    volume: liquids.volume(:well(well)),
  }
}

// What a tip leaves. One that asks for more than there is takes nothing.
pub spec fn after_draw(held: Concentration, volume: Int) -> Concentration {
  if held.amount < 0 or not 0 <= volume <= held.volume { return held }
  Concentration {
    amount: held.amount - rounded_share(held.amount, volume, held.volume),
    volume: held.volume - volume,
  }
}

pub fn Forecast.new(ingredient: Ingredient) -> Forecast { Forecast { ingredient, left: Map() } }

// Returns what the tips so far would leave in a well. Its volume is 0 if that's nothing.
pub fn Forecast.left_in(self, liquids: Liquids, well: Well) -> Concentration {
  claim result.amount >= 0 and result.volume >= 0

  @left.get(well) else Concentration {
    amount: liquids.amount(:well(well), @ingredient),
    volume: liquids.volume(:well(well)),
  }
}

// Returns how much of the ingredient the next tip would carry.
pub fn Forecast.draw(edit self, liquids: Liquids, from: Well, volume: Int) -> Int {
  proved require 0 <= volume <= @left_in(liquids, from).volume
  spec before = (old self).left_in(liquids, from)
  claim result == rounded_share(before.amount, volume, before.volume)
  claim every well: Well {
    @left_in(liquids, well)
      == if well == from { after_draw(before, volume) } else { (old self).left_in(liquids, well) }
  }

  if volume == 0 { return 0 }

  held = @left_in(liquids, from)
  share = share_of(held.amount, volume, held.volume)
  @left[from] = Concentration { amount: held.amount - share, volume: held.volume - volume }
  share
}
