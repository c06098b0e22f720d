// The liquid that's in each place. This knows nothing of the wells' limits.

import ./layout { Place }
import ./mixture { Ingredient, Mixture, rounded_share }

// A place takes no memory until it's used.
pub type Liquids { held: Map<Place, Mixture> }

pub fn Liquids.new() -> Liquids { Liquids { held: Map() } }

pub fn Liquids.at(self, place: Place) -> read Mixture? { @held.get(place) }

pub fn Liquids.volume(self, place: Place) -> Int {
  claim result >= 0

  @held.get(place)?.volume else 0
}

pub fn Liquids.amount(self, place: Place, ingredient: Ingredient) -> Int {
  claim result >= 0

  @held.get(place)?.amount(ingredient) else 0
}

pub spec fn Liquids.total_volume(self) -> Int { @held.values().sum(liquid => liquid.volume) }

pub spec fn Liquids.total_amount(self, ingredient: Ingredient) -> Int {
  @held.values().sum(liquid => liquid.amount(ingredient))
}

pub proof fn no_place_exceeds_the_total(liquids: Liquids, place: Place) {
  claim liquids.volume(place) <= liquids.total_volume()
  claim every ingredient: Ingredient {
    liquids.amount(place, ingredient) <= liquids.total_amount(ingredient)
  }
}

pub proof fn no_two_places_exceed_the_total(
  liquids: Liquids,
  a: Place,
  b: Place,
  ingredient: Ingredient,
) {
  require a != b
  claim liquids.amount(a, ingredient) + liquids.amount(b, ingredient)
    <= liquids.total_amount(ingredient)
}

pub fn Liquids.pour(edit self, to: Place, liquid: Mixture) {
  proved require @total_volume() + liquid.volume <= Int.max_value()
  proved require every ingredient: Ingredient {
    @total_amount(ingredient) + liquid.amount(ingredient) <= Int.max_value()
  }

  claim @total_volume() == (old self).total_volume() + liquid.volume
  claim every ingredient: Ingredient {
    @total_amount(ingredient) == (old self).total_amount(ingredient) + liquid.amount(ingredient)
  }

  claim every place: Place {
    @volume(place) == (old self).volume(place) + if place == to { liquid.volume } else { 0 }
  }

  claim every place: Place {
    every ingredient: Ingredient {
      spec added = if place == to { liquid.amount(ingredient) } else { 0 }
      @amount(place, ingredient) == (old self).amount(place, ingredient) + added
    }
  }

  proof no_place_exceeds_the_total(self, to)
  @held.get_or_insert(to, Mixture.empty()).add(liquid)
}

pub fn Liquids.draw(edit self, from: Place, volume: Int) -> Mixture {
  proved require 0 <= volume <= @volume(from)
  claim result.volume == volume and @total_volume() == (old self).total_volume() - volume
  claim every ingredient: Ingredient {
    @total_amount(ingredient) == (old self).total_amount(ingredient) - result.amount(ingredient)
  }

  claim every place: Place {
    @volume(place) == (old self).volume(place) - if place == from { volume } else { 0 }
  }

  claim every place: Place {
    every ingredient: Ingredient {
      spec taken = if place == from { result.amount(ingredient) } else { 0 }
      @amount(place, ingredient) == (old self).amount(place, ingredient) - taken
    }
  }

  claim every ingredient: Ingredient {
    result.amount(ingredient)
      == rounded_share((old self).amount(from, ingredient), volume, (old self).volume(from))
  }

  @held.get_or_insert(from, Mixture.empty()).draw(volume)
}
