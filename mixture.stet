// A body of well-mixed liquid, such as what's in a well, a tip or the waste.

// The caller's own number for a dye, a salt or anything else that it wants tracked.
pub type Ingredient = Int

pub data Portion { ingredient: Ingredient, amount: Int }

// How much of an ingredient a list of portions has.
pub spec fn listed(portions: [Portion], ingredient: Ingredient) -> Int {
  portions.sum(portion => if portion.ingredient == ingredient { portion.amount } else { 0 })
}

// Whether the portions go in the order of their numbers, with none twice and none absent.
pub spec fn are_tidy(portions: [Portion]) -> Bool {
  portions.strictly_sorted((a, b) => a.ingredient < b.ingredient)
    and every portion in portions { portion.amount > 0 }
}

// Whether a liquid has no negative number, no ingredient twice, and none without some volume.
pub spec fn is_possible_liquid(volume: Int, portions: [Portion]) -> Bool {
  volume >= 0 and every at, portion in portions {
    (portion.amount == 0 or (portion.amount > 0 and volume > 0))
      and every earlier in portions[..at] { earlier.ingredient != portion.ingredient }
  }
}

pub type Mixture { pub readonly volume: Int = 0, amounts: Map<Ingredient, Int> = Map() }
  claim @volume >= 0
  claim every _, amount in @amounts { amount > 0 }
  // No ingredient is left behind in a dry well.
  claim if @volume == 0 { @amounts.is_empty() }

pub fn Mixture.empty() -> Mixture {
  claim result.volume == 0 and every ingredient: Ingredient { result.amount(ingredient) == 0 }

  Mixture {}
}

// Returns none for a negative number, an ingredient that's listed twice, or one with no liquid.
pub fn Mixture.of(volume: Int, portions: [Portion]) -> Mixture? {
  claim (result is not none) == is_possible_liquid(volume, portions)
  claim if result is some(mixture) { mixture.volume == volume }
  claim if result is some(mixture) {
    every ingredient: Ingredient { mixture.amount(ingredient) == listed(portions, ingredient) }
  }

  var amounts = Map<Ingredient, Int>()
  for at, portion in portions {
    invariant every _, amount in amounts { amount >= 0 }
    invariant every ingredient: Ingredient {
      (amounts.get(ingredient) else 0) == listed(portions[..at], ingredient)
    }

    invariant is_possible_liquid(1, portions[..at])
    invariant every done in portions[..at] { amounts.get(done.ingredient) == done.amount }
    invariant every ingredient, amount in amounts {
      any done in portions[..at] { done.ingredient == ingredient and done.amount == amount }
    }

    if portion.amount < 0 or amounts.has(portion.ingredient) { return none }
    amounts[portion.ingredient] = portion.amount
  }

  amounts.retain((_, amount) => amount > 0)
  if volume < 0 or (volume == 0 and not amounts.is_empty()) { return none }
  Mixture { volume, amounts }
}

pub fn Mixture.amount(self, ingredient: Ingredient) -> Int {
  claim result >= 0

  @amounts.get(ingredient) else 0
}

// Lists the ingredients that are present, in the order of their numbers.
pub fn Mixture.portions(self) -> List<Portion> {
  claim every ingredient: Ingredient { listed(result, ingredient) == @amount(ingredient) }
  claim are_tidy(result)

  @amounts
    .map((ingredient, amount) => Portion { ingredient, amount })
    .sorted_by(portion => portion.ingredient)
}

// Whether `share` is within half a unit of the fraction `part / whole` of `amount`.
pub spec fn is_fair_share(share: Int, amount: Int, part: Int, whole: Int) -> Bool {
  -whole <= 2 * (share * whole - amount * part) <= whole
}

// The fraction `part / whole` of `amount`, to the nearest whole unit, or the even one of a tie.
pub spec fn rounded_share(amount: Int, part: Int, whole: Int) -> Int {
  opaque

  claim if part == 0 { result == 0 }
  claim if amount >= 0 and 0 <= part <= whole {
    0 <= result <= amount and is_fair_share(result, amount, part, whole)
  }

  if whole <= 0 { return 0 }
  below = amount * part / whole
  twice_over = 2 * (amount * part - below * whole)
  if twice_over > whole or (twice_over == whole and below % 2 == 1) { below + 1 } else { below }
}

// Ties go to the even number, so that a long series of halvings doesn't drift one way.
pub fn share_of(amount: Int, part: Int, whole: Int) -> Int {
  require amount >= 0, 0 < part <= whole
  claim result == rounded_share(amount, part, whole)
  claim 0 <= result <= amount
  claim if part == whole { result == amount }

  amount.mul_div(part, whole, :half_even) else never
}

// Removes some of the liquid, and returns it. What rounding keeps out of the tip stays behind.
pub fn Mixture.draw(edit self, volume: Int) -> Mixture {
  require 0 <= volume <= @volume
  claim result.volume == volume and @volume == old @volume - volume
  claim every ingredient: Ingredient {
    @amount(ingredient) + result.amount(ingredient) == (old self).amount(ingredient)
  }

  claim every ingredient: Ingredient {
    result.amount(ingredient) == rounded_share((old self).amount(ingredient), volume, old @volume)
  }

  if volume == 0 { return Mixture {} }

  var drawn = Map<Ingredient, Int>(), left = Map<Ingredient, Int>()
  for ingredient, amount in @amounts {
    share = share_of(amount, volume, @volume)
    if share > 0 { drawn[ingredient] = share }
    if share < amount { left[ingredient] = amount - share }
  }

  self = Mixture { volume: @volume - volume, amounts: left }
  Mixture { volume, amounts: drawn }
}

// Whether the two could be mixed without any total passing the largest Int.
pub fn Mixture.can_count(self, other: Mixture) -> Bool {
  other.volume <= Int.max_value() - @volume
    and other.amounts.all((ingredient, amount) => amount <= Int.max_value() - @amount(ingredient))
}

pub fn Mixture.add(edit self, other: Mixture) {
  proved require @can_count(other)
  claim @volume == old @volume + other.volume
  claim every ingredient: Ingredient {
    @amount(ingredient) == (old self).amount(ingredient) + other.amount(ingredient)
  }

  @volume += other.volume
  for ingredient, amount in other.amounts { @amounts.get_or_insert(ingredient, 0) += amount }
}
