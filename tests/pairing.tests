// Lets a test treat a normalization of a list and one of a plate alike.

import ../normalization { PairLine, Recipe, WellPair }
import ../patterns { Lanes }
import ../plates { Normalization, Stack }
import ../problem { Problem }

pub type Pairing = listed(List<WellPair>) | plates(Int, Int, Lanes, Lanes)

pub fn preview_pairing(stack: Stack, pairing: Pairing, recipe: Recipe) -> List<PairLine>
    fails Problem {
  match pairing {
    :listed(pairs) => stack.preview_normalize(pairs, recipe)
    :plates(from, to, rows, columns) =>
      stack.preview_normalize_plate(from, to, rows, columns, recipe)
  }
}

pub fn normalize_pairing(edit stack: Stack, pairing: Pairing, recipe: Recipe) -> Normalization
    fails Problem {
  match pairing {
    :listed(pairs) => stack.normalize(pairs, recipe)
    :plates(from, to, rows, columns) => stack.normalize_plate(from, to, rows, columns, recipe)
  }
}
