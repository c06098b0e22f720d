// The reasons why a call is refused.

import ./layout { Well, max_lanes }

// A well had only `available` to give, or room for only that much, when `wanted` was needed.
pub data Shortfall { well: Well, wanted: Int, available: Int }

pub type Problem =
  | bad_format
  | no_such_plate(Int)
  | no_such_well(Well)
  | bad_liquid
  | too_large
  | negative_volume
  | overdraw(Shortfall)
  | overflow(Shortfall)
  | mismatched_plates
  | bad_offset
  | empty_well
  | bad_target
  | already_weaker
  | diluent_too_strong
  | destination_not_empty(Well)
  | diluent_has_ingredient(Well)

Problem is Shown {
  fn text(self) -> Text {
    match self {
      :bad_format =>
        "a plate needs 1 to {max_lanes} rows and columns, a capacity, and a dead volume within that"
      :no_such_plate(plate) => "there's no plate {plate}"
      :no_such_well(well) => "there's no well at {well}"
      :bad_liquid => "a liquid has a negative number, a repeated ingredient, or one with no volume"
      :too_large => "a total wouldn't fit in 64 bits"
      :negative_volume => "a volume can't be negative"
      :overdraw(short) => "{short.well} has {short.available} within reach, not {short.wanted}"
      :overflow(short) => "{short.well} has room for {short.available}, not {short.wanted}"
      :mismatched_plates => "neither plate's rows or columns are a multiple of the other's"
      :bad_offset => "the denser plate has no lane at that offset"
      :empty_well => "an empty well has no concentration"
      :bad_target => "a target's amount and volume, and any final volume, have to be positive"
      :already_weaker => "the well is already weaker than the target"
      :diluent_too_strong => "the diluent is as strong as the target, or stronger"
      :destination_not_empty(well) =>
        "{well} already has the ingredient, is the diluent well, or is filled by an earlier pair"
      :diluent_has_ingredient(well) =>
        "the diluent well at {well} has the ingredient, so a destination can't be loaded first"
    }
  }
}
