// The shapes of plates, and the names of the places where liquid can be.

// The most rows that a plate may have, and the most columns. A copy lists a move for each well, so
// without a limit a garbled format could fill the caller's memory.
pub const max_lanes = 1024

// A kind of plate. Each well holds up to `capacity`, and a tip can't reach its last `dead_volume`.
pub data Format { rows: Int, columns: Int, capacity: Int, dead_volume: Int }

// Plates, rows and columns all count from 0, so a plate's well B3 is in row 1 and column 2.
pub data Well { plate: Int, row: Int, column: Int }

Well is Shown {
  fn text(self) -> Text { "plate {@plate}, row {@row}, column {@column}" }
}

// The waste has room for everything, and nothing can be drawn from it.
pub type Place = well(Well) | waste

pub fn Format.is_valid(self) -> Bool {
  0 < @rows <= max_lanes
    and 0 < @columns <= max_lanes
    and @capacity > 0
    and 0 <= @dead_volume <= @capacity
}

// Returns the format of the well's plate, or none if there's no such well.
pub fn format_at(formats: [Format], well: Well) -> Format? {
  // Most other claims use this function to say which wells exist, so it needs claims of its own.
  claim if result is some(found) { formats.get(well.plate) == found }
  claim (result is not none) == any plate, each_format in formats {
    well.plate == plate
      and 0 <= well.row <= each_format.rows - 1
      and 0 <= well.column <= each_format.columns - 1
  }

  format = try formats.get(well.plate)
  if 0 <= well.row < format.rows and 0 <= well.column < format.columns { format } else { none }
}

// The work of one tip.
pub data Move { from: Well, to: Place, volume: Int }

pub spec fn drawn_from(moves: [Move], place: Place) -> Int {
  moves.sum(move => if place == :well(move.from) { move.volume } else { 0 })
}

pub spec fn added_to(moves: [Move], place: Place) -> Int {
  moves.sum(move => if place == move.to { move.volume } else { 0 })
}
