// Decides whether a transfer may happen, before any liquid moves.

import ./layout { Format, Move, Place, Well, added_to, drawn_from, format_at }
import ./liquids { Liquids }
import ./problem { Problem, Shortfall }

// Every tip draws before any dispenses. So a transfer can use the room that it makes, but it can't
// draw the liquid that it brings.
pub spec fn is_allowed(formats: [Format], liquids: Liquids, moves: [Move]) -> Bool {
  (every move in moves { is_well_formed(formats, move) }) and every well: Well {
    if format_at(formats, well) is some(format) {
      before = liquids.volume(:well(well))
      lowest = before - drawn_from(moves, :well(well))
      lowest >= min(before, format.dead_volume)
        and lowest + added_to(moves, :well(well)) <= format.capacity
    }
  }
}

spec fn is_well_formed(formats: [Format], move: Move) -> Bool {
  move.volume >= 0
    and format_at(formats, move.from) is not none
    and if move.to is :well(to) { format_at(formats, to) is not none } else { true }
}

pub fn format_of(formats: [Format], well: Well) -> Format fails Problem {
  format_at(formats, well) else fail :no_such_well(well)
}

// Returns how much of a well's `volume` a tip can draw.
pub fn reachable(format: Format, volume: Int) -> Int {
  proved require format.is_valid()

  if volume > format.dead_volume { volume - format.dead_volume } else { 0 }
}

// Follows the wells' volumes through a transfer, and fails at the first move that can't be made.
pub fn check_transfer(formats: [Format], liquids: Liquids, moves: [Move]) fails Problem {
  proved require every format in formats { format.is_valid() }
  proved require every well: Well {
    liquids.volume(:well(well)) <= (format_at(formats, well)?.capacity else 0)
  }

  claim succeeds == is_allowed(formats, liquids, moves)

  var levels = Map<Well, Int>()
  for at, move in moves {
    invariant every done in moves[..at] {
      done.volume >= 0 and format_at(formats, done.from) is not none
    }

    invariant every well: Well {
      level(levels, liquids, well)
        == liquids.volume(:well(well)) - drawn_from(moves[..at], :well(well))
    }

    invariant every well: Well {
      if format_at(formats, well) is some(format) {
        min(liquids.volume(:well(well)), format.dead_volume)
          <= level(levels, liquids, well)
          <= format.capacity
      }
    }

    if move.volume < 0 { fail :negative_volume }
    volume = level(levels, liquids, move.from)
    available = reachable(format_of(formats, move.from), volume)
    if move.volume > available {
      fail :overdraw(Shortfall { well: move.from, wanted: move.volume, available })
    }

    levels[move.from] = volume - move.volume
  }

  for at, move in moves {
    invariant every done in moves[..at] { is_well_formed(formats, done) }
    invariant every well: Well {
      level(levels, liquids, well)
        == liquids.volume(:well(well))
          - drawn_from(moves, :well(well))
          + added_to(moves[..at], :well(well))
    }

    invariant every well: Well {
      if format_at(formats, well) is some(format) {
        0 <= level(levels, liquids, well) <= format.capacity
      }
    }

    :well(well) = move.to else continue
    volume = level(levels, liquids, well)
    available = format_of(formats, well).capacity - volume
    if move.volume > available {
      fail :overflow(Shortfall { well, wanted: move.volume, available })
    }

    levels[well] = volume + move.volume
  }
}

// `levels` has just the wells that the transfer has touched so far.
fn level(levels: Map<Well, Int>, liquids: Liquids, well: Well) -> Int {
  levels.get(well) else liquids.volume(:well(well))
}
