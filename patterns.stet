// Spells out a column transfer or a plate copy as single moves.

import ./layout { Format, Move, Well, format_at }
import ./problem { Problem }

pub data Column { plate: Int, column: Int }

// Where one plate has n times as many rows as the other, each row of the sparser plate lies over n
// neighboring rows of the denser one. This picks all n, or only the one at an offset from 0 to
// n - 1. Columns are picked the same way. Between plates that match, `all` is the same as
// `only(0)`.
pub type Lanes = all | only(Int)

// A plate that isn't there has no rows, and so lines up with nothing.
spec fn rows_of(formats: [Format], plate: Int) -> Int { formats.get(plate)?.rows else 0 }

spec fn columns_of(formats: [Format], plate: Int) -> Int { formats.get(plate)?.columns else 0 }

// Whether one count is a multiple of the other, and the denser plate has the lanes that are picked.
spec fn lines_up(from_count: Int, to_count: Int, lanes: Lanes) -> Bool {
  if from_count <= 0 or to_count <= 0 { return false }
  (from_count % to_count == 0 or to_count % from_count == 0) and match lanes {
    :all => true
    :only(offset) => 0 <= offset < max(from_count / to_count, to_count / from_count)
  }
}

// Whether lane `dense` is one of those under lane `sparse`, and is picked.
spec fn lies_over(
  sparse: Int,
  sparse_count: Int,
  dense: Int,
  dense_count: Int,
  lanes: Lanes,
) -> Bool {
  if not 0 <= sparse < sparse_count { return false }
  ratio = dense_count / sparse_count
  match lanes {
    :all => sparse * ratio <= dense < sparse * ratio + ratio
    :only(offset) => dense == sparse * ratio + offset
  }
}

spec fn are_paired(from: Int, from_count: Int, to: Int, to_count: Int, lanes: Lanes) -> Bool {
  if from_count <= to_count {
    lies_over(from, from_count, to, to_count, lanes)
  } else {
    lies_over(to, to_count, from, from_count, lanes)
  }
}

// Whether the moves go a column at a time from the left, and down each one. So none comes twice.
spec fn are_in_order(moves: [Move]) -> Bool {
  every j in 0..moves.size {
    every i in 0..j { comes_before(moves[i], moves[j]) }
  }
}

spec fn comes_before(a: Move, b: Move) -> Bool {
  a.to is :well(a_to)
    and b.to is :well(b_to)
    and (a.from.column, a_to.column, a.from.row, a_to.row)
      < (b.from.column, b_to.column, b.from.row, b_to.row)
}

pub spec fn rows_line_up(formats: [Format], from: Int, to: Int, rows: Lanes) -> Bool {
  lines_up(rows_of(formats, from), rows_of(formats, to), rows)
}

// Whether these are all of the moves of a column transfer, in order. Only one list is.
pub spec fn are_column_moves(
  moves: [Move],
  formats: [Format],
  from: Column,
  to: Column,
  rows: Lanes,
  volume: Int,
) -> Bool {
  are_in_order(moves) and every move: Move {
    moves.has(move)
      == (move.volume == volume
        and move.to is :well(target)
        and move.from.plate == from.plate
        and move.from.column == from.column
        and target.plate == to.plate
        and target.column == to.column
        and are_paired(
          move.from.row,
          rows_of(formats, from.plate),
          target.row,
          rows_of(formats, to.plate),
          rows,
        ))
  }
}

pub spec fn plates_line_up(
  formats: [Format],
  from: Int,
  to: Int,
  rows: Lanes,
  columns: Lanes,
) -> Bool {
  rows_line_up(formats, from, to, rows)
    and lines_up(columns_of(formats, from), columns_of(formats, to), columns)
}

// The same for a plate copy.
pub spec fn are_plate_moves(
  moves: [Move],
  formats: [Format],
  from: Int,
  to: Int,
  rows: Lanes,
  columns: Lanes,
  volume: Int,
) -> Bool {
  are_in_order(moves) and every move: Move {
    moves.has(move)
      == (move.volume == volume
        and move.to is :well(target)
        and move.from.plate == from
        and target.plate == to
        and are_paired(
          move.from.row,
          rows_of(formats, from),
          target.row,
          rows_of(formats, to),
          rows,
        )
        and are_paired(
          move.from.column,
          columns_of(formats, from),
          target.column,
          columns_of(formats, to),
          columns,
        ))
  }
}

// A row of the source and the row of the destination that it goes to, or the same for columns.
data LanePair { from: Int, to: Int }

spec fn are_ascending(pairs: [LanePair]) -> Bool {
  every j in 0..pairs.size {
    every i in 0..j { (pairs[i].from, pairs[i].to) < (pairs[j].from, pairs[j].to) }
  }
}

fn pair_lanes(from_count: Int, to_count: Int, lanes: Lanes) -> List<LanePair> fails Problem {
  proved require from_count > 0 and to_count > 0
  claim succeeds == lines_up(from_count, to_count, lanes)
  claim if succeeds {
    are_ascending(result) and result.size <= max(from_count, to_count)
  }

  claim if succeeds {
    every pair: LanePair {
      result.has(pair) == are_paired(pair.from, from_count, pair.to, to_count, lanes)
    }
  }

  // No lane is left out of a full copy, and one that picks an offset uses no lane twice.
  claim if succeeds and lanes == :all { result.size == max(from_count, to_count) }
  claim if succeeds and lanes != :all {
    every a in result {
      every b in result { (a.from == b.from) == (a.to == b.to) }
    }
  }

  // Between plates that match, liquid stays in its own lane.
  claim if succeeds and from_count == to_count {
    every lane in 0..from_count { result.has(LanePair { from: lane, to: lane }) }
      and every pair in result { pair.from == pair.to }
  }

  sparse_count = min(from_count, to_count)
  dense_count = max(from_count, to_count)
  if dense_count % sparse_count != 0 { fail :mismatched_plates }
  ratio = dense_count / sparse_count
  if lanes is :only(offset) and not 0 <= offset < ratio { fail :bad_offset }

  var pairs = List<LanePair>()
  for dense in 0..dense_count {
    invariant are_ascending(pairs) and pairs.size <= dense
    invariant every pair: LanePair {
      pairs.has(pair)
        == (are_paired(pair.from, from_count, pair.to, to_count, lanes)
          and (if from_count < to_count { pair.to } else { pair.from }) < dense)
    }

    if lanes is :only(offset) and dense % ratio != offset { continue }
    sparse = dense / ratio
    pairs.push(
      if from_count < to_count {
        LanePair { from: sparse, to: dense }
      } else {
        LanePair { from: dense, to: sparse }
      }
    )
  }

  pairs
}

fn plate_format(formats: [Format], plate: Int) -> Format fails Problem {
  formats.get(plate) else fail :no_such_plate(plate)
}

fn moves_between(
  from_plate: Int,
  to_plate: Int,
  rows: [LanePair],
  columns: [LanePair],
  volume: Int,
) -> List<Move> {
  proved require are_ascending(rows) and are_ascending(columns)
  claim are_in_order(result)
  claim result.size == rows.size * columns.size
  claim every move: Move {
    result.has(move)
      == (move.volume == volume
        and move.to is :well(to)
        and move.from.plate == from_plate
        and to.plate == to_plate
        and rows.has(LanePair { from: move.from.row, to: to.row })
        and columns.has(LanePair { from: move.from.column, to: to.column }))
  }

  columns.flat_map(column => rows.map(row => Move {
    from: Well { plate: from_plate, row: row.from, column: column.from },
    to: :well(Well { plate: to_plate, row: row.to, column: column.to }),
    volume,
  }))
}

// Lists the moves from the top row down. It leaves the column numbers for the transfer to check.
pub fn column_moves(
  formats: [Format],
  from: Column,
  to: Column,
  rows: Lanes,
  volume: Int,
) -> List<Move> fails Problem {
  proved require every format in formats { format.is_valid() }
  claim succeeds == rows_line_up(formats, from.plate, to.plate, rows)
  claim if succeeds { are_column_moves(result, formats, from, to, rows, volume) }

  // No format can make this list long enough to fill the caller's memory.
  claim if succeeds { result.size <= 1024 }

  source = plate_format(formats, from.plate)
  target = plate_format(formats, to.plate)
  row_pairs = pair_lanes(source.rows, target.rows, rows)
  moves_between(
    from.plate,
    to.plate,
    row_pairs,
    [LanePair { from: from.column, to: to.column }],
    volume,
  )
}

// Lists the moves a column at a time, from the left.
pub fn plate_moves(
  formats: [Format],
  from: Int,
  to: Int,
  rows: Lanes,
  columns: Lanes,
  volume: Int,
) -> List<Move> fails Problem {
  proved require every format in formats { format.is_valid() }
  claim succeeds == plates_line_up(formats, from, to, rows, columns)
  claim if succeeds {
    are_plate_moves(result, formats, from, to, rows, columns, volume)
  }

  // No format can make this list longer than about a million moves, which is 64 MB.
  claim if succeeds { result.size <= 1024 * 1024 }

  // A copy never asks for a well that's off either plate.
  claim if succeeds {
    every move in result {
      format_at(formats, move.from) is not none
        and move.to is :well(well)
        and format_at(formats, well) is not none
    }
  }

  source = plate_format(formats, from)
  target = plate_format(formats, to)
  row_pairs = pair_lanes(source.rows, target.rows, rows)
  column_pairs = pair_lanes(source.columns, target.columns, columns)
  moves_between(from, to, row_pairs, column_pairs, volume)
}
