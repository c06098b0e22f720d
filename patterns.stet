// Spells out a column transfer or a plate copy as single moves.

import ./layout { Format, Move, Well }
import ./problem { Problem }

pub data Column { plate: Int, column: Int }

// Where one plate has n times as many rows as the other, each row of the sparser plate lies over n
// neighboring rows of the denser one. This picks all n, or only the one at an offset from 0 to
// n - 1. Columns are picked the same way. Between plates that match, `all` is the same as
// `only(0)`.
pub type Lanes = all | only(Int)

// A row of the source and the row of the destination that it goes to, or the same for columns.
data LanePair { from: Int, to: Int }

fn pair_lanes(from_count: Int, to_count: Int, lanes: Lanes) -> List<LanePair> fails Problem {
  proved require from_count > 0 and to_count > 0

  sparse_count = min(from_count, to_count)
  dense_count = max(from_count, to_count)
  if dense_count % sparse_count != 0 { fail :mismatched_plates }
  ratio = dense_count / sparse_count
  if lanes is :only(offset) and not 0 <= offset < ratio { fail :bad_offset }

  var pairs = List<LanePair>()
  for dense in 0..dense_count {
    if lanes is :only(offset) and dense % ratio != offset { continue }
    sparse = dense / ratio
    pairs.push(
      if from_count < to_count {
        LanePair { from: sparse, to: dense }
      } else {
        LanePair { from: dense, to: sparse }
      }
    )
  }

  pairs
}

fn plate_format(formats: [Format], plate: Int) -> Format fails Problem {
  formats.get(plate) else fail :no_such_plate(plate)
}

fn moves_between(
  from_plate: Int,
  to_plate: Int,
  rows: [LanePair],
  columns: [LanePair],
  volume: Int,
) -> List<Move> {
  columns.flat_map(column => rows.map(row => Move {
    from: Well { plate: from_plate, row: row.from, column: column.from },
    to: :well(Well { plate: to_plate, row: row.to, column: column.to }),
    volume,
  }))
}

// Lists the moves from the top row down. It leaves the column numbers for the transfer to check.
pub fn column_moves(
  formats: [Format],
  from: Column,
  to: Column,
  rows: Lanes,
  volume: Int,
) -> List<Move> fails Problem {
  proved require every format in formats { format.is_valid() }

  source = plate_format(formats, from.plate)
  target = plate_format(formats, to.plate)
  row_pairs = pair_lanes(source.rows, target.rows, rows)
  moves_between(
    from.plate,
    to.plate,
    row_pairs,
    [LanePair { from: from.column, to: to.column }],
    volume,
  )
}

// Lists the moves a column at a time, from the left.
pub fn plate_moves(
  formats: [Format],
  from: Int,
  to: Int,
  rows: Lanes,
  columns: Lanes,
  volume: Int,
) -> List<Move> fails Problem {
  proved require every format in formats { format.is_valid() }

  source = plate_format(formats, from)
  target = plate_format(formats, to)
  row_pairs = pair_lanes(source.rows, target.rows, rows)
  column_pairs = pair_lanes(source.columns, target.columns, columns)
  moves_between(from, to, row_pairs, column_pairs, volume)
}
