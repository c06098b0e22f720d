fn shape(rows: Int, columns: Int) -> Format {
  Format { rows, columns, capacity: 100, dead_volume: 0 }
}

const formats = [shape(8, 12), shape(16, 24), shape(32, 48), shape(1, 1), shape(6, 8)]

// These are the plates' numbers.
const wells_96 = 0
const wells_384 = 1
const wells_1536 = 2
const trough = 3
const wells_48 = 4

fn name(well: Well) -> Text { "{Char(u8('A' + well.row))}{well.column + 1}" }

// Writes moves with the names that are printed on a plate, as in "A1>B2".
fn names(moves: [Move]) -> List<Text> {
  moves.map(move => {
    :well(to) = move.to else panic("a pattern never uses the waste")
    "{name(move.from)}>{name(to)}"
  })
}

fn column(from: Int, to: Int, rows: Lanes) -> Text {
  names(
    column_moves(
      formats,
      Column { plate: from, column: 0 },
      Column { plate: to, column: 2 },
      rows,
      5,
    )
  ).join(" ")
}

test "a column goes row for row, or to alternate rows of a denser plate" {
  expect column(wells_96, wells_96, :all) == "A1>A3 B1>B3 C1>C3 D1>D3 E1>E3 F1>F3 G1>G3 H1>H3"
  expect column(wells_96, wells_384, :only(1)) == "A1>B3 B1>D3 C1>F3 D1>H3 E1>J3 F1>L3 G1>N3 H1>P3"
  expect column(wells_384, wells_96, :only(0)) == "A1>A3 C1>B3 E1>C3 G1>D3 I1>E3 K1>F3 M1>G3 O1>H3"
  expect column(trough, wells_48, :all) == "A1>A3 A1>B3 A1>C3 A1>D3 A1>E3 A1>F3"
}

test "a 96-well plate goes to one quadrant of a 384-well plate, and comes back from it" {
  out = names(plate_moves(formats, wells_96, wells_384, :only(0), :only(1), 5))
  expect out.size == 96 and out[0] == "A1>A2" and out[9] == "B2>C4" and out[95] == "H12>O24"
  back = names(plate_moves(formats, wells_384, wells_96, :only(0), :only(1), 5))
  expect back.size == 96 and back[0] == "A2>A1" and back[9] == "C4>B2" and back[95] == "O24>H12"
}

test "all of the lanes replicate each well, or pool each block" {
  out = names(plate_moves(formats, wells_96, wells_384, :all, :all, 5))
  expect out.size == 384
  expect out.filter(move => move.starts_with("B1>")) == ["B1>C1", "B1>D1", "B1>C2", "B1>D2"]
  back = names(plate_moves(formats, wells_384, wells_96, :all, :all, 5))
  expect back.filter(move => move.ends_with(">B1")) == ["C1>B1", "D1>B1", "C2>B1", "D2>B1"]
}

test "the sixteen offsets cover each well of a 1536-well plate once" {
  var moves = List<Move>()
  for offset in 0..16 {
    moves.append(
      plate_moves(formats, wells_96, wells_1536, :only(offset / 4), :only(offset % 4), 5)
    )
  }

  expect moves.size == 1536 and Set.of(moves.map(move => move.to)).size == 1536
  expect Set.of(moves) == Set.of(plate_moves(formats, wells_96, wells_1536, :all, :all, 5))
}

test "plates that don't line up are refused" {
  expect plate_moves(formats, wells_96, wells_48, :all, :all, 5) fails :mismatched_plates
  expect plate_moves(formats, wells_96, wells_384, :only(2), :all, 5) fails :bad_offset
  expect plate_moves(formats, wells_96, wells_384, :all, :only(-1), 5) fails :bad_offset
  expect plate_moves(formats, wells_96, wells_96, :only(1), :all, 5) fails :bad_offset
  expect plate_moves(formats, wells_96, 5, :all, :all, 5) fails :no_such_plate(5)
  expect column(-1, wells_96, :all) fails :no_such_plate(-1)
}
