import ./mixture { Mixture, Portion }
import ./tests/examples { dye, salt }

const wells = [Well { plate: 0, row: 0, column: 0 }, Well { plate: 0, row: 0, column: 1 }]

type Amount = Int where 0 <= it <= 40
type Volume = Int where 0 <= it <= 6

test "a forecast rounds just as real tips do" (amount: Amount, draws: List<(Bool, Volume)>) {
  portions = [Portion { ingredient: salt, amount: 7 }, Portion { ingredient: dye, amount }]
  var before = Liquids.new()
  for well in wells {
    before.pour(:well(well), Mixture.of(12, portions) else panic("it's valid"))
  }

  var liquids = copy before, forecast = Forecast.new(dye)
  for (is_first, wanted) in draws {
    from = wells[if is_first { 0 } else { 1 }]
    volume = min(wanted, liquids.volume(:well(from)))
    expect forecast.draw(before, from, volume) == liquids.draw(:well(from), volume).amount(dye)
    for well in wells {
      left = forecast.left_in(before, well)
      expect left.amount == liquids.amount(:well(well), dye)
      expect left.volume == liquids.volume(:well(well))
    }
  }
}
