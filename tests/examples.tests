// The ingredients, plates and shorthands that the worked examples share.

import ../dilution { Concentration }
import ../layout { Format }
import ../mixture { Portion }
import ../plates { Stack }

pub const dye = 1
pub const salt = 2
pub const plate_96 = Format { rows: 8, columns: 12, capacity: 200, dead_volume: 10 }

pub fn dyed(amount: Int) -> List<Portion> { [Portion { ingredient: dye, amount }] }

pub fn salted(amount: Int) -> List<Portion> { [Portion { ingredient: salt, amount }] }

pub fn per(amount: Int, volume: Int) -> Concentration { Concentration { amount, volume } }

pub fn stack_of(formats: [Format]) -> Stack {
  var stack = Stack.new()
  for format in formats { _ = stack.add_plate(format) }
  stack
}
