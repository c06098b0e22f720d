# plates

A model of what every well in a stack of laboratory plates contains after transfers and dilutions,
with the history behind each mixture. It's a library for a C++ program, which keeps the robot and
the files.

```cpp
#include <iostream>
#include "plates.hpp"
using namespace plates;

int main() {
  constexpr int64_t dye = 1;                             // Ingredients go by your own numbers.
  Stack stack;
  int64_t plate = stack.add_plate({8, 12, 200, 10});     // rows, columns, capacity, dead volume
  Well a1{plate, 0, 0}, a2{plate, 0, 1};

  stack.fill(a1, 100, {{dye, 1000}});                    // 1000 of dye in a volume of 100
  stack.transfer(a1, a2, 40);
  std::cout << stack.diluent_needed(a2, dye, {4, 1}) << "\n";  // 60, to reach 4 of dye in 1

  try {
    stack.transfer(a1, Place::waste(), 55);
  } catch (const Refused &refused) {
    std::cout << refused.what() << "\n";  // plate 0, row 0, column 0 has 50 within reach, not 55
  }
}
```

To build the library and run the demo, which makes a dilution series:

    stet release plates.stet --lib c -o out
    c++ -std=c++17 -O2 -iquote out -iquote hosts/cpp hosts/cpp/demo.cpp out/libplates.a -pthread -o out/demo
    out/demo

Put your own file in place of demo.cpp. hosts/cpp/plates.hpp wraps the generated C header,
out/plates.h, which a program without exceptions can use directly.

## The calls
Volumes and amounts are whole numbers in units that you choose. Choose small ones, such as
nanoliters and femtomoles, since each tip's share is rounded to a whole unit. Plates, rows and
columns count from 0.

| Call | What it does |
|-|-|
| `add_plate(format)` | Adds an empty plate or trough, and returns its number |
| `fill(well, volume, portions)` | Adds liquid from outside. With no portions, that's plain diluent |
| `transfer(from, to, volume)` | Moves liquid to a well or the waste |
| `transfer_all(moves)` | Makes any list of moves as one transfer |
| `transfer_column(from, to, rows, volume)` | Moves a whole column as one transfer |
| `copy_plate(from, to, rows, columns, volume)` | Copies a whole plate as one transfer |
| `contents(place)` | The volume, the part of it that a tip can reach, and the ingredients |
| `concentration(well, ingredient)` | An exact fraction: the amount over the volume |
| `diluent_needed(well, ingredient, target)` | The least diluent that brings the well down to the target |
| `contributors(well)` | The other wells that its liquid has been in |
| `history_of(well)` | Every fill and move behind its mixture, with the step number that each call returned |

In one transfer, every tip draws before any dispenses, and `volume` is for each tip. Between plates
of different densities, `rows` and `columns` pick the denser plate's lanes:

| Copy | `rows`, `columns` | Result |
|-|-|-|
| 96 to 384 | `Lanes::only(0)`, `Lanes::only(1)` | One quadrant: A1 goes to A2, and B2 to C4 |
| 384 to 96 | the same | That quadrant comes back |
| 96 to 384, or a trough to a plate | `Lanes::all()` for both | Each well goes to every well beneath it |
| 384 to 96 | `Lanes::all()` for both | Each block of four is pooled |

## What's proved
- Only a fill changes the total volume, or the total of any ingredient, across the wells and the
  waste. It adds just what it was given, to just that well.
- A call that's refused changes nothing, and no well ever holds more than its capacity.
- `transfer_all`, which every transfer goes through, is refused exactly when a move names a missing
  well or a negative volume, or a well would overflow or lose some of its dead volume.
- Otherwise each tip moves the volume that was asked for, with its share of each ingredient to
  within half a unit, and nothing else moves. A place gains an ingredient only if one of its
  sources had it.
- `contents` and `concentration` give the true volume and amounts.
- The diluent that's quoted reaches the target and fits in the well, and one unit less wouldn't
  reach it. For a target above zero, there's a quote whenever the well has liquid, isn't past the
  target yet and has room to get there.
- No index is out of range, and no arithmetic on a volume or an amount overflows.

## What's only tested
Generated protocols are compared with a plain model, and there are worked examples. Those cover
histories and contributors, the moves that `transfer`, `transfer_column` and `copy_plate` ask for,
which wells a plate has, when a plate or a fill is refused, and the reason that a refusal gives.
The programs in hosts/cpp/ test the C++ header.

That a history's links lead to real entries is checked at run time. Running out of memory ends the
process, and the history only grows. A test of a million moves over 500 plates of 1536 wells takes
about 2 seconds and 570 MB.
