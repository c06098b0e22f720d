# plates

A model of what every well in a stack of laboratory plates contains after transfers and dilutions,
with the history behind each mixture. It's a library for a C++ program, which keeps the robot and
the files.

```cpp
#include <iostream>
#include "plates.hpp"
using namespace plates;

int main() {
  constexpr int64_t dye = 1;                             // Ingredients go by your own numbers.
  Stack stack;
  int64_t plate = stack.add_plate({8, 12, 200, 10});     // rows, columns, capacity, dead volume
  Well a1{plate, 0, 0}, a2{plate, 0, 1};

  stack.fill(a1, 100, {{dye, 1000}});                    // 1000 of dye in a volume of 100
  stack.transfer(a1, a2, 40);
  std::cout << stack.diluent_needed(a2, dye, {4, 1}) << "\n";  // 60, to reach 4 of dye in 1

  try {
    stack.transfer(a1, Place::waste(), 55);
  } catch (const Refused &refused) {
    std::cout << refused.what() << "\n";  // plate 0, row 0, column 0 has 50 within reach, not 55
  }
}
```

To build the library and run the demo, which makes a dilution series:

    stet release plates.stet --lib c -o out
    c++ -std=c++17 -O2 -iquote out -iquote hosts/cpp hosts/cpp/demo.cpp out/libplates.a -pthread -o out/demo
    out/demo

Put your own file in place of demo.cpp. hosts/cpp/plates.hpp wraps the generated C header,
out/plates.h, which a program without exceptions can use directly. If you do, set each field by
name, since a place and a choice of lanes both begin with a `kind`.

## The calls
Volumes and amounts are whole numbers in units that you choose. Choose small ones, such as
nanoliters and femtomoles, since each tip's share is rounded to a whole unit. Plates, rows and
columns count from 0.

A call doesn't compile if it's passed a floating-point number, even 40.0, as a volume, a plate's
number, an ingredient or a lane's offset. Round it as you mean to, as in `std::llround(part * 100)`.
Whole-number types such as `int`, `size_t` and `int64_t` all work. A fraction can still be cut off
where it isn't passed directly to a call of plates.hpp:
- **Inside braces,** as in the move `{a1, a2, part * 100}`, it's left to the compiler to object, and
  g++ may only warn. `-Werror=narrowing` makes that an error.
- **With no warning,** if you assign it to a field, pass it to the C header's own functions, or in
  C++20 build a struct with parentheses, as `moves.emplace_back(a1, a2, part * 100)` does.

| Call | What it does |
|-|-|
| `add_plate(format)` | Adds an empty plate or trough of up to 1024 rows and 1024 columns, and returns its number |
| `fill(well, volume, portions)` | Adds liquid from outside. With no portions, that's plain diluent |
| `transfer(from, to, volume)` | Moves liquid to a well or the waste |
| `transfer_all(moves)` | Makes any list of moves, each `{from, to, volume}`, as one transfer |
| `transfer_column(from, to, rows, volume)` | Moves a whole column as one transfer |
| `copy_plate(from, to, rows, columns, volume)` | Copies a whole plate as one transfer |
| `contents(place)` | The volume, the part of it that a tip can reach, and the ingredients |
| `concentration(well, ingredient)` | An exact fraction: the amount over the volume |
| `diluent_needed(well, ingredient, target)` | The least diluent that brings the well down to the target |
| `contributors(well)` | The other wells that its liquid has been in |
| `history_of(well)` | Every fill and move behind its mixture, with the step number that each call returned |

In one transfer, every tip draws before any dispenses, and `volume` is for each tip. Between plates
of different densities, `rows` and `columns` pick the denser plate's lanes:

| Copy | `rows`, `columns` | Result |
|-|-|-|
| 96 to 384 | `Lanes::only(0)`, `Lanes::only(1)` | One quadrant: A1 goes to A2, and B2 to C4 |
| 384 to 96 | the same | That quadrant comes back |
| 96 to 384, or a trough to a plate | `Lanes::all()` for both | Each well goes to every well beneath it |
| 384 to 96 | `Lanes::all()` for both | Each block of four is pooled |

## What's proved
The proofs are of the calls in plates.stet, for any arguments. They stop there, before the C++
header, and are about calls that don't run out of memory.

**Plates and fills**
- A plate is accepted exactly when it has 1 to 1024 rows, 1 to 1024 columns, some capacity and a
  dead volume from 0 to that capacity. Any other is refused as a bad format, and uses up no number.
- A plate has just the wells that its format says, and its format never changes. So no stack ever
  holds a plate that's over the limit.
- A fill is accepted exactly when its well exists, it has no negative volume or amount, no
  ingredient twice and none without volume, it fits in the well, and the stack's totals stay within
  64 bits. A refusal gives the first of those reasons that applies.
- Only a fill changes the total volume, or the total of any ingredient, across the wells and the
  waste. It adds just what it was given, to just that well.
- A call that's refused changes nothing, and no well ever holds more than its capacity.

**Transfers**
- `transfer` makes the one move that it's given. `transfer_column` and `copy_plate` make one move of
  the given volume for each picked pair of wells, and no others, a column at a time from the top
  left. They're refused if a plate is missing, the plates don't line up or there's no such offset.
- A column transfer lists at most 1024 moves, and a plate copy at most 1024 times that.
- Apart from that, any transfer is refused exactly when a move names a missing well or a negative
  volume, or a well would overflow or lose some of its dead volume.
- Otherwise each tip moves the volume that was asked for, and nothing else moves. A place gains an
  ingredient only if one of its sources had it.
- Each tip takes its share of each ingredient, to within half a unit, of what the tips before it
  left in the well. That bounds one tip's error, and the errors of many tips can add up.

**Histories**
- Each fill or move that puts liquid into a well is recorded once, with the step number that the
  call returned, its wells, its volume and what it carried. A record never changes.
- A fill adds its record to that well's history. After a transfer, a well's history is the moves
  that put liquid into it, the histories that their sources had before the transfer, and its own
  unless it was drawn dry. Nothing else changes a history.
- `history_of` lists just that history, oldest first. `contributors` lists just the other wells that
  its moves came from, once each, by plate, row and column. Both refuse only a missing well.
- A well's history is empty exactly when the well is. Each ingredient in a well has a fill in its
  history that brought some.

**Readings**
- `contents` and `concentration` give the true volume and amounts. A list of portions is in the
  order of the ingredients' numbers, and leaves out those that are absent.
- The diluent that's quoted reaches the target and fits in the well, and one unit less wouldn't
  reach it. For a target above zero, there's a quote whenever the well has liquid, isn't past the
  target yet and has room to get there.
- No index is out of range, and no arithmetic on a volume or an amount overflows.

## What's only tested
- The reason that a transfer or a reading gives for a refusal, and the numbers in an overdraw or an
  overflow.
- That the message for a bad format gives the limit.
- That a share which is exactly halfway rounds to the even number.
- The C++ header, by the programs in hosts/cpp/ and by test/hosts.sh. That includes its refusal to
  compile a floating-point argument.

Besides the worked examples, generated protocols are compared with a plain model after every step,
which also checks that the claims say what was meant. Short ones include missing wells and negative
volumes. Long ones have six ingredients, and wells that hold up to about 2^55.

That the step number doesn't pass 64 bits is checked at run time.

## Time and memory
Running out of memory ends the process.
- A test of a million moves over 500 plates of 1536 wells takes about 2 seconds and 570 MB.
- The history only grows, even when wells are emptied. A fill or a move with one ingredient adds
  about 150 bytes, and one with more adds more.
- A plate copy lists all of its moves before it can be refused, which is 64 MB at most.
- Spreading one ingredient from a trough over a plate of 1024 by 1024 takes about a second and
  750 MB, and copying that to another such plate brings it to 1.2 GB. Each further ingredient in
  the trough adds about 140 MB to the spread, so ten take 2 GB.
