# plates

This library keeps track of what every well in a stack of laboratory plates contains, and how it got
there. Your C++ program, the planner, keeps the robot and the files, and tells the library of each
fill, transfer and plate copy. The library refuses any that would overdraw or overflow a well. It
can then give a well's concentrations, the wells that contributed to it, and the diluent that it
needs to reach a target. It can also bring a set of samples to one strength.

The library is written in Stet, whose compiler proves its main rules: a transfer never loses or
invents liquid or an ingredient, no well overflows, and a refused call changes nothing. The C++
header that you call it through is only tested. [What's proved](#whats-proved) and
[what's only tested](#whats-only-tested) are listed in full below.

## A first program
This program fills a plate with dye, copies some to a second plate, dilutes that, and asks what
ended up in one well.

```cpp
#include <iostream>
#include "plates.hpp"
using namespace plates;

int main() {
  constexpr int64_t dye = 1;  // Ingredients go by your own numbers.
  Stack stack;

  // A format is the rows, the columns, a well's capacity, and the dead volume that no tip reaches.
  int64_t stock = stack.add_plate({8, 12, 200, 10});
  int64_t assay = stack.add_plate({8, 12, 200, 10});
  int64_t trough = stack.add_plate({1, 1, 10'000, 100});

  // Each well of the stock gets a volume of 100 with 1000 of dye. The trough gets plain diluent.
  for (int row = 0; row < 8; row++) {
    for (int column = 0; column < 12; column++) stack.fill({stock, row, column}, 100, {{dye, 1000}});
  }
  stack.fill({trough, 0, 0}, 8000);

  // Each well of the assay gets 20 from the stock, and then 60 from the trough.
  stack.copy_plate(stock, assay, Lanes::all(), Lanes::all(), 20);
  stack.copy_plate(trough, assay, Lanes::all(), Lanes::all(), 60);

  Well b3{assay, 1, 2};
  Concentration found = stack.concentration(b3, dye);
  std::cout << "B3 has " << found.amount << " of dye in " << found.volume << ", from:\n";
  for (Well well : stack.contributors(b3)) {
    std::cout << "  plate " << well.plate << ", row " << well.row << ", column " << well.column << "\n";
  }
}
```

Save it in this folder as planner.cpp. Then build the library, and build and run the program:

```sh
stet release plates.stet --lib c -o out
c++ -std=c++17 -O2 -iquote out -iquote hosts/cpp planner.cpp out/libplates.a -pthread -o out/planner
out/planner
```

It prints:

```text
B3 has 200 of dye in 80, from:
  plate 0, row 1, column 2
  plate 2, row 0, column 0
```

For a longer example, which makes a dilution series and normalizes it, build hosts/cpp/demo.cpp in
place of planner.cpp.

## The calls
Volumes and amounts are whole numbers in units that you choose. Choose small ones, such as
nanoliters and femtomoles, since each tip's share is rounded to a whole unit. Plates, rows and
columns count from 0. Each fill or transfer returns its step number, which counts from 1.

| Call | What it does |
|-|-|
| `add_plate(format)` | Adds an empty plate or trough of up to 1024 rows and 1024 columns, and returns its number |
| `fill(well, volume, portions)` | Adds liquid from outside. With no portions, that's plain diluent |
| `transfer(from, to, volume)` | Moves liquid to a well or the waste |
| `transfer_all(moves)` | Makes any list of moves, each `{from, to, volume}`, as one transfer |
| `transfer_column(from, to, rows, volume)` | Moves a whole column as one transfer |
| `copy_plate(from, to, rows, columns, volume)` | Copies a whole plate as one transfer |
| `normalize(pairs, diluent, ingredient, target, volume)` | Brings samples to one strength and volume, as one transfer |
| `normalize_plate(from, to, rows, columns, diluent, ingredient, target, volume)` | The same, with the wells paired as `copy_plate` pairs them |
| `preview_normalize(…)`, `preview_normalize_plate(…)` | The lines or the refusal that the call would give. Changes nothing |
| `contents(place)` | The volume, the part of it that a tip can reach, and the ingredients |
| `concentration(well, ingredient)` | An exact fraction: the amount over the volume |
| `diluent_needed(well, ingredient, target)` | The least plain diluent that brings the well down to the target |
| `contributors(well)` | The other wells that its liquid has been in |
| `history_of(well)` | Every fill and move behind its mixture, with the step number that each call returned |

In one transfer, every tip draws before any dispenses, and `volume` is for each tip. Between plates
of different densities, `rows` and `columns` pick the denser plate's lanes:

| Copy | `rows`, `columns` | Result |
|-|-|-|
| 96 to 384 | `Lanes::only(0)`, `Lanes::only(1)` | One quadrant: A1 goes to A2, and B2 to C4 |
| 384 to 96 | the same | That quadrant comes back |
| 96 to 384, or a trough to a plate | `Lanes::all()` for both | Each well goes to every well beneath it |
| 384 to 96 | `Lanes::all()` for both | Each block of four is pooled |

## Reading a refusal
A call that's refused changes nothing, and throws `Refused`. Its `what()` is a message for a person,
and its `problem` has the same facts for your program. This carries on from the first program:

```cpp
try {
  stack.transfer(b3, Place::waste(), 75);
} catch (const Refused &refused) {
  std::cout << refused.what() << "\n";  // plate 1, row 1, column 2 has 70 within reach, not 75
  const Refused::Problem &problem = refused.problem;
  if (problem.kind != plates_Problem_overdraw) throw;
  stack.transfer(problem.overdraw.well, Place::waste(), problem.overdraw.available);
}
```

`problem.kind` is `plates_Problem_` followed by one of these names. If that kind has details,
they're in the field of the same name. Don't read another kind's field.

| Kind | Details |
|-|-|
| `overdraw`, `overflow` | The `well`, the volume that was `wanted`, and the liquid or the room that was `available` |
| `no_such_well`, `destination_not_empty`, `diluent_has_ingredient` | The `Well` |
| `no_such_plate` | The plate's number |
| `bad_format`, `bad_liquid`, `too_large`, `negative_volume`, `mismatched_plates`, `bad_offset`, `empty_well`, `bad_target`, `already_weaker`, `diluent_too_strong` | None |

## Normalizing samples
A normalization brings each sample to one strength and one volume in another well, with diluent
from one well. It allows for any of the ingredient that's in the diluent.

```cpp
Stack stack;
int64_t samples = stack.add_plate({8, 12, 200, 10}), fresh = stack.add_plate({8, 12, 200, 10});
Well trough{stack.add_plate({1, 1, 10'000, 100}), 0, 0};
stack.fill(trough, 1000, {{dye, 10'000}});          // A buffer at 10
stack.fill({samples, 0, 0}, 100, {{dye, 10'000}});  // A sample at 100, and none in B1

// Each pair is {sample, destination}. The target is 20 in 1, and the final volume is 90.
std::vector<WellPair> pairs{{{samples, 0, 0}, {fresh, 0, 0}}, {{samples, 1, 0}, {fresh, 1, 0}}};
Normalization done = stack.normalize(pairs, trough, dye, {20, 1}, 90);  // done.step is 3

for (const PairLine &line : done.lines) {
  if (line.made) {  // 10 + 80, 1800 in 90
    std::cout << line.made->sample_volume << " + " << line.made->diluent_volume << ", "
              << line.made->concentration.amount << " in " << line.made->concentration.volume << "\n";
  } else if (line.skipped == Skip::empty) {
    std::cout << "nothing in row " << line.sample.row << "\n";
  }
}
```

Pairs are worked in order, each from what the earlier pairs' tips left in its sample and in the
diluent well. Its sample volume is the most, up to the final volume, that with diluent for the rest
would be no stronger than the target if tips didn't round. Since that's a whole number, a
destination can end below the target, and its line gives the concentration that it really ends at.

A destination may be loaded with buffer first, so long as neither it nor the diluent well has any of
the ingredient. It may have other ingredients. All that it holds, including its dead volume, counts
as diluent, and the tip brings only what's still missing. That's the line's diluent volume, and may
be 0. With a final volume of 100 and a sample volume of 25, a well that holds 30 gets 45 of diluent,
and one that holds 75 gets none. One that holds 76 would end above the final volume, so that pair
is skipped, and a later pair may use the well.

A pair is skipped, and moves nothing, for the first of these reasons that applies:

| `Skip::` | When |
|-|-|
| `empty` | The sample has no liquid |
| `too_weak` | `diluent_needed` would refuse it as already weaker |
| `too_strong` | No sample volume of 1 or more would do |
| `too_little` | Its sample volume isn't within reach |
| `too_full` | What its destination holds and its sample volume are more than the final volume |

The other pairs are made in one transfer, each as a move of diluent and then a move of sample. That
takes one step number, even if nothing moves. The first of these that applies refuses the whole call:
1. Plates that a copy would refuse.
2. `bad_target`, which includes a final volume under 1.
3. `no_such_well`, for the diluent well.
4. `diluent_too_strong`, if it's as strong as the target, or stronger, before the call.
5. Then, pair by pair, `no_such_well` for its sample or its destination and, unless it's skipped for
   one of the first four reasons:
   - `destination_not_empty`, if an earlier pair fills that well. Also if it held liquid before the
     call, and either it's the diluent well, or it had any of the ingredient.
   - `diluent_has_ingredient`, if it held liquid before the call, and the diluent well had any of
     the ingredient. This names the diluent well.
   - `overflow`, if the final volume is over the destination's capacity.
   - `overdraw`, if the missing diluent is out of reach, with what the earlier pairs left as
     available. A pair that's too full needs none.

## What's proved
The proofs are of the calls in plates.stet, for any arguments. They stop there, before the C++
header, and are about calls that return. A call ends the process if it runs out of memory, or fails
one of three checks that are made at run time and aren't proved: that the step number fits in 64
bits, that the division behind a sample volume gives an answer that fits, and that a plate's pairs
don't use the waste. No test has failed one.

**Plates and fills**
- A plate is accepted exactly when it has 1 to 1024 rows, 1 to 1024 columns, some capacity and a
  dead volume from 0 to that capacity. Any other is refused as a bad format, and uses up no number.
- A plate has just the wells that its format says, and its format never changes. So no stack ever
  holds a plate that's over the limit.
- A fill is accepted exactly when its well exists, it has no negative volume or amount, no
  ingredient twice and none without volume, it fits in the well, and the stack's totals stay within
  64 bits. A refusal gives the first of those reasons that applies.
- Only a fill changes the total volume, or the total of any ingredient, across the wells and the
  waste. It adds just what it was given, to just that well.
- A call that's refused changes nothing, and no well ever holds more than its capacity.

**Transfers**
- `transfer` makes the one move that it's given. `transfer_column` and `copy_plate` make one move of
  the given volume for each picked pair of wells, and no others, a column at a time from the top
  left. They're refused if a plate is missing, the plates don't line up or there's no such offset.
- Apart from that, any transfer is refused exactly when a move names a missing well or a negative
  volume, or a well would overflow or lose some of its dead volume.
- In a transfer that goes through, each tip moves the volume that was asked for, and nothing else
  moves. A place gains an ingredient only if one of its sources had it.
- Each tip takes its share of each ingredient, to within half a unit, of what the tips before it
  left in the well, and a tie goes to the even number. That bounds one tip's error, and the errors
  of many tips can add up.
- A column transfer lists at most 1024 moves, and a plate copy at most 1024 times that.

**Normalizations**
- There's a line for each pair, in order. Its sample volume or its reason for skipping is the one
  that's described above, for any 64-bit numbers. So a destination has the least diluent that would
  reach the target if tips didn't round, counting what it already held.
- Each destination that's made holds exactly the final volume, with at most one unit of the
  ingredient more than the target allows. It may end far below the target, so check its line, which
  has its true concentration. A sample volume of 1 can give little over half of the target, and a
  tip's share can round to nothing.
- A pair that's skipped, as too full or for any other reason, moves nothing. The later pairs are
  worked from just what the pairs that were made left.
- No destination that's made loses any of an ingredient that it held, or any of its history.
- A call is refused just when the numbered list above says so, and then changes nothing. If its
  plates are ones that a copy accepts, the refusal gives the first reason that applies, with the
  right well and numbers.
- A call that goes through is one transfer of just its lines' moves, and keeps all that's proved of
  a transfer and its histories.
- A preview gives just the lines or the refusal that the call would then give.
- `normalize_plate` pairs the wells as `copy_plate` does, in the same order.

**Histories**
- Each fill or move that puts liquid into a well is recorded once, with the step number that the
  call returned, its wells, its volume and what it carried. A record never changes.
- A fill adds its record to that well's history. After a transfer, a well's history is the moves
  that put liquid into it, the histories that their sources had before the transfer, and its own
  unless it was drawn dry. Nothing else changes a history.
- `history_of` lists just that history, oldest first. `contributors` lists just the other wells that
  its moves came from, once each, by plate, row and column. Both refuse only a missing well.
  The summaries that make `contributors` quick never change its answer.
- A well's history is empty exactly when the well is. Each ingredient in a well has a fill in its
  history that brought some.

**Readings**
- `contents` and `concentration` give the true volume and amounts. A list of portions is in the
  order of the ingredients' numbers, and leaves out those that are absent.
- The diluent that's quoted reaches the target, if it has none of the ingredient itself. It fits in
  the well, and one unit less wouldn't reach the target.
- For a target above zero, there's a quote whenever the well has liquid and room to get there,
  unless it's already weaker: it would meet the target with a unit less of liquid.

**Every call**
- No index is out of range, and no arithmetic on a volume or an amount overflows. The division
  behind a sample volume is the exception: it's checked at run time.

## What's only tested
- The reason that a transfer or a reading gives for a refusal.
- The well and the numbers in an overdraw or an overflow, except in a normalization's.
- Which reason a normalization gives for plates that a copy would refuse.
- The words of a message, such as that the one for a bad format gives the limit.
- That `contributors` is quick, and that its summaries stay small.
- The C++ header, by the programs in hosts/cpp/ and the scripts in test/. That includes sharing a
  stack, and the refusal to compile a floating-point number or a missing part.

Besides the worked examples, generated protocols are compared with a plain model after every step,
which also checks that the claims say what was meant. Short ones include missing wells and negative
volumes. Long ones have six ingredients, and wells that hold up to about 2^55. Generated
normalizations and their previews are compared with it too, and reach every kind of line and refusal.
Their destinations are both empty and loaded.

## Writing arguments
A call doesn't compile if it's passed a floating-point number, even 40.0. Round it as you mean to, as
in `std::llround(part * 100)`, and write a target of 2.9 in 1 as `{29, 10}`. Whole-number types such
as `int`, `size_t` and `int64_t` all work.

The same goes for building any of these, in braces or parentheses, whatever the warning flags. Each
also needs all of its parts.

| Type | Parts |
|-|-|
| `Format` | `{rows, columns, capacity, dead_volume}` |
| `Well` | `{plate, row, column}` |
| `Column` | `{plate, column}` |
| `Portion` | `{ingredient, amount}` |
| `Concentration`, as for a target | `{amount, volume}` |
| `Move` | `{from, to, volume}` |

You can read or set a field by that name. Each number is a plain `int64_t`, so **a fraction that you
assign to a field is cut off,** with no warning. These other ways of writing the six don't compile:

| Doesn't compile | Write instead |
|-|-|
| No parts: `Well w;`, `Well w{};`, `{}`, or a member of your own struct that's given no value | `Well w{0, 0, 0};`, or a `std::optional<Well>` |
| Whatever makes one with no parts: `std::vector<Well>(n)`, `resize(n)`, `Well wells[8];`, a map's `[]` | `std::vector<Well>(n, a1)`, `push_back`, `insert_or_assign`, `at` |
| Names in the braces: `{.plate = 0, .row = 1, .column = 2}` | `{0, 1, 2}` |
| Inner braces left out: `Move{0, 1, 2, a2, 50}`, `Well wells[] = {0, 1, 2}` | `Move{{0, 1, 2}, a2, 50}`, `{{0, 1, 2}}` |
| A part whose class converts to several kinds of number, such as a JSON value | Get an `int64_t` from it first |
| A C struct, such as a `plates_Well`, in place of one | A `Well`. To pass on a refusal's well, keep its `problem` as a `Refused::Problem` |

## Sharing a stack
A planner and its own shared libraries can each link the archive, and pass stacks to one another, by
reference or by value. Whichever part makes, changes or reads a stack, the answers are those of a
single program.

```cpp
// load.cpp, in the shared library
#include "plates.hpp"
void load(plates::Stack &stack) {
  for (int n = 0; n < 96; n++) stack.fill({0, n % 8, n / 8}, 150, {{1, 1500}});
}
```
```cpp
// main.cpp, in the planner
#include <iostream>
#include "plates.hpp"
void load(plates::Stack &stack);

int main() {
  plates::Stack stack;
  stack.add_plate({8, 12, 200, 10});
  load(stack);
  std::cout << stack.contents({0, 0, 0}).volume << "\n";  // 150
}
```
```sh
flags="-std=c++17 -O2 -iquote out -iquote hosts/cpp -pthread"
c++ $flags -fPIC -shared load.cpp out/libplates.a -o out/libload.so
c++ $flags main.cpp out/libload.so out/libplates.a -o out/planner
```

- Build every part with the same plates.hpp and the same out/. Before glibc 2.34, code that's
  compiled with `-fPIC` also needs `-ldl`.
- A stack's calls run in the part that made it. So once a shared library has made a stack, it stays
  loaded, even after `dlclose`.

## Time and memory
Running out of memory either ends the process or throws `std::bad_alloc`, and it may throw after
liquid has moved. Only a `Refused` promises that nothing changed.
- A test of a million moves over 500 plates of 1536 wells takes about 2 seconds and 600 MB.
- The history only grows, even when wells are emptied. A fill or a move with one ingredient adds
  about 180 bytes, and one with more adds more.
- Listing the contributors of every well of 500 plates of 1536 takes about a second, even if their
  source was mixed before each copy, or topped up after each column. For that, a transfer now and
  then summarizes its source's history, which takes about a quarter of the time in a campaign that's
  nearly all mixing. `history_of` takes as long as the history is.
- A plate copy lists all of its moves before it can be refused, which is 64 MB at most.
- Spreading one ingredient from a trough over a plate of 1024 by 1024 takes about a second and
  780 MB, and copying that to another such plate brings it to 1.2 GB. Each further ingredient in
  the trough adds about 140 MB to the spread, so ten take 2 GB.
- Normalizing every well of a plate of 1024 by 1024 takes 2 to 4 seconds, and adds about 1.3 GB with
  one ingredient. A preview takes under 2 seconds and about 250 MB, which it then frees.

## Using the C header directly
plates.hpp wraps a generated C header, out/plates.h. A program can call that directly, as one
without exceptions has to, but two of the library's rules don't hold there:
- **Nothing stops a fraction or a missing number.** A fraction is cut off, and a missing number is
  taken as 0. Set each field by name, since a place and a choice of lanes both begin with a `kind`.
- **A stack can't be shared.** A `plates_Stack` gives wrong answers if it's passed between two parts
  of a program that each link the archive.

A comment in plates.h lists three of `Stack`'s claims as not proved, including that a refusal changes
nothing. They're proved for each method in turn, as `stet prove --list-claims` shows.
