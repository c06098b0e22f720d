# Reviews

## 2027-01-07, of d9a5e8c
**No bug was found.**

### What was tried
All of it went through plates.hpp and a release build.
- 40,000 random protocols, 5.7 million calls in all, against a new model in exact fractions. They
  used every call, numbers up to 2^63 - 1, ties, missing wells, and wells in two roles at once, with
  both empty and loaded destinations. Every answer, refusal and history agreed. A tenth of them ran
  under the address and undefined-behavior sanitizers.
- The edges of a loaded destination: 0, 7, 30, 75 and 76 under a sample volume of 25, a trace of dye
  in the trough, and the same call twice.
- Size: a loaded plate of 1024 by 1024, a million wells pooled into one, 500,000 plates, 200,000
  ingredients, 200,000 small normalizations on a large stack, and a history a million moves deep,
  read on a thread with a 64 KB stack. None took over 8 seconds.
- Eight threads previewing one stack, and 6000 stacks that were filled on one thread, then moved and
  freed on another. The answers were right, and memory didn't grow.

### For the owner to decide
Each of these is as README.md or NOTES.md says, but could hurt a user. The plates and the trough are
those of the last ticket, the trough holds plain diluent, and the final volume is 100.

1. **One weak sample stops a whole loaded plate, and the message doesn't say why.** This is the open
   question in NOTES.md. With a target of 10 in 1 and 30 loaded, a sample at 14.2 is made and one at
   9.9 is skipped, but one at 10 or at 14 refuses the whole call. The message is "plate 1, row 0,
   column 0 already has liquid, or an earlier pair fills it", which is true of every well on a
   loaded plate. One unit of dye in the trough gives the same message, and it names the destination,
   not the trough. Should such a pair be skipped, and should the refusal give its cause?
2. **A destination can be made at half of the target, or with none of the ingredient.** A sample of
   100 with 50,100 of dye, for a target of 10 in 1, is made as 1 + 99, 501 in 100. A sample of 100
   with 4 of dye, for a target of 1 in 200, is made as 12 + 88, 0 in 100. The lines are true, but a
   planner that looks only for skips would use both wells. Smaller units help: of volume in the
   first case, and of amount in the second. Should a pair that ends far below the target be skipped?
3. **A fractional target is cut off.** With `double strength = 2.9`, a normalization to
   `{strength, 1}` compiles with only a warning, and ends at 2 in 1. You chose to leave braces to
   the compiler, but a target is always written in them, and is the number that's likeliest to have
   a fraction. In C++20, `moves.emplace_back(a1, a2, part * 100)` with a `part` of 0.29 moves 28,
   with no warning even under `-Wall -Wextra -Werror=narrowing`. Should the header refuse those too?

Three gaps that you've already settled are as described: tips whose share is 0.4 of a unit leave a
whole plate with none, history is never freed, and ten ingredients over the largest plate take 2 GB.

## 2027-01-07, a second review, of 9eddb86
**Two bugs were found,** both through plates.hpp and a release build.

### 1. A stack that's filled in a planner's shared library reads as empty in its main program
**Input.** A planner has a shared library of its own, and both parts link the out/libplates.a that
README.md builds. It won't link if either part leaves that out.

```cpp
// load.cpp
#include "plates.hpp"
void load(plates::Stack &stack) {
  for (int n = 0; n < 96; n++) stack.fill({0, n % 8, n / 8}, 150, {{1, 1500}});
}
```
```cpp
// main.cpp
#include <iostream>
#include "plates.hpp"
void load(plates::Stack &stack);
int main() {
  plates::Stack stack;
  plates::Well a1{stack.add_plate({8, 12, 200, 10}), 0, 0};
  load(stack);
  std::cout << stack.contents(a1).volume << "\n";
  stack.fill(a1, 200);
  std::cout << stack.contents(a1).volume << "\n";
}
```
```sh
flags="-std=c++17 -O2 -Wall -Wextra -iquote out -iquote hosts/cpp -pthread"
c++ $flags -fPIC -shared load.cpp out/libplates.a -o libload.so
c++ $flags main.cpp ./libload.so out/libplates.a -o planner && ./planner
```

**The right answer.** It prints 150, and the fill is refused, since 350 won't fit in 200 (rule 3 in
NOTES.md). Neither README.md nor plates.hpp says that a stack can't be passed like this.

**What it did.** It printed 0 and then 200, with no warning when it was built or run. All 96 wells
read as empty, in 200 runs out of 200. Before the last fill, A1 has no history, and drawing 40 from
it is an overdraw. After it, A1 holds 200 with no dye.

A small trial wouldn't show it, since 8 filled wells read correctly, and 9 all read as empty. The
answers are right if both files are linked into one program, or if both parts link a libplates.so
that's built with `--shared`, which README.md doesn't mention.

### 2. Listing a campaign's contributors takes minutes if its source was mixed or topped up
**Input.** Make 500 plates of `{32, 48, 12'000, 1'000}`, as hosts/cpp/large_test.cpp does, in either
of these ways. Then call `contributors` once for each of their 768,000 wells.
- **From a source plate** of that format, with 12,000 in each well and 36,000 of that well's own
  dye. Each new plate is a copy of 20 a well. Before each copy, mix the source five times, each by
  `copy_plate(0, 0, Lanes::all(), Lanes::all(), 500)`.
- **From a trough** of `{1, 1, 100'000'000, 1'000'000}` that holds 20,000,000. Each column gets 100
  a well by `transfer_column`, and then a fill of 3200 tops the trough up.

**The right answer.** One contributor for each well, in seconds. Mixing and topping up change none
of the answers.

**What it did.** It gave one contributor each time, but took minutes:

| Source | All of the `contributors` calls |
|-|-|
| The plate, never mixed | 0.2 s |
| The plate, mixed | 254 s |
| The trough, filled once with 96,800,000 | 0.2 s |
| The trough, topped up | 503 s |

No one call is slow, but the total grows at least with the square of the campaign. With top-ups, the
first 100 plates took 13 s and the first 250 took 98 s, though making all 500 took 0.4 s.

### What else was tried
None of this found a bug.
- The C++ tests as C++20 and C++23, and with `-flto`, `-Ofast`, `-static`, `-fshort-enums` and
  debug containers. Both of README.md's examples.
- 38 odd ways to write a call or move a stack, such as too many or too few braces, volatile and
  wrapped numbers, other floating-point types, and a stack that's moved onto itself. An `__int128`
  is cut to 64 bits, as in any C++ call, and short braces are listed below.
- Four threads making a process's first calls at once, 2000 times. A stack that's used before and
  after `main`, in a thread's own storage, and after a fork.
- 300,000 ingredients numbered in seven awkward patterns, a plate that's filled and emptied 1000
  times, and 500,000 ingredients sent to the waste. Each took under a second.

### For the owner to decide
1. **A number that's left out of braces is taken as 0.** `fill({1, 2}, 100)`, meant as a row and a
   column, fills plate 1, row 2, column 0. `transfer_all({{a1, a2}})` goes through and moves nothing.
   Neither warns with README.md's flags. A place or a pair that's short doesn't compile. Should the
   same go for a well, a column, a portion and a move?
2. **A normalization can throw after it has moved the liquid.** README.md says that running out of
   memory ends the process. With `operator new` made to fail, `normalize` threw `std::bad_alloc`
   instead. If that was its last allocation the destination was made, and otherwise it wasn't. A
   planner that catches every exception could take either for a refusal. Should it end the process,
   or should README.md say that only `Refused` means that nothing changed?
