# Reviews

## 2027-01-07, of d9a5e8c
**No bug was found.**

### What was tried
All of it went through plates.hpp and a release build.
- 40,000 random protocols, 5.7 million calls in all, against a new model in exact fractions. They
  used every call, numbers up to 2^63 - 1, ties, missing wells, and wells in two roles at once, with
  both empty and loaded destinations. Every answer, refusal and history agreed. A tenth of them ran
  under the address and undefined-behavior sanitizers.
- The edges of a loaded destination: 0, 7, 30, 75 and 76 under a sample volume of 25, a trace of dye
  in the trough, and the same call twice.
- Size: a loaded plate of 1024 by 1024, a million wells pooled into one, 500,000 plates, 200,000
  ingredients, 200,000 small normalizations on a large stack, and a history a million moves deep,
  read on a thread with a 64 KB stack. None took over 8 seconds.
- Eight threads previewing one stack, and 6000 stacks that were filled on one thread, then moved and
  freed on another. The answers were right, and memory didn't grow.

### For the owner to decide
Each of these is as README.md or NOTES.md says, but could hurt a user. The plates and the trough are
those of the last ticket, the trough holds plain diluent, and the final volume is 100.

1. **One weak sample stops a whole loaded plate, and the message doesn't say why.** This is the open
   question in NOTES.md. With a target of 10 in 1 and 30 loaded, a sample at 14.2 is made and one at
   9.9 is skipped, but one at 10 or at 14 refuses the whole call. The message is "plate 1, row 0,
   column 0 already has liquid, or an earlier pair fills it", which is true of every well on a
   loaded plate. One unit of dye in the trough gives the same message, and it names the destination,
   not the trough. Should such a pair be skipped, and should the refusal give its cause?
2. **A destination can be made at half of the target, or with none of the ingredient.** A sample of
   100 with 50,100 of dye, for a target of 10 in 1, is made as 1 + 99, 501 in 100. A sample of 100
   with 4 of dye, for a target of 1 in 200, is made as 12 + 88, 0 in 100. The lines are true, but a
   planner that looks only for skips would use both wells. Smaller units help: of volume in the
   first case, and of amount in the second. Should a pair that ends far below the target be skipped?
3. **A fractional target is cut off.** With `double strength = 2.9`, a normalization to
   `{strength, 1}` compiles with only a warning, and ends at 2 in 1. You chose to leave braces to
   the compiler, but a target is always written in them, and is the number that's likeliest to have
   a fraction. In C++20, `moves.emplace_back(a1, a2, part * 100)` with a `part` of 0.29 moves 28,
   with no warning even under `-Wall -Wextra -Werror=narrowing`. Should the header refuse those too?

Three gaps that you've already settled are as described: tips whose share is 0.4 of a unit leave a
whole plate with none, history is never freed, and ten ingredients over the largest plate take 2 GB.
