# Notes

## Open questions
None.

## Rules that must always hold
1. A transfer never changes the total volume, or the total of any ingredient, across the wells and
   the waste.
2. A transfer that would overdraw or overflow any well changes nothing, and any other transfer
   between real wells goes through.
3. A tip never takes the liquid that's too low to reach, and no well holds more than its capacity.
4. A well never gains an ingredient that its sources lacked. A tip takes its fair share of each
   ingredient, to the nearest whole unit.
5. The diluent that's quoted is the least that brings a well down to the target, and it fits.
6. A well's history has everything that went into the mixture that's there now, and nothing else.
7. No plate in a stack has more than 1024 rows or 1024 columns, and no smaller one is refused for
   its size.
8. No call of plates.hpp accepts a floating-point number, or a format, well, column, portion, target
   or move that was built from one, or from only some of its parts. Such code doesn't compile, and
   the same with whole numbers of any type does. Assigning to a field isn't covered.
9. Every destination that a normalization makes holds exactly the final volume, with at most one
   unit of the ingredient more than the target allows. It has the least diluent that would reach
   the target if tips didn't round, counting all that it already held as diluent.
10. A preview says exactly what the call would then do.
11. A refused normalization changes nothing, and one that goes through keeps every rule of a
    transfer.
12. What a normalization's destination already held stays in it, with its other ingredients and its
    history.
13. A normalization whose destinations are all empty gives just what it gave before a destination
    could be loaded.
14. A pair that's too full moves nothing, and stops no other pair.
15. A stack never gives a wrong answer because another part of the program made or changed it.

## Other rules
- A plate needs a row, a column and a capacity of at least 1. Its dead volume is anything from 0 to
  the whole capacity, in which case its wells take liquid and never give any. Capacity and the
  number of plates have no limit.
- A plate that's too large is refused as a bad format, with a message that gives the limit. A
  refused plate uses up no plate number.
- There's no limit on ingredients, though many of them over a large plate can fill the memory.
- The planner calls plates.hpp, and never the generated C header, where rules 8 and 15 can't be
  kept.
- An ingredient's amount has a unit of its own, such as femtomoles in a volume of nanoliters, and
  isn't a part of the volume. Plain diluent is volume with no ingredients.
- In one transfer, every tip draws before any dispenses. So liquid that arrives in a transfer can't
  be drawn by that transfer, and a serial dilution takes a call for each step.
- Each tip rounds by itself, so the errors of many tips may add up. If a tip's share is 0.4 of a
  unit, a whole 1536-well plate can get none, and the 614 units stay in the trough.
- A share that's exactly halfway between two whole units rounds to the even one.
- Tips that draw from the same well draw in turn, each from what the last one left. A list goes in
  its own order, a column from the top down, and a plate a column at a time, from the left.
- Any 64-bit number can name an ingredient, even a negative one.
- A move or a fill of no volume is accepted, and leaves nothing in any history.
- A well may be its own destination. That shows in its history, but a well is never listed as its
  own contributor.
- A well's history starts afresh when it's drawn dry. If a dead volume is left, so is its history.
- A history lists what went in, and not what was drawn out. A well that gave only diluent, or a
  trace that rounded to nothing, still contributed. The waste has no history.
- History is never freed, even when no well's history reaches it any more.
- Nothing can be drawn from the waste, and it never overflows.
- A fill of a real well is refused only if it has a negative volume or amount, lists an ingredient
  twice, has an ingredient but no volume, doesn't fit, or would take the stack's total volume, or
  its total of an ingredient, past the largest 64-bit integer.
- Two plates line up if one's rows are a multiple of the other's, and for a plate copy their columns
  too. Others, such as 48 wells and 96, are refused.
- An empty source is an overdraw, and stops a whole plate copy. For a partly filled plate, the
  caller lists the moves.
- The diluent quote takes diluent to have none of the ingredient. A well that would meet the target
  with a unit less of liquid is refused as already weaker. If the diluent wouldn't fit, the refusal
  says how much it would be, unless the diluted volume would pass 64 bits, which is refused as too
  large.
- When several moves of a transfer are at fault, the refusal is for the first bad draw, or failing
  that the first bad dispense. What it calls available is what the earlier moves left.
- In a normalization, an empty diluent well counts as having none of the ingredient. So a sample
  that needs no diluent is still made, and any other that isn't skipped is an overdraw.
- The diluent well may also be a pair's sample, or if it's empty, a destination.
- If both wells of a pair are missing, the refusal names the sample.
- A destination may end far below its target, and isn't skipped for it.
- A preview takes no step number.
- A well that a normalization fills is still as it was to its later pairs, as a sample or as
  diluent. So as a sample it's skipped as empty, or if it was loaded, as too weak.
- A loaded destination is refused if it or the diluent well had any of the ingredient before the
  call, even if it needs no more diluent, or earlier tips take the last of that ingredient away.
  The refusal names the diluent well only if the destination has no fault of its own.
- A pair is skipped as too full if what its destination holds and its sample volume come to more
  than the final volume. A later pair may use that destination. But a pair that comes after the one
  that fills it is refused as not empty, even if it would have been too full.
- If rounding leaves the diluent as strong as the target partway through a normalization, that's no
  refusal. A later sample that needs diluent is skipped as too strong.
