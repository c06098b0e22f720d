# Notes

## Open questions
- **May `&refused.problem` stop converting to a `plates_Problem *`?** A refusal keeps its well twice:
  as a C struct, so that `plates_describe(&refused.problem)` compiles, and as a `Well`, so that a
  call accepts it. Dropping either would break a planner that builds today, so both stay.

## Rules that must always hold
A normalization that goes through is a transfer, so each rule of a transfer holds for it too.

1. A transfer never changes the total volume, or the total of any ingredient, across the wells and
   the waste.
2. A call that's refused changes nothing. A transfer that would overdraw or overflow any well is
   refused, and any other transfer between real wells goes through.
3. A tip never takes the liquid that's too low to reach, and no well holds more than its capacity.
4. A well never gains an ingredient that its sources lacked. A tip takes its fair share of each
   ingredient, to the nearest whole unit.
5. The diluent that's quoted is the least that brings a well down to the target, and it fits.
6. A well's history has everything that went into the mixture that's there now, and nothing else.
7. No plate in a stack has more than 1024 rows or 1024 columns, and no smaller one is refused for
   its size.
8. Every destination that a normalization makes holds exactly the final volume, with at most one
   unit of the ingredient more than the target allows. It has the least diluent that would reach
   the target if tips didn't round. What it already held counts as diluent, and stays in it, with
   its other ingredients and its history.
9. A pair that's skipped, even as too full, moves nothing and stops no other pair.
10. A preview says exactly what the call would then do.
11. No call of plates.hpp accepts a floating-point number, or a format, well, column, portion,
    target or move that was built from one, or from only some of its parts. Such code doesn't
    compile, and the same with whole numbers of any type does. Assigning to a field isn't covered.
12. A `plates::Stack` never gives a wrong answer because another part of the program made or
    changed it.

## Other rules
**Plates and fills**
- There's no limit on a well's capacity, or on the number of plates or ingredients.
- A well whose dead volume is its whole capacity takes liquid, and never gives any.
- An ingredient's amount has a unit of its own, and isn't a part of the volume.
- Any 64-bit number can name an ingredient, even a negative one.

**Transfers**
- Liquid that arrives in a transfer can't be drawn by that transfer, so a serial dilution takes a
  call for each step.
- The tips of a list of moves draw in the list's own order.
- If a tip's share is 0.4 of a unit, a whole 1536-well plate can get none, and the 614 units stay in
  the trough.
- Nothing can be drawn from the waste, and it never overflows.
- Two plates line up if one's rows are a multiple of the other's, and for a plate copy their columns
  too. Others, such as 48 wells and 96, are refused.
- An empty source is an overdraw, and stops a whole plate copy. For a partly filled plate, the
  caller lists the moves.
- When several moves of a transfer are at fault, the refusal is for the first bad draw, or failing
  that the first bad dispense. What it calls available is what the earlier moves left.

**Histories**
- A move or a fill of no volume is accepted, and leaves nothing in any history.
- A well may be its own destination, and that shows in its history.
- A well that's drawn down to a dead volume isn't dry, and keeps its history.
- A well that gave only diluent, or a trace that rounded to nothing, still contributed.
- The waste has no history.

**Diluent quotes**
- If the diluent wouldn't fit, the refusal says how much it would be, unless the diluted volume
  would pass 64 bits, which is refused as too large.

**Normalizations**
- An empty diluent well counts as having none of the ingredient. So a sample that needs no diluent
  is still made, and any other that isn't skipped is an overdraw.
- The diluent well may also be a pair's sample, or if it's empty, a destination.
- If both wells of a pair are missing, the refusal names the sample.
- A preview takes no step number.
- A well that a normalization fills is still as it was to its later pairs, as a sample or as
  diluent. So as a sample it's skipped as empty, or if it was loaded, as too weak.
- If rounding leaves the diluent as strong as the target partway through a normalization, that's no
  refusal. A later sample that needs diluent is skipped as too strong.
