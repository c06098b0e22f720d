# Notes

## Open questions
- **Do the wells of a multiwell transfer move at once, or in turn?** We assume at once, as a
  multichannel head does: every tip draws, and then every tip dispenses. So liquid that arrives in a
  transfer can't be drawn by that transfer, and a serial dilution takes a call for each step.
- **Is an ingredient's amount a part of the volume?** We assume not. It has a unit of its own, such
  as femtomoles in a volume of nanoliters, and plain diluent is volume with no ingredients.

## Rules that must always hold
1. A transfer never changes the total volume, or the total of any ingredient, across the wells and
   the waste.
2. A transfer that would overdraw or overflow any well changes nothing, and any other transfer
   between real wells goes through.
3. A tip never takes the liquid that's too low to reach, and no well holds more than its capacity.
4. A well never gains an ingredient that its sources lacked. A tip takes its fair share of each
   ingredient, to the nearest whole unit.
5. The diluent that's quoted is the least that brings a well down to the target, and it fits.
6. A well's history has everything that went into the mixture that's there now, and nothing else.
