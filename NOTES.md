# Notes

## Open questions about the spec
- **Should a dirtier reading be guessed at?** The spec allows a refusal or a mistake. The reader
  refuses unless a face is less than half the distance away, since throwing again costs a player
  less than a wrong score does.
- **Does "orientation" include mirroring?** A real die can't land mirrored, but a table's camera may
  mirror it. The reader tells all eight forms apart, and the simulation throws all eight.

## Rules that must always hold
1. Any two faces, however turned or mirrored, differ in at least the chosen number of places. So
   does each face from its own turned and mirrored forms.
2. A reading with fewer wrong dots than half that distance gives the right die, face and orientation.
3. The search keeps exactly the grids that a walk in order would keep, and passes over none that fits.
4. No face is on two dice, or twice on one.
5. The report counts each throw once, and calls it right only if die, face and orientation all are.
6. If the search yields too few faces, the command says so, and draws no dice.
