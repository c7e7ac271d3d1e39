# Notes

## Open questions about the spec
- **Should a dirtier reading be guessed at?** The spec allows a refusal or a mistake. The reader
  refuses unless a face is less than half the distance away, since throwing again costs a player
  less than a wrong score does.
- **Does "orientation" include mirroring?** A real die can't land mirrored, but a table's camera may
  mirror it. The reader tells all eight forms apart, and the simulation throws all eight.

## Rules that must always hold
1. Any two faces, however turned or mirrored, differ in at least the chosen number of places. So
   does each face from its own turned and mirrored forms.
2. A reading with fewer wrong dots than half that distance gives the right die, face and orientation.
3. The search keeps exactly the grids that a walk in order would keep, and passes over none that fits.
4. No face is on two dice, or twice on one.
5. The report counts each throw once, and calls it right only if die, face and orientation all are.
6. If the search yields too few faces, the command says so, and draws no dice.

## Other rules that a user would notice
- The walk counts in binary, with the top left cell as the lowest bit, and stops once it has enough
  faces. So a small set leaves the bottom of the grid empty.
- "Too few faces" is about this walk. A cleverer search might find more at the same distance.
- Faces are dealt round the dice in turn, like cards. Changing `--dice` changes which die has which.
- Faces are drawn upright, as they look from outside the die. The reader names the face that's
  against the glass, and not the one on top.
- In a simulated throw, every die, face and orientation is equally likely, and each cell gets dirty
  independently. The table is taken to know where the grid's cells are.
- The report has no row for a number of wrong dots that never came up. A share that would round to
  0% or 100% without being so is shown as `<0.01%` or `>99.99%`.
- `--svg` replaces the file. Its cells are 4 mm apart, and its dots are 3 mm across.
