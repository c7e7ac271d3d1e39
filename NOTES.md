# Notes

## Open questions about the spec
- **Should a dirtier reading be guessed at?** The spec allows a refusal or a mistake. The reader
  refuses unless a face is less than half the distance away, since throwing again costs a player
  less than a wrong score does.
- **Does "orientation" include mirroring?** A real die can't land mirrored, but a table's camera may
  mirror it. The reader tells all eight forms apart, and the simulation throws all eight.
- **Does the table know where a die's cells are?** It's taken to, since the spec only speaks of turns
  and mirrors. A table that sees only dots could misplace the grid, as early faces have empty edges.
  With the default dice and clean glass, 152 of the 960 readings that are one cell off give another
  face. Keeping shifted faces apart too would change every design, and yield fewer faces.
- **Should there be a limit on the number of faces?** There's none, as the spec gives none. On 6 by 6
  at distances 1 to 4, asking for billions runs out of memory or patience before "too few faces".

## Rules that must always hold
1. Any two faces, however turned or mirrored, differ in at least the chosen number of places. So
   does each face from its own turned and mirrored forms.
2. A reading with fewer wrong dots than half that distance gives the right die, face and orientation.
3. The search keeps exactly the grids that a walk in order would keep, and passes over none that fits.
4. No face is on two dice, or twice on one.
5. The report counts each throw once, and calls it right only if die, face and orientation all are.
6. If the search yields too few faces, the command says so, and draws no dice.

## Other rules that a user would notice
- The walk counts in binary, with the top left cell as the lowest bit, and stops once it has enough
  faces. So a small set leaves the bottom of the grid empty.
- "Too few faces" is about this walk. A cleverer search might find more at the same distance.
  It only suggests changes that the options allow, and doesn't promise that they'll be enough.
- Faces are dealt round the dice in turn, like cards. Changing `--dice` changes which die has which.
- Faces are drawn upright, as they look from outside the die. The reader names the face that's
  against the glass, and not the one on top.
- In a simulated throw, every die, face and orientation is equally likely, and each cell gets dirty
  independently.
- The report has no row for a number of wrong dots that never came up. A share that would round to
  0% or 100% without being so is shown as `<0.01%` or `>99.99%`.
- `--svg` replaces the file. Its cells are 4 mm apart, and its dots are 3 mm across.
