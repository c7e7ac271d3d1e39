# Notes

## Open questions about the spec
- Should `--svg` refuse a file that holds a set? It can't name the file of `--load` or `--save`, but it
  replaces any other, so `--svg set.txt` alone still wipes a set. Rules 12 and 14 are taken to be about
  `--save`, since a sheet is often drawn again over the last one.

## Rules that must always hold
1. Any two faces in a set, old or new, however turned or mirrored, differ in at least its distance's
   number of places. So does each face from its own turned and mirrored forms.
2. A reading with fewer wrong dots than half that distance gives the right die, face and orientation,
   in every set. One that isn't so close to any face is refused.
3. The search keeps exactly the grids that a walk in order from the first grid would keep beside the
   loaded faces, and passes over none that fits.
4. No face is on two dice, or twice on one.
5. The report counts each throw once, and calls it right only if die, face and orientation all are.
6. If the search yields too few faces, the command says so, and draws no dice.
7. Saving, loading and adding never change an existing die: its number, its faces, their order or
   which way up they are. Nor does dropping another die.
8. `--save` replaces its file whole, and only in a run that exits 0.
9. A set gives the same drawings and report whether it was just designed or loaded.
10. A dropped die is in no drawing, throw or saved set of that run.
11. A run that fails drops nothing from the file, or warns that it may have.
12. No save, whether it succeeds or fails, undoes a change for which another run exited 0, however
    each names the file.
13. A run that exits 0 has left both the sheet and the set that it was asked for.
14. A save never takes a die out of a file, unless that run loaded the file and dropped that die.

## Other rules that a user would notice
- The walk counts in binary, with the top left cell as the lowest bit, and stops once it has enough
  faces. So a small set leaves the bottom of the grid empty.
- "Too few faces" is about this walk. A cleverer search might find more at the same distance.
  It counts only new faces. It only suggests changes that this run's options allow, which may be
  none, and doesn't promise that they'll be enough.
- New faces are dealt round the new dice in turn, like cards, skipping full ones. So changing
  `--dice` changes which die has which, and `--add 6,6` differs from adding 6 twice.
- New dice are numbered on from the last die that's left, and never fill a gap before it. So a dropped
  die's number is only used again once no later die is left.
- A file has to load before a die can be dropped, so `--drop` can't mend faces that are too close.
- Faces are drawn upright, as they look from outside the die. The reader names the face that's
  against the glass, and not the one on top.
- A simulated throw picks each die equally often, then each of that die's faces, and then each of
  the eight orientations. Each cell gets dirty independently.
- The report has no row for a number of wrong dots that never came up. A share that would round to
  0% or 100% without being so is shown as `<0.01%` or `>99.99%`.
- `--svg` replaces the file. Its cells are 4 mm apart, and its dots are 3 mm across.
- The set is saved last, so a run that fails to save it has already printed its dice. If the disk
  fails just as the new file takes the old one's place, the run exits 3 with either one there, whole.
  A run that was dropping a die from that file puts the old one back, but only over its own save. It
  warns if that fails too, or if another run has changed the file since.
- If `--save` names the loaded file, by any name, and it has changed or gone since, the run exits 3
  and leaves it so. Otherwise another run's new dice would be lost.
- A hard link counts as the loaded file, but a save replaces only the name that `--save` gives, so
  the two names are separate files from then on.
- `--svg` can't name the file of `--load` or `--save`, by any name and even if it's new, as one
  would replace the other: exit 2.
- A set's file is checked for malformed lines before its distances, and only the first fault is named.
- In a set's file and in readings, tabs count as spaces, and a byte-order mark at the start is ignored.
- `--read` exits 2 if it can't read standard input, and 3 if it can't write an answer.
- A file that `--save` may not replace is refused after the set has loaded, and before the search.
  Only a file of no bytes is empty. A set that's piped to `--load` isn't the file that it came from.
- `--save /dev/fd/3` counts as a stream. If that's a file that isn't empty, the run exits 3 as it saves.
