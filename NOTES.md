# Notes

## Rules that must always hold
1. Any two faces in a set, old or new, however turned or mirrored, differ in at least its distance's
   number of places. So does each face from its own turned and mirrored forms. No face is on two dice,
   or twice on one.
2. A reading with fewer wrong dots than half that distance gives the right die, face and orientation,
   in every set. One that isn't so close to any face is refused.
3. The search keeps exactly the grids that a walk in order from the first grid would keep beside the
   loaded faces, and passes over none that fits. If it yields too few, the command says so, and draws
   no dice.
4. The report counts each throw once, and calls it right only if die, face and orientation all are.
5. Saving, loading, adding and dropping another die never change a die: its number, its faces, their
   order or which way up they are. A set gives the same drawings and report whether it was just
   designed or loaded.
6. A dropped die is in no drawing, throw or saved set of that run.
7. A run that exits 0 has left both the sheet and the set that it was asked for.
8. A save loses no die and no other run's work.
   - `--save` replaces its file whole, and only in a run that exits 0. The exception is a disk that
     fails just as the new file takes the old one's place: the run exits 3, with either one there.
   - It never takes a die out of a file, unless that run loaded the file and dropped that die. A run
     that fails drops nothing from the file, or warns that it may have.
   - Whether it succeeds or fails, it undoes no change for which another run exited 0, however each
     names the file. So a failed drop puts the old file back only over its own save.

## Other rules that a user would notice
- The walk counts in binary, with the top left cell as the lowest bit, and stops once it has enough
  faces. So a small set leaves the bottom of the grid empty.
- "Too few faces" is about this walk. A cleverer search might find more at the same distance.
  It counts only new faces. It only suggests changes that this run's options allow, which may be
  none, and doesn't promise that they'll be enough.
- New faces are dealt round the new dice like cards, skipping full ones. So changing `--dice` changes
  which die has which, and `--add 6,6` differs from adding 6 twice.
- Faces are drawn upright, as they look from outside the die. The reader names the face that's
  against the glass, and not the one on top.
- The sheet's dots are 3 mm across.
- A simulated throw picks each die equally often, then each of that die's faces, and then each of
  the eight orientations. Each cell gets dirty independently.
- The report has no row for a number of wrong dots that never came up. A share that would round to
  0% or 100% without being so is shown as `<0.01%` or `>99.99%`.
- In a set's file and in readings, tabs count as spaces, and a byte-order mark at the start is ignored.
- A set's file is checked for malformed lines before its distances, and only the first fault is named.
- A file has to load before a die can be dropped, so `--drop` can't mend faces that are too close.
- `--read` exits 2 if it can't read standard input.
- `--svg` is refused with exit 2 for any name of the run's own set, even if that file is new.
- A file that `--save` may not replace is refused after the set has loaded, and before the drop and
  the search. Only a file of no bytes is empty. A set that's piped to `--load` isn't the file that it
  came from.
- A hard link counts as the loaded file, but a save replaces only the name that `--save` gives, so
  the two names are separate files from then on.
- `--save /dev/fd/3` counts as a stream. If that's a file that isn't empty, the run exits 3 as it saves.
