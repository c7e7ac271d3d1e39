# Dice faces for glass tables
A glass gaming table reads dice from underneath, where crumbs add dots and smudges hide them. This
command is for the people who make those dice. It designs dot patterns that are so unlike each other
that the table can still tell the die, the face and how it lies. It can also answer the table's
readings.

Each face is a small grid of dots. The command walks through the grids in order, and keeps each one
that differs in enough places from every turn and mirror image of those already kept, and of itself.
That number of places is the set's *distance*. A reading with fewer wrong dots than half the distance
is always right. That rule and the search are [proved](#whats-proved), while the handling of files,
options and drawings is [only tested](#whats-only-tested).

## Designing a set and reading it
Build the program, and design two six-sided dice. This saves the set in set.txt, which mustn't hold
anything yet, and draws a sheet for printing in dice.svg.

    stet build
    tmp/main --dice 2 --save set.txt --svg dice.svg

It draws the dice, and reports how 100,000 simulated dirty throws were read. The output includes:

    Die 1
      1            2            3            4            5            6
      · · ● ● ●    ● · · ● ·    ● ● · · ·    ● · ● ● ·    · ● ● · ●    ● · ● · ●
      ● ● · · ·    ● · · ● ·    ● ● · · ·    ● ● ● ● ●    ● · · ● ·    ● ● ● · ·
      · · · · ·    · ● ● · ·    ● ● · ● ●    ● · ● · ·    · ● ● ● ·    · ● ● · ●
      · · · · ·    · · · · ·    · · · · ·    ● · · · ·    ● · · · ·    ● · · · ·
      · · · · ·    · · · · ·    · · · · ·    · · · · ·    · · · · ·    · · · · ·

    wrong dots   throws   right  refused  mistaken turn  mistaken face
             0   36,091  36,091        0              0              0
             1   37,460  37,460        0              0              0
             2   18,774  18,774        0              0              0
             3    5,993   5,993        0              0              0
             4    1,383       0    1,350              0             33
             5      259       0      255              0              4
             6       35       0       35              0              0
             7        3       0        3              0              0
             8        2       0        2              0              0
           all  100,000  98,318    1,645              0             37
                         98.32%    1.65%          0.00%          0.04%

A *mistaken turn* is the right face in the wrong orientation. A *mistaken face* is another face, of
that die or another one.

Now give it a reading, which lists the rows from the top, with `#` for a dot and `.` for none. This
one is the first face above, with a crumb in its bottom right corner.

    echo '..###/##.../...../...../....#' | tmp/main --read set.txt

It answers:

    die 1 face 1 mirrored no turn 0 wrong 1

You can change the set later, and the dice that stay keep their faces and their numbers. These
commands add a four-sided die and a twenty-sided one, and then drop die 2.

    tmp/main --load set.txt --add 4,20 --save set.txt
    tmp/main --load set.txt --drop 2 --save set.txt

## Options
| Option | Default | Meaning |
|-|-|-|
| `--grid` | 5 | Cells along each side of a face, from 3 to 6 |
| `--distance` | 7 | The fewest places in which any two faces may differ |
| `--dice`, `--faces` | 5, 6 | How many dice, and how many faces on each |
| `--add 4,6,20` | | Designs dice with these numbers of faces, after any that were loaded |
| `--drop N` | | Takes die N out of the loaded set, before any are added |
| `--throws` | 100000 | How many throws to simulate, or 0 for none |
| `--crumbs` | 4 | The percentage of empty cells that gain a dot |
| `--smudges` | 4 | The percentage of dots that are hidden |
| `--seed` | 1 | The same seed gives the same throws |
| `--svg FILE` | | Also draws the dice in FILE, which may be a pipe, for printing |
| `--load FILE` | | Starts from the dice in FILE, with its grid and distance |
| `--save FILE` | | Also writes the set to FILE, which has to be new, empty or the loaded one |
| `--read FILE` | | Only answers readings from standard input, for the set in FILE |

`--dice` and `--faces` can't go with `--load` or `--add`, and `--grid` and `--distance` can't go with
`--load`. `--drop` needs `--load`, and `--read` takes no other option. No option can be given twice.

A larger distance copes with more dirt, but leaves room for fewer faces. Five six-sided dice can have
a distance of up to 4 on a grid of 4 by 4, 8 on 5 by 5, and 14 on 6 by 6.

The command exits with 1 if the search yields too few faces. It exits with 2 for a wrong option, a set
that can't be loaded, a drop that can't be made, a file that `--save` may not replace or a bad reading.
It exits with 3 if it couldn't write its output or a file.

## Readings
With `--read`, each line of standard input is written like a face, and gets one answer at once:

| Answer | Meaning |
|-|-|
| `die 5 face 2 mirrored yes turn 90 wrong 1` | That face, mirrored left to right or not and then turned clockwise, differs from the reading in that many cells |
| `refused` | No face is less than half the distance away |
| `bad reading` | The line isn't a face of this grid. It carries on, and exits with 2 at the end |

## Limits
- The table has to know where a die's cells are. One that sees only dots could misplace the grid, and
  a reading that's a whole cell off may give another face.
- After a drop, a running `--read` has to be restarted, since it loads the set only once. The old dice
  have to leave the table too, since they may be read as new dice that have taken their room. If the
  last die is dropped, its number is used again.
- Deleting a die's line by hand renumbers the later dice, so use `--drop` instead. A file that's cut
  just after a face loads as a smaller set.
- The sheet has one row for each die, so twelve faces of 5 by 5 take 380 mm. Shrinking it to fit the
  paper changes the 4 mm between cells.
- A sheet or a set that's sent to standard output is mixed with the drawings.
- The set is saved last, so a run that fails to save has already printed its dice, and may already
  have written its sheet.
- Adding to a huge set can take about four times as long as designing it, since it walks the grids
  again. For 29,000 dice on 6 by 6 at distance 5, it took 9.7 s against 2.7 s.

## What's proved
`stet prove` checks that these hold for every grid, distance, set of dice and seed. They're about the
tuned code itself. A loaded set's distances are checked as it's loaded and after a drop, and nothing
else is checked again as it runs.

The proofs are about dice and counts in memory. Reading and writing options, files, drawings and
answers is only tested.

- Any two faces in a set, loaded or new, are at least its distance apart, however they're turned or
  mirrored, and so is each face from its own turned and mirrored forms. No face is dealt twice. The
  bit tricks really do turn and mirror a grid.
- The search passes over no grid that fits: each new face is the first grid that could be kept beside
  the loaded faces and the new ones before it. "Too few faces" is only reported if no grid at all
  could join them.
- A new set has the grid, the distance and the sizes of dice that were asked for. Added dice have the
  sizes that were asked for, and the search's faces are dealt round them in turn.
- Dice that are made from a file's faces have just those faces, in that order and that way up, with a
  gap in their numbers for each dropped die. Faces that are refused as too close really are.
- Adding changes no loaded die's number, faces, order of faces or way up.
- `--drop` takes out just the named die. The others keep their numbers and faces, and new dice are
  numbered on from the last that's left.
- A run only tries to save once printing has succeeded, and gives both steps the same dice. If the
  save succeeds, it exits with 0.
- Until a die is added, a clean reading of a dropped die is refused, however it lies. A reading that
  gave any other die gives the same number, face and orientation after the drop.
- For a die that's in the set, a reading with fewer wrong dots than half the distance gives the right
  die, face and orientation. It's only ever mistaken if it has more than half. This doesn't cover a
  dropped die, which may be read as a new die that has taken its room.
- The reader answers exactly when a face is less than half the distance from what it saw. The index
  that `--read` uses gives the same answers.
- Throws are made in batches. Within a batch, each throw is counted once, in the row for its wrong
  dots. It counts as right exactly when the reader would give its die, face and orientation, as refused
  exactly when the reader has no answer, and as a mistaken face exactly when the die or face is wrong.
- The counts add up to the number of throws that was asked for. All throws with fewer wrong dots than
  half the distance are counted as right, and no others.

The proofs cover runs that finish, and don't rule out a panic or a search that never ends. They rely
on three tables of bit patterns, which the build checks. The lemmas are in src/proofs/.

## What's only tested
`stet test --thorough --scripts` runs the tests. They check these things, which no proof covers:
- That the batches roll the right throws, each of them once, and that a whole run keeps the rows and
  the split into refused and mistaken that its batches counted. The counts are compared with those
  from making, reading and judging each throw singly, at distances from 1 to 10 and at 13, and for
  dice of different sizes.
- That `grid.distance`, the one line that the claims and the code both measure by, counts the cells
  that differ.
- The odds of each landing, and of crumbs and smudges.
- That a run finishes, and how soon. test/full_size.py tries each grid at each distance from 1 to 21,
  and test/speed.py walks four million grids at distances from 1 to 8.
- That loading gets a file's grid, its distance and all of its dice, and that saving writes them.
- That `--read` answers for the set in its file, and the text of readings and their answers.
  test/sets.py extends sets of 2,000 dice, and checks 100,000 answers for each, before and after a drop.
- That drawings, files, answers and messages call each die by its own number.
- That a crash or a failing disk leaves the old file or the new one, and that two runs that change
  one file at once don't lose a new die or bring back a dropped one, however they name it.
- That `--save` replaces only the loaded file or an empty one, and that the sheet and the set never
  share a file.
- That a run that fails drops nothing from the file, or warns that it may have, and that it undoes no
  change of a second run's, within the limits under "Saving".
- Reading the options, the exit codes, and the text of the report and of "too few faces",
  including the number of grids walked.
- Both drawings. test/full_size.py reads the faces back from them, and measures their distances again.

The search is also compared with a plain walk that shares none of its code, from an empty set and
beside given faces, and with known results for 5 by 5 and 6 by 6.

## A set's file
The first line gives the grid and the distance, as in this set of two dice:

    grid 4 distance 4
    #.#./#.../..../.... .###/.#../#.../....
    ...#/##../..../.... #.##/..#./#.../.... ..##/#..#/#.../.... ###./#.##/#.../....

Each die has a line, with its faces in order. A face is its upright rows from the top, with `#` for a
dot and `.` for none. A handmade file may have its faces in any order or orientation, and blank
lines, extra spaces and Windows line endings are ignored. A file is refused if it has no dice, a
malformed line or faces that are too close.

Adding dice never changes the ones that are there. The walk starts again from the first grid, and
keeps each that fits beside all the faces so far.

## Saving
`--save` replaces its file whole, once everything else has succeeded. It replaces no file but the one
that the run loaded, by any name, or an empty one. It can also write to a new name, a pipe, a terminal
or a standard stream. Any other file is refused with exit 2, so load it or remove it first.

If the loaded file changes or goes during the run, or a file that isn't empty appears at a new name,
the run exits with 3 and leaves it so. `--svg` can't name the file of `--load` or `--save`, but it
does replace any other.

If the disk fails just after a drop has replaced the file, the run puts the old file back. If it can't,
or another run has changed the file since, it warns that the die may be gone.

Runs that save one file take turns, but some timings can't be settled:
- Other programs don't take turns. A change that one makes in the instant between a run's last look at
  the file and its replacing it is lost. A new name is safe from this, unless it's reached by a link.
- While a failed drop is waiting to put the old file back, other runs can load the new one. If they
  leave exactly the same bytes in it, as a repeat of `--drop 5 --add 12` does, the old file is still
  put back, though they exited 0.
- On a disk that has no locks, a failed drop can mistake another run's identical save for its own.

## Dropping a die
A dropped die isn't drawn, thrown, counted or saved, and its faces are free for `--add`. The set must
have that die, and at least one die must be left or added. Without `--save`, the file is left alone.

The other dice keep their numbers, so the table's answers for them don't change. In the file, the line
`dropped` holds the number of a die that's gone. This is the set under "A set's file" after `--drop 1`:

    grid 4 distance 4
    dropped
    ...#/##../..../.... #.##/..#./#.../.... ..##/#..#/#.../.... ###./#.##/#.../....

New dice are numbered on from the last die that's left, and never fill a gap before it. No `dropped`
line is written after that die, and in a handmade file one there is ignored.

## Speed
A grid is one 64-bit word. The search sieves 262,144 of them at a time (src/sieve.stet), and looks up
the few survivors among the faces (src/region.stet, src/nearby.stet, src/adjacent.stet). Throws are
rolled eight at a time (src/rolls.stet), and only those dirty enough to be mistaken are looked up.

These are for six-sided dice, on four busy shared cores with AVX-512. Quiet ones took about a third
less time, and a build with only AVX2 takes about twice as long.

| Grid | Distance | Dice | Throws | Time | Memory |
|-|-|-|-|-|-|
| 5 | 7 | 5 | 100,000 | 3 ms | 2.8 MB |
| 5 | 7 | 5 | 100 million | 490 ms | 2.8 MB |
| 6 | 14 | 5 | 100,000 | 30 ms | 2.8 MB |
| 6 | 15 | 5 | None, as all 69 billion grids yield too few faces | 80 ms | 2.9 MB |
| 6 | 12 | 30 | 20 million, with 10% crumbs | 170 ms | 2.9 MB |
| 6 | 10 | 200 | 5 million, with 10% crumbs | 100 ms | 3.2 MB |
| 6 | 7 | 2,000 | 1 million | 100 ms | 4.8 MB |

At a distance of 6 or less, faces come so close together that the search mostly runs on one core.
Four million grids still take at most about 5 s, and so does all of 5 by 5. Only huge sets cost more:
- At distances 3 to 6, the time grows faster than the faces. On 6 by 6, 240,000 faces take 11 s at
  distance 3, and the whole walk takes 3 minutes at distance 5.
- At distances 1 and 2, each face takes about 300 bytes. All of 5 by 5 needs up to 1.2 GB, and the
  billions of faces of 6 by 6 won't fit in memory.

Loading 2,000 six-sided dice and adding one takes about 0.1 s on 6 by 6 at distance 7. Readings have an
index of their own (src/reader.stet), and 100,000 of them take about 0.4 s. Dropping a die takes about
as long again as loading the set.
