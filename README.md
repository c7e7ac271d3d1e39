# Dice faces for glass tables
A command that designs dot patterns for dice, so that a glass table can tell the die, face and
orientation from underneath, even with crumbs in the way.

It walks through the dot grids in order, and keeps each one that differs in enough places from every
turn and mirror image of those already kept, and of itself. Then it deals the faces out to dice,
draws them, and reports how simulated dirty throws were read.

## Running it

    stet build
    tmp/main
    tmp/main --grid 6 --distance 13 --crumbs 10 --svg dice.svg
    tmp/main --dice 2 --faces 20 --distance 8 --throws 0

| Option | Default | Meaning |
|-|-|-|
| `--grid` | 5 | Cells along each side of a face, from 3 to 6 |
| `--distance` | 7 | The fewest places in which any two faces may differ |
| `--dice`, `--faces` | 5, 6 | How many dice, and how many faces on each |
| `--throws` | 100000 | How many throws to simulate, or 0 for none |
| `--crumbs` | 4 | The percentage of empty cells that gain a dot |
| `--smudges` | 4 | The percentage of dots that are hidden |
| `--seed` | 1 | The same seed gives the same throws |
| `--svg FILE` | | Also draws the dice in FILE, which may be a pipe, for printing |

With no options, the output includes:

    Die 1
      1            2            3            4            5            6
      · · ● ● ●    · · · · ●    ● · ● · ●    · ● · ● ●    ● ● ● · ·    · · ● ● ●
      ● ● · · ·    · ● ● ● ●    ● ● ● · ·    · ● · ● ·    ● · · ● ●    ● · · ● ·
      · · · · ·    · ● · · ·    · ● ● · ●    · ● ● · ●    ● ● ● · ●    ● · ● · ●
      · · · · ·    ● · · · ·    ● · · · ·    · ● · · ·    ● ● · · ·    ● · ● · ·
      · · · · ·    · · · · ·    · · · · ·    · · · · ·    · · · · ·    · · · · ·

    wrong dots   throws   right  refused  mistaken turn  mistaken face
             0   36,013  36,013        0              0              0
             1   37,590  37,590        0              0              0
             2   18,743  18,743        0              0              0
             3    6,015   6,015        0              0              0
             4    1,377       0    1,333              0             44
             5      228       0      220              0              8
             6       31       0       27              0              4
             7        3       0        3              0              0
           all  100,000  98,361    1,583              0             56
                         98.36%    1.58%          0.00%          0.06%

A *mistaken turn* is the right face in the wrong orientation. A *mistaken face* is another face, of
that die or another one.

It exits with 1 if the search yields too few faces, with 2 for a wrong option, and with 3 if it
couldn't write its output. Five six-sided dice can have a distance of up to 4 on a grid of 4 by 4,
8 on 5 by 5, and 14 on 6 by 6.

## Speed
A grid is one 64-bit word. The search sieves 262,144 of them at a time (src/sieve.stet), and looks up
the few survivors among the faces (src/region.stet, src/nearby.stet, src/adjacent.stet). Throws are
rolled eight at a time (src/rolls.stet), and only those dirty enough to be mistaken are looked up.

These are for six-sided dice, on four busy shared cores with AVX-512. Quiet ones took about a third
less time, and a build with only AVX2 takes about twice as long.

| Grid | Distance | Dice | Throws | Time | Memory |
|-|-|-|-|-|-|
| 5 | 7 | 5 | 100,000 | 3 ms | 2.8 MB |
| 5 | 7 | 5 | 100 million | 490 ms | 2.8 MB |
| 6 | 14 | 5 | 100,000 | 30 ms | 2.8 MB |
| 6 | 15 | 5 | None, as all 69 billion grids yield too few faces | 80 ms | 2.9 MB |
| 6 | 12 | 30 | 20 million, with 10% crumbs | 170 ms | 2.9 MB |
| 6 | 10 | 200 | 5 million, with 10% crumbs | 100 ms | 3.2 MB |
| 6 | 7 | 2,000 | 1 million | 100 ms | 4.8 MB |

At a distance of 6 or less, faces come so close together that the search mostly runs on one core.
Four million grids still take at most about 5 s, and so does all of 5 by 5. Only huge sets cost more:
- At distances 3 to 6, the time grows faster than the faces. On 6 by 6, 240,000 faces take 11 s at
  distance 3, and the whole walk takes 3 minutes at distance 5.
- At distances 1 and 2, each face takes about 300 bytes. All of 5 by 5 needs up to 1.2 GB, and the
  billions of faces of 6 by 6 won't fit in memory.

## What's proved
These hold for every grid, distance, number of dice and seed. They're about the tuned code itself,
and nothing is checked again as it runs.

- Any two faces are at least the chosen distance apart, however they're turned or mirrored, and so is
  each face from its own turned and mirrored forms. So no face is dealt twice. The bit tricks really
  do turn and mirror a grid.
- The search passes over no grid that fits: each face is the first grid that could be kept beside the
  faces before it. If it yields too few, no grid at all could join them.
- Dealing fails exactly when there are too few faces. The dice that are printed and thrown have the
  grid, the distance and the numbers of dice and faces that were asked for, and their faces are the
  search's.
- A reading with fewer wrong dots than half the distance gives the right die, face and orientation.
  A reading is only ever mistaken if it has more than half.
- The reader answers exactly when a face is less than half the distance from what it saw.
- A batch of throws is counted as if the reader had read each one: once, in the row for its wrong
  dots. It's right exactly when die, face and orientation all match, refused exactly when the reader
  has no answer, and a mistaken face exactly when the die or the face is wrong.
- The counts add up to the number of throws that was asked for. All throws with fewer wrong dots than
  half the distance are counted as right, and no others.

The proofs stop at the faces and the counts, before those become text. They cover runs that finish,
and don't rule out a panic or a search that never ends. They rely on three tables of bit patterns,
which the build checks. The lemmas are in src/proofs/.

## What's only tested
- That the batches roll the right throws, each of them once, and that a whole run keeps the rows and
  the split into refused and mistaken that its batches counted. The counts are compared with those
  from making, reading and judging each throw singly, at distances from 1 to 10 and at 13.
- That `grid.distance`, the one line that the claims and the code both measure by, counts the cells
  that differ.
- The odds of each landing, and of crumbs and smudges.
- That a run finishes, and how soon. test/full_size.py tries each grid at each distance from 1 to 21,
  and test/speed.py walks four million grids at distances from 1 to 8.
- Reading the options, the exit codes, and the text of the report and of "too few faces",
  including the number of grids walked.
- Both drawings. test/full_size.py reads the faces back from them, and measures their distances again.

The search is also compared with a plain walk that shares none of its code, and with known results
for 5 by 5 and 6 by 6.
