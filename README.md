# Dice faces for glass tables
A command that designs dot patterns for dice, so that a glass table can tell the die, face and
orientation from underneath, even with crumbs in the way.

It walks through the dot grids in order, and keeps each one that differs in enough places from every
turn and mirror image of those already kept, and of itself. Then it deals the faces out to dice,
draws them, and reports how simulated dirty throws were read.

## Running it

    stet build
    tmp/main
    tmp/main --grid 6 --distance 13 --crumbs 10 --svg dice.svg
    tmp/main --dice 2 --faces 20 --distance 8 --throws 0

| Option | Default | Meaning |
|-|-|-|
| `--grid` | 5 | Cells along each side of a face, from 3 to 6 |
| `--distance` | 7 | The fewest places in which any two faces may differ |
| `--dice`, `--faces` | 5, 6 | How many dice, and how many faces on each |
| `--throws` | 100000 | How many throws to simulate, or 0 for none |
| `--crumbs` | 4 | The percentage of empty cells that gain a dot |
| `--smudges` | 4 | The percentage of dots that are hidden |
| `--seed` | 1 | The same seed gives the same throws |
| `--svg FILE` | | Also draws the dice in FILE, for printing |

With no options, the output includes:

    Die 1
      1            2            3            4            5            6
      · · ● ● ●    · · · · ●    ● · ● · ●    · ● · ● ●    ● ● ● · ·    · · ● ● ●
      ● ● · · ·    · ● ● ● ●    ● ● ● · ·    · ● · ● ·    ● · · ● ●    ● · · ● ·
      · · · · ·    · ● · · ·    · ● ● · ●    · ● ● · ●    ● ● ● · ●    ● · ● · ●
      · · · · ·    ● · · · ·    ● · · · ·    · ● · · ·    ● ● · · ·    ● · ● · ·
      · · · · ·    · · · · ·    · · · · ·    · · · · ·    · · · · ·    · · · · ·

    wrong dots   throws   right  refused  mistaken turn  mistaken face
             0   36,013  36,013        0              0              0
             1   37,590  37,590        0              0              0
             2   18,743  18,743        0              0              0
             3    6,015   6,015        0              0              0
             4    1,377       0    1,333              0             44
             5      228       0      220              0              8
             6       31       0       27              0              4
             7        3       0        3              0              0
           all  100,000  98,361    1,583              0             56
                         98.36%    1.58%          0.00%          0.06%

A *mistaken turn* is the right face in the wrong orientation. A *mistaken face* is another face, of
that die or another one.

It exits with 1 if the search yields too few faces, with 2 for a wrong option, and with 3 if it
couldn't write its output. Five six-sided dice can have a distance of up to 4 on a grid of 4 by 4,
8 on 5 by 5, and 14 on 6 by 6.

## Speed
A grid is one 64-bit word, and the search rules out up to 4,096 of them at a time (src/sieve.stet).
On four cores, the default run takes about 10 ms, and 100 million throws take about 4 s. Walking all
69 billion grids of 6 by 6 takes 1 to 2 s at a distance of 13 or more. Time grows with the number of
faces kept: that walk takes about 45 s at a distance of 10, where it keeps 2,169.

## What's proved
- Any two faces, however turned or mirrored, are at least the chosen distance apart, and so is each
  face from its own other forms. No face is dealt twice.
- The bit tricks really do turn and mirror a grid.
- A reading with fewer wrong dots than half the distance gives the right die, face and orientation.
  A reading is only ever mistaken if it has more wrong dots than half the distance.
- A grid that's offered to the set of faces is kept exactly when it's far enough from them and from
  its own forms.
- Dealing fails exactly when the set has too few faces.
- A throw is judged right exactly when die, face and orientation all match, and refused exactly when
  the reader gave no answer.

## What's only tested
- That the search offers every grid that could be kept, in order. It's compared with a plain walk,
  and with known results for 5 by 5 and 6 by 6.
- The odds of crumbs and smudges, adding up the throws, and the report's text.
- Reading the options, and both drawings. test/full_size.py reads the faces back from the drawings,
  and measures their distances again.
