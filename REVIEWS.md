# Reviews

## 2027-01-06, at f0c7eb9

### Bugs, worst first

**1. Two runs at once can lose a drop or a new die, if `--load` and `--save` name one file in
different ways.**

    tmp/main --save base.txt > /dev/null
    ln -s set.txt link.txt
    for i in $(seq 1000); do
      cp base.txt set.txt
      tmp/main --load set.txt --drop 2 --throws 0 --save link.txt > /dev/null & p=$!
      tmp/main --load set.txt --add 4 --throws 0 --save link.txt > /dev/null; a=$?
      wait $p && [ $a = 0 ] && echo "both exit 0: $(grep -c / set.txt) dice"
    done 2> /dev/null

- Right answer: the file has the change of each run that exits 0, so five dice if both do. NOTES.md
  says that a run whose loaded file has changed exits 3 and leaves it alone. README.md says that two
  runs at once don't lose a new die or bring back a dropped one.
- It did: in 43 of 1,000 rounds, both runs exited 0 and one change was missing from the file. Started
  from Python, 204 of 2,000 rounds had die 2 back in the file, with no warning. That also happened
  with no link: 12 of 2,000 with `--save ./set.txt`, and 18 with the full path. With four runs at
  once, new dice were lost too, after they had been printed. It never happened when each run gave
  both options the same text (9,000 rounds).
- A related case that needs no luck: start
  `tmp/main --load set.txt --add 4 --throws 400000000 --save ./set.txt`, and `mv set.txt moved.txt`
  while it runs. It exits 0 and makes set.txt again. With `--save set.txt`, it rightly exits 3.

**2. The sheet is lost without a warning, if `--svg` and `--save` name one new file in different
ways.**

    tmp/main --svg ./new.txt --save new.txt     # new.txt doesn't exist yet

- Right answer: exit 2, since NOTES.md says that `--svg` can't name the file of `--save`. That's what
  `--svg new.txt` gives, and what this same command gives the second time.
- It did: exit 0, with the set in the file and no sheet anywhere. So does a link to the new file.

### For the owner to decide
Each of these was seen. None breaks a written rule, but each could hurt a user.
- **A dropped die can be read as a new one.** On the default set, after `--drop 2 --add 4,2`, all six
  faces of the old die 2 read as die 6 or 7, with `wrong 0`. The ticket allows it, but nothing warns
  the maker that the old dice have to leave the table.
- **Repeating a drop can drop its replacement.** `--drop 5 --add 12` calls the new die 5 too, so
  another `--drop 5 --add 8` takes that one out, with exit 0.
- **Forgetting `--load` replaces a set.** `--add 4 --save set.txt` turns five dice into one, with exit 0.
- **A file that's cut just after a face loads as a smaller set.** With the default set's last line
  gone, `--add 4` gave four of the lost die's faces to the new one.
- **`--add 6 --add 8` adds only the 8**, with no warning, though a second `--drop` is refused.
- **A lone carriage return counts as a space.** Two dice with only that between them load as one.
- **A run that fails to save has already written the sheet.** After a failed drop, the set has the die
  and the sheet doesn't.
- **A table that's one cell off gives wrong faces**, as README.md warns: 152 of the 960 such readings
  of the default set, on clean glass.
- **A run that's interrupted may have dropped its die.** A signal just after the save leaves the new
  file, whole, and an exit status that isn't 0.

### What else was tried, with nothing wrong
- 6,895 runs that load, drop, add and save, from random handmade sets on every grid, at distances up
  to 7, with gaps, tabs and Windows line endings. A separate model agreed on every exit code, file,
  drawing and sheet, and on 287,820 readings.
- Whole walks of 5 by 5 at five distances, and of 6 by 6 at ten from 7 to 20. Then saving sets of
  nearly all those faces, dropping, adding and 100,000 readings: under 2 s each. With 240,000 faces at
  distance 3, no step took over 8 s, nor did saving, dropping from or reading 4.1 million at distance 1.
- Odd and extreme numbers in the options, dirt from 0% to 100%, odd file names and binary readings.
- A set cut at every byte, given twice, reached by links and pipes, and piped from the program itself.
  Full and closed outputs, and 900 signals during a drop.

Not tried: a disk that fails both after a drop is saved and while the old file is put back (a gap that
README.md names), and whole walks of 6 by 6 below distance 7.
