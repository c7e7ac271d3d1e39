# Reviews
Bugs 1 to 4 have since been fixed. Bug 5 is still open.

## 2027-01-06, at f0c7eb9

### Bugs, worst first

**1. Two runs at once can lose a drop or a new die, if `--load` and `--save` name one file in
different ways.**

    tmp/main --save base.txt > /dev/null
    ln -s set.txt link.txt
    for i in $(seq 1000); do
      cp base.txt set.txt
      tmp/main --load set.txt --drop 2 --throws 0 --save link.txt > /dev/null & p=$!
      tmp/main --load set.txt --add 4 --throws 0 --save link.txt > /dev/null; a=$?
      wait $p && [ $a = 0 ] && echo "both exit 0: $(grep -c / set.txt) dice"
    done 2> /dev/null

- Right answer: the file has the change of each run that exits 0, so five dice if both do. NOTES.md
  says that a run whose loaded file has changed exits 3 and leaves it alone. README.md says that two
  runs at once don't lose a new die or bring back a dropped one.
- It did: in 43 of 1,000 rounds, both runs exited 0 and one change was missing from the file. Started
  from Python, 204 of 2,000 rounds had die 2 back in the file, with no warning. That also happened
  with no link: 12 of 2,000 with `--save ./set.txt`, and 18 with the full path. With four runs at
  once, new dice were lost too, after they had been printed. It never happened when each run gave
  both options the same text (9,000 rounds).
- A related case that needs no luck: start
  `tmp/main --load set.txt --add 4 --throws 400000000 --save ./set.txt`, and `mv set.txt moved.txt`
  while it runs. It exits 0 and makes set.txt again. With `--save set.txt`, it rightly exits 3.

**2. The sheet is lost without a warning, if `--svg` and `--save` name one new file in different
ways.**

    tmp/main --svg ./new.txt --save new.txt     # new.txt doesn't exist yet

- Right answer: exit 2, since NOTES.md says that `--svg` can't name the file of `--save`. That's what
  `--svg new.txt` gives, and what this same command gives the second time.
- It did: exit 0, with the set in the file and no sheet anywhere. So does a link to the new file.

### For the owner to decide
Each of these was seen. None breaks a written rule, but each could hurt a user.
- **A dropped die can be read as a new one.** On the default set, after `--drop 2 --add 4,2`, all six
  faces of the old die 2 read as die 6 or 7, with `wrong 0`. The ticket allows it, but nothing warns
  the maker that the old dice have to leave the table.
- **Repeating a drop can drop its replacement.** `--drop 5 --add 12` calls the new die 5 too, so
  another `--drop 5 --add 8` takes that one out, with exit 0.
- **Forgetting `--load` replaces a set.** `--add 4 --save set.txt` turns five dice into one, with exit 0.
- **A file that's cut just after a face loads as a smaller set.** With the default set's last line
  gone, `--add 4` gave four of the lost die's faces to the new one.
- **`--add 6 --add 8` adds only the 8**, with no warning, though a second `--drop` is refused.
- **A lone carriage return counts as a space.** Two dice with only that between them load as one.
- **A run that fails to save has already written the sheet.** After a failed drop, the set has the die
  and the sheet doesn't.
- **A table that's one cell off gives wrong faces**, as README.md warns: 152 of the 960 such readings
  of the default set, on clean glass.
- **A run that's interrupted may have dropped its die.** A signal just after the save leaves the new
  file, whole, and an exit status that isn't 0.

### What else was tried, with nothing wrong
- 6,895 runs that load, drop, add and save, from random handmade sets on every grid, at distances up
  to 7, with gaps, tabs and Windows line endings. A separate model agreed on every exit code, file,
  drawing and sheet, and on 287,820 readings.
- Whole walks of 5 by 5 at five distances, and of 6 by 6 at ten from 7 to 20. Then saving sets of
  nearly all those faces, dropping, adding and 100,000 readings: under 2 s each. With 240,000 faces at
  distance 3, no step took over 8 s, nor did saving, dropping from or reading 4.1 million at distance 1.
- Odd and extreme numbers in the options, dirt from 0% to 100%, odd file names and binary readings.
- A set cut at every byte, given twice, reached by links and pipes, and piped from the program itself.
  Full and closed outputs, and 900 signals during a drop.

Not tried: a disk that fails both after a drop is saved and while the old file is put back (a gap that
README.md names), and whole walks of 6 by 6 below distance 7.

## 2027-01-07, at 10ca727
The code hasn't changed since the review above, so its two bugs are still open. The numbers go on from
there. Bugs 3 and 4 each need a disk error while two runs share a file, so they'll be rare. strace
supplies the error here. Every run gives `--load` and `--save` the same name.

### Bugs, worst first

**3. A run that fails to save can bring back a die that another run has dropped.**

    tmp/main --save set.txt > /dev/null
    # The disk is full for one call, as this run starts to save.
    strace -o /dev/null -P "$PWD" -e inject=openat2:error=ENOSPC:when=2 \
      tmp/main --load set.txt --drop 2 --throws 400000000 --save set.txt > /dev/null & p=$!
    sleep 0.2; tmp/main --load set.txt --drop 2 --save set.txt > /dev/null    # exits 0
    grep -c / set.txt; wait $p; grep -c / set.txt

- Right answer: four dice both times. NOTES.md says that `--save` replaces its file only in a run that
  exits 0, and that a run leaves alone a file that has changed since it was loaded. README.md says that
  two runs at once don't bring back a dropped die.
- It did: four dice and then five, in 5 tries of 5. The slow run exited 3, saying only "the disk is
  full", and `--read` accepted die 2 again. If the quick run drops die 3 instead, the file is left alone.

**4. A run that fails can drop its die from the file, with no warning.**

    tmp/main --save set.txt > /dev/null
    # The sync after the file is replaced takes a second, and fails.
    strace -o /dev/null -e inject=fsync:error=EIO:delay_enter=1s:when=2 \
      tmp/main --load set.txt --drop 2 --save set.txt > /dev/null & p=$!
    sleep 0.5; tmp/main --load set.txt --add 4 --save set.txt > /dev/null     # exits 0
    wait $p; grep -c dropped set.txt

- Right answer: the file has die 2, by rule 11 of NOTES.md. If it can't be put back, NOTES.md and
  README.md promise a warning that the die may be gone.
- It did: exit 3, saying only "couldn't save the set", with die 2 gone, in 5 tries of 5. Without the
  second run, the die is put back.

**5. Adding one die can take four times as long as designing the whole set.** This one is minor.

    tmp/main --grid 6 --distance 5 --dice 29000 --throws 0 --save big.txt > /dev/null
    tmp/main --load big.txt --add 6 --throws 0 > /dev/null

- Right answer: README.md says that adding "can take as long as designing it did, or twice that".
- It did: 2.3 to 3.0 s and 36 MB to design, and 9.6 to 10 s and 154 MB to add, of which loading is 0.6 s.
  It depends sharply on the size: adding takes 0.2 s for 9,500 dice, and 2.1 s for 10,000, which take
  0.55 s to design. It was three times as long for 16,122 dice at distance 6. The worst seen was 10 s.

### For the owner to decide
Each of these was seen. None clearly breaks a written rule, but each could hurt a user.
- **A table that's already running still accepts a dropped die.** `--read` loads the set once, and
  nothing tells the user to restart it after a drop.
- **The sheet may not fit on paper.** A die is always one row, so the sheet is 380 mm wide for twelve
  faces and 620 mm for twenty. Even six faces of 6 by 6 take 224 mm, and A4 has 210. Shrinking it to
  fit changes the 4 mm between cells.
- **Deleting a die's line by hand renumbers the later dice**, so the table gives new answers for dice
  that are already made. README.md allows handmade files, and doesn't warn of this.
- **A set that's piped in isn't protected.** `cat set.txt | tmp/main --load /dev/stdin --add 4 --save
  set.txt` undid a drop that was saved while it ran, and both runs exited 0. With `--svg set.txt`, the
  sheet replaces the set.
- **`--svg /dev/stdout` and `--save /dev/stdout` are mixed with the drawings**, with exit 0, so the
  sheet doesn't parse and the set doesn't load. README.md says that the sheet may go to a pipe.

### What else was tried, with nothing wrong
- The report against exact odds, worked out separately over every possible reading: 60 handmade sets
  on 3 by 3 and 4 by 4, with uneven dice and gaps, dirt from 0% to 100%, and 20 million throws or more
  each. All 1,275 counts were within 3.3 standard deviations, and nothing impossible was counted.
- Nine runs on one, three and four cores, and without AVX-512 (under valgrind), gave the same output.
  So did 10,000 repeats of the default run.
- Whole walks of 6 by 6 at distance 6 (872,241 faces, 35 s) and 5 (1,593,971 faces, 2 minutes).
  Adding to and throwing sets of up to 3.6 million faces. Sheets and readings for up to 120,000 faces,
  and adding to those sets with their faces turned at random and their dots inverted.
- 1,266 runs that drop, add or both, with each file call failing in turn, once or from then on. The
  file was always the old one or the new one. A failed drop always kept the die or warned, which
  covers the failing disk that the review above didn't try.
- 10,000 rounds of runs at once on a sound disk: five that drop the same die, and a drop or an add
  against a run that saves another set over the file. The file always matched the exit codes.
- `--read` on a terminal, a socket, a non-blocking pipe and a file that's partly read or growing, with
  a split byte-order mark, a line of 300 MB and 10 million readings.
- Hard links, file modes, a name of 255 bytes, a limit on file size, closed standard streams, output
  redirected into the set's own file, and a set with 3 million gaps.

Not tried: whole walks of 6 by 6 below distance 5, a real failing or network disk, a user other than
root, and printing the sheet.
