// Runs the program on a set's file, with --load and --add.
import server/scenarios { CommandResult, read_file, run_command, write_file }
import ./main { with_tool }
import ./scenes {
  five_dice_file, gapped_file, labels, one_die_file, refusal, three_dice, three_dice_file,
}

const even_file = """
  grid 4 distance 4
  #.#./#.../..../.... ##.#/#.#./..../.... #.##/..#./#.../....
  ...#/##../..../.... .###/.#../#.../.... #.../###./#.../....

  """

const even_dice = """
  2 dice of 3 faces, on a grid of 4 by 4.
  Faces differ in at least 4 places, however they're turned or mirrored.
  A reading with at most 1 wrong dot is always right.

  Die 1
    1          2          3
    ● · ● ·    ● ● · ●    ● · ● ●
    ● · · ·    ● · ● ·    · · ● ·
    · · · ·    · · · ·    ● · · ·
    · · · ·    · · · ·    · · · ·

  Die 2
    1          2          3
    · · · ●    · ● ● ●    ● · · ·
    ● ● · ·    · ● · ·    ● ● ● ·
    · · · ·    ● · · ·    ● · · ·
    · · · ·    · · · ·    · · · ·

  1,000 throws with seed 7. Crumbs lie on 10% of empty cells, and smudges hide 4% of dots.

  wrong dots  throws   right  refused  mistaken turn  mistaken face
           0     238     238        0              0              0
           1     397     397        0              0              0
           2     227       0      227              0              0
           3     103       0       98              0              5
           4      30       0       30              0              0
           5       3       0        3              0              0
           6       2       0        2              0              0
         all   1,000     635      360              0              5
                      63.50%   36.00%          0.00%          0.50%

  """

test "a loaded set is drawn and thrown, with no line about the walk" with scenarios {
  with_tool(() => {
    write_file("even.txt", even_file)
    expect run_command("--load even.txt --throws 1000 --crumbs 10 --seed 7")
      == CommandResult { stdout: even_dice }
  })
}

test "a set gives the same drawings, report and file whether designed or loaded" with scenarios {
  design = each("--dice 3 --faces 7", "--add 4,1,20")
  with_tool(() => {
    dirty = "--throws 2000 --crumbs 25"
    designed = run_command("--grid 4 --distance 3 {design} {dirty} --svg a.svg --save a.txt")
    loaded = run_command("--load a.txt {dirty} --svg b.svg --save b.txt")
    expect designed.exit_code == 0 and loaded.exit_code == 0
    expect loaded.stdout.lines()
      == designed.stdout.lines().filter(line => not line.starts_with("Walked"))
    expect read_file("b.svg") == read_file("a.svg") and read_file("b.txt") == read_file("a.txt")
  })
}

test "a file that can't be loaded is refused, with the reason" with scenarios {
  (contents, reason) = each(
    ("grid 4 distance 4\n", "the file has no dice"),
    (
      "\ngrid 7 distance 4\n",
      "line 2: expected a line like `grid 4 distance 4`, with a grid from 3 to 6 and a distance of at least 1",
    ),
    (
      "{one_die_file}\n##../#...\n",
      "line 4: face 1 isn't 4 rows of 4 cells, each # or ., joined by /",
    ),
    (
      "{one_die_file}#.../####/.###/####\n",
      "die 1 face 2 is too close to die 2 face 1 for a distance of 4",
    ),
    (
      "grid 4 distance 4\ndropped\n.#.#/.###/####/####\ndropped\n#.../####/.###/####\n",
      "die 2 face 1 is too close to die 4 face 1 for a distance of 4",
    ),
    (
      "grid 4 distance 4\ndropped\n#.#./#.../..../.... .###/.#../#.../....\n"
        + "dropped\n##.#/#.#./..../.... ...#/..##/..##/.#..\n",
      "die 2 face 2 is too close to die 4 face 2 for a distance of 4",
    ),
    (
      "{one_die_file}#..#/..../..../....\n",
      "die 2 face 1 is too close to its own turned or mirrored forms for a distance of 4",
    ),
  )
  with_tool(() => {
    write_file("set.txt", contents)
    expect run_command("--load set.txt --save set.txt")
      == refusal("couldn't load the set: {reason}")
    expect read_file("set.txt") == contents
    expect run_command("--read set.txt", input: "\n") == run_command("--load set.txt")
  })
}

test "a missing file is refused, with its name" with scenarios {
  with_tool(() => {
    expect run_command("--load set.txt")
      == refusal("couldn't load the set: \"set.txt\": no such file or folder")
  })
}

const two_more_dice = """

  Die 4
    1
    · · ● ·
    · ● ● ●
    ● · · ·
    · · · ·

  Die 5
    1          2
    ● ● · ●    · ● ● ●
    · ● ● ●    ● · · ·
    ● · · ·    · ● · ·
    · · · ·    · · · ·

  """

test "--load and --add extend a set in its own file, unless there are too few faces"
    with scenarios {
  with_tool(() => {
    write_file("set.txt", three_dice_file)
    first_three = three_dice.replace("3 dice with 9", "5 dice with 12").replace("472", "543")
    expect run_command("--load set.txt --add 1,2 --throws 0 --save set.txt")
      == CommandResult { stdout: first_three + two_more_dice }
    expect read_file("set.txt") == five_dice_file
    expect run_command("--load set.txt --add 4,996 --save set.txt") == CommandResult {
      exit_code: 1,
      stderr: "glass-dice: too few faces: the 65,536 grids of 4 by 4 yield 108, and the dice need 1,000. "
        + "Try fewer faces in --add.\n",
    }

    expect read_file("set.txt") == five_dice_file
  })
}

test "too few faces suggests nothing if a loaded set can't take even one" with scenarios {
  with_tool(() => {
    expect run_command("--grid 4 --distance 5 --add 16 --throws 0 --save set.txt").exit_code == 0
    expect run_command("--load set.txt --add 1") == CommandResult {
      exit_code: 1,
      stderr: "glass-dice: too few faces: the 65,536 grids of 4 by 4 yield 0, and the dice need 1.\n",
    }
  })
}

const handmade_and_new = """
  2 dice of 2 faces, on a grid of 4 by 4.
  Walked 92 of 65,536 grids to find them.
  Faces differ in at least 4 places, however they're turned or mirrored.
  A reading with at most 1 wrong dot is always right.

  Die 1
    1          2
    · · · ·    · ● · ●
    · · · ·    · ● ● ●
    · · · ●    ● ● ● ●
    ● ● · ·    ● ● ● ●

  Die 2
    1          2
    · ● · ●    ● ● · ●
    · ● · ·    ● · ● ·
    · · · ·    · · · ·
    · · · ·    · · · ·

  """

test "handmade faces stay as they were drawn, and the walk starts from the first grid"
    with scenarios {
  with_tool(() => {
    write_file("hand.txt", "grid 4 distance 4\r\n\r\n..../..../...#/##..  .#.#/.###/####/####")
    expect run_command("--load hand.txt --add 2 --throws 0")
      == CommandResult { stdout: handmade_and_new }
  })
}

test "dice after a gap are drawn, read and saved by their own numbers, and new ones follow them"
    with scenarios {
  with_tool(() => {
    write_file("set.txt", gapped_file)
    run = run_command("--load set.txt --add 1 --throws 0 --svg dice.svg --save set.txt")
    expect run.stdout.starts_with("3 dice with 6 faces in all,")
    expect labels(run.stdout) == [1, 3, 4] and labels(read_file("dice.svg") else "") == [1, 3, 4]
    expect read_file("set.txt") == gapped_file + "...#/##../..../....\n"
    expect run_command("--read set.txt", input: "##.#/#.#./..../....")
      == CommandResult { stdout: "die 3 face 1 mirrored no turn 0 wrong 0\n" }
  })
}
