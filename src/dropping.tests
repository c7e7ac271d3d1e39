// Runs the program with --drop. The drops that fail as they're saved are in saving.tests.
import server/scenarios { CommandResult, read_file, run_command, write_file }
import ./main { with_tool }
import ./scenes { gapped_file, labels, one_die_file, refusal, three_dice_file }

const first_two_dice = """
  2 dice with 6 faces in all, on a grid of 4 by 4.
  Faces differ in at least 4 places, however they're turned or mirrored.
  A reading with at most 1 wrong dot is always right.

  Die 1
    1          2
    ● · ● ·    · ● ● ●
    ● · · ·    · ● · ·
    · · · ·    ● · · ·
    · · · ·    · · · ·

  Die 2
    1          2          3          4
    · · · ●    ● · ● ●    · · ● ●    ● ● ● ·
    ● ● · ·    · · ● ·    ● · · ●    ● · ● ●
    · · · ·    ● · · ·    ● · · ·    ● · · ·
    · · · ·    · · · ·    · · · ·    · · · ·

  """

test "a dropped die isn't drawn, and is refused by the table once the set is saved" with scenarios {
  with_tool(() => {
    write_file("set.txt", three_dice_file)
    shortage = run_command("--load set.txt --drop 3 --add 996 --save set.txt")
    expect shortage.exit_code == 1 and shortage.stdout == "" and shortage.stderr.contains("too few")
    drop = "--load set.txt --drop 3 --throws 0"
    expect run_command(drop) == CommandResult { stdout: first_two_dice }
    expect read_file("set.txt") == three_dice_file

    readings =
      ".###/.#../#.../....\n#.#./..##/...#/.###\n##.#/#.#./..../....\n..../...#/#.##/..#.\n"
    kept = "die 1 face 2 mirrored no turn 0 wrong 0\ndie 2 face 4 mirrored yes turn 90 wrong 1\n"
    third = "die 3 face 1 mirrored no turn 0 wrong 0\ndie 3 face 3 mirrored no turn 180 wrong 0\n"
    expect run_command("--read set.txt", input: readings) == CommandResult { stdout: kept + third }
    expect run_command("{drop} --save set.txt") == CommandResult { stdout: first_two_dice }
    expect run_command("--read set.txt", input: readings)
      == CommandResult { stdout: kept + "refused\nrefused\n" }
  })
}

const third_die_replaced = """
  3 dice with 10 faces in all, on a grid of 4 by 4.
  Walked 485 of 65,536 grids to find them.
  Faces differ in at least 4 places, however they're turned or mirrored.
  A reading with at most 1 wrong dot is always right.

  Die 1
    1          2
    ● · ● ·    · ● ● ●
    ● · · ·    · ● · ·
    · · · ·    ● · · ·
    · · · ·    · · · ·

  Die 2
    1          2          3          4
    · · · ●    ● · ● ●    · · ● ●    ● ● ● ·
    ● ● · ·    · · ● ·    ● · · ●    ● · ● ●
    · · · ·    ● · · ·    ● · · ·    ● · · ·
    · · · ·    · · · ·    · · · ·    · · · ·

  Die 3
    1          2          3          4
    ● ● · ●    ● · · ·    · ● · ·    · · ● ·
    ● · ● ·    ● ● ● ·    ● ● · ●    · ● ● ●
    · · · ·    ● · · ·    ● · · ·    ● · · ·
    · · · ·    · · · ·    · · · ·    · · · ·

  """

test "the drop comes before --add, and frees its faces for the walk" with scenarios {
  changes = each("--add 4 --drop 3", "--drop 3 --add 4")
  with_tool(() => {
    write_file("set.txt", three_dice_file)
    expect run_command("--load set.txt {changes} --throws 0")
      == CommandResult { stdout: third_die_replaced }
  })
}

const only_die_replaced = """
  1 die of 3 faces, on a grid of 4 by 4.
  Walked 92 of 65,536 grids to find them.
  Faces differ in at least 4 places, however they're turned or mirrored.
  A reading with at most 1 wrong dot is always right.

  Die 1
    1          2          3
    ● · ● ·    · · · ●    ● ● · ●
    ● · · ·    ● ● · ·    ● · ● ·
    · · · ·    · · · ·    · · · ·
    · · · ·    · · · ·    · · · ·

  """

test "the only die can be dropped just if another is added" with scenarios {
  with_tool(() => {
    write_file("one.txt", one_die_file)
    expect run_command("--load one.txt --drop 1 --save one.txt")
      == refusal("no dice would be left, and none are being added")

    expect read_file("one.txt") == one_die_file
    expect run_command("--load one.txt --drop 1 --add 3 --throws 0")
      == CommandResult { stdout: only_die_replaced }
  })
}

test "a die that the set doesn't have is named" with scenarios {
  (contents, number) = each((three_dice_file, 4), (gapped_file, 2), (gapped_file, Int.max_value()))
  with_tool(() => {
    write_file("set.txt", contents)
    for others in ["", " --add 1 --save set.txt"] {
      expect run_command("--load set.txt --drop {number}{others}")
        == refusal("the set has no die {number}")
    }

    expect read_file("set.txt") == contents
  })
}

test "the dice after a dropped one keep their numbers, and the set loads as it was shown"
    with scenarios {
  with_tool(() => {
    write_file("set.txt", three_dice_file)
    dirty = "--throws 2000 --crumbs 25"
    run = run_command("--load set.txt --drop 2 {dirty} --svg a.svg --save set.txt")
    expect labels(run.stdout) == [1, 3] and read_file("set.txt") == gapped_file
    expect run_command("--load set.txt {dirty} --svg b.svg") == run
    expect read_file("a.svg") == read_file("b.svg")

    // The throws are those of a set that never had the die.
    write_file("two.txt", gapped_file.replace("dropped\n", ""))
    expect run_command("--load two.txt {dirty}").stdout == run.stdout.replace("Die 3", "Die 2")
  })
}

test "--drop goes by a die's number, and new dice follow the last that's left" with scenarios {
  with_tool(() => {
    write_file("set.txt", gapped_file)
    expect labels(run_command("--load set.txt --drop 1 --add 1,1 --throws 0").stdout) == [3, 4, 5]
    expect labels(run_command("--load set.txt --drop 3 --add 1,1 --throws 0").stdout) == [1, 2, 3]
  })
}

const one_gap_file = """
  grid 4 distance 4
  dropped
  ...#/##../..../.... #.##/..#./#.../.... ..##/#..#/#.../.... ###./#.##/#.../....
  ##.#/#.#./..../.... #.../###./#.../.... .#../##.#/#.../....

  """

const two_gaps_file = """
  grid 4 distance 4
  dropped
  dropped
  ##.#/#.#./..../.... #.../###./#.../.... .#../##.#/#.../....
  #.#./#.../..../....
  ...#/##../..../.... .###/.#../#.../....

  """

const dice_after_two_gaps = """
  3 dice with 6 faces in all, on a grid of 4 by 4.
  Walked 303 of 65,536 grids to find them.
  Faces differ in at least 4 places, however they're turned or mirrored.
  A reading with at most 1 wrong dot is always right.

  Die 3
    1          2          3
    ● ● · ●    ● · · ·    · ● · ·
    ● · ● ·    ● ● ● ·    ● ● · ●
    · · · ·    ● · · ·    ● · · ·
    · · · ·    · · · ·    · · · ·

  Die 4
    1
    ● · ● ·
    ● · · ·
    · · · ·
    · · · ·

  Die 5
    1          2
    · · · ●    · ● ● ●
    ● ● · ·    · ● · ·
    · · · ·    ● · · ·
    · · · ·    · · · ·

  """

const readings_after_two_gaps = """
  ##.#/#.#./..../....
  .##./##../.#../.#..
  ..../..../...#/.#.#
  .##./..#./...#/....
  ###./#.##/#.../....
  ...#/##../..../....

  """

const answers_after_two_gaps = """
  die 3 face 1 mirrored no turn 0 wrong 0
  die 3 face 3 mirrored yes turn 270 wrong 1
  die 4 face 1 mirrored no turn 180 wrong 0
  die 5 face 2 mirrored yes turn 0 wrong 1
  refused
  die 5 face 1 mirrored no turn 0 wrong 0

  """

test "a drop beside a gap leaves two, and the dice after them are read by their own numbers"
    with scenarios {
  with_tool(() => {
    write_file("gaps.txt", one_gap_file)
    expect run_command("--load gaps.txt --drop 2 --add 1,2 --throws 0 --save gaps.txt")
      == CommandResult { stdout: dice_after_two_gaps }
    expect read_file("gaps.txt") == two_gaps_file
    expect run_command("--read gaps.txt", input: readings_after_two_gaps)
      == CommandResult { stdout: answers_after_two_gaps }
  })
}
