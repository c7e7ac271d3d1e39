// Runs the real main on a simulated machine, to design new sets. Its other jobs are tested in
// options.tests, loading.tests, dropping.tests, readings.tests, saving.tests and files.tests.
import server/scenarios { CommandResult, read_file, run_command, write_file }
import ./scenes {
  misuse, one_die_file, one_file_refusal, refusal, small_sheet, taken_refusal, three_dice,
  three_dice_file,
}

pub fn with_tool(scene: fn()) { scenarios.run(main, autostart: false, scene) }

const small_design = """
  1 die of 8 faces, on a grid of 3 by 3.
  Walked 30 of 512 grids to find them.
  Faces differ in at least 1 place, however they're turned or mirrored.
  A reading with at most 0 wrong dots is always right.

  Die 1
    1        2        3        4        5        6
    ● ● ·    · · ●    ● · ●    · ● ●    ● ● ●    ● ● ·
    · · ·    ● · ·    ● · ·    ● · ·    ● · ·    · ● ·
    · · ·    · · ·    · · ·    · · ·    · · ·    · · ·

    7        8
    · · ●    ● · ●
    ● ● ·    ● ● ·
    · · ·    · · ·

  """

test "it describes the design and draws each face" with scenarios {
  with_tool(() => {
    expect run_command("--grid 3 --distance 1 --dice 1 --faces 8 --throws 0")
      == CommandResult { stdout: small_design }
  })
}

const seven_faced_dice = """
  2 dice of 7 faces, on a grid of 4 by 4.
  Walked 413 of 65,536 grids to find them.
  Faces differ in at least 3 places, however they're turned or mirrored.
  A reading with at most 1 wrong dot is always right.

  Die 1
    1          2          3          4          5          6
    ● · ● ·    ● ● · ●    ● ● · ●    · ● ● ●    · ● ● ·    ● · · ·
    ● · · ·    · ● · ·    ● · ● ·    · ● · ·    · · ● ·    · ● ● ·
    · · · ·    · · · ·    · · · ·    ● · · ·    ● · · ·    ● · · ·
    · · · ·    · · · ·    · · · ·    · · · ·    · · · ·    · · · ·

    7
    ● · · ●
    · · · ●
    ● · · ·
    · · · ·

  Die 2
    1          2          3          4          5          6
    · ● ● ●    · · · ●    · · ● ·    ● · ● ●    · · · ●    · ● · ·
    ● · · ·    ● ● · ·    ● ● ● ·    ● ● · ·    ● · ● ·    ● ● ● ·
    · · · ·    · · · ·    · · · ·    ● · · ·    ● · · ·    ● · · ·
    · · · ·    · · · ·    · · · ·    · · · ·    · · · ·    · · · ·

    7
    · · ● ●
    ● · · ●
    ● · · ·
    · · · ·

  1,000 throws with seed 1. Crumbs lie on 0% of empty cells, and smudges hide 0% of dots.

  wrong dots  throws    right  refused  mistaken turn  mistaken face
           0   1,000    1,000        0              0              0
         all   1,000    1,000        0              0              0
                      100.00%    0.00%          0.00%          0.00%

  """

test "each die's drawing wraps after six faces, and every clean throw is right" with scenarios {
  with_tool(() => {
    design = "--grid 4 --distance 3 --dice 2 --faces 7"
    expect run_command("{design} --throws 1000 --crumbs 0 --smudges 0")
      == CommandResult { stdout: seven_faced_dice }
  })
}

const small_report = """

  200 throws with seed 1. Crumbs lie on 15% of empty cells, and smudges hide 12.5% of dots.

  wrong dots  throws   right  refused  mistaken turn  mistaken face
           0      16      16        0              0              0
           1      50      50        0              0              0
           2      63       0       63              0              0
           3      31       0       30              0              1
           4      28       0       28              0              0
           5      11       0       11              0              0
           6       1       0        1              0              0
         all     200      66      133              0              1
                      33.00%   66.50%          0.00%          0.50%

  """

test "the report follows the drawings, and depends on the seed" with scenarios {
  with_tool(() => {
    design = "--grid 4 --distance 4 --dice 1 --faces 2"
    drawings = run_command("{design} --throws 0").stdout
    dirty = "{design} --throws 200 --crumbs 15 --smudges 12.5"
    expect run_command(dirty) == CommandResult { stdout: drawings + small_report }
    expect run_command("{dirty} --seed 2").stdout.replace("seed 2", "seed 1")
      != drawings + small_report
  })
}

test "--svg saves a sheet as well, or says why it couldn't" with scenarios {
  with_tool(() => {
    design = "--grid 3 --distance 1 --dice 1 --faces 1 --throws 0"
    expect run_command("{design} --svg dice.svg") == run_command(design)
    expect read_file("dice.svg") == small_sheet
    expect run_command("{design} --svg missing/dice.svg") == CommandResult {
      exit_code: 3,
      stderr: "glass-dice: couldn't save the sheet: \"missing/dice.svg\": no such file or folder\n",
    }
  })
}

test "too few faces are reported, and nothing is drawn" with scenarios {
  with_tool(() => {
    expect run_command("--grid 4 --distance 5 --dice 3 --svg dice.svg") == CommandResult {
      exit_code: 1,
      stderr: "glass-dice: too few faces: the 65,536 grids of 4 by 4 yield 16, and the dice need 18. "
        + "Try a smaller --distance, a larger --grid or fewer --dice.\n",
    }

    expect read_file("dice.svg") is none
    expect run_command("--grid 4 --distance 5 --dice 4 --faces 4 --throws 9").exit_code == 0
  })
}

test "too few faces suggests just the changes that the command would accept" with scenarios {
  (width, spacing, faces) = each((3, 1, 37), (3, 2, 37), (4, 9, 1), (5, 15, 2), (6, 21, 1))
  dice = each(1, 2)
  with_tool(() => {
    design = "--grid {width} --distance {spacing} --dice {dice} --faces {faces} --throws 0"
    shortage = run_command(design)
    expect shortage.exit_code == 1
    for (advice, change) in [
      ("a smaller --distance", "--distance {spacing - 1}"),
      ("a larger --grid", "--grid {width + 1}"),
      ("fewer --dice", "--dice {dice - 1}"),
    ] {
      expect shortage.stderr.contains(advice) == is_accepted(change)
    }

    expect shortage.stderr.contains("fewer --faces")
      == (dice == 1 and is_accepted("--faces {faces - 1}"))
  })
}

fn is_accepted(option: Str) -> Bool {
  others = ["--grid 3", "--distance 1"].filter(other => other.cut(' ').0 != option.cut(' ').0)
  run_command("{others.join(" ")} --throws 0 {option}").exit_code != 2
}

test "--add starts a set of dice that differ in size" with scenarios {
  with_tool(() => {
    expect run_command("--grid 4 --distance 4 --add 2,4,3 --throws 0")
      == CommandResult { stdout: three_dice }
  })
}

test "--add gives the same dice and report as --dice and --faces" with scenarios {
  with_tool(() => {
    expect run_command("--add 6,6,6,6,6 --throws 900") == run_command("--throws 900")
  })
}

test "too few faces for --add doesn't suggest --dice or --faces" with scenarios {
  with_tool(() => {
    expect run_command("--grid 4 --distance 5 --add 6,11") == CommandResult {
      exit_code: 1,
      stderr: "glass-dice: too few faces: the 65,536 grids of 4 by 4 yield 16, and the dice need 17. "
        + "Try a smaller --distance, a larger --grid or fewer faces in --add.\n",
    }
  })
}

test "of two refusals, the one that a run comes to first is given" with scenarios {
  (arguments, expected) = each(
    ("--read set.txt --drop 1", misuse("--read takes no other option")),
    ("--load torn.txt --svg torn.txt", one_file_refusal),
    (
      "--load torn.txt --save set.txt",
      refusal(
        "couldn't load the set: line 2: face 1 isn't 4 rows of 4 cells, each # or ., joined by /"
      ),
    ),
    ("--load set.txt --drop 9 --save other.txt", taken_refusal("other.txt")),
    ("--load set.txt --drop 9 --add 996", refusal("the set has no die 9")),
  )
  with_tool(() => {
    write_file("torn.txt", "grid 4 distance 4\n#.#./#...\n")
    write_file("set.txt", three_dice_file)
    write_file("other.txt", one_die_file)
    expect run_command(arguments) == expected
    expect read_file("set.txt") == three_dice_file and read_file("other.txt") == one_die_file
  })
}
