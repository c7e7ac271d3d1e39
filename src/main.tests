// These tests run the real main on a simulated machine.
import server/scenarios { CommandResult, run_command }

fn with_tool(scene: fn()) { scenarios.run(main, autostart: false, scene) }

const small_design = """
  1 die of 8 faces, on a grid of 3 by 3.
  Walked 30 of 512 grids to find them.
  Faces differ in at least 1 place, however they're turned or mirrored.
  A reading with at most 0 wrong dots is always right.

  Die 1
    1        2        3        4        5        6
    ● ● ·    · · ●    ● · ●    · ● ●    ● ● ●    ● ● ·
    · · ·    ● · ·    ● · ·    ● · ·    ● · ·    · ● ·
    · · ·    · · ·    · · ·    · · ·    · · ·    · · ·

    7        8
    · · ●    ● · ●
    ● ● ·    ● ● ·
    · · ·    · · ·

  """

test "it describes the design and draws each face" with scenarios {
  with_tool(() => {
    expect run_command("--grid 3 --distance 1 --dice 1 --faces 8")
      == CommandResult { stdout: small_design }
  })
}

test "too few faces are reported, and nothing is drawn" with scenarios {
  with_tool(() => {
    expect run_command("--grid 4 --distance 5 --dice 3") == CommandResult {
      exit_code: 1,
      stderr: "glass-dice: too few faces: the 65,536 grids of 4 by 4 yield 16, and the dice need 18. "
        + "Try a smaller --distance, a larger --grid or fewer --dice.\n",
    }

    expect run_command("--grid 4 --distance 5 --dice 4 --faces 4").exit_code == 0
  })
}

test "an option that's out of range is refused" with scenarios {
  (arguments, message) = each(
    ("--grid 2", "--grid: must be from 3 to 6"),
    ("--grid 7", "--grid: must be from 3 to 6"),
    ("--distance 0", "--distance: must be at least 1"),
    ("--dice 0", "--dice: must be at least 1"),
    ("--faces 0", "--faces: must be at least 1"),
    ("--dice 9223372036854775807", "--dice times --faces is too large to count"),
  )
  with_tool(() => {
    expect run_command(arguments)
      == CommandResult { exit_code: 2, stderr: "glass-dice: {message} (see --help)\n" }
  })
}
