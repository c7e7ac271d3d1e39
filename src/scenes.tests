// What the tests that run the whole program share: sets, refusals and ways to disturb a run.
import file_details
import io
import sim
import server/scenarios { CommandResult, HostProcess, start_command }

pub const three_dice = """
  3 dice with 9 faces in all, on a grid of 4 by 4.
  Walked 472 of 65,536 grids to find them.
  Faces differ in at least 4 places, however they're turned or mirrored.
  A reading with at most 1 wrong dot is always right.

  Die 1
    1          2
    ● · ● ·    · ● ● ●
    ● · · ·    · ● · ·
    · · · ·    ● · · ·
    · · · ·    · · · ·

  Die 2
    1          2          3          4
    · · · ●    ● · ● ●    · · ● ●    ● ● ● ·
    ● ● · ·    · · ● ·    ● · · ●    ● · ● ●
    · · · ·    ● · · ·    ● · · ·    ● · · ·
    · · · ·    · · · ·    · · · ·    · · · ·

  Die 3
    1          2          3
    ● ● · ●    ● · · ·    · ● · ·
    ● · ● ·    ● ● ● ·    ● ● · ●
    · · · ·    ● · · ·    ● · · ·
    · · · ·    · · · ·    · · · ·

  """

pub const three_dice_file = """
  grid 4 distance 4
  #.#./#.../..../.... .###/.#../#.../....
  ...#/##../..../.... #.##/..#./#.../.... ..##/#..#/#.../.... ###./#.##/#.../....
  ##.#/#.#./..../.... #.../###./#.../.... .#../##.#/#.../....

  """

pub const five_dice_file =
  three_dice_file + "..#./.###/#.../....\n##.#/.###/#.../.... .###/#.../.#../....\n"

pub const gapped_file = """
  grid 4 distance 4
  #.#./#.../..../.... .###/.#../#.../....
  dropped
  ##.#/#.#./..../.... #.../###./#.../.... .#../##.#/#.../....

  """

pub const one_die_file = "grid 4 distance 4\n..../..../...#/##.. .#.#/.###/####/####\n"

pub const small_sheet = """
  <svg xmlns="http://www.w3.org/2000/svg" width="42mm" height="28mm" viewBox="0 0 42 28" font-family="sans-serif" font-size="3.5">
  <rect width="42" height="28" fill="white"/>
  <text x='6' y='15'>Die 1</text>
  <g transform="translate(20 6)">
  <rect width="16" height="16" rx="2" fill="none" stroke="gray" stroke-width="0.3"/>
  <circle cx='4' cy='4' r='1.5'/><circle cx='8' cy='4' r='1.5'/>
  <text x="8" y="20" text-anchor="middle">1</text>
  </g>
  </svg>

  """

pub const drop_command = "--load set.txt --drop 2 --throws 0 --save set.txt"

pub fn refusal(message: Str) -> CommandResult {
  CommandResult { exit_code: 2, stderr: "glass-dice: {message}\n" }
}

pub fn misuse(message: Str) -> CommandResult { refusal("{message} (see --help)") }

pub const one_file_refusal = misuse("--svg can't name the set's own file")

pub fn taken_refusal(name: Str) -> CommandResult {
  refusal("--save would replace {name}, so load it or remove it first")
}

// Lists the numbers of the dice in a drawing or on a sheet.
pub fn labels(drawing: Str) -> List<Int> {
  drawing.replace("<", " ")
    .split_text("Die ")
    .list()[1..]
    .filter_map(rest => rest.words().first()?.to_int())
}

// Once `make_names` has run, each of these leads to set.txt, whether it exists or not.
pub const names: List<Text> = [
  "set.txt", "./set.txt", "/here/set.txt", "sub/../set.txt", "link.txt", "sub/link.txt",
  "same/set.txt",
]

pub fn make_names() {
  io.make_folders("sub")
  file_details.make_symlink("set.txt", "link.txt")
  file_details.make_symlink("../link.txt", "sub/link.txt")
  file_details.make_symlink(".", "same")
}

// Chooses each pair that has the plain name on one side.
pub fn each_pair_of_names() -> (Text, Text) {
  name = each(names)
  if each(true, false) { (name, "set.txt") } else { ("set.txt", name) }
}

// No run makes this many file operations.
pub const operation_limit = 80

// Runs a command once for each of its file operations, and calls `meanwhile` just before that one.
pub fn run_interrupted<T: Owned>(
  arguments: Str,
  meanwhile: concurrent fn(HostProcess) -> T,
) -> (CommandResult, T?) {
  operation = each(1..=operation_limit)
  tool = start_command(arguments)
  (exit_code, answer) =
    sim.pause_at_file_operation(operation, 1s, () => tool.wait_for_exit(1m), _ => meanwhile(tool))
  if operation == operation_limit { expect answer is none }
  code = exit_code else panic("the run didn't end")
  (CommandResult { exit_code: code, stdout: tool.stdout(), stderr: tool.stderr() }, answer)
}
