// Runs the program with --read.
import server/scenarios { CommandResult, becomes_true, run_command, start_command, write_file }
import ./main { with_tool }
import ./scenes { five_dice_file, labels }

const answers = """
  die 1 face 1 mirrored no turn 0 wrong 0
  die 2 face 4 mirrored no turn 90 wrong 0
  die 5 face 2 mirrored yes turn 90 wrong 1
  die 3 face 3 mirrored no turn 270 wrong 0
  refused
  bad reading
  bad reading
  die 4 face 1 mirrored yes turn 0 wrong 0

  """

test "--read answers every line, and exits with 2 if one was bad" with scenarios {
  with_tool(() => {
    write_file("set.txt", five_dice_file)
    readings =
      "#.#./#.../..../....\n.###/...#/..##/..#.\n...#/..##/.#.#/..#.\n.#../..../##../.##.\r\n"
        + "#.#./#.../..../..##\n..../..../....\n\n  .#../###./...#/....\n"
    expect run_command("--read set.txt", input: readings)
      == CommandResult { exit_code: 2, stdout: answers }
  })
}

test "a refusal isn't a bad reading, and the last line needs no ending" with scenarios {
  with_tool(() => {
    write_file("set.txt", five_dice_file)
    expect run_command("--read set.txt") == CommandResult {}
    expect run_command("--read=set.txt", input: "..../..../..../....")
      == CommandResult { stdout: "refused\n" }
    expect run_command("--read set.txt", input: [0xff])
      == CommandResult { exit_code: 2, stdout: "bad reading\n" }
  })
}

test "each line is answered before the next is sent" with scenarios {
  with_tool(() => {
    write_file("set.txt", five_dice_file)
    tool = start_command("--read set.txt")
    tool.type_text("\n")
    expect becomes_true(1s, () => tool.stdout() == "bad reading\n")
    tool.type_text("..../..../..../....\n")
    expect becomes_true(1s, () => tool.stdout() == "bad reading\nrefused\n")
    tool.close_output()
    tool.type_text("\n")
    expect tool.wait_for_exit(1s) == 3
  })
}

test "the example in README.md runs as shown" with scenarios {
  with_tool(() => {
    expect run_command("--dice 2 --save set.txt --svg dice.svg").exit_code == 0
    expect run_command("--read set.txt", input: "..###/##.../...../...../....#\n")
      == CommandResult { stdout: "die 1 face 1 mirrored no turn 0 wrong 1\n" }
    expect run_command("--load set.txt --add 4,20 --save set.txt").exit_code == 0
    expect labels(run_command("--load set.txt --drop 2 --save set.txt").stdout) == [1, 3, 4]
  })
}
