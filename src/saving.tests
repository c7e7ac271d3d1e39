// Runs the program with --save. The tests of several names for one file are in files.tests.
import server/scenarios { CommandResult, read_file, run_command, start_command, write_file }
import ./main { with_tool }
import ./scenes {
  drop_command, gapped_file, make_names, one_die_file, run_interrupted, taken_refusal, three_dice,
  three_dice_file,
}

const drop_warning = "the dropped die may be gone"

// Makes these changes to the disk fail, counting from now, and returns the list that it replaces.
fn fail_changes(steps: List<Int>) -> List<Int> {
  scenarios.main_host().edit_disk(disk => replace(edit disk.failing_changes, steps))
}

// What a save may replace

test "--save writes the set to a new or empty file, and prints the same" with scenarios {
  is_new = each(true, false)
  with_tool(() => {
    if not is_new { write_file("set.txt", "") }
    expect run_command("--grid 4 --distance 4 --add 2,4,3 --throws 0 --save set.txt")
      == CommandResult { stdout: three_dice }
    expect read_file("set.txt") == three_dice_file
  })
}

test "a drop can be saved to an empty file, and leaves the loaded one alone" with scenarios {
  with_tool(() => {
    write_file("set.txt", three_dice_file)
    write_file("empty.txt", "")
    run = run_command("--load set.txt --drop 2 --throws 0 --save empty.txt")
    expect run == run_command("--load set.txt --drop 2 --throws 0") and run.exit_code == 0
    expect read_file("set.txt") == three_dice_file and read_file("empty.txt") == gapped_file
  })
}

test "--save is refused for a file that wasn't loaded, and nothing is written" with scenarios {
  (arguments, contents) =
    (each("--add 4", "--load other.txt", "--grid 3"), each(three_dice_file, one_die_file, "\n"))
  with_tool(() => {
    write_file("set.txt", contents)
    write_file("other.txt", one_die_file)
    expect run_command("{arguments} --svg dice.svg --save set.txt") == taken_refusal("set.txt")
    expect read_file("set.txt") == contents and read_file("dice.svg") is none
  })
}

table SetFile | path: Str {
  first       | "a.txt"
  second      | "b.txt"
  third       | "c.txt"
}

type Few = Int where 1 <= it <= 3
data SavingRun { load: SetFile?, drop: Few?, add: Few?, save: SetFile, is_respelled: Bool }

fn SavingRun.arguments(self) -> Text {
  var words = if @load is some(file) { "--load {file.path}" } else { "--grid 4 --distance 4" }
  if @load is not none and @drop is some(number) { words.add(" --drop {number}") }
  if @load is none or @add is not none { words.add(" --add {@add else 1}") }
  "{words} --throws 0 --save {if @is_respelled { "./" } else { "" }}{@save.path}"
}

test "a die only leaves a file when a run loads that file and drops it" (runs: List<SavingRun>)
    with scenarios {
  with_tool(() => {
    write_file("a.txt", three_dice_file)
    write_file("b.txt", "")
    for run in runs {
      before = read_file(run.save.path) else ""
      is_done = run_command(run.arguments()).exit_code == 0
      after = (read_file(run.save.path) else "").lines()

      // The heading is line 0, so each die's line has its number.
      for number, line in before.lines() {
        is_dropped = is_done and run.load == run.save and run.drop == number
        if line != "dropped" and not is_dropped { expect after.get(number) == line }
      }

      if before == "" and run.load is none { expect is_done }
    }
  })
}

// Runs that fail

test "a set that can't be saved exits with 3" with scenarios {
  with_tool(() => {
    failure = run_command("--throws 0 --save missing/set.txt")
    expect failure.exit_code == 3
    expect failure.stderr
      == "glass-dice: couldn't save the set: \"missing/set.txt\": no such file or folder\n"
  })
}

test "a run that fails leaves the set's file as it was, with any die that it was dropping"
    with scenarios {
  drop = each("", " --drop 2")
  (arguments, exit_code) = each(
    ("--add 996", 1),
    ("--add 0", 2),
    ("--drop 1 --drop 3", 2),
    ("--svg set.txt", 2),
    ("--svg ./set.txt", 2),
    ("--svg missing/dice.svg", 3),
  )
  with_tool(() => {
    write_file("set.txt", three_dice_file)
    expect run_command("--load set.txt{drop} {arguments} --save set.txt").exit_code == exit_code
    expect read_file("set.txt") == three_dice_file
  })
}

test "a sheet that can't be saved stops a drop before anything is printed" with scenarios {
  with_tool(() => {
    write_file("set.txt", three_dice_file)
    expect run_command("--load set.txt --drop 1 --svg missing/dice.svg --save set.txt")
      == CommandResult {
        exit_code: 3,
        stderr: "glass-dice: couldn't save the sheet: \"missing/dice.svg\": no such file or folder\n",
      }

    expect read_file("set.txt") == three_dice_file
  })
}

test "a run whose output is lost leaves the set's file as it was" with scenarios {
  with_tool(() => {
    write_file("set.txt", three_dice_file)
    tool = start_command("--load set.txt --add 1 --throws 0 --save set.txt")
    tool.close_output()
    expect tool.wait_for_exit(10s) == 3
    expect read_file("set.txt") == three_dice_file
  })
}

// Crashes and failing disks

test "a crash or a failing disk leaves a new or empty file as it was, or with the whole set"
    with scenarios {
  is_new = each(true, false)
  with_tool(() => {
    if not is_new { write_file("set.txt", "") }
    scenarios.check_all_or_nothing("--grid 3 --distance 1 --add 2 --throws 0 --save set.txt")
  })
}

test "a crash or a failing disk never damages a set that's saved where it was loaded"
    with scenarios {
  with_tool(() => {
    write_file("set.txt", "grid 3  distance 1\r\n\r\n##./.../...")
    scenarios.check_all_or_nothing("--load set.txt --throws 0 --save set.txt")
  })
}

test "a crash leaves the set with the old die or with its replacement" with scenarios {
  with_tool(() => {
    write_file("set.txt", "grid 3 distance 1\n##./.../...\n")
    scenarios.check_all_or_nothing("--load set.txt --drop 1 --add 2 --throws 0 --save set.txt")
  })
}

test "a run whose disk fails at any one step of the save drops nothing from the file"
    with scenarios {
  step = each(0..12)
  with_tool(() => {
    write_file("set.txt", three_dice_file)
    _ = fail_changes([step])
    exit_code = run_command(drop_command).exit_code
    expect read_file("set.txt") == if exit_code == 0 { gapped_file } else { three_dice_file }
  })
}

test "a disk that keeps failing gets a warning just if the die couldn't be put back"
    with scenarios {
  syncs = each(0..3)
  with_tool(() => {
    write_file("set.txt", three_dice_file)
    scenarios.main_host().edit_disk(disk => { disk.syncs_before_failure = syncs })
    run = run_command(drop_command)
    expect run.stderr.contains(drop_warning)
      == (run.exit_code != 0 and read_file("set.txt") != three_dice_file)
  })
}

// Other runs and other programs

test "two runs that add to one file at once never lose a die" with scenarios {
  with_tool(() => {
    write_file("set.txt", "grid 3 distance 1\n##./.../...\n")
    command = "--load set.txt --throws 0 --save set.txt"
    scenarios.check_concurrent("{command} --add 1", "{command} --add 2", busy: ["changed"])
  })
}

test "two runs at once never undo each other's drop or new die" with scenarios {
  other = each("--drop 1", "--drop 2", "--add 1")
  with_tool(() => {
    write_file("set.txt", three_dice_file)
    second = "--load set.txt {other} --throws 0 --save set.txt"
    scenarios.check_concurrent(drop_command, second, busy: ["changed"])
  })
}

test "of two runs that save to one free name, one succeeds and the file is its set" with scenarios {
  (name, before) = (each("set.txt", "link.txt"), each(none, some("")))
  with_tool(() => {
    make_names()
    if before is some(contents) { write_file("set.txt", contents) }
    write_file("other.txt", one_die_file)
    (run, other) = run_interrupted(
      "--grid 4 --distance 4 --add 2,4,3 --throws 0 --save {name}",
      _ => run_command("--load other.txt --throws 0 --save set.txt"),
    )

    expect (run.exit_code == 0) != (other?.exit_code == 0)
    expect read_file("set.txt") == if run.exit_code == 0 { three_dice_file } else { one_die_file }
    if run.exit_code != 0 { expect run == taken_refusal(name) or run.exit_code == 3 }
  })
}

test "a file that another program makes at a new name is left alone, whenever it comes"
    with scenarios {
  with_tool(() => {
    (run, is_made) = run_interrupted("--add 4 --throws 0 --save set.txt", _ => {
      is_free = read_file("set.txt") is none
      if is_free { write_file("set.txt", one_die_file) }
      is_free
    })

    if is_made != true { return }
    expect read_file("set.txt") == one_die_file
    expect run == taken_refusal("set.txt") or run.exit_code == 3
  })
}

// A failed drop beside another run

test "a run whose save fails doesn't bring back a die that another has dropped" with scenarios {
  with_tool(() => {
    write_file("set.txt", three_dice_file)
    (_, other) = run_interrupted(drop_command, _ => {
      exit_code = run_command(drop_command).exit_code
      _ = fail_changes([0])
      exit_code
    })

    if other == 0 { expect read_file("set.txt") == gapped_file }
  })
}

test "a failed drop warns if another run has added a die to the file without it" with scenarios {
  with_tool(() => {
    write_file("set.txt", three_dice_file)
    (run, is_added) = run_interrupted(drop_command, _ => {
      if read_file("set.txt") != gapped_file { return false }
      expect run_command("--load set.txt --add 1 --throws 0 --save set.txt").exit_code == 0
      scenarios.main_host().edit_disk(disk => { disk.failing_syncs = 1 })
      true
    })

    if is_added != true { return }
    expect read_file("set.txt") == gapped_file + "...#/##../..../....\n"
    expect run.stderr.contains(drop_warning) == (run.exit_code != 0)
  })
}

test "whichever step of a drop fails, and whenever another run comes, the file matches what they said"
    with scenarios {
  set_time_limit(120s)
  (change, step) = (each("--drop 2", "--drop 1", "--add 1"), each(0..8))
  with_tool(() => {
    write_file("set.txt", three_dice_file)
    _ = fail_changes([step])
    (drop, started) = run_interrupted(drop_command, _ => {
      // The error is kept for the first run, unless the second has to wait for it.
      steps = fail_changes([])
      tool = start_command("--load ./set.txt {change} --throws 0 --save set.txt")
      _ = tool.wait_for_exit(100ms)
      _ = fail_changes(steps)
      tool
    })

    other = started else return
    is_done = other.wait_for_exit(1m) == 0
    is_warned = (drop.stderr + other.stderr()).contains(drop_warning)
    saved = (read_file("set.txt") else "").lines()
    for number in 1..=3 {
      is_dropped =
        (number == 2 and drop.exit_code == 0) or (is_done and change == "--drop {number}")
      if is_dropped {
        expect saved[number] == "dropped"
      } else if not (is_warned and (number == 2 or change == "--drop {number}")) {
        expect saved[number] == three_dice_file.lines()[number]
      }
    }

    if is_done and change == "--add 1" { expect saved.size == 5 }
  })
}
