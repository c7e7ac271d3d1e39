// Runs the program with options that it has to refuse.
import server/scenarios { run_command, write_file }
import ./main { with_tool }
import ./scenes { misuse, three_dice_file }

test "an option that's out of range is refused" with scenarios {
  (arguments, message) = each(
    ("--grid 2", "--grid: must be from 3 to 6"),
    ("--grid 7", "--grid: must be from 3 to 6"),
    ("--distance 0", "--distance: must be at least 1"),
    ("--dice 0", "--dice: must be at least 1"),
    ("--faces 0", "--faces: must be at least 1"),
    ("--throws -1", "--throws: can't be negative"),
    ("--crumbs 100.5", "--crumbs: must be from 0 to 100"),
    ("--smudges -1", "--smudges: must be from 0 to 100"),
    ("--dice 9223372036854775807", "--dice times --faces is too large to count"),
    ("--load set.txt --drop 0", "--drop: must be at least 1"),
  )
  with_tool(() => { expect run_command(arguments) == misuse(message) })
}

test "--add takes only numbers of faces" with scenarios {
  sizes = each("", "0", "4,0", "-1", "4,", ",4", "4,,6", "4;6", "six", "9223372036854775807,1")
  with_tool(() => {
    run = run_command("--add={sizes}")
    expect run.exit_code == 2 and run.stdout == ""
    expect run.stderr.starts_with("glass-dice: --add must be numbers of faces")
  })
}

test "--drop takes only one whole number" with scenarios {
  number = each("", "-1", "1.5", "1,2", "two", "99999999999999999999")
  with_tool(() => {
    write_file("set.txt", three_dice_file)
    run = run_command("--load set.txt --drop={number}")
    expect run.exit_code == 2 and run.stdout == ""
    expect run.stderr.starts_with("glass-dice: --drop")
  })
}

test "options that don't go together are refused" with scenarios {
  (arguments, message) = each(
    ("--load set.txt --dice 5", "--dice and --faces can't go with --load"),
    ("--load set.txt --faces 6", "--dice and --faces can't go with --load"),
    ("--load set.txt --grid 5", "--grid and --distance can't go with --load"),
    ("--load set.txt --distance 7", "--grid and --distance can't go with --load"),
    ("--drop 1", "--drop needs --load"),
    ("--drop 1 --add 6", "--drop needs --load"),
    ("--add 6 --dice 5", "--dice and --faces can't go with --add"),
    ("--add 6 --faces 6", "--dice and --faces can't go with --add"),
  )
  with_tool(() => { expect run_command(arguments) == misuse(message) })
}

fn listed_options() -> List<Text> {
  help = run_command("--help").stdout
  help.lines()
    .filter_map(line => line.words().first())
    .filter(word => word.starts_with("--"))
    .map(word => "{word}")
}

test "--read refuses every other option that the help lists" with scenarios {
  with_tool(() => {
    others = listed_options().filter(option => option != "--read")
    expect others.size == 13
    for option in others {
      expect run_command("--read set.txt {option} 4") == misuse("--read takes no other option")
    }
  })
}

test "every option that the help lists is refused if it's given twice" with scenarios {
  (first, second) = (each(" 4", "=4"), each(" 4", "=4", " 5", "=5"))
  with_tool(() => {
    options = listed_options()
    expect options.size == 14
    for option in options {
      expect run_command("{option}{first} {option}{second}")
        == misuse("{option} can only be given once")
    }
  })
}

test "a second --drop is refused, even for the same die" with scenarios {
  second = each("--drop 2", "--drop=1")
  with_tool(() => {
    expect run_command("--load set.txt --drop 1 {second}")
      == misuse("--drop can only be given once")
  })
}
