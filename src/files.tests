// Runs the program with several names for one file.
import server/scenarios { read_file, remove_file, run_command, write_file }
import ./main { with_tool }
import ./scenes {
  drop_command, each_pair_of_names, five_dice_file, gapped_file, make_names, names,
  one_file_refusal, operation_limit, run_interrupted, small_sheet, three_dice_file,
}

test "a run leaves both the sheet and the set, or is refused if they'd share a file"
    with scenarios {
  others: List<Text> = ["sub/set.txt", "set.txt.svg"]
  (svg, save, before) = (each(names + others), each(names), each(none, some("")))
  with_tool(() => {
    make_names()
    if before is some(contents) { write_file("set.txt", contents) }
    run = run_command("--grid 3 --distance 1 --add 1 --throws 0 --svg {svg} --save {save}")
    if others.has(svg) {
      expect run.exit_code == 0 and read_file(svg) == small_sheet
      expect read_file("set.txt") == "grid 3 distance 1\n##./.../...\n"
    } else {
      expect run == one_file_refusal and read_file("set.txt") == before
    }
  })
}

test "the sheet can't go to the file of --load, even if it's missing" with scenarios {
  with_tool(() => {
    expect run_command("--load set.txt --svg set.txt") == one_file_refusal
  })
}

test "the sheet never replaces the loaded file, even as another run saves it" with scenarios {
  (load, svg) = each_pair_of_names()
  with_tool(() => {
    make_names()
    write_file("set.txt", three_dice_file)
    (run, other) =
      run_interrupted("--load {load} --throws 0 --svg {svg}", _ => run_command(drop_command))

    expect run == one_file_refusal
    expect read_file("set.txt") == if other is none { three_dice_file } else { gapped_file }
  })
}

test "a disk error at any call lets neither a set nor a sheet replace the dice" with scenarios {
  (option, name) = (each("--save", "--load set.txt --svg"), each("./set.txt", "link.txt"))
  call = each(0..operation_limit)
  with_tool(() => {
    make_names()
    write_file("set.txt", three_dice_file)
    scenarios.main_host().edit_disk(disk => { disk.failing_calls = [call] })
    expect run_command("--throws 0 {option} {name}").exit_code is 2 | 3
    scenarios.main_host().edit_disk(disk => { disk.failing_calls = [] })
    expect read_file("set.txt") == three_dice_file
  })
}

test "two runs at once lose no change when --save names the loaded file by a link" with scenarios {
  with_tool(() => {
    write_file("set.txt", three_dice_file)
    file_details.make_symlink("set.txt", "link.txt")
    command = "--load set.txt --throws 0 --save link.txt"
    scenarios.check_concurrent("{command} --drop 2", "{command} --add 4", busy: ["changed"])
  })
}

test "the file has the change of each run that exits 0, however it's named" with scenarios {
  set_time_limit(120s)
  (load, save) = each_pair_of_names()
  with_tool(() => {
    make_names()
    write_file("set.txt", three_dice_file)
    (drop, other) = run_interrupted(
      "--load {load} --drop 2 --throws 0 --save {save}",
      _ => run_command("--load set.txt --add 1,2 --throws 0 --save set.txt"),
    )

    add = other else return
    expect (drop.exit_code, add.exit_code) is (0, 0) | (0, 3) | (3, 0)
    saved = read_file("set.txt") else ""
    expect saved.contains("dropped") == (drop.exit_code == 0)
    expect (saved.lines().size == five_dice_file.lines().size) == (add.exit_code == 0)
  })
}

test "a loaded file that has gone by the time of the save isn't made again, however it's named"
    with scenarios {
  (load, save) = each_pair_of_names()
  with_tool(() => {
    make_names()
    write_file("set.txt", three_dice_file)
    command = "--load {load} --drop 2 --throws 0 --svg dice.svg --save {save}"
    (run, is_removed) = run_interrupted(command, tool => {
      is_saving = tool.stdout() != ""
      if not is_saving { remove_file("set.txt") }
      not is_saving
    })

    if is_removed != true { return }
    expect read_file("set.txt") is none
    expect run.exit_code == if run.stderr.contains("couldn't load") { 2 } else { 3 }
  })
}
