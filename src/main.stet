// glass-dice [OPTIONS]
//
// Designs, changes and reads sets of dice. The messages and exit codes are in failure.stet.
import cli
import io
import ./dice { Dice, TooClose }
import ./drawing
import ./failure { Failure }
import ./files { Files }
import ./hands { Count }
import ./options { Options }
import ./reader { Reader }
import ./report
import ./saving { Replaceable, save_set }
import ./set_file
import ./sheet
import ./throws { simulate_throws }

// A set, and what its file held.
data Loaded { dice: Dice, contents: List<u8> }

// The dice that a run begins with, and the file that it may save them over.
data Start { dice: Dice, replaceable: Replaceable }

fn main() -> u8 {
  // The search is asked for what the user wanted, and only it can report too few faces.
  claim before Dice.with_more(given, order) {
    any cli.read<Options>(_, _, _, _, _) returned options {
      order == options.order()
        and if options.load is none {
          given.die_count() == 0
            and given.set.width == options.width()
            and given.set.spacing == options.spacing()
        }
    }
  }

  claim before report.describe_shortage(shortage, _, _, _, _) { Dice.with_more failed shortage }

  // The dice that were loaded are printed and saved as they were, except for one that's dropped.
  claim before print_results(dice, options) {
    every load_set(_) returned loaded {
      match options.drop {
        none => dice.keeps(loaded.dice)
        some(number) => any Dice.without(_, _) returned left {
          left.is_all_but(number, loaded.dice)
            and dice.keeps(left)
            and dice.sizes() == left.sizes() + options.order().sizes()
        }
      }
    }
  }

  claim before print_results(_, options) { cli.read<Options>(_, _, _, _, _) returned options }

  // The set is saved only after it has been printed, and a run that has saved it exits with 0.
  claim before save_set(_, saved, _, _) { print_results(dice: saved) returned _ }
  claim if save_set returned _ { result == 0 }

  run() catch e { e.report() }
}

fn run() -> u8 {
  options = cli.read<Options>(failure.program, reject_repeats: true) catch e {
    fail Failure.command_line(e)
  }

  if options.read is some(file) { return answer_readings(load_set(file.path()).dice) }
  design(options)
  0
}

// Does every job but --read. The order of the steps decides which refusal wins.
fn design(options: Options) {
  Start { dice: whole, replaceable } = start_from(options)
  if options.save is some(file) and saving.is_taken(file.path(), replaceable) {
    fail Failure.taken_file(file.text())
  }

  dice = add_dice(drop_die(whole, options.drop), options)
  if options.svg is some(file) { save_sheet(file.path(), dice) }
  print_results(dice, options) catch e { fail Failure.lost_output(e) }

  // This comes last, so that a run that fails leaves the file as it was.
  if options.save is some(file) {
    is_dropping = options.drop is not none
    save_set(file.path(), dice, replaceable, is_dropping) catch e { fail Failure.lost_set(e) }
  }
}

fn start_from(options: Options) -> Start {
  files = Files.of(options)
  if files.is_sheet_over_set() { fail Failure.sheet_over_set }
  file = options.load else return Start {
    dice: Dice.new(options.width(), options.spacing()),
    replaceable: :empty_file,
  }

  // This is settled before loading, since the file may have changed or gone by the time of the
  // save.
  is_saved_in_place = files.is_saved_in_place()
  Loaded { dice, contents } = load_set(file.path())
  Start { dice, replaceable: if is_saved_in_place { :loaded_file(contents) } else { :empty_file } }
}

fn load_set(path: Path) -> Loaded {
  {
    contents = io.reader(path).read_all()
    Loaded { dice: set_file.read_set(contents), contents }
  } catch e {
    fail Failure.unloadable_set(match e {
      io.Error(error) => "{error}"
      set_file.Malformed(fault) => report.describe_malformed(fault)
      TooClose(faces) => report.describe_too_close(faces)
    })
  }
}

fn drop_die(take dice: Dice, drop: Count?) -> Dice {
  number = drop else return dice
  dice.without(number) catch _ { fail Failure.no_such_die(number) }
}

fn add_dice(take given: Dice, options: Options) -> Dice {
  order = options.order()
  if given.die_count() == 0 and order.face_count() == 0 { fail Failure.no_dice_left }
  (width, spacing, is_loaded) = (given.set.width, given.set.spacing, options.load is not none)
  given.with_more(order) catch shortage {
    fail Failure.too_few_faces(report.describe_shortage(shortage, width, spacing, order, is_loaded))
  }
}

fn save_sheet(path: Path, dice: Dice) {
  io.save_or_print(path, add => add(sheet.draw_sheet(dice).text())) catch e {
    fail Failure.lost_sheet(e)
  }
}

// Answers each line of standard input before it waits for the next, and returns the exit code.
fn answer_readings(take dice: Dice) -> u8 {
  claim before report.describe_reading(known, seen, reading) {
    known == dice and reading == known.read(seen)
  }

  reader = Reader.new(dice)
  var input = io.stdin(), exit_code: u8 = 0
  loop {
    next = input.read_line() catch e { fail Failure.lost_readings(e) }
    line = next else return exit_code
    answer = match set_file.read_face(line.trim(), reader.dice.set.width) {
      some(seen) => report.describe_reading(reader.dice, seen, reader.read(seen))
      none => {
        exit_code = failure.wrong_input
        "bad reading"
      }
    }

    io.write_stdout("{answer}\n") catch e { fail Failure.lost_output(e) }
  }
}

fn print_results(dice: Dice, options: Options) {
  // The rules that a new set keeps are about the distance that was asked for.
  proved require if options.load is none {
    dice.set.width == options.width()
      and dice.set.spacing == options.spacing()
      and dice.sizes() == options.order().sizes()
  }

  // The report is about as many throws as were asked for.
  claim before report.describe_throws(counted, _, _) {
    counted.size() == options.throw_count() and counted.is_honest(dice.set.spacing)
  }

  var output = report.describe_design(dice, has_new_faces: options.order().face_count() > 0)
  drawing.draw_dice(dice, edit output, text => io.write_stdout(text))
  if options.throw_count() > 0 {
    (dirt, seed) = (options.dirt(), options.throw_seed())
    tally = simulate_throws(dice, dirt, options.throw_count(), seed)
    output.add(report.describe_throws(tally, dirt, seed))
  }

  io.write_stdout(output)
}
