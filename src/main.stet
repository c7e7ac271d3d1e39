// glass-dice [OPTIONS]
//
// Exits with 1 if the search yields too few faces, 2 for a wrong option, and 3 if output was lost.
import cli
import io
import system
import ./dice { Dice }
import ./drawing
import ./options { Options }
import ./report
import ./set_file
import ./sheet
import ./throws { Dirt, simulate_throws }

fn main() -> u8 {
  options = cli.read<Options>("glass-dice") catch e { return cli.report(e) }
  if is_one_file(options.svg, options.save) {
    return cli.report(cli.invalid("glass-dice", "--svg can't name the set's own file"))
  }

  order = options.order()
  dice = Dice.new(options.grid, options.distance).with_more(order) catch shortage {
    message = report.describe_shortage(shortage, options.grid, options.distance, order)
    return io.report(1, "glass-dice: {system.unquoted_line(message)}")
  }

  if options.svg is some(file) {
    io.save_or_print(file.path(), add => add(sheet.draw_sheet(dice).text())) catch e {
      return io.report(3, "glass-dice: couldn't save the sheet: {e}")
    }
  }

  print_results(dice, options) catch e {
    return io.report(3, "glass-dice: the output is incomplete: {e}")
  }

  // This comes last, so that a run that fails leaves the file as it was.
  if options.save is some(file) {
    io.save_or_print(file.path(), add => add(set_file.write_set(dice))) catch e {
      return io.report(3, "glass-dice: couldn't save the set: {e}")
    }
  }

  0
}

// A file that can't be looked at is left for the call that reads or writes it to report.
fn is_one_file(first: cli.File?, second: cli.File?) -> Bool {
  (some(a), some(b)) = (first, second) else return false
  a.text() == b.text() or (io.is_same_file(a.path(), b.path()) catch _ { false })
}

fn print_results(dice: Dice, options: Options) {
  // The rules that Dice keeps are about the distance that was asked for.
  proved require dice.set.width == options.grid, dice.set.spacing == options.distance
  proved require dice.sizes() == options.order().sizes()

  // The report is about as many throws as were asked for.
  claim before report.describe_throws(counted, _, _) {
    counted.size() == options.throws and counted.is_honest(options.distance)
  }

  var output = report.describe_design(dice)
  drawing.draw_dice(dice, edit output, text => io.write_stdout(text))
  if options.throws > 0 {
    dirt = Dirt { crumbs: options.crumbs, smudges: options.smudges }
    tally = simulate_throws(dice, dirt, options.throws, options.seed)
    output.add(report.describe_throws(tally, dirt, options.seed))
  }

  io.write_stdout(output)
}
