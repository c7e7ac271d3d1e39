// glass-dice [OPTIONS]
//
// Exits with 1 if the search yields too few faces, 2 for a wrong option, and 3 if output was lost.
import cli
import io
import system
import ./dice { Count, deal }
import ./drawing
import ./faces { Spacing }
import ./grid { Width }
import ./report
import ./search

// Designs dot patterns for dice that a glass table reads from underneath.
data Options {
  grid: Width = 5,        // cells along each side of a face, from 3 to 6
  distance: Spacing = 7,  // the fewest places in which any two faces may differ
  dice: Count = 5,        // how many dice to design
  faces: Count = 6,       // faces on each die
} where dice.checked_mul(faces) is not none, "--dice times --faces is too large to count"

Options is cli.Cli

fn main() -> u8 {
  options = cli.read<Options>("glass-dice") catch e { return cli.report(e) }
  set = search.find_faces(options.grid, options.distance, options.dice * options.faces)
  dice = deal(set, options.dice, options.faces) catch shortage {
    message = report.describe_shortage(shortage, options.grid)
    return io.report(1, "glass-dice: {system.unquoted_line(message)}")
  }

  io.write_stdout(report.describe_design(dice) + drawing.draw_dice(dice)) catch e {
    return io.report(3, "glass-dice: the output is incomplete: {e}")
  }

  0
}
