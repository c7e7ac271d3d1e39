// The command line.
import cli
import ./dice { Order }
import ./faces { Spacing }
import ./grid { Width }
import ./hands { Count }
import ./throws { Percent }

type ThrowCount = Int where it >= 0, "can't be negative"

// Designs dot patterns for dice that a glass table reads from underneath.
pub data Options {
  grid: Width?,  // cells along each side of a face, from 3 to 6 (5 by default)
  distance: Spacing?,  // the fewest places in which any two faces may differ (7 by default)
  dice: Count?,  // how many dice to design (5 by default)
  faces: Count?,  // faces on each die (6 by default)
  add: Sizes?,  // design dice with these numbers of faces, such as 4,6,20
  throws: ThrowCount = 100_000,  // how many throws to simulate, or 0 for none
  crumbs: Percent = 4.0,  // the percentage of empty cells that gain a dot
  smudges: Percent = 4.0,  // the percentage of dots that are hidden
  seed: u64 = 1,  // the same seed gives the same throws
  svg: cli.File?,  // also draw the dice in this file, for printing
  load: cli.File?,  // start from the set of dice in this file
  save: cli.File?,  // also write the set of dice to this file
}
  where add is none or (dice is none and faces is none), "--dice and --faces can't go with --add",
    load is none or (dice is none and faces is none), "--dice and --faces can't go with --load",
    load is none or (grid is none and distance is none),
    "--grid and --distance can't go with --load",
    (dice else usual_dice).checked_mul(faces else usual_faces) is not none,
    "--dice times --faces is too large to count"

pub Options is cli.Cli { add as "--add N,N,..." }

// These aren't the fields' defaults, since it matters whether an option was given.
const usual_grid = 5
const usual_distance = 7
const usual_dice = 5
const usual_faces = 6

// These two are for a new set. A loaded one has its own.
pub fn Options.width(self) -> Width { @grid else usual_grid }
pub fn Options.spacing(self) -> Spacing { @distance else usual_distance }

// Returns the dice that this run is to design.
pub fn Options.order(self) -> Order {
  if @add is some(sizes) { return :listed(sizes.counts) }
  if @load is not none { return :listed([]) }
  :alike(@dice else usual_dice, @faces else usual_faces)
}

// Each new die's number of faces.
pub type Sizes { counts: List<Count> }

pub Sizes is Shown {
  fn text(self) -> Text { @counts.map(count => "{count}").join(",") }
}

pub Sizes is FromText {
  misfit =
    "must be numbers of faces such as 4,6,20, each at least 1, with a total that can be counted"

  fn read(text: Str) -> Sizes? {
    var counts = List<Count>(), total = 0
    for number in text.split(',') {
      count = try Count.of(try number.to_int())
      total = try total.checked_add(count)
      counts.push(count)
    }

    Sizes { counts }
  }
}
