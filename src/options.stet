// The command line.
import cli
import ./dice { Order }
import ./faces { Spacing }
import ./grid { Width }
import ./hands { Count }
import ./throws { Dirt, Percent }

type ThrowCount = Int where it >= 0, "can't be negative"

// Designs dot patterns for dice that a glass table reads from underneath.
pub data Options {
  grid: Width?,         // cells along each side of a face, from 3 to 6 (5 by default)
  distance: Spacing?,   // the fewest places in which any two faces may differ (7 by default)
  dice: Count?,         // how many dice to design (5 by default)
  faces: Count?,        // faces on each die (6 by default)
  add: Sizes?,          // design dice with these numbers of faces, such as 4,6,20
  drop: Count?,         // take die N out of the loaded set, before any are added
  throws: ThrowCount?,  // how many throws to simulate, or 0 for none (100000 by default)
  crumbs: Percent?,     // the percentage of empty cells that gain a dot (4 by default)
  smudges: Percent?,    // the percentage of dots that are hidden (4 by default)
  seed: u64?,           // the same seed gives the same throws (1 by default)
  svg: cli.File?,       // also draw the dice in this file, for printing
  load: cli.File?,      // start from the set of dice in this file
  save: cli.File?,      // also write the set here, replacing only the loaded file or an empty one
  read: cli.File?,      // only answer each reading on standard input, for the set in this file
}
  where read is none
      or (grid, distance, dice, faces, add, drop, throws, crumbs, smudges, seed, svg, load, save)
        is (none, none, none, none, none, none, none, none, none, none, none, none, none),
    "--read takes no other option",
    drop is none or load is not none, "--drop needs --load",
    add is none or (dice is none and faces is none), "--dice and --faces can't go with --add",
    load is none or (dice is none and faces is none), "--dice and --faces can't go with --load",
    load is none or (grid is none and distance is none),
    "--grid and --distance can't go with --load",
    (dice else usual_dice).checked_mul(faces else usual_faces) is not none,
    "--dice times --faces is too large to count"

pub Options is cli.Cli { add as "--add N,N,...", drop as "--drop N" }

// These aren't the fields' defaults, since it matters whether an option was given.
const usual_grid = 5
const usual_distance = 7
const usual_dice = 5
const usual_faces = 6
const usual_throws = 100_000
const usual_dirt = 4.0
const usual_seed = 1

// These two are for a new set. A loaded one has its own.
pub fn Options.width(self) -> Width { @grid else usual_grid }
pub fn Options.spacing(self) -> Spacing { @distance else usual_distance }

pub fn Options.throw_count(self) -> Int { @throws else usual_throws }

pub fn Options.dirt(self) -> Dirt {
  Dirt { crumbs: @crumbs else usual_dirt, smudges: @smudges else usual_dirt }
}

pub fn Options.throw_seed(self) -> u64 { @seed else usual_seed }

// Returns the dice that this run is to design.
pub fn Options.order(self) -> Order {
  if @add is some(sizes) { return :listed(sizes.counts) }
  if @load is not none { return :listed([]) }
  :alike(@dice else usual_dice, @faces else usual_faces)
}

// Each new die's number of faces.
pub type Sizes { counts: List<Count> }

pub Sizes is Shown {
  fn text(self) -> Text { @counts.map(count => "{count}").join(",") }
}

pub Sizes is FromText {
  misfit =
    "must be numbers of faces such as 4,6,20, each at least 1, with a total that can be counted"

  fn read(text: Str) -> Sizes? {
    var counts = List<Count>(), total = 0
    for number in text.split(',') {
      count = try Count.of(try number.to_int())
      total = try total.checked_add(count)
      counts.push(count)
    }

    Sizes { counts }
  }
}
