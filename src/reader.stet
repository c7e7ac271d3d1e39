// Gives the answers that `Dice.read` does, without looking at most of the faces.
//
// The cells are split into one more share than a reading may have wrong dots, so at least one share
// is clean. Each face is filed by its upright dots in each share, and a reading is turned back from
// each orientation and looked up there.
part proofs/reader

import ./dice { Dice, Landing, tolerance }
import ./grid {
  Dots, Forms, Orientation, Width, distance, fits, orient, orientation_count, row_stride,
}
import ./hands { Count }

pub type Reader { pub readonly dice: Dice, shares: List<Share> }
  claim @shares.size == tolerance(@dice.set.spacing) + 1 and are_apart(@shares)
  claim every share in @shares { share.files(@dice.set.faces) }

// Some of the cells, and the places of the faces that have each pattern of dots there.
type Share { cells: Dots, places: Map<Dots, List<Size>> }

spec fn are_apart(shares: [Share]) -> Bool {
  every j in 0..shares.size {
    every i in 0..j { shares[i].cells & shares[j].cells == 0 }
  }
}

spec fn Share.files(self, faces: [Forms]) -> Bool {
  every place, face in faces {
    @places.get(face[0] & @cells) is some(found) and found.has(place)
  }
}

pub fn Reader.new(take dice: Dice) -> Reader {
  claim result.dice == dice

  count = tolerance(dice.set.spacing) + 1
  shares = List.filled_by(
    count,
    share => Share.new(cells_of(share, count, dice.set.width), dice.set.faces),
  )

  Reader { dice, shares }
}

// The cells are dealt out in turn, since whole rows are empty in most of a walk's faces.
fn cells_of(share: Int, count: Count, width: Width) -> Dots {
  claim every bit in 0..64 {
    if has_bit(result, bit) { share_of(bit, count, width) == share }
  }

  var cells: Dots = 0
  for bit in 0..width * row_stride {
    if share_of(bit, count, width) == share { cells |= u64(1) << bit }
  }

  cells
}

fn share_of(bit: Int, count: Count, width: Width) -> Int {
  (bit / row_stride * width + bit % row_stride) % count
}

fn Share.new(cells: Dots, faces: [Forms]) -> Share {
  claim result.cells == cells and result.files(faces)

  var places = Map<Dots, List<Size>>()
  for place, face in faces { places.get_or_insert(face[0] & cells, []).push(place) }
  Share { cells, places }
}

pub fn Reader.read(self, seen: Dots) -> Landing? {
  require fits(seen, @dice.set.width)
  claim result == @dice.read(seen)

  for share in @shares {
    for orientation in 0..orientation_count {
      invariant every p in 0..orientation { not @is_in(share, seen, p) }

      if @find_in(share, seen, orientation) is some(place) {
        return @dice.landing(place, orientation)
      }
    }
  }

  proof no_close_face_is_missed(self, seen)
  none
}

// Looks for a close face that lies in this orientation, and has no wrong dot in this share.
fn Reader.find_in(self, share: Share, seen: Dots, orientation: Orientation) -> Size? {
  proved require share.files(@dice.set.faces)
  claim match result {
    some(place) => place < @dice.set.faces.size
      and 2 * distance(seen, @dice.set.faces[place][orientation]) < @dice.set.spacing
    none => not @is_in(share, seen, orientation)
  }

  (set, radius) = (@dice.set, tolerance(@dice.set.spacing))
  upright = orient(seen, set.width, undoing(orientation))
  for place in try share.places.get(upright & share.cells) {
    if distance(seen, set.faces[place][orientation]) <= radius { return place }
  }

  none
}

// Returns the orientation that makes a grid upright again. A mirrored one undoes itself.
table undoing(orientation: Orientation) -> Orientation {
  1    => 3
  3    => 1
  else => orientation
}
