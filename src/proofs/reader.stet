// Why a face that's close to a reading is always filed where the reader looks.
part of reader

// Whether a face that lies in this orientation is close, and has no wrong dot in this share.
spec fn Reader.is_in(self, share: Share, seen: Dots, orientation: Orientation) -> Bool {
  any face in @dice.set.faces {
    distance(seen, face[orientation]) <= tolerance(@dice.set.spacing)
      and orient(seen, @dice.set.width, undoing(orientation)) & share.cells == face[0] & share.cells
  }
}

proof fn no_close_face_is_missed(reader: Reader, seen: Dots) {
  spec set = reader.dice.set

  require fits(seen, set.width)
  require every share in reader.shares {
    every p in 0..8 { not reader.is_in(share, seen, p) }
  }

  claim not grid.is_near(seen, set.faces, tolerance(set.spacing))

  prove every face in set.faces {
    every p in 0..8 { distance(seen, face[p]) > tolerance(set.spacing) }
  } by {
    turning_back_keeps_distance(seen, face, p, set.width)
    some_share_is_clean(orient(seen, set.width, undoing(p)), face[0], reader.shares)
  }
}

proof fn turning_back_keeps_distance(seen: Dots, face: Forms, p: Orientation, width: Width) {
  require fits(seen, width), grid.is_face(face, width)
  claim distance(orient(seen, width, undoing(p)), face[0]) == distance(seen, face[p])

  prove grid.relative(undoing(p), 0) == p

  grid.turned_together(seen, undoing(p), face[0], 0, width)
}

proof fn some_share_is_clean(a: Dots, b: Dots, shares: [Share]) {
  require are_apart(shares)
  claim if distance(a, b) < shares.size {
    any share in shares { a & share.cells == b & share.cells }
  }

  if distance(a, b) < shares.size { some_share_is_empty(a ^ b, shares) }
}

// Each share that has a wrong dot uses one up.
proof fn some_share_is_empty(wrong: Dots, shares: [Share]) {
  require are_apart(shares), wrong.count_ones() < shares.size
  decreases shares.size
  claim any share in shares { wrong & share.cells == 0 }

  spec (others, last) = (shares[..shares.size - 1], shares[shares.size - 1].cells)
  if wrong & last != 0 {
    clearing_a_share(wrong, last)
    some_share_is_empty(wrong & ~last, others)
  }
}

proof fn clearing_a_share(wrong: Dots, cells: Dots) {
  require wrong & cells != 0
  claim (wrong & ~cells).count_ones() < wrong.count_ones() by bits
}
