// Deals faces out to dice, and reads which one has landed on the glass.
import ./faces { FaceSet, Spacing }
import ./grid { Dots, Forms, Orientation, Width, distance }

pub type Count = Int where it >= 1, "must be at least 1"

// The faces are dealt round like cards, so that no die gets all of the sparse early ones.
pub type Dice {
  pub readonly set: FaceSet,
  pub readonly die_count: Count,
  pub readonly faces_per_die: Count,
}
  claim @set.faces.size == @die_count * @faces_per_die

// Which face of which die is against the glass, and how it lies. Dice and faces count from 0.
pub data Landing { die: Size, face: Size, orientation: Orientation }

pub data TooFewFaces { found: Size, wanted: Int }

// Fails unless there's a face for every side of every die.
pub fn deal(take set: FaceSet, die_count: Count, faces_per_die: Count) -> Dice {
  require set.faces.size <= die_count * faces_per_die
  claim fails == (set.faces.size < die_count * faces_per_die)
  claim if succeeds {
    result.set == set and result.die_count == die_count and result.faces_per_die == faces_per_die
  }

  wanted = die_count * faces_per_die
  if set.faces.size < wanted { fail TooFewFaces { found: set.faces.size, wanted } }
  Dice { set, die_count, faces_per_die }
}

pub fn Dice.has(self, landing: Landing) -> Bool {
  landing.die < @die_count and landing.face < @faces_per_die
}

// Returns the dots that the table would see through clean glass.
pub fn Dice.dots(self, landing: Landing) -> Dots {
  require @has(landing)

  @set.faces[@place(landing)][landing.orientation]
}

// Returns where a landing's face is in the set.
pub inline fn Dice.place(self, landing: Landing) -> Int {
  require @has(landing)
  claim 0 <= result < @set.faces.size
  claim result % @die_count == landing.die and result / @die_count == landing.face

  landing.face * @die_count + landing.die
}

// Returns the landing that's less than half the spacing from what was seen, or refuses.
pub fn Dice.read(self, seen: Dots) -> Landing? {
  claim never panics
  claim terminates

  // Fewer wrong dots than half the spacing always give the right die, face and orientation.
  claim every landing: Landing {
    if @has(landing) and 2 * distance(seen, @dots(landing)) < @set.spacing { result == landing }
  }

  // It refuses just when no form is that close.
  claim (result is none) == not grid.is_near(seen, @set.faces, tolerance(@set.spacing))

  // It never guesses, and never names a die or a face that doesn't exist.
  claim if result is some(answer) {
    @has(answer) and 2 * distance(seen, @dots(answer)) < @set.spacing
  }

  (index, orientation) = try find_form(@set.faces, seen, tolerance(@set.spacing))
  found = Landing { die: index % @die_count, face: index / @die_count, orientation }
  prove @has(found) and @place(found) == index

  // Two landings can't both be this close.
  prove every other: Landing {
    if @has(other) and other != found { 2 * distance(seen, @dots(other)) > @set.spacing }
  } by {
    landings_are_apart(self, found, other)

    // The reading is close to `found`, so it has to be far from the other.
    no_shortcut(@dots(found), seen, @dots(other))
  }

  found
}

// Returns the most wrong dots that a reading can have and still be sure to be right.
pub fn tolerance(spacing: Spacing) -> Int { (spacing - 1) / 2 }

// Returns the first form that's at most `radius` from what was seen.
simd fn find_form(faces: [Forms], seen: Dots, radius: Int) -> (Size, Orientation)? {
  claim match result {
    some((index, orientation)) =>
      index < faces.size and distance(seen, faces[index][orientation]) <= radius
    none => every face in faces {
      every p in 0..8 { distance(seen, face[p]) > radius }
    }
  }

  for index, face in faces {
    for orientation, form in face {
      if distance(seen, form) <= radius { return (index, orientation) }
    }
  }

  none
}

// No face is dealt twice, and no two ways for any dice to land look closer than the spacing.
pub proof fn landings_are_apart(dice: Dice, a: Landing, b: Landing) {
  require dice.has(a), dice.has(b), a != b
  claim distance(dice.dots(a), dice.dots(b)) >= dice.set.spacing
}

// A player is never given the wrong result unless more than half the spacing's dots were wrong.
pub proof fn mistakes_need_heavy_dirt(dice: Dice, landing: Landing, seen: Dots) {
  require dice.has(landing)
  claim if dice.read(seen) is some(answer) and answer != landing {
    2 * distance(seen, dice.dots(landing)) > dice.set.spacing
  }

  if dice.read(seen) is some(answer) and answer != landing {
    landings_are_apart(dice, answer, landing)

    // The reading is close to the answer, so it has to be far from the true landing.
    no_shortcut(dice.dots(answer), seen, dice.dots(landing))
  }
}

proof fn no_shortcut(a: Dots, between: Dots, b: Dots) {
  claim distance(a, b) <= distance(between, a) + distance(between, b)
}
