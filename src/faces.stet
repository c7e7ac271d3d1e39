// A set of faces that are all far enough apart.
import cpu/simd512
import ./adjacent
import ./grid { Dots, Forms, Width, distance, fits, is_face, is_near, orient, orientation_count }
import ./nearby

// The fewest places in which any two forms may differ.
pub type Spacing = Int where it >= 1, "must be at least 1"

pub type FaceSet {
  pub readonly width: Width,
  pub readonly spacing: Spacing,
  pub readonly faces: List<Forms>,
  index: Index,
}
  claim every face in @faces { is_face(face, @width) }
  // Any two forms are far enough apart, whether they belong to one face or to two.
  claim every face in @faces { is_self_apart(face, @spacing) }
  claim every i in 0..@faces.size {
    every j in 0..i { are_apart(@faces[i], @faces[j], @spacing) }
  }
  claim match @index {
    :adjacent(index) => index.width == @width and index.faces == @faces
    :nearby(index) => index.width == @width and index.faces == @faces
  }

// At the smallest spacings most grids become faces, which would crowd `nearby`'s buckets.
type Index = adjacent(adjacent.Index) | nearby(nearby.Index)

spec fn is_self_apart(face: Forms, spacing: Int) -> Bool {
  every p in 0..8 {
    every q in 0..8 { p == q or distance(face[p], face[q]) >= spacing }
  }
}

spec fn are_apart(a: Forms, b: Forms, spacing: Int) -> Bool {
  every p in 0..8 {
    every q in 0..8 { distance(a[p], b[q]) >= spacing }
  }
}

pub fn FaceSet.new(width: Width, spacing: Spacing) -> FaceSet {
  index: Index = if spacing - 1 <= adjacent.max_radius {
    :adjacent(adjacent.Index.new(width))
  } else {
    :nearby(nearby.Index.new(width))
  }

  FaceSet { width, spacing, faces: [], index }
}

// Makes room for this many more faces. It still grows if it needs more.
pub fn FaceSet.reserve(edit self, expected: u16) {
  claim @width == old @width and @spacing == old @spacing and @faces == old @faces

  @faces.reserve_exact(expected)
}

// Keeps the candidate if it's far enough from its own other forms, and from every form in the set.
// It needn't be compared with the first `cleared` faces, as the caller proves it clear of those.
pub fn FaceSet.offer(edit self, candidate: Dots, cleared: Size = 0) -> Bool {
  require fits(candidate, @width), cleared <= @faces.size
  proved require not is_near(candidate, @faces[..cleared], @spacing - 1)
  claim result == is_keepable(candidate, old @faces, @width, @spacing)
  claim @faces == if result { old @faces + [grid.all_forms(candidate, @width)] } else { old @faces }

  is_clear = match @index {
    :adjacent(_) => not @has_form_near(candidate, @spacing - 1)
    :nearby(_) => is_clear_of(candidate, @faces[cleared..], @spacing)
  }

  if not is_clear or not is_lopsided(candidate, @width, @spacing) { return false }

  face = grid.all_forms(candidate, @width)
  proof upright_decides_own(face, @width, @spacing)

  // Only the upright form was compared, and that decides for the other seven.
  prove every kept in @faces { are_apart(face, kept, @spacing) } by {
    upright_decides(face, kept, @width, @spacing)
  }

  @faces.push(face)
  match edit @index {
    :adjacent(index) => index.add(face)
    :nearby(index) => index.add(face)
  }

  true
}

// Whether it has the faces of an earlier set, in the same places and the same way up.
pub spec fn FaceSet.extends(self, before: FaceSet) -> Bool {
  @width == before.width and @spacing == before.spacing and before.faces.is_prefix_of(@faces)
}

// Whether a grid is far enough from every form in the set.
pub spec fn FaceSet.is_clear(self, dots: Dots) -> Bool { not is_near(dots, @faces, @spacing - 1) }

// The spec's test for keeping a grid, when these faces have been kept so far.
pub spec fn is_keepable(dots: Dots, faces: [Forms], width: Width, spacing: Int) -> Bool {
  fits(dots, width)
    and is_unlike_own_forms(dots, width, spacing)
    and not is_near(dots, faces, spacing - 1)
}

pub spec fn is_unlike_own_forms(dots: Dots, width: Width, spacing: Int) -> Bool {
  opaque
  every p in 1..8 { distance(dots, orient(dots, width, p)) >= spacing }
}

// Whether a grid could be kept, and is the first of its forms. The search only looks for those.
pub spec fn FaceSet.wants(self, dots: Dots) -> Bool {
  opaque
  is_keepable(dots, @faces, @width, @spacing) and grid.is_first_form(dots, @width)
}

// Whether any form of any face is at most `radius` from a grid.
pub simd fn FaceSet.has_form_near(self, dots: Dots, radius: Size) -> Bool {
  claim if fits(dots, @width) { result == is_near(dots, @faces, radius) }

  simd512.enable()
  match @index {
    :adjacent(index) if radius <= adjacent.max_radius => return index.has_form_near(dots, radius)
    :nearby(index) if nearby.is_worth_using(radius, @faces.size) =>
      return index.has_form_near(dots, radius)
    else => {}
  }

  var nearest = [u64.max_value(); orientation_count]
  for done, face in @faces {
    invariant every p in 0..8 {
      (nearest[p] <= radius) == any i in 0..done { distance(dots, @faces[i][p]) <= radius }
    }

    for p in 0..orientation_count { nearest[p] = min(nearest[p], u64(distance(dots, face[p]))) }
  }

  limit = u64(radius)
  grid.which_forms(p => nearest[p] <= limit) != 0
}

// Whether a grid is far enough from its own turned and mirrored forms.
pub inline fn is_lopsided(dots: Dots, width: Width, spacing: Spacing) -> Bool {
  claim result == is_unlike_own_forms(dots, width, spacing)

  for orientation in 1..orientation_count {
    if distance(dots, orient(dots, width, orientation)) < spacing { return false }
  }

  true
}

// It starts from the newest face, which is the likeliest to be close to the next candidate.
simd fn is_clear_of(dots: Dots, faces: [Forms], spacing: Spacing) -> Bool {
  claim result == not is_near(dots, faces, spacing - 1)

  simd512.enable()
  limit = u64(spacing)
  for face in reverse faces {
    if grid.which_forms(p => u64(distance(dots, face[p])) < limit) != 0 { return false }
  }

  true
}

// Only the upright candidate is compared with anything. That's enough, since any two forms can be
// turned together until one of them is upright.
proof fn upright_decides(face: Forms, kept: Forms, width: Width, spacing: Int) {
  require is_face(face, width), is_face(kept, width)
  require every q in 0..8 { distance(face[0], kept[q]) >= spacing }
  claim are_apart(face, kept, spacing)

  // This is the turn that makes `face[p]` upright.
  prove every p in 0..8 {
    every q in 0..8 { distance(face[p], kept[q]) >= spacing }
  } by {
    forms_turn_together(face, p, kept, q, width)
  }
}

proof fn upright_decides_own(face: Forms, width: Width, spacing: Int) {
  require is_face(face, width)
  require every q in 1..8 { distance(face[0], face[q]) >= spacing }
  claim is_self_apart(face, spacing)

  prove every p in 0..8 {
    every q in 0..8 { p == q or distance(face[p], face[q]) >= spacing }
  } by {
    forms_turn_together(face, p, face, q, width)
  }
}

proof fn forms_turn_together(
  a: Forms,
  p: grid.Orientation,
  b: Forms,
  q: grid.Orientation,
  width: Width,
) {
  require is_face(a, width), is_face(b, width)
  claim distance(a[p], b[q]) == distance(a[0], b[grid.relative(p, q)])

  grid.turned_together(a[0], p, b[0], q, width)
}

// A grid's forms stand or fall together.
pub proof fn forms_are_alike(set: FaceSet, dots: Dots, p: grid.Orientation) {
  require is_keepable(dots, set.faces, set.width, set.spacing)
  claim is_keepable(orient(dots, set.width, p), set.faces, set.width, set.spacing)

  spec face = grid.all_forms(dots, set.width)
  grid.forms_make_a_face(face, dots, set.width)
  grid.forms_are_closed(face, p, 0, set.width)
  upright_decides_own(face, set.width, set.spacing)
  prove every kept in set.faces { are_apart(face, kept, set.spacing) }

  prove every q in 1..8 {
    distance(face[p], orient(face[p], set.width, q)) >= set.spacing
  } by {
    grid.forms_are_closed(face, p, q, set.width)
    prove grid.combined(p, q) != p
  }

  unfold is_unlike_own_forms(face[p], set.width, set.spacing)
}
