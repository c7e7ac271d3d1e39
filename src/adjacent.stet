// An index that tells whether any form is at most one dot from a grid, by looking up each grid that
// is. That takes no longer among millions of faces, which the smallest distances yield.
part proofs/adjacent

import ./grid { Dots, Forms, Width, distance, fits, is_face, is_near, row_stride }

pub const max_radius = 1

pub type Index {
  pub readonly width: Width,
  pub readonly faces: ProofOnly<List<Forms>>,
  forms: Set<Dots>,
}
  claim every face in @faces { is_face(face, @width) }
  claim every dots: Dots { @forms.has(dots) == is_form(dots, @faces) }

spec fn is_form(dots: Dots, faces: [Forms]) -> Bool {
  any face in faces {
    any p in 0..8 { face[p] == dots }
  }
}

pub fn Index.new(width: Width) -> Index {
  claim result.width == width and result.faces.size == 0

  Index { width, faces: proof_only([]), forms: Set() }
}

pub fn Index.add(edit self, face: Forms) {
  proved require is_face(face, @width)
  claim @width == old @width and @faces == old @faces + [face]

  @forms.extend(face)
  @faces = proof_only(@faces + [face])
}

// Whether any form of the faces that were added is at most `radius` from a grid.
pub fn Index.has_form_near(self, dots: Dots, radius: Int) -> Bool {
  require 0 <= radius <= max_radius
  claim if fits(dots, @width) { result == is_near(dots, @faces, radius) }

  proof forms_are_at_no_distance(self, dots)
  if @forms.has(dots) { return true }
  if radius == 0 { return false }
  for row in 0..@width {
    invariant every done in 0..row {
      every column in 0..@width { not @forms.has(toggled(dots, done, column)) }
    }

    for column in 0..@width {
      invariant every done in 0..column { not @forms.has(toggled(dots, row, done)) }

      if @forms.has(toggled(dots, row, column)) { return true }
    }
  }

  proof if fits(dots, @width) { no_form_is_missed(self, dots) }
  false
}

fn toggled(dots: Dots, row: Int, column: Int) -> Dots {
  require 0 <= row < 8, 0 <= column < 8
  claim distance(dots, result) == 1 by bits

  dots ^ (u64(1) << (row_stride * row + column))
}
