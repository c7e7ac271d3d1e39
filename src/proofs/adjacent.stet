// Why looking up a grid, and that grid with each cell changed, finds any form that's one dot away.
part of adjacent

proof fn no_form_is_missed(index: Index, dots: Dots) {
  require fits(dots, index.width), not index.forms.has(dots)
  require every row in 0..index.width {
    every column in 0..index.width { not index.forms.has(toggled(dots, row, column)) }
  }

  claim not is_near(dots, index.faces, 1)

  prove every face in index.faces {
    every p in 0..8 { distance(dots, face[p]) > 1 }
  } by {
    prove index.forms.has(face[p])
    grid.forms_are_closed(face, p, 0, index.width)
    if distance(dots, face[p]) <= 1 { one_cell_differs(dots, face[p], index.width) }
  }
}

proof fn one_cell_differs(a: Dots, b: Dots, width: Width) {
  require fits(a, width), fits(b, width), a != b, distance(a, b) <= 1

  spec cell = (a ^ b).trailing_zeros()
  claim cell / 8 < width and cell % 8 < width and b == toggled(a, cell / 8, cell % 8) by bits
}

proof fn forms_are_at_no_distance(index: Index, dots: Dots) {
  claim index.forms.has(dots) == is_near(dots, index.faces, 0)

  prove every face in index.faces {
    every p in 0..8 { (distance(dots, face[p]) <= 0) == (face[p] == dots) }
  } by {
    no_distance_means_equal(dots, face[p])
  }
}

proof fn no_distance_means_equal(a: Dots, b: Dots) {
  claim (distance(a, b) <= 0) == (b == a) by bits
}
