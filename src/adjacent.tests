import ./plain

test "it finds a form exactly when a plain search does" (numbers: [u64; 3], width: Width) {
  var index = Index.new(width), forms = List<u64>()
  expect not index.has_form_near(0, max_radius)
  for number in numbers {
    dots = plain.numbered(number, width)
    index.add(grid.all_forms(dots, width))
    forms.append(plain.forms(dots, width))
  }

  for cell in 0..width * width {
    for change in [u64(0), 1, 3] {
      seen = forms[cell % forms.size] ^ plain.numbered(change << cell, width)
      for radius in 0..=max_radius {
        expect index.has_form_near(seen, radius)
          == forms.any(form => (form ^ seen).count_ones() <= radius)
      }
    }
  }
}
