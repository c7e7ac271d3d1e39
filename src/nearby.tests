import random
import ./plain

test "it finds a form exactly when a plain search does" (seed: u64, width: Width, count: u8) {
  var rng = random.new(seed), index = Index.new(width), forms = List<u64>()
  expect not index.has_form_near(0, max_radius)

  // Every other face has an empty corner, so that one bucket has several rows.
  for i in 0..=Int(count) / 4 {
    dots = plain.numbered(rng.next(), width) & ~(if i % 2 == 0 { u64(0) } else { 0x07_0707 })
    index.add(grid.all_forms(dots, width))
    forms.append(plain.forms(dots, width))
  }

  for changes in 0..16 {
    var seen = forms[rng.below(forms.size)]
    for _ in 0..changes {
      seen ^= plain.numbered(u64(1) << rng.below(width * width), width)
    }

    for radius in 0..=max_radius {
      expect index.has_form_near(seen, radius)
        == forms.any(form => (form ^ seen).count_ones() <= radius)
    }
  }
}
