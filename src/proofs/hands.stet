// Why a deal uses as many places as its dice have faces.
part of hands

proof fn sizes_add_up(places: [List<Size>], before: [List<Size>], sizes: [Count]) {
  require before.is_prefix_of(places), places.size == before.size + sizes.size
  require every i, size in sizes { places[before.size + i].size == size }
  decreases sizes.size
  claim places.sum(hand => hand.size) == before.sum(hand => hand.size) + sizes.sum()

  if sizes.size > 0 {
    sizes_add_up(places[..places.size - 1], before, sizes[..sizes.size - 1])
  }
}
