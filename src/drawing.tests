test "a long drawing comes in pieces, and has each face once" {
  dice = Dice.new(6, 1).with_more(:alike(1, 700))
  var rest = "", pieces = List<Text>()
  draw_dice(dice, edit rest, piece => pieces.push(piece))
  expect pieces.size == 1

  whole = pieces[0] + rest
  expect whole.count("●") == dice.set.faces.sum(face => face[0].count_ones())
  expect whole.count("●") + whole.count("·") == 700 * 36
  expect whole.words().filter_map(word => word.to_int()) == [1] + List.filled_by(700, i => i + 1)
}
