// The sides that a bee with no favorite tries at the first plot, in twenty tries, if the meadow has
// these holes.
fn sides_tried(holes: [(Plot, Side)]) -> Set<Side> {
  var meadow = Meadow([]), rng = random.new(1)
  for (plot, side) in holes {
    meadow.bloom(plot, 12)
    meadow.snip(plot, side)
  }

  Set.of(List.filled_by(20, _ => side_to_try(0, meadow, edit rng)))
}

test "a bee with no favorite tries the side where she sees more holes" {
  side = each(Side.left, Side.right)
  expect sides_tried([(1, side), (2, side.opposite()), (3, side)]) == Set.of([side])
}

test "she may try either side in a tie, or if there are no holes" {
  expect sides_tried([]).size == 2
  expect sides_tried([(1, :left), (2, :right)]).size == 2
}

test "holes at the far end of the meadow don't sway her" {
  expect sides_tried([(1, :left), (88, :right), (89, :right)]) == Set.of([Side.left])
}
