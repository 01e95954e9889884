import ./leaps { bend, leaps }

test "each example reaches the axle with all three grains, along straight lines" {
  shown = example(each(Harvest.all))
  expect shown.is_won() and shown.now().pollen.size == 3 and not shown.has_fluttered()
  expect leaps(shown).all(leap => bend(shown, leap, :room) < 0.01)
  expect leaps(shown).any(leap => bend(shown, leap, :drum) > 90.0)
}
