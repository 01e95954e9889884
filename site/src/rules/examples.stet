// A run through each drum that gathers all of its pollen, as found by scout.tests.
import ./bee { Heading }
import ./harvests { Harvest }
import ./route { Jump, follow }
import ./run { Run }

pub fn example(harvest: Harvest) -> Run {
  follow(harvest.level(), jumps(harvest).map(((heading, ticks)) => Jump { heading, ticks }))
}

fn jumps(harvest: Harvest) -> List<(Heading, Int)> {
  match harvest {
    :clover => [
      (:still, 54), (:right, 24), (:left, 12), (:right, 30), (:right, 18), (:left, 24),
      (:right, 36), (:left, 12),
    ]
    :orange => [
      (:left, 54), (:right, 18), (:still, 66), (:still, 78), (:right, 54), (:still, 72),
      (:right, 42), (:right, 24), (:left, 12),
    ]
    :lavender => [
      (:left, 108), (:left, 114), (:left, 150), (:right, 12), (:left, 132), (:still, 90),
      (:left, 30), (:right, 12), (:right, 12), (:left, 12), (:right, 12), (:right, 12),
    ]
    :buckwheat => [
      (:right, 60), (:right, 36), (:still, 12), (:still, 12), (:still, 12), (:left, 12),
      (:left, 12),
    ]
    :heather => [
      (:right, 144), (:right, 138), (:right, 12), (:still, 18), (:still, 42), (:right, 90),
      (:left, 12), (:right, 72), (:still, 12), (:right, 90), (:right, 24), (:right, 36),
      (:right, 12), (:still, 12), (:still, 12), (:still, 66), (:right, 96), (:right, 12),
    ]
    :manuka => [
      (:left, 126), (:still, 12), (:left, 126), (:still, 12), (:still, 138), (:left, 18),
      (:still, 138), (:right, 36), (:still, 12), (:still, 12),
    ]
  }
}
