import random
import ./sky { Place }

// Whole degrees in a small patch make ties and stars in the very same place.
fn scatter(seed: u8, count: u8) -> List<Direction> {
  var rng = random.new(seed), directions = List<Direction>()
  span = if seed % 2 == 0 { 6 } else { 90 }
  for _ in 0..count {
    place = Place { ra: F64(rng.below(4 * span)), dec: F64(rng.between(-span, span)) }
    directions.push(place.direction())
  }

  directions
}

test "the nearest brighter stars are those that a plain scan finds" (seed: u8, count: u8) {
  directions = scatter(seed, count)
  tree = StarTree(directions)
  for rank, center in directions {
    expected = directions[..rank].map(star => (star - center).length_squared()).sorted_by(d => d)
    found = tree.nearest_brighter(center, rank, 4)
    expect found.all(other => other < rank) and Set.of(found).size == found.size
    expect found.map(other => (directions[other] - center).length_squared())
      == expected.first_items(4)
  }
}

test "the brightest stars in a circle are those that a plain scan finds" (seed: u8, count: u8) {
  directions = scatter(seed, count)
  center = Place { ra: 9.0, dec: 2.0 }.direction()
  radius = each(0.0, 0.05, 0.7, 2.0)
  expected = List
    .filled_by(directions.size, rank => Rank(rank))
    .filter(rank => (directions[rank] - center).length() <= radius and directions[rank].z >= 0.0)
  expect StarTree(directions).brightest_within(center, radius, 10, star => star.z >= 0.0)
    == expected.first_items(10)
}
