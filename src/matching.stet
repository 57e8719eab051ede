// Decides whether a guess, which comes from one triangle, is good enough to announce.
import ./alignment { Alignment, is_drawn_from }
import ./catalog { Catalog }
import ./picture { Picture }
import ./pose { Pose, Sighting }

const min_extra_stars = 5

// A search of the whole sky weighs millions of wrong guesses, so each has to be far less likely
// than that to pass.
const max_chance_of_accident = 1e-12

// A picture that reaches further than this from its center is no small, flat patch.
const max_corner_degrees = 30.0

pub data Guess {
  triangle: [Int; 3],  // the numbers of its spots
  sightings: List<Sighting>,
  is_mirrored: Bool,
} where triangle[0] != triangle[1], triangle[1] != triangle[2], triangle[2] != triangle[0]

// Only `confirm` makes one of these, and it takes one to announce a solution.
pub type Match { pub readonly alignment: Alignment, pub readonly triangle: [Int; 3] }
  claim every corner in @triangle {
    any pair in @alignment.pairs { pair.spot.number == corner }
  }
  claim @alignment.pairs.count(pair => not @triangle.has(pair.spot.number)) >= 5
  claim @alignment.pairs.size >= 8

pub fn confirm(catalog: Catalog, picture: Picture, guess: Guess) -> Match? {
  claim if result is some(found) { identical(found.alignment.tolerance, picture.tolerance) }
  claim if result is some(found) {
    is_drawn_from(found.alignment.pairs, catalog.stars, picture.spots)
  }

  claim if result is some(found) { found.triangle == guess.triangle }

  // A small triangle places only the stars near it. Each fit to those reaches further out.
  var alignment = try align(catalog, picture, guess.sightings, guess.is_mirrored)
  var is_growing = true
  while is_growing and has_triangle(alignment, guess.triangle) {
    sightings = alignment.pairs.map(pair => Sighting {
      direction: pair.star.direction,
      pixel: pair.spot.pixel,
    })

    alignment = try align(catalog, picture, sightings, guess.is_mirrored)
    is_growing = alignment.pairs.size > sightings.size
  }

  if not has_triangle(alignment, guess.triangle) { return none }
  extra = alignment.pairs.count(pair => not guess.triangle.has(pair.spot.number))
  if extra < min_extra_stars { return none }
  if not (chance_of_accident(alignment.chances, extra) <= max_chance_of_accident) { return none }
  Match { alignment, triangle: guess.triangle }
}

fn has_triangle(alignment: Alignment, triangle: [Int; 3]) -> Bool {
  triangle.all(corner => alignment.pairs.any(pair => pair.spot.number == corner))
}

fn align(
  catalog: Catalog,
  picture: Picture,
  sightings: [Sighting],
  is_mirrored: Bool,
) -> Alignment? {
  pose = try Pose.fit(sightings, picture.size / 2.0, is_mirrored)
  corner = (picture.size.length() / 2.0 * pose.radians_per_pixel()).atan().to_degrees()
  if corner <= max_corner_degrees { Alignment(catalog, picture, pose) } else { none }
}

// Returns an upper bound on the chance that `count` of the stars line up by accident: the sum, over
// every way to choose that many, of the chance that they all do.
fn chance_of_accident(chances: [F64], count: Size) -> F64 {
  var by_count = List.filled(count + 1, 0.0)
  by_count[0] = 1.0
  for chance in chances {
    for n in reverse 1..count + 1 { by_count[n] += by_count[n - 1] * chance }
  }

  by_count[count]
}
