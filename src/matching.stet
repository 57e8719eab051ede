// Decides whether a guess, which comes from one triangle, is good enough to announce.
import ./accuracy
import ./alignment { Alignment, Trial, is_drawn_from }
import ./catalog { Catalog }
import ./picture { Picture }
import ./pose { Pose, Sighting }

const min_extra_stars = 5

// A wrong guess reaches odds of n to 1 at most once in n times, and a search of the whole sky
// weighs millions of them.
const min_odds = 1e12

// A picture that reaches further than this from its center is no small, flat patch.
const max_corner_degrees = 30.0

pub data Guess {
  triangle: [Int; 3],  // the numbers of its spots
  sightings: List<Sighting>,
  is_mirrored: Bool,
} where triangle[0] != triangle[1], triangle[1] != triangle[2], triangle[2] != triangle[0]

// Only `confirm` makes one of these, and it takes one to announce a solution.
pub type Match { pub readonly alignment: Alignment, pub readonly triangle: [Int; 3] }
  claim every corner in @triangle {
    any pair in @alignment.pairs { pair.spot.number == corner }
  }
  claim @alignment.pairs.count(pair => not @triangle.has(pair.spot.number)) >= 5
  claim @alignment.pairs.size >= 8
  claim odds_of_match(@alignment.trials, @triangle) >= 1e12

// Whether a match is made of this catalog's stars and this picture's, within its tolerance, and
// settles where this picture's center is.
pub spec fn is_match_of(found: Match, catalog: Catalog, picture: Picture) -> Bool {
  identical(found.alignment.tolerance, picture.tolerance)
    and is_drawn_from(found.alignment.pairs, catalog.stars, picture.spots)
    and accuracy.is_settled(found.alignment, picture)
}

pub fn confirm(catalog: Catalog, picture: Picture, guess: Guess) -> Match? {
  claim if result is some(found) { is_match_of(found, catalog, picture) }
  claim if result is some(found) { found.triangle == guess.triangle }

  // A small triangle places only the stars near it. Each fit to those reaches further out.
  var alignment = try align(catalog, picture, guess.sightings, guess.is_mirrored)
  var is_growing = true
  while is_growing and has_triangle(alignment, guess.triangle) {
    sightings = alignment.pairs.map(pair => Sighting {
      direction: pair.star.direction,
      pixel: pair.spot.pixel,
    })

    alignment = try align(catalog, picture, sightings, guess.is_mirrored)
    is_growing = alignment.pairs.size > sightings.size
  }

  if not has_triangle(alignment, guess.triangle) { return none }
  extra = alignment.pairs.count(pair => not guess.triangle.has(pair.spot.number))
  if extra < min_extra_stars { return none }
  if not (odds_of_match(alignment.trials, guess.triangle) >= min_odds) { return none }
  if not accuracy.is_settled(alignment, picture) { return none }
  Match { alignment, triangle: guess.triangle }
}

fn has_triangle(alignment: Alignment, triangle: [Int; 3]) -> Bool {
  triangle.all(corner => alignment.pairs.any(pair => pair.spot.number == corner))
}

fn align(
  catalog: Catalog,
  picture: Picture,
  sightings: [Sighting],
  is_mirrored: Bool,
) -> Alignment? {
  pose = try Pose.fit(sightings, picture.size / 2.0, is_mirrored)
  corner = (picture.size.length() / 2.0 * pose.radians_per_pixel()).atan().to_degrees()
  if corner <= max_corner_degrees { Alignment(catalog, picture, pose) } else { none }
}

// Returns how much likelier the trials are if the pose is right than if it's wrong. A star that
// lines up counts for more the emptier its surroundings are, and one that doesn't counts against.
// The triangle's own stars prove nothing, since they made the guess.
fn odds_of_match(trials: [Trial], triangle: [Int; 3]) -> F64 {
  // Nobody knows what share of the catalog's stars the picture caught, so average over a few. Each
  // is a share of those among spots, and of the rest. The last is for a frame that's partly hidden.
  shares = [(0.15, 0.15), (0.5, 0.5), (0.9, 0.9), (0.6, 0.05)]
  var total = 0.0
  for (among_spots, elsewhere) in shares {
    var log_odds = 0.0
    for trial in trials {
      share = if trial.is_among_spots { among_spots } else { elsewhere }
      log_odds += match trial.spot {
        some(number) if triangle.has(number) => 0.0
        some(_) => (share / trial.chance + 1.0 - share).ln()
        none => (1.0 - share).ln()
      }
    }

    total += log_odds.exp()
  }

  total / F64(shares.size)
}
