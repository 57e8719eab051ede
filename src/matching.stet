// Decides whether a guess, which comes from one triangle, is good enough to announce.
import ./accuracy
import ./alignment { Alignment, Pair, Trial, is_drawn_from, is_one_to_one, lines_up }
import ./catalog { Catalog }
import ./chart { Chart }
import ./picture { Picture }
import ./pose { Pose, Sighting }
import ./reflection { is_reflection_by_chart, is_reflection_by_pose }

const min_extra_stars = 5

// A wrong guess reaches odds of n to 1 at most once in n times, and a search of the whole sky
// weighs millions of them.
const min_odds = 1e12

// A picture that reaches further than this from its center is no small, flat patch.
const max_corner_degrees = 30.0

pub data Guess {
  triangle: [Int; 3],  // the numbers of its spots
  sightings: List<Sighting>,
  is_mirrored: Bool,
} where triangle[0] != triangle[1], triangle[1] != triangle[2], triangle[2] != triangle[0]

// Only `confirm` makes one of these, and it takes one to announce a solution.
pub type Match {
  pub readonly chart: Chart,       // which has the picture and its pose
  pub readonly pairs: List<Pair>,  // one for each `star` line
  pub readonly triangle: [Int; 3],
}
  claim is_one_to_one(@pairs)
  claim every pair in @pairs { lines_up(pair, @chart.pose, @chart.picture.tolerance) }
  claim every pair in @pairs { @chart.allows(pair.star.direction, pair.spot.pixel) }
  claim every corner in @triangle {
    any pair in @pairs { pair.spot.number == corner }
  }
  claim @pairs.count(pair => not @triangle.has(pair.spot.number)) >= 5
  claim @pairs.size >= 8

// Whether a match is made of this catalog's stars and this picture's. Laid over each other in its
// pose, the two also have to be far from an accident, and settle where the picture's center is.
pub spec fn is_match_of(found: Match, catalog: Catalog, picture: Picture) -> Bool {
  alignment = Alignment(catalog, picture, found.chart.pose)
  identical(found.chart.picture, picture)
    and is_drawn_from(found.pairs, catalog.stars, picture.spots)
    and odds_of_match(alignment.trials, found.triangle) >= 1e12
    and accuracy.is_settled(alignment, picture)
}

pub fn confirm(catalog: Catalog, picture: Picture, guess: Guess) -> Match? {
  claim if result is some(found) { is_match_of(found, catalog, picture) }
  claim if result is some(found) { found.triangle == guess.triangle }

  alignment = try grow(catalog, picture, guess)
  if not is_convincing(alignment, picture, guess) { return none }
  chart = try chart_unless_reflected(catalog, picture, alignment)

  // Where a picture is warped, the flat pose can put a star on its neighbor's spot. Without those
  // pairs, there may no longer be enough.
  pairs = alignment.pairs.filter(pair => chart.bears_out(pair.star.direction, pair.spot.pixel))
  if not has_enough(pairs, guess) { return none }
  Match { chart, pairs, triangle: guess.triangle }
}

// A small triangle places only the stars near it. Each fit to those reaches further out.
fn grow(catalog: Catalog, picture: Picture, guess: Guess) -> Alignment? {
  claim if result is some(grown) {
    identical(grown, Alignment(catalog, picture, grown.pose))
      and identical(grown.tolerance, picture.tolerance)
      and is_drawn_from(grown.pairs, catalog.stars, picture.spots)
  }

  var alignment = try align(catalog, picture, guess.sightings, guess.is_mirrored)
  var is_growing = true
  while is_growing and has_triangle(alignment.pairs, guess.triangle) {
    sightings = alignment.pairs.map(pair => Sighting {
      direction: pair.star.direction,
      pixel: pair.spot.pixel,
    })

    alignment = try align(catalog, picture, sightings, guess.is_mirrored)
    is_growing = alignment.pairs.size > sightings.size
  }

  alignment
}

fn align(
  catalog: Catalog,
  picture: Picture,
  sightings: [Sighting],
  is_mirrored: Bool,
) -> Alignment? {
  pose = try Pose.fit(sightings, picture.size / 2.0, is_mirrored)
  corner = (picture.size.length() / 2.0 * pose.radians_per_pixel()).atan().to_degrees()
  if corner <= max_corner_degrees { Alignment(catalog, picture, pose) } else { none }
}

// Nearly every guess is wrong, so the quickest checks come first.
fn is_convincing(alignment: Alignment, picture: Picture, guess: Guess) -> Bool {
  has_enough(alignment.pairs, guess)
    and odds_of_match(alignment.trials, guess.triangle) >= min_odds
    and accuracy.is_settled(alignment, picture)
}

fn has_triangle(pairs: [Pair], triangle: [Int; 3]) -> Bool {
  triangle.all(corner => pairs.any(pair => pair.spot.number == corner))
}

fn has_enough(pairs: [Pair], guess: Guess) -> Bool {
  claim if result {
    pairs.count(pair => not guess.triangle.has(pair.spot.number)) >= 5
  }

  claim if result { pairs.size >= 8 }

  has_triangle(pairs, guess.triangle)
    and pairs.count(pair => not guess.triangle.has(pair.spot.number)) >= min_extra_stars
}

// Returns how much likelier the trials are if the pose is right than if it's wrong. A star that
// lines up counts for more the emptier its surroundings are, and one that doesn't counts against.
// The triangle's own stars prove nothing, since they made the guess.
fn odds_of_match(trials: [Trial], triangle: [Int; 3]) -> F64 {
  // Nobody knows what share of the catalog's stars the picture caught, so average over a few. Each
  // is a share of those among spots, and of the rest. The last is for a frame that's partly hidden.
  shares = [(0.15, 0.15), (0.5, 0.5), (0.9, 0.9), (0.6, 0.05)]
  var total = 0.0
  for (among_spots, elsewhere) in shares {
    var log_odds = 0.0
    for trial in trials {
      share = if trial.is_among_spots { among_spots } else { elsewhere }
      log_odds += match trial.spot {
        some(number) if triangle.has(number) => 0.0
        some(_) => (share / trial.chance + 1.0 - share).ln()
        none => (1.0 - share).ln()
      }
    }

    total += log_odds.exp()
  }

  total / F64(shares.size)
}

// A lake gives hundreds of guesses, and a chart is slow to make, so this looks without one first.
fn chart_unless_reflected(catalog: Catalog, picture: Picture, alignment: Alignment) -> Chart? {
  claim if result is some(made) {
    identical(made.picture, picture) and identical(made.pose, alignment.pose)
  }

  if is_reflection_by_pose(catalog, picture, alignment.pose) { return none }
  chart = Chart(catalog, picture, alignment)
  if is_reflection_by_chart(catalog, chart) { none } else { chart }
}
