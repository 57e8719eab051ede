// Measures how often a position is sure, and how often a sure one misses, for each kind of picture.
// README.md has the results. It takes about ten minutes on four cores:
//
//     stet run slow/positions.stet -- SEED
//
// To tune the charts, use one seed, and then measure with another.
import parallel
import random { Rng }
import vectors { vec2 }
import /src/catalog { Catalog }
import /src/regions { Region }
import /src/sky
import /test/support/cameras { Camera, Speck }
import /test/support/errors { error_at }
import /test/support/fixtures { aim_of, catalog_of, every_region, match_in }
import /test/support/flaws { Flaws, Hidden, flawed, half_pixel }
import /test/support/skies { Star }
import /test/support/water { Lake }

const pictures_per_kind = 1000

type Kind =
  | whole
  | top_third
  | top_third_with_100_stars
  | few_stars
  | few_stars_and_unwarped
  | noisy
  | small_and_crowded
  | cropped_and_stretched
  | tilted_and_hidden
  | cropped_through_poor_lens
  | cropped_through_poor_lens_and_hidden
  | top_third_over_faint_dots
  | top_third_over_bright_dots
  | forty_stars_among_dots
  | over_lake
  | clustered  // This comes last, since it changes the sky.

// Returns a camera, how many stars it measures, and how well.
fn Kind.draw(self, edit rng: Rng) -> (Camera, Size, Flaws) {
  (share, amount) = (rng.float(), 2.0 * rng.float() - 1.0)
  distortion_power = 2 + 2 * rng.below(2)
  frame = cameras.any_frame(edit rng, 10.0 + 30.0 * share)
  lens = Camera { ..frame, distortion: 0.04 * amount, distortion_power }
  crop = cameras.any_frame(edit rng, 20.0 + 34.0 * share).cropped_at_random(edit rng)
  poor_crop = Camera { ..crop, distortion: 0.06 * amount, distortion_power }
  hidden = Flaws { ..flawed, hidden: Hidden.all[rng.between(1, 3)] }
  match self {
    :whole => (lens, 300, half_pixel)
    :top_third => (lens, 300, Flaws { ..half_pixel, horizon: 1.0 / 3.0 })
    :top_third_with_100_stars => (lens, 100, Flaws { ..half_pixel, horizon: 1.0 / 3.0 })
    :few_stars => (lens, rng.between(10, 25), flawed)
    :few_stars_and_unwarped => (frame, rng.between(10, 25), flawed)
    :noisy => (lens, 300, Flaws { ..flawed, position_error: 3.0, false_stars: 60 })
    :small_and_crowded => {
      (Camera { ..lens, width: 480, height: 360, scale: lens.scale / 0.12 }, 1000, half_pixel)
    }
    :cropped_and_stretched => (Camera { ..crop, stretch: 0.05 * amount }, 100, flawed)
    :tilted_and_hidden => (Camera { ..frame, tilt: 0.03 * amount }, 60, hidden)
    :cropped_through_poor_lens => (poor_crop, 100, flawed)
    :cropped_through_poor_lens_and_hidden => (poor_crop, 60, hidden)
    :top_third_over_faint_dots | :top_third_over_bright_dots => {
      (lens, rng.between(30, 300), Flaws { ..half_pixel, horizon: 1.0 / 3.0 })
    }
    :forty_stars_among_dots => (lens, 40, half_pixel)
    :over_lake => (lens, 300, Flaws { ..flawed, horizon: 0.3 + 0.45 * rng.float() })
    :clustered => (lens, rng.between(300, 1000), half_pixel)
  }
}

// Adds the false dots or the lake, for a kind that has them.
fn Kind.photograph(
  self,
  edit rng: Rng,
  camera: Camera,
  stars: [Star],
  count: Size,
  flaws: Flaws,
) -> List<Speck> {
  if self == :over_lake {
    seen = Lake { shore: flaws.horizon, dimming: 0.4 + rng.float() }.reflect(camera, stars)
    return camera.photograph(edit rng, seen, count, Flaws { ..flaws, horizon: 1.0 })
  }

  var specks = camera.photograph(edit rng, stars, count, flaws)
  match self {
    :top_third_over_faint_dots => specks += camera.false_dots(edit rng, 700, below: flaws.horizon)
    :top_third_over_bright_dots => {
      for dot in camera.false_dots(edit rng, count, below: flaws.horizon) {
        specks.insert(rng.below(specks.size + 1), dot)
      }
    }
    :forty_stars_among_dots => specks += camera.false_dots(edit rng, 900)
    else => {}
  }

  specks
}

fn main() {
  seed = Env.args().first()?.to_u64() else panic("give a seed")
  var rng = random.new(seed)
  var stars = skies.whole_sky(edit rng, 240_000)
  var known = catalog_of(stars)
  for kind in Kind.all {
    if kind == :clustered {
      stars += skies.scatter_clusters(edit rng)
      known = catalog_of(stars)
    }

    seeds = List.filled_by(pictures_per_kind, _ => rng.next())
    pictures = parallel.map(seeds, own => outcomes_of(kind, own, stars, known)).filter_map(o => o)
    spoiled = pictures.count(outcomes => outcomes.any(outcome => outcome.is_miss()))
    Console.print("{kind.name}: {pictures.size} solved, {spoiled} with a sure position that misses")

    all = pictures.flat_map(outcomes => outcomes)
    Console.print("  in view: {summary(all.filter(outcome => not outcome.is_hidden))}")
    hidden = all.filter(outcome => outcome.is_hidden)
    if not hidden.is_empty() { Console.print("  hidden: {summary(hidden)}") }
  }
}

// The error is in 400ths of the diagonal, which is the tolerance of every picture here.
data Outcome { is_hidden: Bool, is_sure: Bool, error: F64 }

fn Outcome.is_miss(self) -> Bool { @is_sure and @error > 1.0 }

fn summary(outcomes: [Outcome]) -> Text {
  errors = outcomes.filter(outcome => outcome.is_sure).map(outcome => outcome.error)
  share = (100.0 * F64(errors.size) / F64(outcomes.size)).to_fixed(1)
  misses = outcomes.count(outcome => outcome.is_miss())
  worst = (errors.max() else 0.0).to_fixed(2)
  "{share}% sure, of which {misses} of {errors.size} miss, at worst by {worst} tolerances"
}

// Asks for the place at each point of a grid. Returns none if the picture is unsolved.
fn outcomes_of(kind: Kind, seed: u64, stars: [Star], known: Catalog) -> List<Outcome>? {
  var rng = random.new(seed)
  (camera, count, flaws) = kind.draw(edit rng)
  specks = kind.photograph(edit rng, camera, stars, count, flaws)
  chart = (try match_in(regions_in_reach(camera), known, camera, specks)).chart
  List.filled_by(100, n => {
    pixel = chart.picture.size.times(vec2(F64(n % 10), F64(n / 10)) / 9.0)
    (direction, is_sure) = chart.direction_at(pixel)
    place = sky.place_of(direction)
    Outcome {
      is_hidden: camera.is_hidden(flaws, pixel.x, pixel.y),
      is_sure,
      error: error_at(camera, place.ra, place.dec, pixel.x, pixel.y),
    }
  })
}

// To save time, only the regions that the picture could touch are searched.
fn regions_in_reach(camera: Camera) -> List<Region> {
  aim = aim_of(camera).direction()
  every_region()
    .filter(region => sky.degrees_between(regions.centers[region].direction(), aim) <= 45.0)
}
