// Measures how often a position is sure, and how often a sure one misses, for each kind of picture.
// README.md has the results. It takes about ten minutes on four cores:
//
//     stet run slow/positions.stet -- SEED
//
// To tune the charts, use one seed, and then measure with another.
import random { Rng }
import vectors { vec2 }
import /src/catalog { Catalog }
import /src/regions { Region }
import /src/sky
import /test/support/cameras { Camera, Speck }
import /test/support/errors { error_at }
import /test/support/fixtures { aim_of, every_region, match_in }
import /test/support/flaws { Flaws, Hidden, flawed, half_pixel }
import ./support/bench { Bench, Setup }

const pictures_per_kind = 1000

type Kind =
  | whole
  | top_third
  | top_third_with_100_stars
  | few_stars
  | few_stars_and_unwarped
  | noisy
  | small_and_crowded
  | cropped_and_stretched
  | tilted_and_hidden
  | cropped_through_poor_lens
  | cropped_through_poor_lens_and_hidden
  | top_third_over_faint_dots
  | top_third_over_bright_dots
  | forty_stars_among_dots
  | over_lake
  | clustered  // This comes last, since it changes the sky.

fn Kind.draw(self, edit rng: Rng) -> Setup {
  (share, amount) = (rng.float(), 2.0 * rng.float() - 1.0)
  distortion_power = 2 + 2 * rng.below(2)
  frame = cameras.any_frame(edit rng, 10.0 + 30.0 * share)
  lens = Camera { ..frame, distortion: 0.04 * amount, distortion_power }
  crop = cameras.any_frame(edit rng, 20.0 + 34.0 * share).cropped_at_random(edit rng)
  poor_crop = Camera { ..crop, distortion: 0.06 * amount, distortion_power }
  hidden = Flaws { ..flawed, hidden: Hidden.all[rng.between(1, 3)] }
  in_top_third = Flaws { ..half_pixel, horizon: 1.0 / 3.0 }
  match self {
    :whole => Setup(lens, 300, half_pixel)
    :top_third => Setup(lens, 300, in_top_third)
    :top_third_with_100_stars => Setup(lens, 100, in_top_third)
    :few_stars => Setup(lens, rng.between(10, 25), flawed)
    :few_stars_and_unwarped => Setup(frame, rng.between(10, 25), flawed)
    :noisy => Setup(lens, 300, Flaws { ..flawed, position_error: 3.0, false_stars: 60 })
    :small_and_crowded => {
      Setup(Camera { ..lens, width: 480, height: 360, scale: lens.scale / 0.12 }, 1000, half_pixel)
    }
    :cropped_and_stretched => Setup(Camera { ..crop, stretch: 0.05 * amount }, 100, flawed)
    :tilted_and_hidden => Setup(Camera { ..frame, tilt: 0.03 * amount }, 60, hidden)
    :cropped_through_poor_lens => Setup(poor_crop, 100, flawed)
    :cropped_through_poor_lens_and_hidden => Setup(poor_crop, 60, hidden)
    :top_third_over_faint_dots => Setup(lens, rng.between(30, 300), in_top_third, :faint_dots(700))
    :top_third_over_bright_dots => Setup(lens, rng.between(30, 300), in_top_third, :bright_dots)
    :forty_stars_among_dots => Setup(lens, 40, half_pixel, :dots_all_over(900))
    :over_lake => Setup(lens, 300, Flaws { ..flawed, horizon: 0.3 + 0.45 * rng.float() }, :lake)
    :clustered => Setup(lens, rng.between(300, 1000), half_pixel)
  }
}

fn main() {
  var bench = Bench(240_000)
  for kind in Kind.all {
    if kind == :clustered { bench.add_clusters() }
    pictures = bench.measure(pictures_per_kind, rng => kind.draw(edit rng), outcomes_of)
    spoiled = pictures.count(outcomes => outcomes.any(outcome => outcome.is_miss()))
    Console.print("{kind.name}: {pictures.size} solved, {spoiled} with a sure position that misses")

    all = pictures.flat_map(outcomes => outcomes)
    Console.print("  in view: {summary(all.filter(outcome => not outcome.is_hidden))}")
    hidden = all.filter(outcome => outcome.is_hidden)
    if not hidden.is_empty() { Console.print("  hidden: {summary(hidden)}") }
  }
}

// The error is in 400ths of the diagonal, which is the tolerance of every picture here.
data Outcome { is_hidden: Bool, is_sure: Bool, error: F64 }

fn Outcome.is_miss(self) -> Bool { @is_sure and @error > 1.0 }

fn summary(outcomes: [Outcome]) -> Text {
  errors = outcomes.filter(outcome => outcome.is_sure).map(outcome => outcome.error)
  share = (100.0 * F64(errors.size) / F64(outcomes.size)).to_fixed(1)
  misses = outcomes.count(outcome => outcome.is_miss())
  worst = (errors.max() else 0.0).to_fixed(2)
  "{share}% sure, of which {misses} of {errors.size} miss, at worst by {worst} tolerances"
}

// Asks for the place at each point of a grid. Returns none if the picture is unsolved.
fn outcomes_of(known: Catalog, setup: Setup, specks: [Speck]) -> List<Outcome>? {
  camera = setup.camera
  chart = (try match_in(regions_in_reach(camera), known, camera, specks)).chart
  List.filled_by(100, n => {
    pixel = chart.picture.size.times(vec2(F64(n % 10), F64(n / 10)) / 9.0)
    seen = chart.sky_at(pixel)
    place = sky.place_of(seen.direction)
    Outcome {
      is_hidden: camera.is_hidden(setup.flaws, pixel.x, pixel.y),
      is_sure: seen.is_sure,
      error: error_at(camera, place.ra, place.dec, pixel.x, pixel.y),
    }
  })
}

// To save time, only the regions that the picture could touch are searched.
fn regions_in_reach(camera: Camera) -> List<Region> {
  aim = aim_of(camera).direction()
  every_region()
    .filter(region => sky.degrees_between(regions.centers[region].direction(), aim) <= 45.0)
}
