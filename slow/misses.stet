// Measures how often each kind of picture is solved, and how often its pose is outside the limits.
// README.md has the results. It takes about forty minutes on four cores:
//
//     stet run slow/misses.stet -- SEED
//
// To tune the check on a pose, use one seed, and then measure with another.
import random { Rng }
import /src/catalog { Catalog }
import /test/support/cameras { Camera, Speck, top_left_quarter }
import /test/support/errors { error_in_picture, promised_limits }
import /test/support/fixtures { given_pose, match_anywhere }
import /test/support/flaws { Flaws, Hidden, as_if_rounded, flawed }
import ./support/bench { Bench, Setup }

const pictures_per_kind = 2000

type Kind =
  | unwarped
  | corner_of_30_to_46_degrees
  | corner_of_46_to_54_degrees
  | stretched
  | cropped_and_stretched
  | cropped_and_stretched_with_few_stars
  | cropped_and_stretched_and_hidden
  | tilted_and_hidden
  | cropped_through_poor_lens_and_hidden
  | forty_stars_among_dots
  | drawn_lake
  | lake_under_30_to_75_percent_sky
  | lake_under_10_to_30_percent_sky
  | lake_under_3_to_10_percent_sky
  | clustered  // This comes last, since it changes the sky.

fn Kind.draw(self, edit rng: Rng) -> Setup {
  (share, amount) = (rng.float(), 2.0 * rng.float() - 1.0)
  frame = cameras.any_frame(edit rng, 20.0 + 34.0 * share)
  crop = frame.cropped_at_random(edit rng)
  stretched_crop = Camera { ..crop, stretch: 0.05 * amount }
  hidden = Flaws { ..flawed, hidden: Hidden.all[rng.between(1, 3)] }
  match self {
    :unwarped => Setup(frame, 60, Flaws { ..flawed, hidden: Hidden.all[rng.below(4)] })
    :corner_of_30_to_46_degrees =>
      Setup(top_left_quarter(edit rng, 30.0 + 16.0 * share), 100, as_if_rounded)
    :corner_of_46_to_54_degrees =>
      Setup(top_left_quarter(edit rng, 46.0 + 8.0 * share), 100, as_if_rounded)
    :stretched => {
      camera = Camera { ..cameras.any_frame(edit rng, 10.0), stretch: 0.05 * amount }
      Setup(camera, 100, as_if_rounded)
    }
    :cropped_and_stretched => Setup(stretched_crop, 60, flawed)
    :cropped_and_stretched_with_few_stars => Setup(stretched_crop, rng.between(10, 25), flawed)
    :cropped_and_stretched_and_hidden => Setup(stretched_crop, 60, hidden)
    :tilted_and_hidden => Setup(Camera { ..frame, tilt: 0.03 * amount }, 60, hidden)
    :cropped_through_poor_lens_and_hidden => {
      distortion_power = 2 + 2 * rng.below(2)
      Setup(Camera { ..crop, distortion: 0.06 * amount, distortion_power }, 60, hidden)
    }
    :forty_stars_among_dots =>
      Setup(cameras.any_lens(edit rng), 40, as_if_rounded, :dots_all_over(900))
    :drawn_lake => {
      camera = cameras.any_frame(edit rng, 10.0 + 30.0 * share)
      Setup(camera, 300, Flaws { horizon: 1600.0 / 3000.0 }, :drawn_lake)
    }
    :lake_under_30_to_75_percent_sky => lake_under(edit rng, 0.3, 0.45)
    :lake_under_10_to_30_percent_sky => lake_under(edit rng, 0.1, 0.2)
    :lake_under_3_to_10_percent_sky => lake_under(edit rng, 0.03, 0.07)
    :clustered => Setup(cameras.any_lens(edit rng), 300, flawed)
  }
}

// The sky's share of the frame is `least_sky`, and up to `more_sky` more.
fn lake_under(edit rng: Rng, least_sky: F64, more_sky: F64) -> Setup {
  camera = cameras.any_lens(edit rng)
  Setup(camera, 300, Flaws { ..flawed, horizon: least_sky + more_sky * rng.float() }, :lake)
}

fn main() {
  var bench = Bench(120_000)
  for kind in Kind.all {
    if kind == :clustered { bench.add_clusters() }
    errors = bench.measure(pictures_per_kind, rng => kind.draw(edit rng), error_of)
    misses = errors.count(error => error > 1.0)
    worst = (errors.max() else 0.0).to_fixed(2)
    Console.print(
      "{kind.name}: {errors.size} solved, {misses} over the limits, at worst {worst} times"
    )
  }
}

// Returns how far off the center or the rotation is, as a share of its limit, or none if the
// picture is unsolved.
fn error_of(known: Catalog, setup: Setup, specks: [Speck]) -> F64? {
  camera = setup.camera
  error = error_in_picture(camera, given_pose(try match_anywhere(known, camera, specks)))
  if error.is_flipped { return F64.infinity() }

  limits = promised_limits(camera)
  max(error.center / limits.center, error.rotation / limits.rotation)
}
