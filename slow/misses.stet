// Measures how often each kind of picture is solved, and how often its pose is outside the limits.
// README.md has the results. It takes about forty minutes on four cores:
//
//     stet run slow/misses.stet -- SEED
//
// To tune the check on a pose, use one seed, and then measure with another.
import parallel
import random { Rng }
import /src/catalog { Catalog }
import /test/support/cameras { Camera, Speck }
import /test/support/errors { error_in_picture, promised_limits }
import /test/support/fixtures { catalog_of, given_pose, match_anywhere }
import /test/support/flaws { Flaws, Hidden, as_if_rounded, flawed }
import /test/support/skies { Star }
import /test/support/water { Lake }

const pictures_per_kind = 2000

type Kind =
  | unwarped
  | corner_of_30_to_46_degrees
  | corner_of_46_to_54_degrees
  | stretched
  | cropped_and_stretched
  | cropped_and_stretched_with_few_stars
  | cropped_and_stretched_and_hidden
  | tilted_and_hidden
  | cropped_through_poor_lens_and_hidden
  | forty_stars_among_dots
  | drawn_lake
  | lake_under_30_to_75_percent_sky
  | lake_under_10_to_30_percent_sky
  | lake_under_3_to_10_percent_sky
  | clustered  // This comes last, since it changes the sky.

// Returns a camera, how many stars it measures, and how well.
fn Kind.draw(self, edit rng: Rng) -> (Camera, Size, Flaws) {
  share = rng.float()
  amount = 2.0 * rng.float() - 1.0
  frame = cameras.any_frame(edit rng, 20.0 + 34.0 * share)
  crop = frame.cropped_at_random(edit rng)
  stretched_crop = Camera { ..crop, stretch: 0.05 * amount }
  hidden = Flaws { ..flawed, hidden: Hidden.all[rng.between(1, 3)] }
  match self {
    :unwarped => (frame, 60, Flaws { ..flawed, hidden: Hidden.all[rng.below(4)] })
    :corner_of_30_to_46_degrees => (corner(edit rng, 30.0 + 16.0 * share), 100, as_if_rounded)
    :corner_of_46_to_54_degrees => (corner(edit rng, 46.0 + 8.0 * share), 100, as_if_rounded)
    :stretched =>
      (Camera { ..cameras.any_frame(edit rng, 10.0), stretch: 0.05 * amount }, 100, as_if_rounded)
    :cropped_and_stretched => (stretched_crop, 60, flawed)
    :cropped_and_stretched_with_few_stars => (stretched_crop, rng.between(10, 25), flawed)
    :cropped_and_stretched_and_hidden => (stretched_crop, 60, hidden)
    :tilted_and_hidden => (Camera { ..frame, tilt: 0.03 * amount }, 60, hidden)
    :cropped_through_poor_lens_and_hidden => {
      distortion_power = 2 + 2 * rng.below(2)
      (Camera { ..crop, distortion: 0.06 * amount, distortion_power }, 60, hidden)
    }
    :forty_stars_among_dots => (cameras.any_lens(edit rng), 40, as_if_rounded)
    :drawn_lake => (cameras.any_frame(edit rng, 10.0 + 30.0 * share), 300, Flaws {})
    :lake_under_30_to_75_percent_sky | :lake_under_10_to_30_percent_sky
      | :lake_under_3_to_10_percent_sky | :clustered => (cameras.any_lens(edit rng), 300, flawed)
  }
}

// Adds the false dots or the lake, for a kind that has them.
fn Kind.photograph(
  self,
  edit rng: Rng,
  camera: Camera,
  stars: [Star],
  count: Size,
  flaws: Flaws,
) -> List<Speck> {
  shore = match self {
    :forty_stars_among_dots => {
      return camera.photograph(edit rng, stars, count, flaws) + camera.false_dots(edit rng, 900)
    }
    :drawn_lake => return Lake { shore: 1600.0 / 3000.0, dimming: 1.0 }.draw(camera, stars)
    :lake_under_30_to_75_percent_sky => 0.3 + 0.45 * rng.float()
    :lake_under_10_to_30_percent_sky => 0.1 + 0.2 * rng.float()
    :lake_under_3_to_10_percent_sky => 0.03 + 0.07 * rng.float()
    else => return camera.photograph(edit rng, stars, count, flaws)
  }

  seen = Lake { shore, dimming: 0.4 + rng.float() }.reflect(camera, stars)
  camera.photograph(edit rng, seen, count, flaws)
}

fn corner(edit rng: Rng, degrees: F64) -> Camera {
  cameras.any_frame(edit rng, degrees).cropped(0, 0, 2000, 1500)
}

fn main() {
  seed = Env.args().first()?.to_u64() else panic("give a seed")
  var rng = random.new(seed)
  var stars = skies.whole_sky(edit rng, 120_000)
  var known = catalog_of(stars)
  for kind in Kind.all {
    if kind == :clustered {
      stars += skies.scatter_clusters(edit rng)
      known = catalog_of(stars)
    }

    seeds = List.filled_by(pictures_per_kind, _ => rng.next())
    errors =
      parallel.map(seeds, own => error_of(kind, own, stars, known)).filter_map(error => error)
    misses = errors.count(error => error > 1.0)
    worst = (errors.max() else 0.0).to_fixed(2)
    Console.print(
      "{kind.name}: {errors.size} solved, {misses} over the limits, at worst {worst} times"
    )
  }
}

// Returns how far off the center or the rotation is, as a share of its limit, or none if the
// picture is unsolved.
fn error_of(kind: Kind, seed: u64, stars: [Star], known: Catalog) -> F64? {
  var rng = random.new(seed)
  (camera, count, flaws) = kind.draw(edit rng)
  specks = kind.photograph(edit rng, camera, stars, count, flaws)
  error = error_in_picture(camera, given_pose(try match_anywhere(known, camera, specks)))
  if error.is_flipped { return F64.infinity() }

  limits = promised_limits(camera)
  max(error.center / limits.center, error.rotation / limits.rotation)
}
