// Measures how often each kind of picture is solved, and how often its pose is outside the limits.
// README.md has the results. It takes about a quarter of an hour on four cores:
//
//     stet run slow/misses.stet -- SEED
//
// To tune the check on a pose, use one seed, and then measure with another.
import parallel
import random { Rng }
import vectors { vec2 }
import /src/catalog { Catalog }
import /src/picture { Picture, Side }
import /src/pose { Pose }
import /src/regions { region_count }
import /src/sky { Place }
import /src/solver { Target }
import /test/support/made_up { Camera, Flaws, Hidden, Star }

const pictures_per_kind = 2000

type Kind =
  | unwarped
  | corner_of_30_to_46_degrees
  | corner_of_46_to_54_degrees
  | stretched
  | cropped_and_stretched
  | cropped_and_stretched_with_few_stars
  | cropped_and_stretched_and_hidden
  | tilted_and_hidden
  | cropped_through_poor_lens_and_hidden

// Returns a camera, how many stars it measures, and how well.
fn Kind.draw(self, edit rng: Rng) -> (Camera, Size, Flaws) {
  share = rng.float()
  amount = 2.0 * rng.float() - 1.0
  frame = made_up.any_frame(edit rng, 20.0 + 34.0 * share)
  crop = frame.cropped_at_random(edit rng)
  stretched_crop = Camera { ..crop, stretch: 0.05 * amount }
  exact = Flaws { position_error: 0.3 }  // as if rounded to the pixel
  flawed = Flaws { position_error: 1.0, magnitude_error: 0.25, missed: 0.1, false_stars: 4 }
  hidden = Flaws { ..flawed, hidden: Hidden.all[rng.between(1, 3)] }
  match self {
    :unwarped => (frame, 60, Flaws { ..flawed, hidden: Hidden.all[rng.below(4)] })
    :corner_of_30_to_46_degrees => (corner(edit rng, 30.0 + 16.0 * share), 100, exact)
    :corner_of_46_to_54_degrees => (corner(edit rng, 46.0 + 8.0 * share), 100, exact)
    :stretched =>
      (Camera { ..made_up.any_frame(edit rng, 10.0), stretch: 0.05 * amount }, 100, exact)
    :cropped_and_stretched => (stretched_crop, 60, flawed)
    :cropped_and_stretched_with_few_stars => (stretched_crop, rng.between(10, 25), flawed)
    :cropped_and_stretched_and_hidden => (stretched_crop, 60, hidden)
    :tilted_and_hidden => (Camera { ..frame, tilt: 0.03 * amount }, 60, hidden)
    :cropped_through_poor_lens_and_hidden => {
      distortion_power = 2 + 2 * rng.below(2)
      (Camera { ..crop, distortion: 0.06 * amount, distortion_power }, 60, hidden)
    }
  }
}

fn corner(edit rng: Rng, degrees: F64) -> Camera {
  made_up.any_frame(edit rng, degrees).cropped(0, 0, 2000, 1500)
}

fn main() {
  seed = Env.args().first()?.to_u64() else panic("give a seed")
  var rng = random.new(seed)
  stars = made_up.scatter(edit rng, 120_000, 0.0, 0.0, 180.0)
  known = Catalog(
    stars.map(star => catalog.Star(star.name, Place { ra: star.ra, dec: star.dec }, star.magnitude))
  )
  for kind in Kind.all {
    seeds = List.filled_by(pictures_per_kind, _ => rng.next())
    errors =
      parallel.map(seeds, own => error_of(kind, own, stars, known)).filter_map(error => error)
    misses = errors.count(error => error > 1.0)
    worst = (errors.max() else 0.0).to_fixed(2)
    Console.print(
      "{kind.name}: {errors.size} solved, {misses} over the limits, at worst {worst} times"
    )
  }
}

// Returns how far off the center or the rotation is, as a share of its limit, or none if the
// picture is unsolved.
fn error_of(kind: Kind, seed: u64, stars: [Star], known: Catalog) -> F64? {
  var rng = random.new(seed)
  (camera, count, flaws) = kind.draw(edit rng)
  pixels = camera.photograph(edit rng, stars, count, flaws).map(speck => vec2(speck.x, speck.y))
  picture = Picture(Side(camera.width), Side(camera.height), pixels) catch _ {
    panic("it's all in the frame")
  }

  pose = try search_sky(known, Target(picture))
  if pose.is_mirrored() != camera.is_mirrored { return F64.infinity() }

  center = sky.place_of(pose.center())
  turn = camera.top_error(center.ra, center.dec, pose.rotation())
  max(camera.center_error(center.ra, center.dec), turn / 1.15)
}

fn search_sky(known: Catalog, target: Target) -> Pose? {
  for region in 0..region_count {
    if target.search_region(known, region) is some(found) { return found.alignment.pose }
  }

  none
}
