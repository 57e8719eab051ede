// Judges whether the stars that lined up settle where the telescope pointed.
//
// Any small patch of a picture fits some pose, even through a lens that distorts. The stars' names
// are then right, but the pose can be well off by the time it reaches the center. So this fits the
// stars again, with a picture that may be warped, widens the patch to the stars that the pose
// missed, and sees how far it could move the pose.
import vectors { Vec2 }
import ./alignment { Alignment }
import ./flat { Similarity }
import ./lens_fit { Bend, Doubt, LensFit, chance_of_noise }
import ./picture { Picture }
import ./warp { Sample }

// How far off the center may be, in tolerances, and how far an error in the scale or the rotation
// may move a corner. Those two get more, since a lone cluster can't measure them finely.
const max_center_error = 1.0
const max_corner_error = 4.0

// A stray star that lines up by accident, far from the rest, can hold a wrong pose in place. So the
// stars with the most pull are left out: one in every so many, up to a limit.
const stars_per_stray = 6
const max_strays = 3

// A patch of a badly warped picture has more strays, since so many stars around it are misplaced.
// To get past them, a patch is widened without up to a third of its stars, and up to this many.
const max_set_aside = 8

// The stars show a warp if noise alone would look that much like one less often than this.
const max_chance_of_noise = 0.01

pub fn is_settled(alignment: Alignment, picture: Picture) -> Bool {
  (patch, tolerance) = (alignment.samples(picture), picture.tolerance_in_units())
  if lines_up_in_a_mirror(patch, stray_count(patch), tolerance) { return false }
  doubt = (LensFit.of(without_strays(patch), [:even]) else return false).doubt()
  if not is_within_limits(doubt, tolerance) { return false }

  // The patch's stars were chosen for looking flat, so it takes the others to measure a warp.
  stars = patch.map(sample => sample.predicted)
    + alignment.unpaired.map(pixel => picture.from_center(pixel))
  spots = picture.spots.map(spot => picture.from_center(spot.pixel))
  fit = simplest_fit(widen_patch(patch, stars, spots, tolerance), spots) else return false

  // A warped picture has a range of scales, and the one that's given is the patch's.
  is_within_limits(Doubt { ..fit.doubt(), scale: doubt.scale }, tolerance)
}

fn is_within_limits(doubt: Doubt, tolerance: F64) -> Bool {
  doubt.center <= max_center_error * tolerance
    and doubt.scale <= max_corner_error * tolerance
    and doubt.rotation <= max_corner_error * tolerance
}

fn stray_count(samples: [Sample]) -> Size { min(samples.size / stars_per_stray, max_strays) }

fn without_strays(samples: [Sample]) -> List<Sample> {
  var kept = copy samples
  for _ in 0..stray_count(samples) {
    kept.remove((LensFit.of(kept, [:even]) else break).most_pull())
  }

  kept
}

// Fits every bend to the patch, pairs the stars that then line up, and repeats while that pairs
// more. A stray bends the fit, so when it stalls, the sample with the most pull is set aside.
//
// Unlike `tracing.trace_warp`, this looks at just the alignment's bright stars, and takes any spot
// that lines up. It only has to show whether there's a warp that moves the pose.
fn widen_patch(
  patch: [Sample],
  stars: [Vec2<F64>],
  spots: [Vec2<F64>],
  tolerance: F64,
) -> List<Sample> {
  var best = copy patch, trusted = copy patch
  while best.size < spots.size and best.size - trusted.size <= min(best.size / 3, max_set_aside) {
    fit = LensFit.of(trusted, Bend.all) else break
    paired = stars.filter_map(predicted => {
      point = fit.point_for(predicted)
      measured = try spots.first_where(spot => (spot - point).length() <= tolerance)
      Sample { predicted, measured }
    })

    if paired.size > best.size {
      best = paired
      trusted = paired
    } else {
      trusted.remove(fit.most_pull())
    }
  }

  // With so many bends to fit, even a flat picture can gain one star by accident.
  if best.size > patch.size + 1 { best } else { copy patch }
}

// It takes many stars to measure more bends, so that's asked of them only if they show some. A band
// across a stretched picture may show none, but it leaves the spots on each side unpaired.
fn simplest_fit(samples: [Sample], spots: [Vec2<F64>]) -> LensFit? {
  kept = without_strays(samples)
  var fit = try LensFit.of(kept, [:even])
  stretched = try LensFit.of(kept, [:even, :stretch, :shear])
  if leaves_many_bright_spots(samples, spots)
      or chance_of_noise(fit, stretched) < max_chance_of_noise {
    fit = stretched
  }

  warped = try LensFit.of(kept, Bend.all)
  if chance_of_noise(fit, warped) < max_chance_of_noise { warped } else { fit }
}

// Whether over a quarter of the bright spots are unpaired. It looks at only as many as there are
// pairs, since the catalog may not go as deep as the rest.
fn leaves_many_bright_spots(samples: [Sample], spots: [Vec2<F64>]) -> Bool {
  bright = spots.first_items(samples.size)
  unpaired = bright.count(spot => samples.all(sample => sample.measured != spot))
  4 * unpaired > bright.size
}

// Stars in a row line up either way round, and so don't say which side of them the center is on.
fn lines_up_in_a_mirror(samples: [Sample], strays: Size, tolerance: F64) -> Bool {
  var pairs = samples.map(sample => (sample.predicted, sample.measured))
  for _ in 0..=strays {
    mirror = Similarity.fit(pairs, true) else return false
    misses = pairs.map(((point, target)) => (target - mirror.pixel_at(point)).length())
    worst = misses.find_max_by(miss => miss) else panic("a fit has samples")
    if misses[worst] <= tolerance { return true }
    pairs.remove(worst)
  }

  false
}
