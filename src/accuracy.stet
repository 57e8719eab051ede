// Judges whether the stars that lined up settle where the telescope pointed.
//
// Any small patch of a picture fits some pose, even through a lens that distorts. The stars' names
// are then right, but the pose can be well off by the time it reaches the center. So this fits the
// stars again, with a picture that may be warped, follows that warp to the stars that the pose
// missed, and sees how far it could move the pose.
import vectors { Vec2, vec2 }
import ./alignment { Alignment }
import ./flat { Similarity }
import ./picture { Picture }
import ./warp { Sample }

// How far off the center may be, in tolerances, and how far an error in the scale or the rotation
// may move a corner. Those two get more, since a lone cluster can't measure them finely.
const max_center_error = 1.0
const max_corner_error = 4.0

// How many standard deviations of the measurements' noise to allow for.
const deviations = 3.0

// A stray star that lines up by accident, far from the rest, can hold a wrong pose in place. So the
// stars with the most pull are left out: one in every so many, up to a limit.
const stars_per_stray = 6
const max_strays = 3

// A patch of a badly warped picture has more strays, since so many stars around it are misplaced.
// To get past them, a warp is followed without up to a third of its stars, and up to this many.
const max_set_aside = 8

// The stars show a warp if noise alone would look that much like one less often than this.
const max_chance_of_noise = 0.01

// The ways that a picture can be warped. A lens that distorts evenly around the center has only the
// first. Pixels that aren't square add a stretch. A sensor that isn't level, or a crop that's off
// center, adds the rest.
type Warp = even | stretch | shear | lean_x | lean_y | bow_x | bow_y

// Returns how far a warp of size 1 moves a point.
fn Warp.move(self, point: Vec2<F64>) -> Vec2<F64> {
  match self {
    :even => point * point.length_squared()
    :stretch => vec2(point.x, -point.y)
    :shear => vec2(point.y, point.x)
    :lean_x => point * point.x
    :lean_y => point * point.y
    :bow_x => vec2(point.length_squared(), 0.0)
    :bow_y => vec2(0.0, point.length_squared())
  }
}

pub fn is_settled(alignment: Alignment, picture: Picture) -> Bool {
  (patch, tolerance) = (alignment.samples(picture), picture.tolerance_in_units())
  if lines_up_in_a_mirror(patch, stray_count(patch), tolerance) { return false }
  doubt = (LensFit.of(without_strays(patch), [:even]) else return false).doubt()
  if not doubt.is_within(tolerance) { return false }

  // The patch's stars were chosen for looking flat, so it takes the others to measure a warp.
  stars = patch.map(sample => sample.predicted)
    + alignment.unpaired.map(pixel => picture.from_center(pixel))
  spots = picture.spots.map(spot => picture.from_center(spot.pixel))
  fit = simplest_fit(follow_warp(patch, stars, spots, tolerance), spots) else return false

  // A warped picture has a range of scales, and the one that's given is the patch's.
  Doubt { ..fit.doubt(), scale: doubt.scale }.is_within(tolerance)
}

fn stray_count(samples: [Sample]) -> Size { min(samples.size / stars_per_stray, max_strays) }

fn without_strays(samples: [Sample]) -> List<Sample> {
  var kept = copy samples
  for _ in 0..stray_count(samples) {
    kept.remove((LensFit.of(kept, [:even]) else break).most_pull())
  }

  kept
}

// Fits every warp to the patch, pairs the stars that then line up, and repeats while that pairs
// more. A stray bends the fit, so when it stalls, the sample with the most pull is set aside.
fn follow_warp(
  patch: [Sample],
  stars: [Vec2<F64>],
  spots: [Vec2<F64>],
  tolerance: F64,
) -> List<Sample> {
  var best = copy patch, trusted = copy patch
  while best.size < spots.size and best.size - trusted.size <= min(best.size / 3, max_set_aside) {
    fit = LensFit.of(trusted, Warp.all) else break
    paired = stars.filter_map(predicted => {
      point = fit.measured.point_for(predicted)
      measured = try spots.first_where(spot => (spot - point).length() <= tolerance)
      Sample { predicted, measured }
    })

    if paired.size > best.size {
      best = paired
      trusted = paired
    } else {
      trusted.remove(fit.most_pull())
    }
  }

  // With so many warps to bend, even a flat picture can gain one star by accident.
  if best.size > patch.size + 1 { best } else { copy patch }
}

// It takes many stars to measure more warps, so that's asked of them only if they show some. A band
// across a stretched picture may show none, but it leaves the spots on each side unpaired.
fn simplest_fit(samples: [Sample], spots: [Vec2<F64>]) -> LensFit? {
  kept = without_strays(samples)
  var fit = try LensFit.of(kept, [:even])
  stretched = try LensFit.of(kept, [:even, :stretch, :shear])
  if leaves_many_bright_spots(samples, spots)
      or chance_of_noise(fit, stretched) < max_chance_of_noise {
    fit = stretched
  }

  warped = try LensFit.of(kept, Warp.all)
  if chance_of_noise(fit, warped) < max_chance_of_noise { warped } else { fit }
}

// Whether over a quarter of the bright spots are unpaired. It looks at only as many as there are
// pairs, since the catalog may not go as deep as the rest.
fn leaves_many_bright_spots(samples: [Sample], spots: [Vec2<F64>]) -> Bool {
  bright = spots.first_items(samples.size)
  unpaired = bright.count(spot => samples.all(sample => sample.measured != spot))
  4 * unpaired > bright.size
}

// Returns how often noise alone would let the fuller fit explain this much more. It's an F test,
// which is a short series when the extra warps come in pairs.
fn chance_of_noise(fit: LensFit, fuller: LensFit) -> F64 {
  left = fuller.measured.squared_misses() / fit.measured.squared_misses()
  half = fuller.spare_numbers() / 2.0
  var chance = 0.0, term = left.pow(half)
  for n in 0..(fuller.warps.size - fit.warps.size) / 2 {
    chance += term
    term *= (1.0 - left) * (half + F64(n)) / F64(n + 1)
  }

  chance
}

// Stars in a row line up either way round, and so don't say which side of them the center is on.
fn lines_up_in_a_mirror(samples: [Sample], strays: Size, tolerance: F64) -> Bool {
  var pairs = samples.map(sample => (sample.predicted, sample.measured))
  for _ in 0..=strays {
    mirror = Similarity.fit(pairs, true) else return false
    misses = pairs.map(((point, target)) => (target - mirror.pixel_at(point)).length())
    worst = misses.find_max_by(miss => miss) else panic("a fit has samples")
    if misses[worst] <= tolerance { return true }
    pairs.remove(worst)
  }

  false
}

// A least-squares fit of a similarity, and of some warps. A warp shows only in what a similarity
// and the warps before it miss.
type LensFit {
  measured: Trend,           // of the spots, with the warps taken out
  warps: List<Trend>,        // of the moves that each makes, with those before it taken out
  scale: F64,                // of the spots, with the warps left in
  middle: Vec2<F64>,         // of the predicted points
  offsets: List<Vec2<F64>>,  // of each from the middle
}

fn LensFit.of(samples: [Sample], kinds: [Warp]) -> LensFit? {
  var measured = try Trend.of(samples, sample => sample.measured), warps = List<Trend>()
  scale = measured.similarity.factor.x
  for kind in kinds {
    var warp = try Trend.of(samples, sample => kind.move(sample.predicted))

    // `take_out` subtracts this, and so adds the warp to the trend whose misses it explains.
    warp.amounts[Int(kind)] = -1.0
    for earlier in warps { warp.take_out(earlier) }
    measured.take_out(warp)
    warps.push(warp)
  }

  var middle = vec2(0.0, 0.0)
  for sample in samples { middle += sample.predicted / F64(samples.size) }
  LensFit {
    measured,
    warps,
    scale,
    middle,
    offsets: samples.map(sample => sample.predicted - middle),
  }
}

// Returns the index of the sample that has the most say in the fit, which is called leverage.
fn LensFit.most_pull(self) -> Size {
  spread = dot(@offsets, @offsets)
  var pulls = @offsets.map(offset => offset.length_squared() / spread)
  for warp in @warps {
    total = warp.squared_misses()
    for i, miss in warp.misses { pulls[i] += miss.length_squared() / total }
  }

  pulls.find_max_by(pull => pull) else panic("a fit has samples")
}

// Each sample has two numbers. The similarity uses up four, and each warp one.
fn LensFit.spare_numbers(self) -> F64 { F64(2 * @offsets.size - 4 - @warps.size) }

// How far off each part of the pose may be. For the scale and the rotation, that's how far the
// error would move a corner of the picture.
type Doubt { center: F64, scale: F64, rotation: F64 }

fn Doubt.is_within(self, tolerance: F64) -> Bool {
  @center <= max_center_error * tolerance
    and @scale <= max_corner_error * tolerance
    and @rotation <= max_corner_error * tolerance
}

fn LensFit.doubt(self) -> Doubt {
  spread = dot(@offsets, @offsets)
  noise = deviations * (@measured.squared_misses() / @spare_numbers()).sqrt()
  center_variance = 1.0 / F64(@offsets.size)
    + @middle.length_squared() / spread
    + @warps.sum(warp => warp.similarity.origin.length_squared() / warp.squared_misses())
  rotation_variance =
    1.0 / spread + @warps.sum(warp => warp.top().x.powi(2) / warp.squared_misses())

  // A right pose leaves an origin of 0, a factor of 1 and a top that's straight up. A lens that
  // distorts has a range of scales, so its share of the scale is no error.
  top = @measured.top()
  Doubt {
    center: @measured.similarity.origin.length() + noise * center_variance.sqrt(),
    scale: (@scale - 1.0).abs() + noise / spread.sqrt(),
    rotation: (top.x.abs() + noise * rotation_variance.sqrt()) / top.length(),
  }
}

// The similarity that takes the predicted points nearest to some targets, along with an amount of
// each kind of warp, and how they miss each target.
type Trend { similarity: Similarity, amounts: [F64; 7] = [0.0; 7], misses: List<Vec2<F64>> }

fn Trend.of(samples: [Sample], target_of: fn(Sample) -> Vec2<F64>) -> Trend? {
  pairs = samples.map(sample => (sample.predicted, target_of(sample)))
  similarity = try Similarity.fit(pairs, false)
  Trend { similarity, misses: pairs.map(((point, target)) => target - similarity.pixel_at(point)) }
}

fn Trend.point_for(self, predicted: Vec2<F64>) -> Vec2<F64> {
  var point = @similarity.pixel_at(predicted)
  for kind in Warp.all { point += kind.move(predicted) * @amounts[Int(kind)] }
  point
}

// Returns where it takes a step upward from the center. The rotation that's given is the top's, and
// a shear turns the top. The curved warps don't change a step at the center.
fn Trend.top(self) -> Vec2<F64> {
  up = vec2(0.0, -1.0)
  var step = @similarity.pixel_at(up) - @similarity.origin
  for kind in [Warp.stretch, :shear] { step += kind.move(up) * @amounts[Int(kind)] }
  step
}

fn Trend.squared_misses(self) -> F64 { dot(@misses, @misses) }

// Takes out as much of a warp as best explains this one's misses.
fn Trend.take_out(edit self, warp: Trend) {
  amount = dot(@misses, warp.misses) / warp.squared_misses()
  @similarity.origin -= warp.similarity.origin * amount
  @similarity.factor -= warp.similarity.factor * amount
  for kind, part in warp.amounts { @amounts[kind] -= part * amount }
  for i, miss in warp.misses { @misses[i] -= miss * amount }
}

fn dot(a: [Vec2<F64>], b: [Vec2<F64>]) -> F64 {
  var total = 0.0
  for i, vector in a { total += vector.dot(b[i]) }
  total
}
