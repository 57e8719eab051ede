// Judges whether the stars that lined up settle where the telescope pointed.
//
// Any small patch of a picture fits some pose, even through a lens that distorts. The stars' names
// are then right, but the pose can be well off by the time it reaches the center. So this fits the
// stars again, with a lens that may distort, and sees how far that could move the pose.
import vectors { Vec2, vec2 }
import ./alignment { Alignment }
import ./flat { Similarity }

// How far off the center may be, in tolerances, and how far an error in the scale or the rotation
// may move a corner. Those two get more, since a lone cluster can't measure them finely.
const max_center_error = 1.0
const max_corner_error = 4.0

// How many standard deviations of the measurements' noise to allow for.
const deviations = 3.0

// A stray star that lines up by accident, far from the rest, can hold a wrong pose in place. So the
// stars with the most pull are left out: one in every so many, up to a limit.
const stars_per_stray = 6
const max_strays = 3

// Where the pose puts a star, and where its spot is. Both are measured from the picture's center,
// in units that put a corner at a distance of 1.
type Sample { predicted: Vec2<F64>, measured: Vec2<F64> }

pub fn is_settled(alignment: Alignment, frame: Vec2<F64>) -> Bool {
  center = frame / 2.0
  var samples = List<Sample>()
  for pair in alignment.pairs {
    pixel = alignment.pose.pixel_of(pair.star.direction) else return false
    samples.push(Sample {
      predicted: (pixel - center) / center.length(),
      measured: (pair.spot.pixel - center) / center.length(),
    })
  }

  tolerance = alignment.tolerance / center.length()
  strays = min(samples.size / stars_per_stray, max_strays)
  if lines_up_in_a_mirror(samples, strays, tolerance) { return false }
  for _ in 0..strays {
    samples.remove((LensFit.of(samples) else return false).most_pull())
  }

  doubt = (LensFit.of(samples) else return false).doubt()
  doubt.center <= max_center_error * tolerance
    and doubt.scale <= max_corner_error * tolerance
    and doubt.rotation <= max_corner_error * tolerance
}

// Stars in a row line up either way round, and so don't say which side of them the center is on.
fn lines_up_in_a_mirror(samples: [Sample], strays: Size, tolerance: F64) -> Bool {
  var pairs = samples.map(sample => (sample.predicted, sample.measured))
  for _ in 0..=strays {
    mirror = Similarity.fit(pairs, true) else return false
    misses = pairs.map(((point, target)) => (target - mirror.pixel_at(point)).length())
    worst = misses.find_max_by(miss => miss) else panic("a fit has samples")
    if misses[worst] <= tolerance { return true }
    pairs.remove(worst)
  }

  false
}

// A least-squares fit of a similarity, and of a lens that moves each star out or in by the cube of
// its distance from the center. The lens shows only in what a similarity misses.
type LensFit {
  measured: Trend,           // of the spots
  lens: Trend,               // of the moves that a distortion of 1 would make
  middle: Vec2<F64>,         // of the predicted points
  offsets: List<Vec2<F64>>,  // of each from the middle
}

fn LensFit.of(samples: [Sample]) -> LensFit? {
  var middle = vec2(0.0, 0.0)
  for sample in samples { middle += sample.predicted / F64(samples.size) }
  LensFit {
    measured: try Trend.of(samples, sample => sample.measured),
    lens: try Trend.of(samples, sample => sample.predicted * sample.predicted.length_squared()),
    middle,
    offsets: samples.map(sample => sample.predicted - middle),
  }
}

// Returns the index of the sample that has the most say in the fit, which is called leverage.
fn LensFit.most_pull(self) -> Size {
  spread = dot(@offsets, @offsets)
  bend = dot(@lens.misses, @lens.misses)
  pulls = List.filled_by(
    @offsets.size,
    i => @offsets[i].length_squared() / spread + @lens.misses[i].length_squared() / bend,
  )
  pulls.find_max_by(pull => pull) else panic("a fit has samples")
}

// How far off each part of the pose may be. For the scale and the rotation, that's how far the
// error would move a corner of the picture.
type Doubt { center: F64, scale: F64, rotation: F64 }

fn LensFit.doubt(self) -> Doubt {
  count = F64(@offsets.size)
  spread = dot(@offsets, @offsets)
  bend = dot(@lens.misses, @lens.misses)
  distortion = dot(@measured.misses, @lens.misses) / bend

  // Each sample has two numbers, and the fit has used up five.
  unexplained = dot(@measured.misses, @measured.misses) - distortion * distortion * bend
  noise = deviations * (max(unexplained, 0.0) / (2.0 * count - 5.0)).sqrt()

  // A right pose leaves an origin of 0 and a factor of 1. A lens that distorts has a range of
  // scales, so its share of the scale is no error.
  (seen, lens) = (@measured.similarity, @lens.similarity)
  center_variance =
    1.0 / count + @middle.length_squared() / spread + lens.origin.length_squared() / bend
  rotation_variance = 1.0 / spread + lens.factor.y * lens.factor.y / bend
  Doubt {
    center: (seen.origin - lens.origin * distortion).length() + noise * center_variance.sqrt(),
    scale: (seen.factor.x - 1.0).abs() + noise / spread.sqrt(),
    rotation: (seen.factor.y - lens.factor.y * distortion).abs() + noise * rotation_variance.sqrt(),
  }
}

// The similarity that takes the predicted points nearest to some targets, and how it misses each.
type Trend { similarity: Similarity, misses: List<Vec2<F64>> }

fn Trend.of(samples: [Sample], target_of: fn(Sample) -> Vec2<F64>) -> Trend? {
  pairs = samples.map(sample => (sample.predicted, target_of(sample)))
  similarity = try Similarity.fit(pairs, false)
  Trend { similarity, misses: pairs.map(((point, target)) => target - similarity.pixel_at(point)) }
}

fn dot(a: [Vec2<F64>], b: [Vec2<F64>]) -> F64 {
  var total = 0.0
  for i, vector in a { total += vector.dot(b[i]) }
  total
}
