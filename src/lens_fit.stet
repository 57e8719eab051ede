// Fits a few simple bends to a picture's stars, and works out how far they could move its pose.
// It's the arithmetic behind accuracy.stet's verdict.
//
// warp.stet has a least-squares fit too, for another job. That one has to give a position at every
// pixel, so it has many terms, and holds each near the size that cameras give it. This one judges
// what the stars settle by themselves, so it has few, and assumes nothing about their sizes.
import vectors { Vec2, vec2 }
import ./flat { Similarity }
import ./warp { Sample }

// How many standard deviations of the measurements' noise to allow for.
const deviations = 3.0

// The simple parts of a warp. A lens that distorts evenly around the center has only the first.
// Pixels that aren't square add a stretch. A sensor that isn't level, or a crop that's off center,
// adds the rest.
pub type Bend = even | stretch | shear | lean_x | lean_y | bow_x | bow_y

// Returns how far a bend of size 1 moves a point.
pub fn Bend.move(self, point: Vec2<F64>) -> Vec2<F64> {
  match self {
    :even => point * point.length_squared()
    :stretch => vec2(point.x, -point.y)
    :shear => vec2(point.y, point.x)
    :lean_x => point * point.x
    :lean_y => point * point.y
    :bow_x => vec2(point.length_squared(), 0.0)
    :bow_y => vec2(0.0, point.length_squared())
  }
}

// A least-squares fit of a similarity, and of some bends. A bend shows only in what a similarity
// and the bends before it miss.
pub type LensFit {
  measured: Trend,           // of the spots, with the bends taken out
  bends: List<Trend>,        // of the moves that each makes, with those before it taken out
  scale: F64,                // of the spots, with the bends left in
  middle: Vec2<F64>,         // of the predicted points
  offsets: List<Vec2<F64>>,  // of each from the middle
}

pub fn LensFit.of(samples: [Sample], kinds: [Bend]) -> LensFit? {
  var measured = try Trend.of(samples, sample => sample.measured), bends = List<Trend>()
  scale = measured.similarity.factor.x
  for kind in kinds {
    var bend = try Trend.of(samples, sample => kind.move(sample.predicted))

    // `take_out` subtracts this, and so adds the bend to the trend whose misses it explains.
    bend.amounts[Int(kind)] = -1.0
    for earlier in bends { bend.take_out(earlier) }
    measured.take_out(bend)
    bends.push(bend)
  }

  var middle = vec2(0.0, 0.0)
  for sample in samples { middle += sample.predicted / F64(samples.size) }
  LensFit {
    measured,
    bends,
    scale,
    middle,
    offsets: samples.map(sample => sample.predicted - middle),
  }
}

// Returns where the fit expects the spot of a star that the pose puts at this point.
pub fn LensFit.point_for(self, predicted: Vec2<F64>) -> Vec2<F64> {
  var point = @measured.similarity.pixel_at(predicted)
  for kind in Bend.all { point += kind.move(predicted) * @measured.amounts[Int(kind)] }
  point
}

// Returns the index of the sample that has the most say in the fit, which is called leverage.
pub fn LensFit.most_pull(self) -> Size {
  spread = dot(@offsets, @offsets)
  var pulls = @offsets.map(offset => offset.length_squared() / spread)
  for bend in @bends {
    total = bend.squared_misses()
    for i, miss in bend.misses { pulls[i] += miss.length_squared() / total }
  }

  pulls.find_max_by(pull => pull) else panic("a fit has samples")
}

// Each sample has two numbers. The similarity uses up four, and each bend one.
fn LensFit.spare_numbers(self) -> F64 { F64(2 * @offsets.size - 4 - @bends.size) }

// Returns how often noise alone would let the fuller fit explain this much more. It's an F test,
// which is a short series when the extra bends come in pairs.
pub fn chance_of_noise(fit: LensFit, fuller: LensFit) -> F64 {
  left = fuller.measured.squared_misses() / fit.measured.squared_misses()
  half = fuller.spare_numbers() / 2.0
  var chance = 0.0, term = left.pow(half)
  for n in 0..(fuller.bends.size - fit.bends.size) / 2 {
    chance += term
    term *= (1.0 - left) * (half + F64(n)) / F64(n + 1)
  }

  chance
}

// How far off each part of the pose may be. For the scale and the rotation, that's how far the
// error would move a corner of the picture.
pub data Doubt { center: F64, scale: F64, rotation: F64 }

pub fn LensFit.doubt(self) -> Doubt {
  spread = dot(@offsets, @offsets)
  noise = deviations * (@measured.squared_misses() / @spare_numbers()).sqrt()
  center_variance = 1.0 / F64(@offsets.size)
    + @middle.length_squared() / spread
    + @bends.sum(bend => bend.similarity.origin.length_squared() / bend.squared_misses())
  rotation_variance =
    1.0 / spread + @bends.sum(bend => bend.top().x.powi(2) / bend.squared_misses())

  // A right pose leaves an origin of 0, a factor of 1 and a top that's straight up. A lens that
  // distorts has a range of scales, so its share of the scale is no error.
  top = @measured.top()
  Doubt {
    center: @measured.similarity.origin.length() + noise * center_variance.sqrt(),
    scale: (@scale - 1.0).abs() + noise / spread.sqrt(),
    rotation: (top.x.abs() + noise * rotation_variance.sqrt()) / top.length(),
  }
}

// The similarity that takes the predicted points nearest to some targets, along with an amount of
// each kind of bend, and how they miss each target.
type Trend { similarity: Similarity, amounts: [F64; 7] = [0.0; 7], misses: List<Vec2<F64>> }

fn Trend.of(samples: [Sample], target_of: fn(Sample) -> Vec2<F64>) -> Trend? {
  pairs = samples.map(sample => (sample.predicted, target_of(sample)))
  similarity = try Similarity.fit(pairs, false)
  Trend { similarity, misses: pairs.map(((point, target)) => target - similarity.pixel_at(point)) }
}

// Returns where it takes a step upward from the center. The rotation that's given is the top's, and
// a shear turns the top. The curved bends don't change a step at the center.
fn Trend.top(self) -> Vec2<F64> {
  up = vec2(0.0, -1.0)
  var step = @similarity.pixel_at(up) - @similarity.origin
  for kind in [Bend.stretch, :shear] { step += kind.move(up) * @amounts[Int(kind)] }
  step
}

fn Trend.squared_misses(self) -> F64 { dot(@misses, @misses) }

// Takes out as much of a bend as best explains this one's misses.
fn Trend.take_out(edit self, bend: Trend) {
  amount = dot(@misses, bend.misses) / bend.squared_misses()
  @similarity.origin -= bend.similarity.origin * amount
  @similarity.factor -= bend.similarity.factor * amount
  for kind, part in bend.amounts { @amounts[kind] -= part * amount }
  for i, miss in bend.misses { @misses[i] -= miss * amount }
}

fn dot(a: [Vec2<F64>], b: [Vec2<F64>]) -> F64 {
  var total = 0.0
  for i, vector in a { total += vector.dot(b[i]) }
  total
}
