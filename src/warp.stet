// Measures how a picture is warped away from its flat pose, and how well its stars settle that.
//
// Points are complex numbers, and a warp moves a point z by a sum of terms: powers of z times
// powers of its conjugate. It's fitted by least squares, with each term held near the size that
// cameras give it. So a few stars still give a fit, which is vague wherever there are none.
//
// A chart's positions come from this fit. lens_fit.stet says why a pose is judged by another.
import vectors { Vec2, vec2 }
import ./flat { product }

// Where the pose puts a star, and where its spot is. Both are measured from the picture's center,
// in units that put a corner at a distance of 1.
pub data Sample { predicted: Vec2<F64>, measured: Vec2<F64> }

// What gives a picture a term. A crop that's off center sees the sky aslant, as a tilted sensor
// does.
type Cause = pose | lens | stretch | slant | mixture

// `size` is how far the term is likely to move a corner, in a picture that has its cause.
type Term { power: Size, conjugate_power: Size, cause: Cause, size: F64 }

const term_count = 22
const terms: List<Term> = list_terms()

// Every term up to the fifth degree, and a lens's own of the seventh.
fn list_terms() -> List<Term> {
  var list = List<Term>()
  for degree in 0..=5 {
    for power in 0..=degree { list.push(term_of(power, degree - power)) }
  }

  list + [term_of(4, 3)]
}

fn term_of(power: Size, conjugate_power: Size) -> Term {
  (cause, size) = match (power, conjugate_power) {
    (0, 0) | (1, 0) => (Cause.pose, 0.05)
    (2, 1) | (3, 2) => (Cause.lens, 0.04)
    (4, 3) => (Cause.lens, 0.01)
    (0, 1) => (Cause.stretch, 0.03)
    (2, 0) | (1, 1) => (Cause.slant, 0.04)
    (0..=3, 0..=2) => (Cause.mixture, 0.01)  // A lens whose axis is off center gives these.
    else => (Cause.mixture, 0.002)
  }

  Term { power, conjugate_power, cause, size }
}

// The causes that a fit allows for. It has only a trace of the others.
pub type Optics = perfect | even_lens | true_lens | any

table Optics.has(self, cause: Cause) -> Bool {
  _          | :pose              => true
  :even_lens | :lens              => true
  :true_lens | :stretch or :slant => true
  :any       | _                  => true
  _          | _                  => false
}

fn Optics.size_of(self, term: Term) -> F64 {
  if @has(term.cause) { term.size } else { term.size / 1000.0 }
}

// A complex number for each term.
type Row = [Vec2<F64>; term_count]

const zeros: Row = [vec2(0.0, 0.0); term_count]

fn conjugate(z: Vec2<F64>) -> Vec2<F64> { vec2(z.x, -z.y) }

fn terms_at(z: Vec2<F64>) -> Row {
  var powers = [vec2(1.0, 0.0); 6], row = zeros
  for n in 1..6 { powers[n] = product(powers[n - 1], z) }
  for i, term in terms {
    row[i] = product(powers[term.power], conjugate(powers[term.conjugate_power]))
  }

  row
}

pub type Warp { amounts: Row = zeros }

pub fn Warp.flat() -> Warp { Warp {} }

// Returns where the warp takes a point.
pub fn Warp.apply(self, point: Vec2<F64>) -> Vec2<F64> {
  var moved = point
  for i, value in terms_at(point) { moved += product(@amounts[i], value) }
  moved
}

// Returns the point that the warp takes to this one, or none if it bends too sharply to find it.
pub fn Warp.undo(self, moved: Vec2<F64>, max_steps: Size) -> Vec2<F64>? {
  var point = moved
  for _ in 0..max_steps {
    miss = moved - @apply(point)
    if miss.length() < 1e-12 { return point }
    point += miss
  }

  none
}

// All that a fit needs to know of its samples, which is called the normal equations. Only the lower
// half of `overlaps` is filled in.
pub type Survey {
  overlaps: [Row; term_count] = [zeros; term_count],  // of each term with each other
  agreements: Row = zeros,                            // of each term with the stars' moves
  squared_moves: F64 = 0.0,
  count: Size,
}

pub fn Survey.new(samples: [Sample]) -> Survey {
  var survey = Survey { count: samples.size }
  for sample in samples {
    (row, move) = (terms_at(sample.predicted), sample.measured - sample.predicted)
    survey.squared_moves += move.length_squared()
    for i, value in row {
      survey.agreements[i] += product(conjugate(value), move)
      for j in 0..=i { survey.overlaps[i][j] += product(conjugate(value), row[j]) }
    }
  }

  survey
}

// Variances here are mean squared distances, so they cover both axes.
pub type Fit {
  pub readonly warp: Warp,
  pub readonly noise: F64,     // the variance of a spot's measurement
  pub readonly evidence: F64,  // the logarithm of how likely the samples are, given the optics
  root: [Row; term_count],     // the Cholesky factor of the overlaps, with the terms' sizes added
}

// Nobody says how well the spots were measured, so this tries errors from the tolerance down to a
// 128th of it. A few stars can agree by luck, so it takes the largest that's nearly the likeliest.
pub fn Survey.fit(self, optics: Optics, tolerance: F64) -> Fit {
  fits = List.filled_by(15, n => @fit_with(optics, tolerance * tolerance * 0.5.powi(n)))
  best = fits.map(fit => fit.evidence).max() else panic("there are fits")
  fits.first_where(fit => fit.evidence >= best - 2.0) else panic("the best is one of them")
}

fn Survey.fit_with(self, optics: Optics, noise: F64) -> Fit {
  var root = @overlaps, evidence = -F64(@count) * noise.ln()
  for i, term in terms {
    stiffness = noise / optics.size_of(term).powi(2)
    root[i][i].x += stiffness
    for j in 0..=i {
      var rest = root[i][j]
      for k in 0..j { rest -= product(root[i][k], conjugate(root[j][k])) }
      root[i][j] = if j < i { rest / root[j][j].x } else { vec2(rest.x.sqrt(), 0.0) }
    }

    evidence -= (root[i][i].length_squared() / stiffness).ln()
  }

  var amounts = divide(@agreements, root)
  evidence -= (@squared_moves - squared_length(amounts)) / noise
  for i in reverse 0..term_count {
    for k in i + 1..term_count { amounts[i] -= product(conjugate(root[k][i]), amounts[k]) }
    amounts[i] /= root[i][i].x
  }

  Fit { warp: Warp { amounts }, noise, evidence, root }
}

// Returns the variance of where the fit's warp takes a point.
pub fn Fit.variance_at(self, point: Vec2<F64>) -> F64 {
  @noise * squared_length(divide(terms_at(conjugate(point)), @root))
}

// Returns the row that a lower triangular matrix takes to this one.
fn divide(row: Row, lower: [Row; term_count]) -> Row {
  var quotient = row
  for i in 0..term_count {
    for k in 0..i { quotient[i] -= product(lower[i][k], quotient[k]) }
    quotient[i] /= lower[i][i].x
  }

  quotient
}

fn squared_length(row: Row) -> F64 { row.sum(value => value.length_squared()) }
