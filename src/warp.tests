import random

const tolerance = 0.005
const error = 0.0002  // on each axis, which is half a pixel in a picture of 4000 by 3000
const corners = [vec2(-0.8, -0.6), vec2(0.8, -0.6), vec2(-0.8, 0.6), vec2(0.8, 0.6)]

fn warped(optics: Optics, point: Vec2<F64>) -> Vec2<F64> {
  off_axis = point - vec2(0.5, 0.2)
  match optics {
    :perfect => point
    :even_lens => point * (1.0 - 0.04 * point.length_squared())
    :true_lens => vec2(point.x * (1.0 + 0.02 * point.x), point.y * (1.03 + 0.02 * point.x))
    :any => point + off_axis * (0.005 * off_axis.length_squared().powi(2))
  }
}

// The stars are in the frame's top `share`.
fn survey_of(optics: Optics, seed: u64, count: Size, share: F64) -> Survey {
  var rng = random.new(seed)
  Survey(List.filled_by(count, _ => {
    predicted = vec2(1.6 * rng.float() - 0.8, 1.2 * share * rng.float() - 0.6)
    noise = vec2(rng.normal(), rng.normal()) * error
    Sample { predicted, measured: warped(optics, predicted) + noise }
  }))
}

test "a fit finds each kind of warp out to the corners, and the noise" {
  optics = each(Optics.all)
  fit = survey_of(optics, 1, 200, 1.0).fit(:any, tolerance)
  expect corners.all(corner => (fit.warp.apply(corner) - warped(optics, corner)).length() < 0.001)
  expect 0.7 < fit.noise / (2.0 * error * error) < 2.0
}

test "the simplest optics that explain the stars have the most evidence" {
  optics = each(Optics.all)
  survey = survey_of(optics, 2, 60, 1.0)
  expect Optics.all.max_by(tried => survey.fit(tried, tolerance).evidence) == optics
}

test "a fit is vague where it has no stars, and no further off than it says" {
  optics = each(Optics.all)
  fit = survey_of(optics, u64(each(0..5)), each(8, 100), 1.0 / 3.0).fit(:any, tolerance)
  expect fit.variance_at(vec2(0.8, 0.6)).sqrt() > tolerance
  expect fit.variance_at(vec2(0.0, -0.4)).sqrt() < tolerance
  for corner in corners {
    miss = fit.warp.apply(corner) - warped(optics, corner)
    expect miss.length() < 2.5 * fit.variance_at(corner).sqrt()
  }
}

test "with no stars, or all in one place, a fit is flat and vague" {
  sample = Sample { predicted: vec2(0.1, 0.2), measured: vec2(0.1, 0.2) }
  fit = Survey(List.filled(each(0, 1, 1000), sample)).fit(:any, tolerance)
  expect corners.all(corner => fit.warp.apply(corner) == corner)
  expect corners.all(corner => fit.variance_at(corner).sqrt() > 10.0 * tolerance)
}
