// Follows a solved picture's warp outward from the stars that lined up, and pairs the rest of them.
import math
import vectors { Vec2 }
import ./alignment { Alignment }
import ./catalog { Catalog }
import ./picture { Picture, Spot }
import ./warp { Fit, Sample, Survey }

// How much likelier a spot has to be the star's than to be near it by accident.
const min_odds = 30.0

// Noise puts a spot further off than this, in variances, about once in a thousand times.
const max_miss = 7.0

// Each round reaches further, and a few are enough. But a doubtful pair can come and go forever.
const max_rounds = 20

// A warp can bring in stars from this far outside the frame, in a warp's units.
const margin = 0.1

// A spot, and how many there are in a unit of area around it.
type Candidate { point: Vec2<F64>, crowding: F64 }

// Where the pose puts a catalog star, and the spot that it's paired with for now.
type Lead { predicted: Vec2<F64>, measured: Vec2<F64>? }

// Returns the pairs that measure the warp. They're for fitting, and name no star to a client.
pub fn trace_warp(catalog: Catalog, picture: Picture, alignment: Alignment) -> List<Sample> {
  // As in an alignment, neither side gets over twice as many as the other has. The margin holds
  // about a third of the catalog's, which are extra.
  var leads = leads_of(catalog, picture, alignment, 3 * picture.pixels.size)
  candidates = candidates_of(picture, 2 * leads.size)

  var samples = alignment.pairs.filter_map(pair => Sample {
    predicted: picture.from_center(try alignment.pose.pixel_of(pair.star.direction)),
    measured: picture.from_center(pair.spot.pixel),
  })

  for _ in 0..max_rounds {
    fit = Survey(samples).fit(:any, picture.tolerance / picture.unit())
    for edit lead in leads { lead.measured = lead.likely_spot(fit, candidates) }

    paired = samples_of(edit leads)
    if paired == samples { break }
    samples = paired
  }

  samples
}

fn leads_of(catalog: Catalog, picture: Picture, alignment: Alignment, count: Size) -> List<Lead> {
  pose = alignment.pose
  corner = picture.from_center(picture.size)
  radius = (1.0 + margin) * picture.unit() * pose.radians_per_pixel()
  ranks = catalog.tree.brightest_within(pose.center(), radius, count, direction => {
    point = picture.from_center(pose.pixel_of(direction) else return false)
    point.x.abs() <= corner.x + margin and point.y.abs() <= corner.y + margin
  })

  ranks.filter_map(rank => {
    star = catalog.stars[rank]
    pair = alignment.pairs.first_where(pair => pair.star.name == star.name)
    Lead {
      predicted: picture.from_center(try pose.pixel_of(star.direction)),
      measured: pair.map(known => picture.from_center(known.spot.pixel)),
    }
  })
}

fn candidates_of(picture: Picture, count: Size) -> List<Candidate> {
  pixels = picture.pixels.first_items(count)
  spots = List.filled_by(pixels.size, i => Spot { number: i + 1, pixel: pixels[i] })
  target = math.pi * (picture.tolerance / picture.unit()).powi(2)
  pixels.map(pixel => Candidate {
    point: picture.from_center(pixel),
    crowding: alignment.chance_of_a_spot(pixel, spots, picture.size, picture.tolerance) / target,
  })
}

// Returns the spot that's very likely this star's, going by the other stars.
fn Lead.likely_spot(self, fit: Fit, candidates: [Candidate]) -> Vec2<F64>? {
  var expected = fit.warp.apply(@predicted), variance = fit.noise + fit.variance_at(@predicted)

  // A stray bends the fit toward itself, and would vouch for itself. So take out its own pull.
  if @measured is some(measured) {
    others = 2.0 - variance / fit.noise
    if others <= 0.0 { return none }
    expected = measured + (expected - measured) / others
    variance = fit.noise / others
  }

  nearest = try candidates.min_by(spot => (spot.point - expected).length_squared())
  miss = (nearest.point - expected).length_squared() / variance

  // Where the other stars settle the warp, a wrong spot does no more harm than noise. Asking for
  // odds there would keep only the spots that agree with the fit, and make it look better than it
  // is.
  if variance <= 2.0 * fit.noise and miss <= max_miss { return nearest.point }

  odds = (-miss).exp() / (math.pi * variance * nearest.crowding)
  if odds >= min_odds { nearest.point } else { none }
}

// A spot that two stars want goes to the brighter.
fn samples_of(edit leads: [Lead]) -> List<Sample> {
  var samples = List<Sample>()
  for edit lead in leads {
    measured = lead.measured else continue
    if samples.any(sample => sample.measured == measured) {
      lead.measured = none
    } else {
      samples.push(Sample { predicted: lead.predicted, measured })
    }
  }

  samples
}
