// Follows a solved picture's warp outward from the stars that lined up, and pairs the rest of them.
//
// Where spots are thick, a star lands on one even under a wrong warp, and a few such pairs hold
// each other in place. But most of the stars around them then land on nothing. So each pair is
// judged along with those stars, which are called its witnesses.
import math
import vectors { Vec2 }
import ./alignment { Alignment }
import ./catalog { Catalog }
import ./crowd { Crowd }
import ./picture { Picture }
import ./warp { Fit, Sample, Survey }

// Noise puts a spot further off than this, in variances, about once in a thousand times.
const max_miss = 7.0

// Each round reaches further, until this many in a row pair no more stars. A doubtful pair can come
// and go forever.
const max_stalls = 3

// A warp can bring in stars from this far outside the frame, in a warp's units.
const margin = 0.1

const witnesses_per_star = 12

// Support is strong if three quarters of the witnesses are there, at these odds against an
// accident. It's weak if under a quarter are, as in a foreground, or past the picture's last stars.
const min_odds_of_witnesses = 1e6

type Support = strong | fair | weak

// It takes some risk to reach new stars. Afterward, the pairs that stayed doubtful are weeded out.
type Stage = reaching | weeding

// How much likelier a spot has to be the star's than to be near it by accident. With weak support,
// thousands of faint stars may each have a chance at a false dot. The bright ones are few, and it
// takes them to reach across a hidden part.
table min_odds(stage: Stage, support: Support, is_bright: Bool) -> F64 {
  _         | :weak   | false => F64.infinity()
  :reaching | _       | _     => 30.0
  :weeding  | :strong | _     => 30.0
  :weeding  | :fair   | _     => 150.0
  :weeding  | :weak   | true  => 1500.0
}

// A spot, and how many there are in a unit of area around it.
type Candidate { point: Vec2<F64>, crowding: F64 }

// A catalog star that's in the frame, or near it.
type Lead {
  predicted: Vec2<F64>,        // by the pose
  measured: Vec2<F64>?,        // the spot that it's paired with for now
  is_bright: Bool = true,      // enough that the picture surely goes that deep
  witnesses: List<Size> = [],  // indexes of other leads
}

// What's at the point where the other stars put a lead.
type Finding {
  expected: Vec2<F64>,
  nearest: Vec2<F64>? = none,
  odds: F64 = 0.0,         // that the nearest spot is the star's, and not there by accident
  odds_of_any: F64 = 0.0,  // the same, for all the spots together
  // The point is settled, and noise explains the nearest spot's miss.
  is_within_noise: Bool = false,
}

// Returns the pairs that measure the warp. They're for fitting, and name no star to a client.
//
// Sure positions rest on them, out to the corners. So this goes through the faint stars too, and
// weighs the odds of each pair, which makes it far slower than accuracy.stet's `widen_patch`.
pub fn trace_warp(catalog: Catalog, picture: Picture, alignment: Alignment) -> List<Sample> {
  // As in an alignment, neither side gets over twice as many as the other has. The margin holds
  // about a third of the catalog's, which are extra.
  var leads = leads_of(catalog, picture, alignment, 3 * picture.pixels.size)
  candidates = candidates_of(picture, 2 * leads.size)

  var samples = alignment.samples(picture), most = 0, stalls = 0
  while stalls < max_stalls {
    samples = pair_again(edit leads, samples, candidates, picture, :reaching)
    stalls = if samples.size > most { 0 } else { stalls + 1 }
    most = max(most, samples.size)
  }

  loop {
    kept = pair_again(edit leads, samples, candidates, picture, :weeding)
    if kept.size == samples.size { return kept }
    samples = kept
  }
}

fn leads_of(catalog: Catalog, picture: Picture, alignment: Alignment, count: Size) -> List<Lead> {
  pose = alignment.pose
  corner = picture.from_center(picture.size)
  radius = (1.0 + margin) * picture.unit() * pose.radians_per_pixel()
  ranks = catalog.tree.brightest_within(pose.center(), radius, count, direction => {
    point = picture.from_center(pose.pixel_of(direction) else return false)
    point.x.abs() <= corner.x + margin and point.y.abs() <= corner.y + margin
  })

  // The picture surely goes this deep. The faintest pairs of all may be accidents.
  faint = alignment.pairs[alignment.pairs.size * 3 / 4].star
  depth = ranks.first_where(rank => catalog.stars[rank].name == faint.name)
    else ranks.last()  // A knot in the catalog can use up the count.
    else return []

  indexes = Map.of_pairs(List.filled_by(ranks.size, index => (ranks[index], Size(index))))
  ranks.map(rank => {
    star = catalog.stars[rank]
    pair = alignment.pairs.first_where(pair => pair.star.name == star.name)

    // A picture that shows this star should show these. The nearest of them is the star itself.
    around =
      catalog.tree.nearest_brighter(star.direction, max(rank, depth) + 1, witnesses_per_star + 1)
    Lead {
      predicted: picture.from_center(pose.pixel_of(star.direction) else panic("it has a pixel")),
      measured: pair.map(known => picture.from_center(known.spot.pixel)),
      is_bright: rank <= depth,
      witnesses: around.filter(other => other != rank).filter_map(other => indexes.get(other)),
    }
  })
}

// Returns them from left to right.
fn candidates_of(picture: Picture, count: Size) -> List<Candidate> {
  pixels = picture.pixels.first_items(count)
  crowd = Crowd(pixels, picture)
  target = math.pi * picture.tolerance_in_units().powi(2)
  pixels.sorted_by(pixel => pixel.x).map(pixel => {
    // That chance leaves out the spots within the tolerance. Any beyond a double make a knot.
    chance = crowd.chance_at(pixel)
    knot = pixels.count(other => (other - pixel).length_squared() <= picture.tolerance.powi(2)) - 2
    Candidate { point: picture.from_center(pixel), crowding: max(chance, F64(knot)) / target }
  })
}

// Fits the samples, and gives each lead the spot that's very likely its own, going by the others.
fn pair_again(
  edit leads: [Lead],
  samples: [Sample],
  candidates: [Candidate],
  picture: Picture,
  stage: Stage,
) -> List<Sample> {
  fit = Survey(samples).fit(:any, picture.tolerance_in_units())
  findings = leads.map(lead => lead.look(fit, candidates))
  testimonies = findings.map(finding => {
    found = try finding
    if picture.contains(picture.pixel_at(found.expected)) { some(found.odds_of_any) } else { none }
  })

  for index, finding in findings {
    edit lead = leads[index]
    support = support_from(lead.witnesses.filter_map(witness => testimonies[witness]))
    spot = finding?.likely_spot(stage, support, lead.is_bright)

    // A stray that's being weeded out still bends this fit, and mustn't leave another in its place.
    lead.measured = if stage == :weeding and spot != lead.measured { none } else { spot }
  }

  samples_of(edit leads)
}

// Returns none if the other stars say nothing of where this one is.
fn Lead.look(self, fit: Fit, candidates: [Candidate]) -> Finding? {
  var expected = fit.warp.apply(@predicted), variance = fit.noise + fit.variance_at(@predicted)

  // A stray bends the fit toward itself, and would vouch for itself. So take out its own pull.
  if @measured is some(measured) {
    others = 2.0 - variance / fit.noise
    if others <= 0.0 { return none }
    expected = measured + (expected - measured) / others
    variance = fit.noise / others
  }

  // A spot that's further off than this adds next to nothing to the odds.
  reach = (2.0 * max_miss * variance).sqrt()
  var finding = Finding { expected }, least = F64.infinity()
  for spot in candidates[candidates.partition_point(spot => spot.point.x < expected.x - reach)..] {
    if spot.point.x > expected.x + reach { break }
    if (spot.point.y - expected.y).abs() > reach { continue }
    miss = (spot.point - expected).length_squared() / variance
    odds = (-miss).exp() / (math.pi * variance * spot.crowding)
    finding.odds_of_any += odds
    if miss < least {
      least = miss
      finding.nearest = spot.point
      finding.odds = odds
    }
  }

  finding.is_within_noise = variance <= 2.0 * fit.noise and least <= max_miss
  finding
}

// Takes the odds of each witness that should be in the frame.
fn support_from(testimonies: [F64]) -> Support {
  missing = testimonies.count(odds => odds < 0.5)
  if 4 * missing > 3 * testimonies.size { return :weak }

  // These are their odds if the picture caught each with an even chance.
  var together = 1.0
  for odds in testimonies { together *= (1.0 + odds) / 2.0 }

  if 4 * missing <= testimonies.size and together >= min_odds_of_witnesses {
    :strong
  } else {
    :fair
  }
}

fn Finding.likely_spot(self, stage: Stage, support: Support, is_bright: Bool) -> Vec2<F64>? {
  // Where the other stars settle the warp, a wrong spot does no more harm than noise. Asking for
  // odds there would keep only the spots that agree with the fit, and make it look better than it
  // is.
  if support == :strong and @is_within_noise { return @nearest }
  if @odds >= min_odds(stage, support, is_bright) { @nearest } else { none }
}

// A spot that two stars want goes to the brighter.
fn samples_of(edit leads: [Lead]) -> List<Sample> {
  var samples = List<Sample>()
  for edit lead in leads {
    measured = lead.measured else continue
    if samples.any(sample => sample.measured == measured) {
      lead.measured = none
    } else {
      samples.push(Sample { predicted: lead.predicted, measured })
    }
  }

  samples
}
