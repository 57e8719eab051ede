import math
import random
import vectors { vec2 }
import /test/support/cameras { Camera, Speck }
import /test/support/fixtures { catalog_of, direction_of, picture_of }
import /test/support/flaws { Flaws }
import /test/support/skies { Star }

const camera = Camera { ra: 120.0, dec: 30.0, scale: 10.0, rotation: 70.0 }

// These are all in the camera's frame.
fn stars(count: Size) -> List<Star> {
  var rng = random.new(3)
  skies.scatter(edit rng, count, camera.ra, camera.dec, 1.2)
}

fn photograph(sky: [Star], flaws: Flaws = Flaws {}) -> List<Speck> {
  var rng = random.new(4)
  camera.photograph(edit rng, sky, 100, flaws)
}

// Guesses that the first three specks are the first three stars.
fn confirm_first_three(sky: [Star], specks: [Speck], frame: Camera = camera) -> Match? {
  sightings = List.filled_by(3, i => Sighting {
    direction: direction_of(sky[i]),
    pixel: vec2(specks[i].x, specks[i].y),
  })

  guess = Guess { triangle: [1, 2, 3], sightings, is_mirrored: false }
  confirm(catalog_of(sky), picture_of(frame, specks), guess)
}

fn names(found: Match?) -> List<Text> {
  (found else return []).pairs.map(pair => "{pair.spot.number}={pair.star.name}")
}

test "five stars beyond the triangle are enough, and four aren't" {
  expect names(confirm_first_three(stars(8), photograph(stars(8))))
    == List.filled_by(8, i => "{i + 1}=S {i + 1}")
  expect confirm_first_three(stars(8), photograph(stars(7))) is none
  expect confirm_first_three(stars(7), photograph(stars(8))) is none
}

test "a star lines up only within the tolerance" {
  var specks = photograph(stars(8))
  specks[7].x += 3.0
  expect confirm_first_three(stars(8), specks) is not none
  specks[7].x += 1.0
  expect confirm_first_three(stars(8), specks) is none
}

test "five aren't enough among a hundred, where they could be an accident" {
  var rng = random.new(5)
  strangers = skies.scatter(edit rng, 92, camera.ra, camera.dec, 1.2)
  expect confirm_first_three(stars(100), photograph(stars(8)) + photograph(strangers)) is none
  expect confirm_first_three(stars(100), photograph(stars(30)) + photograph(strangers)) is not none
}

test "stars in a hidden part of the frame count for little against a match" {
  sky = stars(80)
  in_view = sky.filter(star => camera.pixel_of(star) is some((x, y)) and x < 600.0 and y < 450.0)
  sightings = in_view.map(star => {
    (x, y) = camera.pixel_of(star) else panic("it's in view")
    Sighting { direction: direction_of(star), pixel: vec2(x, y) }
  })

  pose = Pose.fit(sightings, vec2(600.0, 450.0), false) else panic("no fit")
  trials = Alignment(catalog_of(sky), picture_of(camera, photograph(in_view)), pose).trials
  unhidden = trials.map(trial => Trial { ..trial, is_among_spots: true })
  expect odds_of_match(trials, [1, 2, 3]) > 10.0 * odds_of_match(unhidden, [1, 2, 3])
}

test "one cluster isn't taken for another" (seed: u8) {
  var rng = random.new(seed)
  cluster = skies.scatter(edit rng, 200, camera.ra, camera.dec, 0.12)
  another = skies.scatter(edit rng, 200, camera.ra, camera.dec, 0.12)
  sky = stars(3) + cluster.map(star => Star { ..star, name: "C{star.name}", magnitude: 9.0 })
  expect confirm_first_three(sky, photograph(stars(3)) + photograph(another)) is none
}

test "a double star that's measured twice counts once, under its brighter name" {
  doubled = stars(8) + stars(8)
    .map(star => Star { ..star, name: "B{star.name}", dec: star.dec + 0.002, magnitude: 9.0 })
  expect names(confirm_first_three(doubled, photograph(doubled)))
    == List.filled_by(8, i => "{i + 1}=S {i + 1}")
  expect confirm_first_three(doubled, photograph(doubled[..7] + doubled[8..15])) is none
}

test "a fit to all the stars corrects a rough triangle" {
  found = confirm_first_three(stars(60), photograph(stars(60), Flaws { position_error: 1.0 }))
    else panic("no match")
  expect found.pairs.size >= 55
  expect found.chart.pose.arcseconds_per_pixel().is_near(10.0, 0.02)
  expect found.chart.pose.rotation().is_near(70.0, 0.1)
}

test "a picture can reach 30 degrees from its center, and no further" {
  var rng = random.new(6)
  sky = skies.scatter(edit rng, 20, camera.ra, camera.dec, 15.0)
  (scale, is_flat) = each((158.0, true), (160.0, false))
  wide = Camera { ..camera, scale }
  expect (confirm_first_three(sky, wide.photograph(edit rng, sky, 20), wide) is not none) == is_flat
}

test "a wrong pose has even odds on average, which is what makes long odds rare" {
  var average = 0.0
  for first in [false, true] {
    for second in [false, true] {
      trials = [
        Trial { chance: 0.25, spot: if first { 4 } else { none }, is_among_spots: true },
        Trial { chance: 0.001, spot: if second { 5 } else { none }, is_among_spots: false },
        Trial { chance: 0.001, spot: 2, is_among_spots: true },
      ]
      likelihood = (if first { 0.25 } else { 0.75 }) * (if second { 0.001 } else { 0.999 })
      average += likelihood * odds_of_match(trials, [1, 2, 3])
    }
  }

  expect average.is_near(1.0, 1e-9)
}

test "the odds are those that a plain product gives" (hits: List<(u8?, Bool)>) {
  trials = hits.first_items(20).map(((hit, is_among_spots)) => Trial {
    chance: F64(Int(hit else 9) + 1) / 300.0,
    spot: hit.map(number => Int(number)),
    is_among_spots,
  })

  var expected = 0.0
  for shares in [(0.15, 0.15), (0.5, 0.5), (0.9, 0.9), (0.6, 0.05)] {
    var if_right = 1.0, if_wrong = 1.0
    for trial in trials {
      if trial.spot is some(1..=3) { continue }

      // Even in the right pose, a star that the picture missed can line up by accident.
      share = if trial.is_among_spots { shares.0 } else { shares.1 }
      caught = share + (1.0 - share) * trial.chance
      if_right *= if trial.spot is none { 1.0 - caught } else { caught }
      if_wrong *= if trial.spot is none { 1.0 - trial.chance } else { trial.chance }
    }

    expected += if_right / if_wrong / 4.0
  }

  expect (odds_of_match(trials, [1, 2, 3]) / expected).is_near(1.0, 1e-9)
}

// The eight always line up. Each catalog star that's missing from the picture counts against them.
test "eight stars are enough until the odds fall under a trillion to one" {
  hot_pixels = [0.0, 400.0, 800.0, 1200.0].map(x => Speck { name: "", x, y: 0.0 })
  specks = photograph(stars(8)) + hot_pixels
  anywhere = 12.0 * math.pi * 3.75 * 3.75 / (1200.0 * 900.0)
  nearby = photograph(stars(24)).map(star => {
    distances = specks.map(speck => (speck.x - star.x).hypot(speck.y - star.y) / 3.75)
    2.0 / (distances.filter(distance => distance > 1.0).sorted()[1].powi(2) - 4.0)
  })

  var outcomes = Set<Bool>()
  for count in 8..=24 {
    found = confirm_first_three(stars(count), specks)
    odds = [(0.15, 0.15), (0.5, 0.5), (0.9, 0.9), (0.6, 0.05)].sum(shares => {
      var product = 1.0
      for n in 3..count {
        share = if nearby[n] > anywhere { shares.0 } else { shares.1 }
        product *= 1.0 - share + if n < 8 { share / max(nearby[n], anywhere) } else { 0.0 }
      }

      product / 4.0
    })

    expect (found is not none) == (odds >= 1e12)
    outcomes.add(found is not none)
  }

  expect outcomes.size == 2
}

// This is the harm that the odds guard against. It's tried at odds that a test can reach.
test "unrelated stars reach odds of n to 1 at most once in n times, even in clusters" {
  radius = each(1.2, 0.3)
  var rng = random.new(7), odds = List<F64>()
  known = catalog_of(skies.scatter(edit rng, 100, camera.ra, camera.dec, radius))
  pose = (confirm_first_three(stars(8), photograph(stars(8))) else panic("no match")).chart.pose
  for _ in 0..1000 {
    strangers = skies.scatter(edit rng, 60, camera.ra, camera.dec, radius)
    trials = Alignment(known, picture_of(camera, photograph(strangers)), pose).trials
    odds.push(odds_of_match(trials, [0, 0, 0]))
  }

  for n in [10, 100, 1000] { expect odds.count(each => each >= F64(n)) <= 1000 / n }
}

// Counts how many of `tries` unrelated clusters reach each of the `levels` of odds. Both they and
// the catalog's stars fill a circle of `radius` degrees in the middle of the frame.
fn count_accidents(seed: u8, spots: Size, radius: F64, tries: Size, levels: [Int]) -> List<Int> {
  var rng = random.new(seed), odds = List<F64>()
  known = catalog_of(skies.scatter(edit rng, 2 * spots, camera.ra, camera.dec, radius))
  pose = (confirm_first_three(stars(8), photograph(stars(8))) else panic("no match")).chart.pose
  for _ in 0..tries {
    strangers = skies.scatter(edit rng, spots, camera.ra, camera.dec, radius)
    trials = Alignment(known, picture_of(camera, photograph(strangers)), pose).trials
    odds.push(odds_of_match(trials, [0, 0, 0]))
  }

  levels.map(level => odds.count(each => each >= F64(level)))
}

// Many of its stars have no other within eight tolerances, though the rest of the frame is empty.
test "one loose cluster reaches odds of 1000 to 1 on another at most once in 1000 times" {
  expect count_accidents(1, 10, 0.26, 5000, [1000])[0] <= 5
}

test "unrelated stars reach odds of n to 1 at most once in n times, however thinly they're spread" (
  seed: u8,
) {
  set_time_limit(120s)
  spots = [8, 12, 20, 30][seed % 4]
  radius = [0.25, 0.35, 0.18, 0.5, 0.12, 0.7, 0.06, 1.2, 0.04][seed / 4 % 9]
  counts = count_accidents(seed, spots, radius, 3000, [10, 100, 1000])
  expect counts[0] <= 300 and counts[1] <= 30 and counts[2] <= 3
}
