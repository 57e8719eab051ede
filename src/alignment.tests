import random
import vectors { vec2 }
import /test/support/cameras { Camera }
import /test/support/fixtures { catalog_of, direction_of, picture_of }
import /test/support/flaws { Flaws }
import /test/support/skies
import ./pose { Sighting }

// A star that's left out of the trials wouldn't count against a wrong pose.
test "each bright star in the frame is a trial, whether or not the picture caught it" (seed: u8) {
  camera = Camera { ra: 120.0, dec: 30.0, scale: 10.0, rotation: F64(seed) }
  var rng = random.new(seed)
  stars = skies.scatter(edit rng, 200, camera.ra, camera.dec, 3.0)
  picture =
    picture_of(camera, camera.photograph(edit rng, stars, each(10, 100), Flaws { missed: 0.3 }))

  var expected = List<Sighting>()
  for star in stars {
    (x, y) = camera.pixel_of(star) else continue
    if expected.all(brighter => (brighter.pixel - vec2(x, y)).length() > 7.5) {
      expected.push(Sighting { direction: direction_of(star), pixel: vec2(x, y) })
    }
  }

  pose = Pose.fit(expected, vec2(600.0, 450.0), false) else panic("no fit")
  expect Alignment(catalog_of(stars), picture, pose).trials.map(trial => trial.spot)
    == expected.first_items(2 * picture.spots.size).map(star => {
      picture.spots.first_where(spot => (spot.pixel - star.pixel).length() <= 3.75)?.number
    })
}

test "the chance of an accident is that of the whole frame, and of the crowd around the pixel" {
  spots = [1.0, 3.0, 15.0, 17.0].map(x => Spot { number: 1, pixel: vec2(x, 0.0) })
  frame = vec2(100.0, 50.0)
  anywhere = 4.0 * math.pi * 2.0 * 2.0 / 5000.0
  expect chance_of_a_spot(vec2(90.0, 40.0), spots, frame, 2.0).is_near(anywhere, 1e-12)

  // The first spot is the one that lines up, and the last is too far away to be in the crowd.
  expect chance_of_a_spot(vec2(0.0, 0.0), spots, frame, 2.0).is_near(anywhere + 2.0 / 64.0, 1e-12)
}

test "the chance of an accident is at least what the two nearest spots make it, near or far" {
  (second, chance) = each((40.0, 2.0 / 396.0), (8.0, 2.0 / 12.0), (4.5, 1.0))
  spots = [vec2(500.0, 0.0), vec2(0.0, second), vec2(0.0, 0.0), vec2(0.9 * second, 0.0)].map(
    pixel => Spot { number: 1, pixel }
  )
  expect chance_of_a_spot(vec2(0.0, 0.0), spots, vec2(900.0, 900.0), 2.0).is_near(chance, 1e-12)
}
