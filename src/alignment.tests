import random
import vectors { vec2 }
import /test/support/cameras { Camera }
import /test/support/fixtures { catalog_of, direction_of, picture_of }
import /test/support/flaws { Flaws }
import /test/support/skies
import ./pose { Sighting }

// A star that's left out of the trials wouldn't count against a wrong pose.
test "each bright star in the frame is a trial, whether or not the picture caught it" (seed: u8) {
  camera = Camera { ra: 120.0, dec: 30.0, scale: 10.0, rotation: F64(seed) }
  var rng = random.new(seed)
  stars = skies.scatter(edit rng, 200, camera.ra, camera.dec, 3.0)
  picture =
    picture_of(camera, camera.photograph(edit rng, stars, each(10, 100), Flaws { missed: 0.3 }))

  var expected = List<Sighting>()
  for star in stars {
    (x, y) = camera.pixel_of(star) else continue
    if expected.all(brighter => (brighter.pixel - vec2(x, y)).length() > 7.5) {
      expected.push(Sighting { direction: direction_of(star), pixel: vec2(x, y) })
    }
  }

  pose = Pose.fit(expected, vec2(600.0, 450.0), false) else panic("no fit")
  expect Alignment(catalog_of(stars), picture, pose).trials.map(trial => trial.spot)
    == expected.first_items(2 * picture.spots.size).map(star => {
      picture.spots.first_where(spot => (spot.pixel - star.pixel).length() <= 3.75)?.number
    })
}
