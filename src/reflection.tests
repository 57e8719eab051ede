import random
import vectors { vec2 }
import /test/support/cameras { Camera, Speck, stars_around }
import /test/support/fixtures { catalog_of, direction_of, picture_of }
import /test/support/skies { Star }
import /test/support/water { Lake }
import ./alignment { Alignment }
import ./pose { Sighting }

const camera = Camera { ra: 120.0, dec: 30.0, scale: 80.0, rotation: 70.0 }

// Lays the catalog over the specks in the pose in which `camera` sees `shown` as `stars`.
fn is_taken_for_reflection(
  stars: [Star],
  shown: [Star],
  specks: [Speck],
  is_mirrored: Bool,
) -> Bool {
  var sightings = List<Sighting>()
  for n, star in stars {
    (x, y) = camera.pixel_of(shown[n]) else continue
    sightings.push(Sighting { direction: direction_of(star), pixel: vec2(x, y) })
  }

  picture = picture_of(camera, specks)
  pose = Pose.fit(sightings, picture.size / 2.0, is_mirrored) else panic("no fit")
  known = catalog_of(stars)
  expect Alignment(known, picture, pose).pairs.size >= 8
  is_reflection_by_pose(known, picture, pose)
}

test "the fainter side of a horizon is the reflection, and the brighter isn't" (seed: u8) {
  var rng = random.new(seed)
  lake = Lake { shore: 0.15 + 0.55 * rng.float(), dimming: 0.2 + 0.6 * rng.float() }
  wide = Camera { ..camera, scale: 2.0 * camera.scale }
  seen = lake.reflect(camera, stars_around(edit rng, wide, 600))
  stars = seen.filter(star => not star.name.is_empty())
  images = seen.filter(star => star.name.is_empty())

  specks = camera.photograph(edit rng, seen, 100)
  expect is_taken_for_reflection(stars, images, specks, true)
  expect not is_taken_for_reflection(stars, stars, specks, false)
  expect not is_taken_for_reflection(stars, images, camera.photograph(edit rng, images, 100), true)
}

// The windows of a building are their own mirror image, but aren't the catalog's stars.
test "bright lights, scattered or in rows, don't make the sky a reflection" (seed: u8) {
  var rng = random.new(seed)
  stars = stars_around(edit rng, camera, 200)
  windows = List.filled_by(60, n => Speck {
    name: "",
    x: 300.0 + 40.0 * F64(n % 10),
    y: 600.0 + 40.0 * F64(n / 10),
  })

  lights = if seed % 2 == 0 { windows } else { camera.false_dots(edit rng, 60) }
  expect not is_taken_for_reflection(
    stars,
    stars,
    lights + camera.photograph(edit rng, stars, 40),
    false,
  )
}
