import random
import /test/support/cameras { Camera }
import /test/support/skies

test "a fit finds the camera's center, scale and rotation" {
  (ra, dec) = each((83.8, -5.4), (0.01, 40.0), (200.0, 89.5))
  camera = Camera {
    ra,
    dec,
    scale: each(0.5, 90.0),
    rotation: each(10.0, 135.0, 290.0),
    is_mirrored: each(false, true),
  }

  var rng = random.new(1)
  sightings = skies.scatter(edit rng, 9, ra, dec, camera.scale / 9.0).map(star => {
    (x, y) = camera.pixel_of(star) else panic("the stars are all in the frame")
    Sighting { direction: Place { ra: star.ra, dec: star.dec }.direction(), pixel: vec2(x, y) }
  })

  pose = Pose.fit(sightings, vec2(600.0, 450.0), camera.is_mirrored) else panic("no fit")
  expect sky.degrees_between(pose.center(), Place { ra, dec }.direction()) < 1e-6
  expect pose.arcseconds_per_pixel().is_near(camera.scale, 1e-5)
  expect pose.rotation().is_near(camera.rotation, 1e-4)
  for sighting in sightings {
    expect pose.pixel_of(sighting.direction) is some(pixel)
      and (pixel - sighting.pixel).length() < 1e-3
  }
}

test "with north up and east to the left, as the eye sees it, a picture isn't turned or mirrored" {
  sightings = [
    Sighting { direction: Place { ra: 10.0, dec: 0.0 }.direction(), pixel: vec2(50.0, 50.0) },
    Sighting { direction: Place { ra: 10.0, dec: 0.01 }.direction(), pixel: vec2(50.0, 14.0) },
    Sighting { direction: Place { ra: 10.01, dec: 0.0 }.direction(), pixel: vec2(14.0, 50.0) },
  ]
  pose = Pose.fit(sightings, vec2(50.0, 50.0), false) else panic("no fit")
  expect pose.arcseconds_per_pixel().is_near(1.0, 1e-6)
  expect pose.rotation().to_radians().cos().is_near(1.0, 1e-9)
}

test "one sighting doesn't settle a pose" {
  sighting = Sighting { direction: Place { ra: 1.0, dec: 2.0 }.direction(), pixel: vec2(3.0, 4.0) }
  expect Pose.fit([sighting], vec2(50.0, 50.0), false) is none
}
