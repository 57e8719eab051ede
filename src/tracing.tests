import random
import vectors { vec2 }
import /test/support/made_up { Camera, Flaws }
import ./fixtures { catalog_of, direction_of, match_near, picture_of }

test "nearly all of a warped picture's stars are paired, and each with its own spot" {
  plain = Camera { ra: 83.0, dec: 10.0, scale: 30.0, rotation: 20.0 }
  camera = each(
    Camera { ..plain, distortion: -0.04 },
    Camera { ..plain, distortion: 0.04, distortion_power: 4, axis: (150.0, -100.0) },
    Camera { ..plain, stretch: 0.015, is_mirrored: true },
  )
  var rng = random.new(1)
  stars = made_up.scatter(edit rng, 600, camera.ra, camera.dec, 7.5)
  specks = camera.photograph(edit rng, stars, 200, Flaws { position_error: 0.15, false_stars: 20 })
  (known, picture) = (catalog_of(stars), picture_of(camera, specks))
  found = match_near(camera, known, picture) else panic("the picture wasn't solved")
  expect found.alignment.pairs.size < 90

  truth = specks.filter_map(speck => {
    star = try stars.first_where(star => star.name == speck.name)
    Sample {
      predicted: picture.from_center(try found.alignment.pose.pixel_of(direction_of(star))),
      measured: picture.from_center(vec2(speck.x, speck.y)),
    }
  })

  samples = trace_warp(known, picture, found.alignment)
  expect samples.size >= 195 and samples.all(sample => truth.has(sample))
}

test "a stray far from the other stars can't vouch for itself" {
  patch = List.filled_by(25, i => vec2(F64(i % 5), F64(i / 5)) * 0.05 - vec2(0.7, 0.5))
  stray = vec2(0.7, 0.5)
  points = patch + [stray]
  fit = Survey(points.map(point => Sample { predicted: point, measured: point })).fit(:any, 0.005)
  candidates = points.map(point => Candidate { point, crowding: 15.0 })
  expect Lead { predicted: stray, measured: stray }.likely_spot(fit, candidates) is none
  expect patch.all(point => {
    Lead { predicted: point, measured: point }.likely_spot(fit, candidates) == point
  })
}
