import random
import vectors { vec2 }
import /test/support/cameras { Camera }
import /test/support/fixtures { catalog_of, direction_of, match_near, picture_of }
import /test/support/flaws { Flaws }
import /test/support/skies

test "nearly all of a warped picture's stars are paired, and each with its own spot" {
  plain = Camera { ra: 83.0, dec: 10.0, scale: 30.0, rotation: 20.0 }
  camera = each(
    Camera { ..plain, distortion: -0.04 },
    Camera { ..plain, distortion: 0.04, distortion_power: 4, axis: (150.0, -100.0) },
    Camera { ..plain, stretch: 0.015, is_mirrored: true },
  )
  var rng = random.new(1)
  stars = skies.scatter(edit rng, 600, camera.ra, camera.dec, 7.5)
  specks = camera.photograph(edit rng, stars, 200, Flaws { position_error: 0.15, false_stars: 20 })
  (known, picture) = (catalog_of(stars), picture_of(camera, specks))
  found = match_near(known, camera, specks) else panic("the picture wasn't solved")
  alignment = Alignment(known, picture, found.chart.pose)
  expect alignment.pairs.size < 90

  truth = specks.filter_map(speck => {
    star = try stars.first_where(star => star.name == speck.name)
    Sample {
      predicted: picture.from_center(try alignment.pose.pixel_of(direction_of(star))),
      measured: picture.from_center(vec2(speck.x, speck.y)),
    }
  })

  samples = trace_warp(known, picture, alignment)
  expect samples.size >= 195 and samples.all(sample => truth.has(sample))
}

test "a stray far from the other stars can't vouch for itself" {
  patch = List.filled_by(25, i => vec2(F64(i % 5), F64(i / 5)) * 0.05 - vec2(0.7, 0.5))
  stray = vec2(0.7, 0.5)
  points = patch + [stray]
  fit = Survey(points.map(point => Sample { predicted: point, measured: point })).fit(:any, 0.005)
  candidates = points.sorted_by(point => point.x).map(point => Candidate { point, crowding: 15.0 })
  for point in points {
    finding = Lead { predicted: point, measured: point }.look(fit, candidates)
    expect finding?.likely_spot(:reaching, :fair, true)
      == if point == stray { none } else { some(point) }
  }
}

test "witnesses give strong support only if most are there, and not by accident" {
  expect support_from(List.filled(9, 100.0) + List.filled(3, 0.0)) == :strong
  expect support_from(List.filled(8, 1e4) + List.filled(4, 0.0)) == :fair

  // In a knot, there's a spot wherever a star lands.
  expect support_from(List.filled(12, 3.0)) == :fair
  expect support_from([]) == :fair
}

test "a faint star isn't paired where under a quarter of its witnesses are, whatever its odds" {
  expect support_from(List.filled(3, 1e4) + List.filled(9, 0.0)) == :fair
  expect support_from(List.filled(2, 1e4) + List.filled(10, 0.0)) == :weak

  point = vec2(0.1, 0.2)
  finding = Finding { expected: point, nearest: point, odds: 1e6, is_within_noise: true }
  expect finding.likely_spot(each(Stage.all), :weak, false) is none
}
