import random
import /test/support/cameras { Camera, stars_around }
import /test/support/errors { error_at }
import /test/support/fixtures { catalog_of, match_near }
import /test/support/flaws { Flaws, half_pixel }
import ./sky { Place }

fn camera_of(seed: u8) -> Camera {
  var rng = random.new(seed)
  cameras.any_lens(edit rng)
}

fn chart_through(camera: Camera, count: Size, flaws: Flaws) -> Chart? {
  var rng = random.new(1)
  stars = stars_around(edit rng, camera, 4 * count)
  match_near(catalog_of(stars), camera, camera.photograph(edit rng, stars, count, flaws))?.chart
}

fn Chart.grid(self) -> List<Vec2<F64>> {
  List.filled_by(121, n => @picture.size.times(vec2(F64(n % 11), F64(n / 11))) / 10.0)
}

fn Chart.is_true_at(self, camera: Camera, pixel: Vec2<F64>) -> Bool {
  place = sky.place_of(@sky_at(pixel).direction)
  error_at(camera, place.ra, place.dec, pixel.x, pixel.y) <= 1.0
}

fn Chart.sure_pixels(self) -> List<Vec2<F64>> { @grid().filter(pixel => @sky_at(pixel).is_sure) }

test "a whole frame is sure and true out to its corners, however it's warped" {
  plain = Camera { ra: 200.0, dec: 85.0, scale: 30.0, rotation: 50.0, width: 4000, height: 3000 }
  camera = each(
    plain,
    Camera { ..plain, distortion: -0.04, is_mirrored: true },
    Camera { ..plain, distortion: 0.04, distortion_power: 4, axis: (600.0, -400.0) },
    Camera { ..plain, stretch: 0.02 },
    Camera { ..plain, tilt: 0.02 },
    Camera { ..plain, distortion: -0.02 }.cropped(0, 0, 2600, 2000),
  )
  chart = chart_through(camera, 200, half_pixel) else panic("the picture wasn't solved")
  expect chart.sure_pixels().size == 121
  expect chart.grid().all(pixel => chart.is_true_at(camera, pixel))
}

test "with stars in just the top third, that's sure, and the far side isn't" {
  camera = camera_of(each(1, 2, 3))
  chart = chart_through(camera, 100, Flaws { ..half_pixel, horizon: 1.0 / 3.0 })
    else panic("the picture wasn't solved")
  sure = chart.sure_pixels()
  expect sure.count(pixel => pixel.y < 1000.0) >= 42  // of 44
  expect sure.all(pixel => pixel.y < 2500.0 and chart.is_true_at(camera, pixel))

  // An even lens explains these stars, so the best estimate is good even where it isn't sure.
  expect chart.grid().all(pixel => chart.is_true_at(camera, pixel))
}

// The noise is a third of the tolerance, and there's a star in every 25 discs of that radius.
test "a small, crowded picture isn't fitted to just the stars that agree with it" {
  lens = camera_of(each(1, 2))
  camera = Camera { ..lens, width: 320, height: 240, scale: lens.scale * 12.5 }
  chart = chart_through(camera, 440, half_pixel) else panic("the picture wasn't solved")
  expect 0.4 < chart.cautious.noise * 200.0 * 200.0 < 0.8  // Half a pixel on each axis makes 0.5.
  for pixel in chart.sure_pixels() {
    place = sky.place_of(chart.sky_at(pixel).direction)
    expect error_at(camera, place.ra, place.dec, pixel.x, pixel.y) <= 1.5
  }
}

test "no position is sure on the word of one lone pair" {
  patch = List.filled_by(25, i => vec2(F64(i % 5), F64(i / 5)) * 0.05 - vec2(0.7, 0.5))
  lone = vec2(0.7, 0.5)
  samples = (patch + [lone]).map(point => Sample { predicted: point, measured: point })
  expect Survey(samples).fit(:any, 0.005).variance_at(lone).sqrt() < 0.001
  expect cautious_fit(samples, 0.005).variance_at(lone).sqrt() > 0.005
}

test "a pixel's place is seen at that pixel, and as surely" (seed: u8) {
  camera = camera_of(seed)
  horizon = [1.0, 0.5, 0.35][seed % 3]
  chart = chart_through(camera, [15, 50][seed % 2], Flaws { ..half_pixel, horizon }) else return
  for pixel in chart.grid() {
    SkyPosition { direction, is_sure } = chart.sky_at(pixel)
    expect chart.position_of(direction) == Position { pixel, is_sure }
    expect (direction - chart.pose.center()).length() <= chart.radius
  }
}

test "a barrel doesn't fold the far sky into the picture" {
  camera = Camera { ra: 100.0, dec: 0.0, scale: 30.0, distortion: -0.04 }
  chart = chart_through(camera, 100, Flaws {}) else panic("the picture wasn't solved")
  for step in 55..=1800 {
    expect chart.position_of(Place { ra: 100.0 + F64(step) / 10.0, dec: 0.0 }.direction()) is none
  }
}

test "a warp that folds the picture over is passed over for the next likeliest" {
  points = List.filled_by(100, i => vec2(F64(i % 10), F64(i / 10)) * 0.06 - vec2(0.27, 0.27))
  survey = Survey(points.map(point => Sample {
    predicted: point,
    measured: point * (1.0 - 0.3 * point.length_squared()),
  }))

  (folded, plain) = (survey.fit(:even_lens, 0.005), survey.fit(:perfect, 0.005))
  picture = Picture(4000, 3000, [])
  expect folded.evidence > plain.evidence
  expect likeliest_warp([folded, plain], picture).0.apply(points[0]) == plain.warp.apply(points[0])
  expect likeliest_warp([folded], picture).0.apply(points[0]) == points[0]
}
