// Asks the built server about pictures that are full of lights or hot pixels.
import random { Rng }
import ./support/cameras { mixed_in }
import ./support/driver { Shot }
import ./support/examiner {
  Report, examine_all, examine_scenes, expect_share, expect_sure, expect_true_if_sure,
}
import ./support/flaws { Flaws, half_pixel }
import ./support/pitfalls
import ./support/skies { Star }

fn main() {
  check_top_thirds(examine_scenes(List.filled_by(100, seed => pitfalls.lights(u32(seed)))))

  var rng = random.new(26)
  stars = skies.whole_sky(edit rng, 120_000)
  check_whole_frames(edit rng, stars)
  check_foregrounds(edit rng, stars)
}

fn check_top_thirds(reports: [Report]) {
  positions = reports.flat_map(report => report.positions)
  in_view = positions.filter(position => position.y <= 1000.0)
  expect_sure(in_view, 0.9)
  expect_true_if_sure(in_view, 0.999)
  expect_true_if_sure(positions.filter(position => position.y > 1000.0), 0.99)
  expect_share("named", reports.flat_map(report => report.are_named), 0.98)
}

fn check_whole_frames(edit rng: Rng, stars: [Star]) {
  reports = examine_all(stars, List.filled_by(100, _ => {
    camera = cameras.any_lens(edit rng)
    specks = camera.photograph(edit rng, stars, 40, half_pixel) + camera.false_dots(edit rng, 900)
    Shot.with_true_hint(camera, specks)
  }))

  expect_share("solved", reports.map(report => report is not none), 0.95)
  positions = reports.filter_map(report => report).flat_map(report => report.positions)
  expect_share("sure", positions.map(position => position.is_sure), 0.8)
  expect_true_if_sure(positions, 0.99)
}

// There are few stars or many, and few dots or many. Up to 100 of the dots are as bright as stars.
fn check_foregrounds(edit rng: Rng, stars: [Star]) {
  reports = examine_all(stars, List.filled_by(100, _ => {
    camera = cameras.any_lens(edit rng)
    count = rng.between(50, 300)
    seen = camera.photograph(edit rng, stars, count, Flaws { ..half_pixel, horizon: 1.0 / 3.0 })
    bright_dots = camera.false_dots(edit rng, rng.between(0, 100), below: 1.0 / 3.0)
    specks = mixed_in(edit rng, bright_dots, seen)
      + camera.false_dots(edit rng, rng.between(0, 600), below: 1.0 / 3.0)
    Shot.with_true_hint(camera, specks)
  }))

  expect_share("solved over a foreground", reports.map(report => report is not none), 0.9)
  check_top_thirds(reports.filter_map(report => report))
}
