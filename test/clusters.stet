// Asks the built server about warped pictures, most of them with clusters.
import random { Rng }
import ./support/cameras
import ./support/driver { Shot }
import ./support/examiner {
  Report, examine_all, examine_scenes, expect_share, expect_sure, expect_true_if_sure,
}
import ./support/flaws { Flaws, half_pixel }
import ./support/pitfalls { Scene }
import ./support/skies { Cluster }

fn main() {
  var rng = random.new(26)
  check_barrels()
  check_clusters(edit rng)
}

// `examine_scenes` fails if a spot is named after a neighbor that's surely somewhere else. The
// other two checks keep a server from passing by being sure of nothing, or by naming nothing.
fn check_barrels() {
  reports = examine_scenes(List.filled_by(100, seed => pitfalls.barrel(u32(seed))))
  expect_sure_and_true(reports)
  expect_share("named through a barrel", reports.flat_map(report => report.are_named), 0.98)
}

fn check_clusters(edit rng: Rng) {
  in_corner = examine_scenes(List.filled_by(100, seed => pitfalls.cluster(u32(seed))))
  expect_sure_and_true(in_corner)
  expect_share("named in a corner", in_corner.flat_map(report => report.are_named), 0.98)

  stars = skies.whole_sky(edit rng, 120_000) + skies.scatter_clusters(edit rng)
  on_sky = examine_all(stars, List.filled_by(100, n => {
    camera = cameras.any_lens(edit rng)
    specks = camera.photograph(edit rng, stars, [300, 1000][n % 2], half_pixel)
    Shot.with_true_hint(camera, specks)
  }))

  expect_share("solved among clusters", on_sky.map(report => report is not none), 0.95)
  solved = on_sky.filter_map(report => report)
  expect_sure_and_true(solved)
  expect_share("named among clusters", solved.flat_map(report => report.are_named), 0.98)

  // A knot's stars can be nearer each other than they're measured, so their names aren't counted.
  expect_sure_and_true(examine_scenes(List.filled_by(100, _ => knot_near_edge(edit rng))))
}

fn knot_near_edge(edit rng: Rng) -> Scene {
  camera = cameras.any_lens(edit rng)
  reach = (2750.0 * camera.scale / 3600.0).to_radians().atan().to_degrees()
  var stars = skies.scatter(edit rng, 2400, camera.ra, camera.dec, reach)
  middle = stars.first_where(star => {
    camera.pixel_of(star) is some((x, y)) and (x - 2000.0).hypot(y - 1500.0) > 1500.0
  })

  spread = (6.0 + 44.0 * rng.float()) * camera.scale / 3600.0
  stars += Cluster { count: rng.between(100, 600), spread, rarity: 0.5 + 5.0 * rng.float() }.around(
    edit rng,
    middle else panic("no star is near the edge"),
  )
  flaws = Flaws { position_error: 1.5 * rng.float(), magnitude_error: 0.2 }
  specks = camera.photograph(edit rng, stars, 300, flaws)
  Scene { camera, stars, specks }
}

fn expect_sure_and_true(reports: [Report]) {
  positions = reports.flat_map(report => report.positions)
  expect_sure(positions, 0.95)
  expect_true_if_sure(positions, 0.999)
}
