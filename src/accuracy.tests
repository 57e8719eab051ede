import random
import vectors { vec2 }
import /test/support/cameras { Camera }
import /test/support/fixtures { catalog_of, direction_of, picture_of }
import /test/support/flaws { Flaws }
import /test/support/skies { Star }
import ./pose { Pose, Sighting }

const camera = Camera { ra: 120.0, dec: 30.0, scale: 10.0 }

// Photographs the stars with `camera`, and lays the catalog over them in the pose of `believed`.
fn is_settled_as(believed: Camera, stars: [Star], flaws: Flaws = Flaws {}) -> Bool {
  var rng = random.new(1)
  picture = picture_of(camera, camera.photograph(edit rng, stars, 100, flaws))
  sightings = stars.map(star => {
    (x, y) = believed.pixel_of(star) else panic("the stars are all in the frame")
    Sighting { direction: direction_of(star), pixel: vec2(x, y) }
  })

  pose = Pose.fit(sightings, picture.size / 2.0, false) else panic("no fit")
  alignment = Alignment(catalog_of(stars), picture, pose)
  expect alignment.pairs.size >= 8
  is_settled(alignment, picture)
}

// The stars are within `radius` pixels of a point that's `height` pixels above the center.
fn patch(height: F64, radius: F64) -> List<Star> {
  var rng = random.new(2)
  skies.scatter(edit rng, 12, camera.ra, camera.dec + height / 360.0, radius / 360.0)
}

test "a pose is settled if it's turned by one degree, and not by 1.3" {
  expect is_settled_as(Camera { ..camera, rotation: each(1.0, -1.0) }, patch(0.0, 100.0))
  expect not is_settled_as(Camera { ..camera, rotation: each(1.3, -1.3) }, patch(0.0, 100.0))
}

test "a pose is settled if its scale is off by 1.8 percent, and not by 2.2" {
  expect is_settled_as(Camera { ..camera, scale: each(9.82, 10.18) }, patch(0.0, 100.0))
  expect not is_settled_as(Camera { ..camera, scale: each(9.78, 10.22) }, patch(0.0, 100.0))
}

test "a pose that fits a patch is settled only if its center is within the tolerance" {
  // The wrong scale makes up for the wrong center, at the patch.
  (pixels, is_near) = each((3.5, true), (4.0, false))
  believed = Camera { ..camera, dec: camera.dec - pixels / 360.0, scale: 10.0 + pixels / 35.0 }
  expect is_settled_as(believed, patch(350.0, 80.0)) == is_near
}

test "a small patch far from the center settles a pose only if it's measured well" {
  expect is_settled_as(camera, patch(380.0, 50.0), Flaws { position_error: 0.1 })
  expect not is_settled_as(camera, patch(380.0, 50.0), Flaws { position_error: 0.7 })
  expect is_settled_as(camera, patch(0.0, 400.0), Flaws { position_error: 0.7 })
}

fn warped(point: Vec2<F64>, amounts: [F64]) -> Vec2<F64> {
  var moved = point
  for i, amount in amounts { moved += Bend.all[i].move(point) * amount }
  moved
}

test "a warp is followed from a patch to the whole frame, past the patch's strays" (seed: u8) {
  var rng = random.new(seed)
  amounts = List.filled_by(Bend.all.size, _ => 0.06 * rng.float() - 0.03)
  stars = List.filled_by(60, n => {
    vec2(F64(n / 6) + 0.5 * rng.float(), F64(n % 6) + 0.5 * rng.float()) * 0.16 - vec2(0.8, 0.5)
  })

  truth = stars.map(predicted => Sample { predicted, measured: warped(predicted, amounts) })
  strays = List.filled_by(seed % 5, n => Sample {
    predicted: stars[59 - 7 * n],
    measured: truth[58 - 7 * n].measured,
  })

  spots = truth.map(sample => sample.measured)
  expect widen_patch(truth[..18] + strays, stars, spots, 0.005) == truth
}

// Several warps move a ring's stars alike, so they can't all be measured.
test "a ring of stars settles a pose, among hot pixels" {
  ring = List.filled_by(each(8, 12, 36), n => {
    angle = (10.0 * F64(n * 7)).to_radians()
    Star {
      name: "S {n}",
      ra: 120.0 + angle.cos() / 30.0.to_radians().cos(),
      dec: 30.0 + angle.sin(),
      magnitude: F64(n),
    }
  })

  expect is_settled_as(camera, ring, Flaws { position_error: each(0.0, 0.3), false_stars: 2 })
}
