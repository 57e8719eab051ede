// Sends the built server pictures of the sky with its reflection in a lake.
import random { Rng }
import ./support/cameras { Speck }
import ./support/driver { Shot }
import ./support/errors { error_in_picture, promised_limits }
import ./support/examiner { examine_all, expect_share, expect_true_if_sure }
import ./support/flaws { flawed }
import ./support/skies { Star }
import ./support/water { Lake }
import ./support/wire { pose_in }

fn main() {
  var rng = random.new(26)
  stars = skies.whole_sky(edit rng, 120_000)

  drawn = List.filled_by(100, _ => {
    camera = cameras.any_frame(edit rng, 10.0 + 30.0 * rng.float())
    specks = Lake { shore: 1600.0 / 3000.0, dimming: 1.0 }.draw(camera, stars, 300)
    Shot { camera, specks, hint: none }
  })

  expect_share("solved when drawn", check_poses(stars, drawn), 0.9)

  // The less sky there is, the more often it's unsolved.
  shots = List.filled_by(100, _ => any_lake(edit rng, stars))
  expect_share("solved over any lake", check_poses(stars, shots), 0.8)
}

// The sky has a fifth to three quarters of the frame, and there may be bright lights on the shore.
// The hint is anywhere in the picture, so either the sky or the water may be tried first.
fn any_lake(edit rng: Rng, stars: [Star]) -> Shot {
  camera = cameras.any_lens(edit rng)
  lake = Lake { shore: 0.2 + 0.55 * rng.float(), dimming: 0.4 + rng.float() }
  lights = camera.false_dots(edit rng, 20 * rng.below(2))
    .map(dot => Speck { ..dot, y: 3000.0 * lake.shore + dot.y / 100.0 })
  specks = lights + camera.photograph(edit rng, lake.reflect(camera, stars), 300, flawed)
  place = skies.scatter(edit rng, 1, camera.ra, camera.dec, 1500.0 * camera.scale / 3600.0)[0]
  Shot { camera, specks, hint: (place.ra, place.dec) }
}

// Any pose that's given has to be the camera's. Returns whether each picture got one.
fn check_poses(stars: [Star], shots: [Shot]) -> List<Bool> {
  reports = examine_all(stars, shots)
  for n, shot in shots {
    answer = reports[n]?.answer else continue
    if not error_in_picture(shot.camera, pose_in(answer)).is_within(promised_limits(shot.camera)) {
      panic("that isn't the sky's pose for {shot.camera}: {answer}")
    }
  }

  expect_true_if_sure(
    reports.filter_map(report => report).flat_map(report => report.positions),
    0.999,
  )
  reports.map(report => report is not none)
}
