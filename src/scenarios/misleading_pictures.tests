// Pictures in which stars line up with the wrong spots. The scripts in test/ try more like them.
import server/scenarios
import /src/main { with_catalog }
import /test/support/errors { Limits, error_at, error_from_aim }
import /test/support/pitfalls { Scene }
import /test/support/skies { point_at }
import /test/support/wire { number_in, pixels_from, pose_in, solve_line }
import ./client { ask, send }

fn with_sky_of(scene: Scene, scenario: fn()) {
  with_catalog(skies.catalog_text(scene.stars), scenario)
}

// Sends the scene's picture on "a" under the name p, along with any hint.
fn send_picture(scene: Scene, hint: Str = "") -> List<Text> {
  send("a", "{solve_line("p", scene.camera.width, scene.camera.height, scene.specks)}\n{hint}")
}

// The flat pose puts S142 on the spot of S4, which is 29 pixels from its own.
test "a star in a warped corner isn't given its neighbor's name" with scenarios {
  scene = pitfalls.barrel(186)
  with_sky_of(scene, () => {
    lines = send_picture(scene)
    expect lines.last() is some(answer) and answer.starts_with("solved p ")
    expect not lines.has("star p 4 S142")

    labels = send("a", "label p 1000\n")
    for (n, x, y) in [(4, 3741.3, 673.6), (142, 3716.7, 688.7)] {
      expect ask("a", "which p {n}").ends_with(" sure=yes S{n}")
      expect labels[n - 1].ends_with(" sure=yes spot={n} S{n}")
      expect pixels_from(labels[n - 1], x, y) <= 1.0
    }
  })
}

// The flat pose is 45 pixels off at the cluster, where most of its stars land on some other's spot.
test "a cluster in a warped corner gets true positions and its own names" with scenarios {
  scene = pitfalls.cluster(65)
  with_sky_of(scene, () => {
    expect send_picture(scene).last() is some(answer) and answer.starts_with("solved p ")

    position = ask("a", "pixel p 167.14053 -9.66806")
    expect position.ends_with(" sure=yes") and pixels_from(position, 3661.2, 2771.6) <= 12.5

    names = send("a", List.filled_by(300, i => "which p {i + 1}\n").join(""))
    are_own = List.filled_by(300, i => names[i].ends_with(" S{i + 1}"))
    expect are_own[3 - 1] and are_own[9 - 1] and are_own.count(is_own => is_own) >= 294
  })
}

// Below the horizon, a few of the catalog's stars land on lights by accident.
test "lights in the foreground don't make a wrong position sure" with scenarios {
  scene = pitfalls.lights(each(14, 1, 10))
  with_sky_of(scene, () => {
    expect send_picture(scene).last() is some(answer) and answer.starts_with("solved p ")
    for index, speck in scene.specks[..scene.specks.size - 300] {
      expect ask("a", "which p {index + 1}").ends_with(" {speck.name}")
    }

    place = ask("a", "sky p 500,2900")
    given = point_at(number_in(place, "ra"), number_in(place, "dec"))
    expect place.ends_with(" sure=no") or given.degrees_from(191.30993, -10.37269) <= 0.09
    for (x, y) in scene.camera.grid(10, 10) {
      line = ask("a", "sky p {x},{y}")
      error = error_at(scene.camera, number_in(line, "ra"), number_in(line, "dec"), x, y)
      expect line.ends_with(" sure=no") or error <= 1.0
    }
  })
}

test "a sky over a lake gets its own pose, whatever the hint" with scenarios {
  scene = pitfalls.lake(4)
  hint = each("hint p 180 2\n", "", "hint p 180 -5\n")
  with_sky_of(scene, () => {
    answer = send_picture(scene, hint).last() else panic("no answer")
    limits = Limits { center: 0.09 * 3600.0 / scene.camera.scale, rotation: 1.15 }
    expect answer.starts_with("solved p ")
    expect error_from_aim(scene.camera, pose_in(answer)).is_within(limits)
    expect ask("a", "which p 1").ends_with(" S1")
  })
}
