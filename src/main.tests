// These tests run the real main on a simulated network and clock.
import tasks
import server/scenarios { checkpoint, run_command, send_sigterm }
import /src/scenarios/client { ask, receive, send }
import /src/scenarios/sample {
  m45_solved, pleiades, solve_m45, solve_mirrored, solve_with_hint, with_m45_among, with_server,
}
import /test/support/errors { Limits, error_at, error_from_aim }
import /test/support/pitfalls { Scene }
import /test/support/skies { point_at }
import /test/support/wire { number_in, pixels_from, pose_in, solve_line }

pub fn with_catalog(stars: [u8], scenario: fn()) {
  scenarios.run(
    main,
    settings: ["--listen", "127.0.0.1:8090", "--catalog", "stars.csv"],
    files: [("stars.csv", stars)],
    scenario,
  )
}

test "a shutdown doesn't wait for an idle client" with scenarios {
  with_server(() => {
    expect send("a", "solve dark 800 600\n").last() == "unsolved dark"
    since = checkpoint()
    send_sigterm()
    expect since.exit_codes() == [0]
    expect checkpoint().at - since.at < 1000
    expect receive("a") == ["bye the server is shutting down"]
  })
}

test "the server doesn't start with a bad catalog" with scenarios {
  scenarios.run(main, autostart: false, files: [("bad.csv", "name,ra,dec,mag\na,1,99,1\n")], () => {
    bad = run_command("--listen 127.0.0.1:8090 --catalog bad.csv")
    expect bad.exit_code == 1 and bad.stderr.contains("line 2: ra must be")
    expect run_command("--listen 127.0.0.1:8090 --catalog missing.csv").exit_code == 1
  })
}

const alcyone_named = "which m45 1 ra=56.87077 dec=24.10442 sure=yes Alcyone"
const fifth_unknown = "unknown m45 5 ra=56.42412 dec=25.00815 sure=no"
const fifth_faint = "which m45 5 ra=56.42412 dec=25.00815 sure=no Faint"

test "each star of a picture is named or unknown, at the place of its pixel" with scenarios {
  with_m45_among("", () => {
    expect ask("a", "which m45 1") == alcyone_named
    expect ask("a", "which m45 14") == "which m45 14 ra=56.51177 dec=24.52796 sure=yes 22 Tauri"
    expect ask("a", "which m45 11") == "which m45 11 ra=56.29158 dec=24.83887 sure=no 18 Tauri"
    expect ask("a", "which m45 5") == fifth_unknown
    for index, pixel in solve_m45.utf8_lossy().words().list()[4..] {
      place = ask("a", "sky m45 {pixel}").trim_prefix("sky m45 ")
      expect ask("a", "which m45 {index + 1}").contains(" m45 {index + 1} {place}")
    }
  })
}

test "`which` is ignored for a bad number, or a picture that isn't kept" with scenarios {
  with_m45_among("", () => {
    for number in [" 0", " -1", " 1001", " 2.5", " 1 2", ""] {
      expect ask("a", "which m45{number}")
        == "ignored m45 a star's number is a whole number from 1 to 1000"
    }

    expect ask("a", "which m45 15") == "ignored m45 the picture doesn't have that many stars"
    expect ask("a", "which m44 1") == "ignored m44 no such picture is kept"
    expect ask("b", "which m45 1") == "ignored m45 no such picture is kept"
    expect ask("a", "which m45 1") == alcyone_named

    lines = send("a", "solve m45 1200 900 10,10 500,500\nwhich m45 1\n")
    expect lines[..2] == ["searching m45", "ignored m45 no such picture is kept"]
    expect ask("a", "which m45 1") == "ignored m45 no such picture is kept"
  })
}

// These use up the labels, and none is near a star of the sample picture.
fn thousand_rows() -> Text {
  List.filled_by(1000, i => "F{i + 1},{(56.9 + F64(i + 1) * 0.0002).to_fixed(4)},24.6,9\n").join("")
}

test "a star that's too faint for a label is named, and the labels stay as they were"
    with scenarios {
  with_m45_among(thousand_rows() + "Faint,56.4241,25.0082,12\n", () => {
    labels = send("a", "label m45 1000\n")
    expect labels.last() == "labeled m45 stars=1000"
    expect not labels.any(line => line.ends_with(" Faint") or line.contains(" spot=5 "))
    expect ask("a", "which m45 5") == fifth_faint
    expect send("a", "label m45 1000\n") == labels
  })
}

test "a faint star has to line up, and the brighter and then the earlier is preferred"
    with scenarios {
  (rows, expected) = each(
    ("Faint,56.4241,25.0182,12\n", fifth_unknown),
    ("Fainter,56.4241,25.0082,13\nFaint,56.4241,25.0112,12\n", fifth_faint),
    ("Faint,56.4241,25.0112,12\nAs faint,56.4241,25.0082,12\n", fifth_faint),
  )
  with_m45_among(thousand_rows() + rows, () => { expect ask("a", "which m45 5") == expected })
}

// Solves the sample picture with more stars at the end of its list.
fn solve_m45_and(pixels: Str) {
  lines = send("a", concat([solve_m45.trim(), " {pixels}\nhint m45 57 24\n"]))
  expect lines.last() == m45_solved
}

// Returns what `which` calls a star of m45, or "unknown".
fn star_named(spot: Int) -> Text {
  words = ask("a", "which m45 {spot}").words().map(word => "{word}")
  if words[0] == "which" { words[6..].join(" ") } else { words[0] }
}

// The picture has Alcyone three times, and the hot pixel twice.
test "no catalog star is named for two of a picture's, whichever is asked about first"
    with scenarios {
  rows = "Faint,56.4241,25.0082,12\nCompanion,56.8715,24.105,12\n"
  with_catalog(concat([pleiades, thousand_rows(), rows]), () => {
    solve_m45_and("540,425 538,424 1022,77")
    named = [(1, "Alcyone"), (5, "Faint"), (15, "unknown"), (16, "Companion"), (17, "unknown")]
    for (spot, star) in each(named[..], named.reversed()[..]) { expect star_named(spot) == star }
  })
}

test "a catalog star that's just outside the picture isn't named" with scenarios {
  // These are at x=1199.0 and x=1201.0.
  (row, star) =
    each(("Inside,55.79899,24.61642,9\n", "Inside"), ("Outside,55.79579,24.61808,9\n", "unknown"))
  with_catalog(concat([pleiades, row]), () => {
    solve_m45_and("1194,450 1200,450")  // The first keeps the second out of the search.
    expect star_named(16) == star
  })
}

test "clients that ask `which` at the same time each hear of their own latest picture"
    with scenarios {
  with_m45_among("", () => {
    expect ask("a", "which m45 5") == fifth_unknown
    _ = send("a", solve_mirrored("m45") + "hint m45 57 24\n")
    _ = send("b", solve_with_hint("m45"))
    replies =
      simulate(only: [], () => tasks.map(["a", "b", "c"], client => ask(client, "which m45 5")))
    expect replies[0].starts_with("which m45 5 ") and replies[0].ends_with(" Merope")
    expect replies[1..] == [fifth_unknown, "ignored m45 no such picture is kept"]
  })
}

fn with_sky_of(scene: Scene, scenario: fn()) {
  with_catalog(skies.catalog_text(scene.stars), scenario)
}

// Sends the scene's picture on "a" under the name p, along with any hint.
fn send_picture(scene: Scene, hint: Str = "") -> List<Text> {
  send("a", "{solve_line("p", scene.camera.width, scene.camera.height, scene.specks)}\n{hint}")
}

// The flat pose puts S142 on the spot of S4, which is 29 pixels from its own.
test "a star in a warped corner isn't given its neighbor's name" with scenarios {
  scene = pitfalls.barrel(186)
  with_sky_of(scene, () => {
    lines = send_picture(scene)
    expect lines.last() is some(answer) and answer.starts_with("solved p ")
    expect not lines.has("star p 4 S142")

    labels = send("a", "label p 1000\n")
    for (n, x, y) in [(4, 3741.3, 673.6), (142, 3716.7, 688.7)] {
      expect ask("a", "which p {n}").ends_with(" sure=yes S{n}")
      expect labels[n - 1].ends_with(" sure=yes spot={n} S{n}")
      expect pixels_from(labels[n - 1], x, y) <= 1.0
    }
  })
}

// The flat pose is 45 pixels off at the cluster, where most of its stars land on some other's spot.
test "a cluster in a warped corner gets true positions and its own names" with scenarios {
  scene = pitfalls.cluster(65)
  with_sky_of(scene, () => {
    expect send_picture(scene).last() is some(answer) and answer.starts_with("solved p ")

    position = ask("a", "pixel p 167.14053 -9.66806")
    expect position.ends_with(" sure=yes") and pixels_from(position, 3661.2, 2771.6) <= 12.5

    names = send("a", List.filled_by(300, i => "which p {i + 1}\n").join(""))
    are_own = List.filled_by(300, i => names[i].ends_with(" S{i + 1}"))
    expect are_own[3 - 1] and are_own[9 - 1] and are_own.count(is_own => is_own) >= 294
  })
}

// Below the horizon, a few of the catalog's stars land on lights by accident.
test "lights in the foreground don't make a wrong position sure" with scenarios {
  scene = pitfalls.lights(each(14, 1, 10))
  with_sky_of(scene, () => {
    expect send_picture(scene).last() is some(answer) and answer.starts_with("solved p ")
    for index, speck in scene.specks[..scene.specks.size - 300] {
      expect ask("a", "which p {index + 1}").ends_with(" {speck.name}")
    }

    place = ask("a", "sky p 500,2900")
    given = point_at(number_in(place, "ra"), number_in(place, "dec"))
    expect place.ends_with(" sure=no") or given.degrees_from(191.30993, -10.37269) <= 0.09
    for n in 0..100 {
      (x, y) = (F64(n % 10) * 4000.0 / 9.0, F64(n / 10) * 3000.0 / 9.0)
      line = ask("a", "sky p {x},{y}")
      error = error_at(scene.camera, number_in(line, "ra"), number_in(line, "dec"), x, y)
      expect line.ends_with(" sure=no") or error <= 1.0
    }
  })
}

test "a sky over a lake gets its own pose, whatever the hint" with scenarios {
  scene = pitfalls.lake(4)
  hint = each("hint p 180 2\n", "", "hint p 180 -5\n")
  with_sky_of(scene, () => {
    answer = send_picture(scene, hint).last() else panic("no answer")
    limits = Limits { center: 0.09 * 3600.0 / scene.camera.scale, rotation: 1.15 }
    expect answer.starts_with("solved p ")
    expect error_from_aim(scene.camera, pose_in(answer)).is_within(limits)
    expect ask("a", "which p 1").ends_with(" S1")
  })
}

test "a star that's listed again is unknown the second time" with scenarios {
  with_server(() => {
    solve_m45_and("538,425")
    expect star_named(1) == "Alcyone" and star_named(15) == "unknown"
  })
}
