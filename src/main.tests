// These tests run the real main on a simulated network and clock.
import tasks
import vectors
import server/scenarios { checkpoint, run_command, send_sigterm }
import /src/flat
import /src/scenarios/client { ask, receive, send }
import /src/scenarios/sample {
  m45_center, m45_solved, pleiades, solve_m45, solve_mirrored, solve_with_hint, with_m45_among,
  with_m45_solved, with_server,
}
import /src/sky
import /test/support/errors { Limits, error_at, error_from_aim }
import /test/support/pitfalls { Scene }
import /test/support/skies { point_at }
import /test/support/wire { field_in, number_in, pixels_from, pose_in, solve_line }

pub fn with_catalog(stars: [u8], scenario: fn()) {
  scenarios.run(
    main,
    settings: ["--listen", "127.0.0.1:8090", "--catalog", "stars.csv"],
    files: [("stars.csv", stars)],
    scenario,
  )
}

test "a shutdown doesn't wait for an idle client" with scenarios {
  with_server(() => {
    expect send("a", "solve dark 800 600\n").last() == "unsolved dark"
    since = checkpoint()
    send_sigterm()
    expect since.exit_codes() == [0]
    expect checkpoint().at - since.at < 1000
    expect receive("a") == ["bye the server is shutting down"]
  })
}

test "the server doesn't start with a bad catalog" with scenarios {
  scenarios.run(main, autostart: false, files: [("bad.csv", "name,ra,dec,mag\na,1,99,1\n")], () => {
    bad = run_command("--listen 127.0.0.1:8090 --catalog bad.csv")
    expect bad.exit_code == 1 and bad.stderr.contains("line 2: ra must be")
    expect run_command("--listen 127.0.0.1:8090 --catalog missing.csv").exit_code == 1
  })
}

fn expect_m45_answers() {
  expect ask("a", "sky m45 600,450") == m45_center
  expect ask("a", "sky m45 700,400") == "sky m45 ra=56.63729 dec=24.27556 sure=yes"
  expect ask("a", "pixel m45 56.5 24.2") == "pixel m45 x=742.5 y=476.8 sure=yes"
  expect ask("a", "pixel m45 60 24") == "outside m45"
  expect ask("a", "pixel m45 236.75 -24.12") == "outside m45"
}

test "a solved picture gives the place at a pixel, and the pixel of a place" with scenarios {
  with_m45_solved(() => {
    expect_m45_answers()
    for (x, y) in [(0, 0), (1200, 900), (0, 900), (1200, 0)] {
      place = ask("a", "sky m45 {x},{y}")
      expect field_in(place, "sure") == "no"
      expect ask("a", "pixel m45 {field_in(place, "ra")} {field_in(place, "dec")}")
        == "pixel m45 x={x}.0 y={y}.0 sure=no"
    }
  })
}

test "labels come brightest first, with a double's other star and one that was missed"
    with scenarios {
  with_m45_solved(() => {
    brightest: List<Text> = [
      "label m45 x=538.1 y=424.6 sure=yes spot=1 Alcyone",
      "label m45 x=323.5 y=336.1 sure=yes spot=2 Atlas",
      "label m45 x=849.9 y=598.6 sure=yes spot=3 Electra",
    ]
    expect send("a", "label m45 3\n") == brightest + ["labeled m45 stars=3"]

    lines = send("a", "label m45 1000\n")
    expect lines[..3] == brightest
    expect lines[..13].map(line => "star m45 {line.cut_text("spot=").1 else ""}")
      == send("b", solve_m45).filter(line => line.starts_with("star "))
    expect lines[13..] == [
      "label m45 x=537.8 y=424.5 sure=yes spot=none Companion",
      "label m45 x=625.9 y=132.3 sure=no spot=none Unseen",
      "labeled m45 stars=15",
    ]
  })
}

test "a bad question is ignored, and changes no later answer" with scenarios {
  with_m45_solved(() => {
    bad = [
      "sky m45 1201,0",
      "sky m45 600,-0.01",
      "sky m45 600",
      "sky m45 nan,1",
      "sky m45 1,1 2,2",
      "pixel m45 361 0",
      "pixel m45 57",
      "label m45 0",
      "label m45 1001",
      "label m45 2.5",
      "label m45 3 3",
      "label m45",
      "hint m45 57 24",
    ]
    for question in bad { expect ask("a", question).starts_with("ignored m45 ") }
    expect ask("a", "sky m44 600,450") == "ignored m44 no such picture is kept"
    expect_m45_answers()
    expect ask("b", "sky m45 600,450") == "ignored m45 no such picture is kept"
  })
}

test "a refused picture leaves the kept one, and an accepted one ends it at once" with scenarios {
  with_m45_solved(() => {
    expect ask("a", "solve m45 0 5").starts_with("refused m45 ")
    expect ask("a", "sky m45 600,450") == m45_center

    lines = send("a", "solve m45 1200 900 10,10 500,500\nsky m45 600,450\n")
    expect lines[..2] == ["searching m45", "ignored m45 no such picture is kept"]
    expect lines.last() == "unsolved m45"
    expect ask("a", "sky m45 600,450") == "ignored m45 no such picture is kept"
  })
}

test "the oldest of 257 pictures goes, though it was asked about last" with scenarios {
  set_time_limit(120s)
  with_server(() => {
    for n in 0..=256 {
      if n == 256 {
        expect ask("a", "sky p0 600,450") == m45_center.replace("m45", "p0")
      }

      expect send("a", solve_with_hint("p{n}")).last() == m45_solved.replace("m45", "p{n}")
    }

    expect ask("a", "sky p0 600,450") == "ignored p0 no such picture is kept"
    for name in ["p1", "p256"] {
      expect ask("a", "sky {name} 600,450") == m45_center.replace("m45", name)
    }

    lines = send("a", List.filled_by(256, n => solve_with_hint("q{n}")).join(""))
    expect lines.count(line => line.starts_with("searching ")) == 256
  })
}

// Alcyone's label tells the sample picture from its mirror image.
fn alcyone(name: Str, is_mirrored: Bool) -> List<Text> {
  x = if is_mirrored { "661.9" } else { "538.1" }
  ["label {name} x={x} y=424.6 sure=yes spot=1 Alcyone", "labeled {name} stars=1"]
}

test "clients that ask at the same time about the same name each hear of their own picture"
    with scenarios {
  with_server(() => {
    _ = send("client-0", solve_with_hint("m45"))
    _ = send("client-1", solve_mirrored("m45") + "hint m45 57 24\n")
    replies = simulate(only: [], () => tasks.map_index(3, i => send("client-{i}", "label m45 1\n")))
    expect replies[0] == alcyone("m45", false) and replies[1] == alcyone("m45", true)
    expect replies[2] == ["ignored m45 no such picture is kept"]
  })
}

type Shot = plain | mirrored | dark | refused
type Action = solve(is_a: Bool, shot: Shot) | label(is_a: Bool)
type Actions = List<Action> where it.size <= 12

test "a question is answered from the latest picture that was accepted under its name" (
  actions: Actions,
) with scenarios {
  set_time_limit(120s)
  with_server(() => {
    var latest = Map<Text, Shot>()
    for action in actions + [:label(true), :label(false)] {
      match action {
        :solve(is_a, shot) => {
          name = if is_a { "a" } else { "b" }
          _ = send("a", match shot {
            :plain => solve_with_hint(name)
            :mirrored => solve_mirrored(name) + "hint {name} 57 24\n"
            :dark => "solve {name} 9 9\n"
            :refused => "solve {name} 0 0\n"
          })

          if shot != :refused { latest[name] = shot }
        }
        :label(is_a) => {
          name = if is_a { "a" } else { "b" }
          expect send("a", "label {name} 1\n") == match latest.get(name) {
            some(:plain) => alcyone(name, false)
            some(:mirrored) => alcyone(name, true)
            else => ["ignored {name} no such picture is kept"]
          }
        }
      }
    }
  })
}

test "questions among other lines are answered whole and in order, and change no search"
    with scenarios {
  with_m45_solved(() => {
    labels = send("a", "label m45 1000\n")
    search = send("b", solve_mirrored("flip"))
    lines = send("a", solve_mirrored("flip") + "label m45 1000\nsky m45 600,450\n".repeat(600))
    expect lines.filter(line => line.contains(" flip")) == search

    // The search has its first turn after 1024 lines, of which its own was the first.
    replies = List.filled(600, labels + [m45_center]).flat_map(reply => reply)
    turn = 512 * (labels.size + 1) - 1
    expect lines[1..turn + 1] == replies[..turn] and lines[turn + 1] == search[1]
    expect lines[turn + 2..replies.size + 2] == replies[turn..]
  })
}

// Each is X,Y,RA,DEC, in a picture of 4000 by 3000 whose lens pulls its corners in by 4%.
const barrel_stars = """
  3170,1337,93.711,20.708 2579,1162,96.879,21.663 1416,2873,103.017,13.048 3104,2326,94.224,15.749
  493,1539,108.075,19.622 1357,2605,103.338,14.410 1421,324,103.237,25.889 1898,730,100.556,23.860
  1205,2872,104.114,13.025 853,1188,106.198,21.458 2922,2971,95.230,12.496 1064,283,105.252,26.061
  2456,538,97.479,24.815 2236,116,98.671,26.969 263,2721,109.093,13.559 3661,2352,91.263,15.472
  1419,2130,103.040,16.816 1967,1865,100.174,18.174 1640,213,102.022,26.467 1227,130,104.368,26.863
  1209,2562,104.111,14.610 213,1229,109.713,21.106 1016,2404,105.132,15.378 530,1231,107.959,21.177
  3763,498,90.124,24.810 2415,2609,97.851,14.412 2897,631,95.053,24.301 287,2888,108.946,12.707
  1004,2023,105.243,17.295 1536,2982,102.394,12.502 3366,1763,92.737,18.527 3933,280,89.018,25.884
  2787,37,95.532,27.339 215,1836,109.520,18.045 2178,1435,99.050,20.321 1359,1188,103.453,21.530
  1736,1115,101.422,21.922 47,1416,110.575,20.112 2302,795,98.349,23.525 3197,2111,93.703,16.817
  """

test "positions and labels follow a lens that `solved` treats as flat" with scenarios {
  stars = barrel_stars.words().map(word => word.split(',').list())
  rows = List.filled_by(40, i => "S {i + 1},{stars[i][2]},{stars[i][3]},{i + 1}\n")
  with_catalog("name,ra,dec,mag\n{rows.join("")}", () => {
    pixels = stars.map(star => "{star[0]},{star[1]}")
    expect send("a", "solve p 4000 3000 {pixels.join(" ")}\n").last()
      == "solved p ra=100.00172 dec=19.99814 scale=18.22800 rotation=359.999 mirrored=no stars=31"

    labels = send("a", "label p 40\n")
    for n in 1..=40 { expect labels[n - 1].ends_with(" spot={n} S {n}") }
    expect labels[40..] == ["labeled p stars=40"]

    for (place, x, y) in [
      ("110.5 26.5", 159.9, 164.9),
      ("89.8 13", 3944.5, 2814.1),
      ("111.2 26.9", 50.0, 82.2),
    ] {
      line = ask("a", "pixel p {place}")
      expect pixels_from(line, x, y) <= 12.5
    }

    expect ask("a", "pixel p 112.5 20") == "outside p"

    // These are rings from just over 15 degrees out to the far side of the sky.
    plane = flat.Plane(sky.Place { ra: 100.0, dec: 20.0 }.direction())
    far = List.filled_by(165 * 12, n => {
      (away, bearing) = ((15.01 + F64(n / 12)).to_radians(), F64(n).to_radians() * 31.0)
      point = vectors.vec2(bearing.cos(), bearing.sin()) * away.tan()
      place = sky.place_of(plane.direction_at(point) * if away.cos() > 0.0 { 1.0 } else { -1.0 })
      "pixel p {place.ra} {place.dec}\n"
    })

    expect send("a", far.join("")) == List.filled(far.size, "outside p")
  })
}

const alcyone_named = "which m45 1 ra=56.87077 dec=24.10442 sure=yes Alcyone"
const fifth_unknown = "unknown m45 5 ra=56.42412 dec=25.00815 sure=no"
const fifth_faint = "which m45 5 ra=56.42412 dec=25.00815 sure=no Faint"

test "each star of a picture is named or unknown, at the place of its pixel" with scenarios {
  with_m45_among("", () => {
    expect ask("a", "which m45 1") == alcyone_named
    expect ask("a", "which m45 14") == "which m45 14 ra=56.51177 dec=24.52796 sure=yes 22 Tauri"
    expect ask("a", "which m45 11") == "which m45 11 ra=56.29158 dec=24.83887 sure=no 18 Tauri"
    expect ask("a", "which m45 5") == fifth_unknown
    for index, pixel in solve_m45.utf8_lossy().words().list()[4..] {
      place = ask("a", "sky m45 {pixel}").trim_prefix("sky m45 ")
      expect ask("a", "which m45 {index + 1}").contains(" m45 {index + 1} {place}")
    }
  })
}

test "`which` is ignored for a bad number, or a picture that isn't kept" with scenarios {
  with_m45_among("", () => {
    for number in [" 0", " -1", " 1001", " 2.5", " 1 2", ""] {
      expect ask("a", "which m45{number}")
        == "ignored m45 a star's number is a whole number from 1 to 1000"
    }

    expect ask("a", "which m45 15") == "ignored m45 the picture doesn't have that many stars"
    expect ask("a", "which m44 1") == "ignored m44 no such picture is kept"
    expect ask("b", "which m45 1") == "ignored m45 no such picture is kept"
    expect ask("a", "which m45 1") == alcyone_named

    lines = send("a", "solve m45 1200 900 10,10 500,500\nwhich m45 1\n")
    expect lines[..2] == ["searching m45", "ignored m45 no such picture is kept"]
    expect ask("a", "which m45 1") == "ignored m45 no such picture is kept"
  })
}

// These use up the labels, and none is near a star of the sample picture.
fn thousand_rows() -> Text {
  List.filled_by(1000, i => "F{i + 1},{(56.9 + F64(i + 1) * 0.0002).to_fixed(4)},24.6,9\n").join("")
}

test "a star that's too faint for a label is named, and the labels stay as they were"
    with scenarios {
  with_m45_among(thousand_rows() + "Faint,56.4241,25.0082,12\n", () => {
    labels = send("a", "label m45 1000\n")
    expect labels.last() == "labeled m45 stars=1000"
    expect not labels.any(line => line.ends_with(" Faint") or line.contains(" spot=5 "))
    expect ask("a", "which m45 5") == fifth_faint
    expect send("a", "label m45 1000\n") == labels
  })
}

test "a faint star has to line up, and the brighter and then the earlier is preferred"
    with scenarios {
  (rows, expected) = each(
    ("Faint,56.4241,25.0182,12\n", fifth_unknown),
    ("Fainter,56.4241,25.0082,13\nFaint,56.4241,25.0112,12\n", fifth_faint),
    ("Faint,56.4241,25.0112,12\nAs faint,56.4241,25.0082,12\n", fifth_faint),
  )
  with_m45_among(thousand_rows() + rows, () => { expect ask("a", "which m45 5") == expected })
}

// Solves the sample picture with more stars at the end of its list.
fn solve_m45_and(pixels: Str) {
  lines = send("a", concat([solve_m45.trim(), " {pixels}\nhint m45 57 24\n"]))
  expect lines.last() == m45_solved
}

// Returns what `which` calls a star of m45, or "unknown".
fn star_named(spot: Int) -> Text {
  words = ask("a", "which m45 {spot}").words().map(word => "{word}")
  if words[0] == "which" { words[6..].join(" ") } else { words[0] }
}

// The picture has Alcyone three times, and the hot pixel twice.
test "no catalog star is named for two of a picture's, whichever is asked about first"
    with scenarios {
  rows = "Faint,56.4241,25.0082,12\nCompanion,56.8715,24.105,12\n"
  with_catalog(concat([pleiades, thousand_rows(), rows]), () => {
    solve_m45_and("540,425 538,424 1022,77")
    named = [(1, "Alcyone"), (5, "Faint"), (15, "unknown"), (16, "Companion"), (17, "unknown")]
    for (spot, star) in each(named[..], named.reversed()[..]) { expect star_named(spot) == star }
  })
}

test "a catalog star that's just outside the picture isn't named" with scenarios {
  // These are at x=1199.0 and x=1201.0.
  (row, star) =
    each(("Inside,55.79899,24.61642,9\n", "Inside"), ("Outside,55.79579,24.61808,9\n", "unknown"))
  with_catalog(concat([pleiades, row]), () => {
    solve_m45_and("1194,450 1200,450")  // The first keeps the second out of the search.
    expect star_named(16) == star
  })
}

test "clients that ask `which` at the same time each hear of their own latest picture"
    with scenarios {
  with_m45_among("", () => {
    expect ask("a", "which m45 5") == fifth_unknown
    _ = send("a", solve_mirrored("m45") + "hint m45 57 24\n")
    _ = send("b", solve_with_hint("m45"))
    replies =
      simulate(only: [], () => tasks.map(["a", "b", "c"], client => ask(client, "which m45 5")))
    expect replies[0].starts_with("which m45 5 ") and replies[0].ends_with(" Merope")
    expect replies[1..] == [fifth_unknown, "ignored m45 no such picture is kept"]
  })
}

fn with_sky_of(scene: Scene, scenario: fn()) {
  with_catalog(skies.catalog_text(scene.stars), scenario)
}

// Sends the scene's picture on "a" under the name p, along with any hint.
fn send_picture(scene: Scene, hint: Str = "") -> List<Text> {
  send("a", "{solve_line("p", scene.camera.width, scene.camera.height, scene.specks)}\n{hint}")
}

// The flat pose puts S142 on the spot of S4, which is 29 pixels from its own.
test "a star in a warped corner isn't given its neighbor's name" with scenarios {
  scene = pitfalls.barrel(186)
  with_sky_of(scene, () => {
    lines = send_picture(scene)
    expect lines.last() is some(answer) and answer.starts_with("solved p ")
    expect not lines.has("star p 4 S142")

    labels = send("a", "label p 1000\n")
    for (n, x, y) in [(4, 3741.3, 673.6), (142, 3716.7, 688.7)] {
      expect ask("a", "which p {n}").ends_with(" sure=yes S{n}")
      expect labels[n - 1].ends_with(" sure=yes spot={n} S{n}")
      expect pixels_from(labels[n - 1], x, y) <= 1.0
    }
  })
}

// The flat pose is 45 pixels off at the cluster, where most of its stars land on some other's spot.
test "a cluster in a warped corner gets true positions and its own names" with scenarios {
  scene = pitfalls.cluster(65)
  with_sky_of(scene, () => {
    expect send_picture(scene).last() is some(answer) and answer.starts_with("solved p ")

    position = ask("a", "pixel p 167.14053 -9.66806")
    expect position.ends_with(" sure=yes") and pixels_from(position, 3661.2, 2771.6) <= 12.5

    names = send("a", List.filled_by(300, i => "which p {i + 1}\n").join(""))
    are_own = List.filled_by(300, i => names[i].ends_with(" S{i + 1}"))
    expect are_own[3 - 1] and are_own[9 - 1] and are_own.count(is_own => is_own) >= 294
  })
}

// Below the horizon, a few of the catalog's stars land on lights by accident.
test "lights in the foreground don't make a wrong position sure" with scenarios {
  scene = pitfalls.lights(each(14, 1, 10))
  with_sky_of(scene, () => {
    expect send_picture(scene).last() is some(answer) and answer.starts_with("solved p ")
    for index, speck in scene.specks[..scene.specks.size - 300] {
      expect ask("a", "which p {index + 1}").ends_with(" {speck.name}")
    }

    place = ask("a", "sky p 500,2900")
    given = point_at(number_in(place, "ra"), number_in(place, "dec"))
    expect place.ends_with(" sure=no") or given.degrees_from(191.30993, -10.37269) <= 0.09
    for n in 0..100 {
      (x, y) = (F64(n % 10) * 4000.0 / 9.0, F64(n / 10) * 3000.0 / 9.0)
      line = ask("a", "sky p {x},{y}")
      error = error_at(scene.camera, number_in(line, "ra"), number_in(line, "dec"), x, y)
      expect line.ends_with(" sure=no") or error <= 1.0
    }
  })
}

test "a sky over a lake gets its own pose, whatever the hint" with scenarios {
  scene = pitfalls.lake(4)
  hint = each("hint p 180 2\n", "", "hint p 180 -5\n")
  with_sky_of(scene, () => {
    answer = send_picture(scene, hint).last() else panic("no answer")
    limits = Limits { center: 0.09 * 3600.0 / scene.camera.scale, rotation: 1.15 }
    expect answer.starts_with("solved p ")
    expect error_from_aim(scene.camera, pose_in(answer)).is_within(limits)
    expect ask("a", "which p 1").ends_with(" S1")
  })
}

test "a star that's listed again is unknown the second time" with scenarios {
  with_server(() => {
    solve_m45_and("538,425")
    expect star_named(1) == "Alcyone" and star_named(15) == "unknown"
  })
}
