// The questions `sky`, `pixel` and `label`.
import vectors
import server/scenarios
import /src/flat
import /src/main { with_catalog }
import /src/sky
import /test/support/wire { field_in, pixels_from }
import ./client { ask, send }
import ./sample { m45_center, solve_m45, solve_mirrored, with_m45_solved }

fn expect_m45_answers() {
  expect ask("a", "sky m45 600,450") == m45_center
  expect ask("a", "sky m45 700,400") == "sky m45 ra=56.63729 dec=24.27556 sure=yes"
  expect ask("a", "pixel m45 56.5 24.2") == "pixel m45 x=742.5 y=476.8 sure=yes"
  expect ask("a", "pixel m45 60 24") == "outside m45"
  expect ask("a", "pixel m45 236.75 -24.12") == "outside m45"
}

test "a solved picture gives the place at a pixel, and the pixel of a place" with scenarios {
  with_m45_solved(() => {
    expect_m45_answers()
    for (x, y) in [(0, 0), (1200, 900), (0, 900), (1200, 0)] {
      place = ask("a", "sky m45 {x},{y}")
      expect field_in(place, "sure") == "no"
      expect ask("a", "pixel m45 {field_in(place, "ra")} {field_in(place, "dec")}")
        == "pixel m45 x={x}.0 y={y}.0 sure=no"
    }
  })
}

test "labels come brightest first, with a double's other star and one that was missed"
    with scenarios {
  with_m45_solved(() => {
    brightest: List<Text> = [
      "label m45 x=538.1 y=424.6 sure=yes spot=1 Alcyone",
      "label m45 x=323.5 y=336.1 sure=yes spot=2 Atlas",
      "label m45 x=849.9 y=598.6 sure=yes spot=3 Electra",
    ]
    expect send("a", "label m45 3\n") == brightest + ["labeled m45 stars=3"]

    lines = send("a", "label m45 1000\n")
    expect lines[..3] == brightest
    expect lines[..13].map(line => "star m45 {line.cut_text("spot=").1 else ""}")
      == send("b", solve_m45).filter(line => line.starts_with("star "))
    expect lines[13..] == [
      "label m45 x=537.8 y=424.5 sure=yes spot=none Companion",
      "label m45 x=625.9 y=132.3 sure=no spot=none Unseen",
      "labeled m45 stars=15",
    ]
  })
}

test "a bad question is ignored, and changes no later answer" with scenarios {
  with_m45_solved(() => {
    bad = [
      "sky m45 1201,0",
      "sky m45 600,-0.01",
      "sky m45 600",
      "sky m45 nan,1",
      "sky m45 1,1 2,2",
      "pixel m45 361 0",
      "pixel m45 57",
      "label m45 0",
      "label m45 1001",
      "label m45 2.5",
      "label m45 3 3",
      "label m45",
      "hint m45 57 24",
    ]
    for question in bad { expect ask("a", question).starts_with("ignored m45 ") }
    expect ask("a", "sky m44 600,450") == "ignored m44 no such picture is kept"
    expect_m45_answers()
    expect ask("b", "sky m45 600,450") == "ignored m45 no such picture is kept"
  })
}

test "questions among other lines are answered whole and in order, and change no search"
    with scenarios {
  with_m45_solved(() => {
    labels = send("a", "label m45 1000\n")
    search = send("b", solve_mirrored("flip"))
    lines = send("a", solve_mirrored("flip") + "label m45 1000\nsky m45 600,450\n".repeat(600))
    expect lines.filter(line => line.contains(" flip")) == search

    // The search has its first turn after 1024 lines, of which its own was the first.
    replies = List.filled(600, labels + [m45_center]).flat_map(reply => reply)
    turn = 512 * (labels.size + 1) - 1
    expect lines[1..turn + 1] == replies[..turn] and lines[turn + 1] == search[1]
    expect lines[turn + 2..replies.size + 2] == replies[turn..]
  })
}

// Each is X,Y,RA,DEC, in a picture of 4000 by 3000 whose lens pulls its corners in by 4%.
const barrel_stars = """
  3170,1337,93.711,20.708 2579,1162,96.879,21.663 1416,2873,103.017,13.048 3104,2326,94.224,15.749
  493,1539,108.075,19.622 1357,2605,103.338,14.410 1421,324,103.237,25.889 1898,730,100.556,23.860
  1205,2872,104.114,13.025 853,1188,106.198,21.458 2922,2971,95.230,12.496 1064,283,105.252,26.061
  2456,538,97.479,24.815 2236,116,98.671,26.969 263,2721,109.093,13.559 3661,2352,91.263,15.472
  1419,2130,103.040,16.816 1967,1865,100.174,18.174 1640,213,102.022,26.467 1227,130,104.368,26.863
  1209,2562,104.111,14.610 213,1229,109.713,21.106 1016,2404,105.132,15.378 530,1231,107.959,21.177
  3763,498,90.124,24.810 2415,2609,97.851,14.412 2897,631,95.053,24.301 287,2888,108.946,12.707
  1004,2023,105.243,17.295 1536,2982,102.394,12.502 3366,1763,92.737,18.527 3933,280,89.018,25.884
  2787,37,95.532,27.339 215,1836,109.520,18.045 2178,1435,99.050,20.321 1359,1188,103.453,21.530
  1736,1115,101.422,21.922 47,1416,110.575,20.112 2302,795,98.349,23.525 3197,2111,93.703,16.817
  """

test "positions and labels follow a lens that `solved` treats as flat" with scenarios {
  stars = barrel_stars.words().map(word => word.split(',').list())
  rows = List.filled_by(40, i => "S {i + 1},{stars[i][2]},{stars[i][3]},{i + 1}\n")
  with_catalog("name,ra,dec,mag\n{rows.join("")}", () => {
    pixels = stars.map(star => "{star[0]},{star[1]}")
    expect send("a", "solve p 4000 3000 {pixels.join(" ")}\n").last()
      == "solved p ra=100.00172 dec=19.99814 scale=18.22800 rotation=359.999 mirrored=no stars=31"

    labels = send("a", "label p 40\n")
    for n in 1..=40 { expect labels[n - 1].ends_with(" spot={n} S {n}") }
    expect labels[40..] == ["labeled p stars=40"]

    for (place, x, y) in [
      ("110.5 26.5", 159.9, 164.9),
      ("89.8 13", 3944.5, 2814.1),
      ("111.2 26.9", 50.0, 82.2),
    ] {
      line = ask("a", "pixel p {place}")
      expect pixels_from(line, x, y) <= 12.5
    }

    expect ask("a", "pixel p 112.5 20") == "outside p"

    // These are rings from just over 15 degrees out to the far side of the sky.
    plane = flat.Plane(sky.Place { ra: 100.0, dec: 20.0 }.direction())
    far = List.filled_by(165 * 12, n => {
      (away, bearing) = ((15.01 + F64(n / 12)).to_radians(), F64(n).to_radians() * 31.0)
      point = vectors.vec2(bearing.cos(), bearing.sin()) * away.tan()
      place = sky.place_of(plane.direction_at(point) * if away.cos() > 0.0 { 1.0 } else { -1.0 })
      "pixel p {place.ra} {place.dec}\n"
    })

    expect send("a", far.join("")) == List.filled(far.size, "outside p")
  })
}
