// The question `which`.
import tasks
import server/scenarios
import /src/main { with_catalog }
import ./client { ask, send }
import ./sample {
  m45_solved, pleiades, solve_m45, solve_mirrored, solve_with_hint, with_m45_among, with_server,
}

const alcyone_named = "which m45 1 ra=56.87077 dec=24.10442 sure=yes Alcyone"
const fifth_unknown = "unknown m45 5 ra=56.42412 dec=25.00815 sure=no"
const fifth_faint = "which m45 5 ra=56.42412 dec=25.00815 sure=no Faint"

// These use up the labels, and none is near a star of the sample picture.
fn thousand_rows() -> Text {
  List.filled_by(1000, i => "F{i + 1},{(56.9 + F64(i + 1) * 0.0002).to_fixed(4)},24.6,9\n").join("")
}

// Solves the sample picture with more stars at the end of its list.
fn solve_m45_and(pixels: Str) {
  lines = send("a", concat([solve_m45.trim(), " {pixels}\nhint m45 57 24\n"]))
  expect lines.last() == m45_solved
}

// Returns what `which` calls a star of m45, or "unknown".
fn star_named(spot: Int) -> Text {
  words = ask("a", "which m45 {spot}").words().map(word => "{word}")
  if words[0] == "which" { words[6..].join(" ") } else { words[0] }
}

test "each star of a picture is named or unknown, at the place of its pixel" with scenarios {
  with_m45_among("", () => {
    expect ask("a", "which m45 1") == alcyone_named
    expect ask("a", "which m45 14") == "which m45 14 ra=56.51177 dec=24.52796 sure=yes 22 Tauri"
    expect ask("a", "which m45 11") == "which m45 11 ra=56.29158 dec=24.83887 sure=no 18 Tauri"
    expect ask("a", "which m45 5") == fifth_unknown
    for index, pixel in solve_m45.utf8_lossy().words().list()[4..] {
      place = ask("a", "sky m45 {pixel}").trim_prefix("sky m45 ")
      expect ask("a", "which m45 {index + 1}").contains(" m45 {index + 1} {place}")
    }
  })
}

test "`which` is ignored for a bad number, or a picture that isn't kept" with scenarios {
  with_m45_among("", () => {
    for number in [" 0", " -1", " 1001", " 2.5", " 1 2", ""] {
      expect ask("a", "which m45{number}")
        == "ignored m45 a star's number is a whole number from 1 to 1000"
    }

    expect ask("a", "which m45 15") == "ignored m45 the picture doesn't have that many stars"
    expect ask("a", "which m44 1") == "ignored m44 no such picture is kept"
    expect ask("b", "which m45 1") == "ignored m45 no such picture is kept"
    expect ask("a", "which m45 1") == alcyone_named

    lines = send("a", "solve m45 1200 900 10,10 500,500\nwhich m45 1\n")
    expect lines[..2] == ["searching m45", "ignored m45 no such picture is kept"]
    expect ask("a", "which m45 1") == "ignored m45 no such picture is kept"
  })
}

test "a star that's too faint for a label is named, and the labels stay as they were"
    with scenarios {
  with_m45_among(thousand_rows() + "Faint,56.4241,25.0082,12\n", () => {
    labels = send("a", "label m45 1000\n")
    expect labels.last() == "labeled m45 stars=1000"
    expect not labels.any(line => line.ends_with(" Faint") or line.contains(" spot=5 "))
    expect ask("a", "which m45 5") == fifth_faint
    expect send("a", "label m45 1000\n") == labels
  })
}

test "a faint star has to line up, and the brighter and then the earlier is preferred"
    with scenarios {
  (rows, expected) = each(
    ("Faint,56.4241,25.0182,12\n", fifth_unknown),
    ("Fainter,56.4241,25.0082,13\nFaint,56.4241,25.0112,12\n", fifth_faint),
    ("Faint,56.4241,25.0112,12\nAs faint,56.4241,25.0082,12\n", fifth_faint),
  )
  with_m45_among(thousand_rows() + rows, () => { expect ask("a", "which m45 5") == expected })
}

test "a star that's listed again is unknown the second time" with scenarios {
  with_server(() => {
    solve_m45_and("538,425")
    expect star_named(1) == "Alcyone" and star_named(15) == "unknown"
  })
}

// The picture has Alcyone three times, and the hot pixel twice.
test "no catalog star is named for two of a picture's, whichever is asked about first"
    with scenarios {
  rows = "Faint,56.4241,25.0082,12\nCompanion,56.8715,24.105,12\n"
  with_catalog(concat([pleiades, thousand_rows(), rows]), () => {
    solve_m45_and("540,425 538,424 1022,77")
    named = [(1, "Alcyone"), (5, "Faint"), (15, "unknown"), (16, "Companion"), (17, "unknown")]
    for (spot, star) in each(named[..], named.reversed()[..]) { expect star_named(spot) == star }
  })
}

test "a catalog star that's just outside the picture isn't named" with scenarios {
  // These are at x=1199.0 and x=1201.0.
  (row, star) =
    each(("Inside,55.79899,24.61642,9\n", "Inside"), ("Outside,55.79579,24.61808,9\n", "unknown"))
  with_catalog(concat([pleiades, row]), () => {
    solve_m45_and("1194,450 1200,450")  // The first keeps the second out of the search.
    expect star_named(16) == star
  })
}

test "clients that ask `which` at the same time each hear of their own latest picture"
    with scenarios {
  with_m45_among("", () => {
    expect ask("a", "which m45 5") == fifth_unknown
    _ = send("a", solve_mirrored("m45") + "hint m45 57 24\n")
    _ = send("b", solve_with_hint("m45"))
    replies =
      simulate(only: [], () => tasks.map(["a", "b", "c"], client => ask(client, "which m45 5")))
    expect replies[0].starts_with("which m45 5 ") and replies[0].ends_with(" Merope")
    expect replies[1..] == [fifth_unknown, "ignored m45 no such picture is kept"]
  })
}
