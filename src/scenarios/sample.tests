// The sample catalog and its picture, m45, which most scenarios use, and the answers that it gets.
import /src/main { with_catalog }
import ./client { send }

pub const pleiades: [u8] = embed "../../sample/pleiades.csv"

// This was worked out for 56.75, +24.12, at 6 arcseconds a pixel and turned by 30 degrees, and then
// rounded to whole pixels. Its fifth star is a hot pixel.
pub const solve_m45: [u8] = embed "../../sample/picture.txt"

pub const m45_solved =
  "solved m45 ra=56.74990 dec=24.12007 scale=6.00055 rotation=30.009 mirrored=no stars=13"

pub const m45_center = "sky m45 ra=56.74990 dec=24.12007 sure=yes"

pub fn solve_with_hint(name: Str) -> Text {
  solve_m45.utf8_lossy().replace("m45", name) + "hint {name} 57 24\n"
}

// Returns the sample picture's stars as X,Y, each where `move` takes it.
pub fn m45_pixels(move: fn(Int, Int) -> (Int, Int)) -> List<Text> {
  solve_m45.utf8_lossy().words().list()[4..].map(word => {
    [x, y] = word.split(',').filter_map(part => part.to_int()) else panic("{word} isn't X,Y")
    (right, down) = move(x, y)
    "{right},{down}"
  })
}

// This is the Pleiades as a mirror shows them, and without the hot pixel.
pub fn solve_mirrored(name: Str) -> Text {
  var pixels = m45_pixels((x, y) => (1200 - x, y))
  pixels.remove(4)
  "solve {name} 1200 900 {pixels.join(" ")}\n"
}

pub fn mirrored_solved(name: Str) -> Text {
  m45_solved.replace("m45", name).replace("mirrored=no", "mirrored=yes")
}

pub fn many_dark_pictures() -> Text { List.filled_by(50, n => "solve dark-{n} 800 600\n").join("") }

pub fn with_server(scenario: fn()) { with_catalog(pleiades, scenario) }

// The sample catalog with a close double and a star that the picture missed, and m45 solved on "a".
pub fn with_m45_solved(scenario: fn()) {
  with_m45_among("Companion,56.8715,24.105,7\nUnseen,57.0,24.6,7\n", scenario)
}

pub fn with_m45_among(more_rows: Str, scenario: fn()) {
  with_catalog(concat([pleiades, more_rows]), () => {
    expect send("a", concat([solve_m45, "hint m45 57 24\n"])).last() == m45_solved
    scenario()
  })
}
