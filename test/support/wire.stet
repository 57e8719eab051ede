// Writes a client's lines and takes the server's apart, without using the server's code.
import ./cameras { Speck }
import ./errors { GivenPose }

// This has no newline.
pub fn solve_line(name: Str, width: Int, height: Int, specks: [Speck]) -> Text {
  pixels = specks.map(speck => "{speck.x.to_fixed(2)},{speck.y.to_fixed(2)}")
  "solve {name} {width} {height} {pixels.join(" ")}"
}

pub fn verb_of(line: Str) -> Str { line.cut(' ').0 }

// Returns what follows `field=`.
pub fn field_in(line: Str, field: Str) -> Text {
  line.words().filter_map(word => word.strip_prefix("{field}=")).first()
    else panic("no {field} in: {line}")
}

pub fn number_in(line: Str, field: Str) -> F64 {
  field_in(line, field).to_float() else panic("{field} isn't a number in: {line}")
}

pub fn says_yes(line: Str, field: Str) -> Bool {
  match field_in(line, field) {
    "yes" => true
    "no" => false
    else => panic("{field} isn't yes or no in: {line}")
  }
}

// Returns how far a pixel is from the position in a `pixel` or `label` line.
pub fn pixels_from(line: Str, x: F64, y: F64) -> F64 {
  (number_in(line, "x") - x).hypot(number_in(line, "y") - y)
}

// Reads a `solved` line.
pub fn pose_in(line: Str) -> GivenPose {
  GivenPose {
    ra: number_in(line, "ra"),
    dec: number_in(line, "dec"),
    scale: number_in(line, "scale"),
    rotation: number_in(line, "rotation"),
    is_mirrored: says_yes(line, "mirrored"),
  }
}

// The number of a picture's star, and the name of the catalog's.
pub data Pair { spot: Int, star: Text }

// Reads a `star` line or a reply to `which`, and returns none if that's `unknown`.
pub fn pair_in(line: Str) -> Pair? {
  words = line.words().list()
  match words[0] {
    "star" => Pair { spot: spot_number(words[2]), star: words[3..].join(" ") }
    "which" => Pair { spot: spot_number(words[2]), star: words[6..].join(" ") }
    "unknown" => none
    else => panic("that says nothing of a star: {line}")
  }
}

pub data Label { x: F64, y: F64, is_sure: Bool, spot: Int?, star: Text }

pub fn label_in(line: Str) -> Label {
  spot = field_in(line, "spot")
  Label {
    x: number_in(line, "x"),
    y: number_in(line, "y"),
    is_sure: says_yes(line, "sure"),
    spot: if spot == "none" { none } else { spot_number(spot) },
    star: line.words().list()[6..].join(" "),
  }
}

fn spot_number(word: Str) -> Int { word.to_int() else panic("{word} isn't a star's number") }
