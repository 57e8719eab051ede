// The lines that a client and the server send each other. README.md describes them.
import vectors { Vec2, vec2 }
import ./alignment { Pair }
import ./chart { Position }
import ./labels { Label, max_labels }
import ./matching { Match }
import ./picture { OutsideFrame, Picture, Side, is_inside, max_pixels }
import ./pose { Pose }
import ./regions { Region, region_count }
import ./sky { Place }

// The name that a client gives a picture. It's echoed, so it can't hold a space or a control byte.
pub type Name = Text where 1 <= it.size <= 255, it.bytes.all(byte => byte > ' ' and byte != 0x7f)

// A request starts or steers a search. A question is about a picture that has been solved.
pub type Command = request(Request) | question(name: Name, question: Question)

pub type Request = solve(name: Name, picture: Picture) | hint(name: Name, place: Place)

pub type LabelCount = Int where 1 <= it <= max_labels
pub type SpotNumber = Int where 1 <= it <= max_pixels

pub type Question =
  | sky(pixel: Vec2<F64>)
  | pixel(place: Place)
  | label(count: LabelCount)
  | which(spot: SpotNumber)

pub type Notice =
  | searching(name: Name)
  | tried(name: Name, count: Int, region: Region)
  | solved(name: Name, found: Match)
  | unsolved(name: Name)
  | refused(name: Name, reason: Text)
  | hinted(name: Name, moved: Int)
  | ignored(name: Name, reason: Text)
  | sky(name: Name, place: Place, is_sure: Bool)
  | pixel(name: Name, position: Position)
  | outside(name: Name)
  | labeled(name: Name, labels: List<Label>)
  | which(name: Name, spot: Int, place: Place, is_sure: Bool, star: Text?)

// A command with bad values gets a notice, and the connection carries on.
pub type BadLine = not_a_command | bad_values(Notice)

pub fn parse_command(line: [u8]) -> Command fails BadLine {
  claim if fails BadLine.bad_values(notice) { notice is :refused(_, _) | :ignored(_, _) }

  parse_words((line.utf8() else fail BadLine.not_a_command).words().list())
}

fn parse_words(words: [Str]) -> Command fails BadLine {
  claim if fails BadLine.bad_values(notice) { notice is :refused(_, _) | :ignored(_, _) }

  // A command has the verb and the name that the client wrote, and is made from the words after
  // them.
  claim if succeeds {
    words is [first, second, ..] and match result {
      :request(:solve(name, picture)) => {
        first == "solve" and name == second and is_read_from(picture, words[2..])
      }
      :request(:hint(name, place)) => {
        first == "hint"
          and name == second
          and words is [_, _, ra, dec]
          and ra.to_float() is some(across)
          and identical(place.ra, across)
          and dec.to_float() is some(up)
          and identical(place.dec, up)
      }
      :question(name, :which(spot)) => {
        first == "which" and name == second and words is [_, _, number] and number.to_int() == spot
      }
      :question(name, _) =>
        (first == "sky" or first == "pixel" or first == "label") and name == second
    }
  }

  claim if words is ["solve", second, ..] and Name.of(second) is not none {
    succeeds == is_well_formed(words[2..])
  }

  [verb, word, ..] = words else fail BadLine.not_a_command
  name = Name.of(word) else fail BadLine.not_a_command
  match verb {
    "solve" => :request(:solve(name, parse_picture(name, words[2..])))
    "hint" => {
      place = parse_place(words[2..])
        else fail ignoring(name, "a hint is an RA from 0 to 360 and a DEC from -90 to 90")
      :request(:hint(name, place))
    }
    "sky" => {
      pixel = parse_only_pixel(words[2..]) else fail ignoring(name, "a pixel is written as X,Y")
      :question(name, :sky(pixel))
    }
    "pixel" => {
      place = parse_place(words[2..])
        else fail ignoring(name, "a place is an RA from 0 to 360 and a DEC from -90 to 90")
      :question(name, :pixel(place))
    }
    "label" => {
      count =
        parse_count(words[2..]) else fail ignoring(name, "a count is a whole number from 1 to 1000")
      :question(name, :label(count))
    }
    "which" => {
      spot = parse_spot(words[2..])
        else fail ignoring(name, "a star's number is a whole number from 1 to 1000")
      :question(name, :which(spot))
    }
    else => fail BadLine.not_a_command
  }
}

// Whether the words are two sides, and then stars that are inside them.
spec fn is_well_formed(words: [Str]) -> Bool {
  words is [first, second, ..]
    and first.to_int() is some(across)
    and second.to_int() is some(down)
    and 1 <= across <= 1_000_000
    and 1 <= down <= 1_000_000
    and every word in words[2..] {
      parse_pixel(word) is some(pixel) and is_inside(pixel, across, down)
    }
}

// The size, which sets the center and the tolerance, is the one that the client wrote. The spot
// that a `star` line calls N is the Nth that the client wrote, after the two sides.
spec fn is_read_from(picture: Picture, words: [Str]) -> Bool {
  words is [first, second, ..]
    and first.to_int() is some(across)
    and second.to_int() is some(down)
    and identical(picture.size, vec2(F64(across), F64(down)))
    and every spot in picture.spots {
      1 <= spot.number <= words.size - 2
        and parse_pixel(words[spot.number + 1]) is some(pixel)
        and identical(pixel, spot.pixel)
    }
}

fn parse_picture(name: Name, words: [Str]) -> Picture fails BadLine {
  claim succeeds == is_well_formed(words)
  claim if succeeds { is_read_from(result, words) }

  (width, height) = parse_size(words)
    else fail refusal(name, "the width and height must be whole numbers from 1 to 1000000")

  var pixels = List<Vec2<F64>>()
  for index, word in words[2..] {
    pixels.push(parse_pixel(word) else fail refusal(name, "star {index + 1} isn't written as X,Y"))
  }

  Picture(width, height, pixels) catch OutsideFrame(e) {
    fail refusal(name, "star {e.number} is outside the picture")
  }
}

fn refusal(name: Name, reason: Str) -> BadLine { :bad_values(:refused(name, reason)) }

fn ignoring(name: Name, reason: Str) -> BadLine { :bad_values(:ignored(name, reason)) }

fn parse_size(words: [Str]) -> (Side, Side)? {
  [width, height, ..] = words else return none
  (try Side.of(try width.to_int()), try Side.of(try height.to_int()))
}

fn parse_pixel(word: Str) -> Vec2<F64>? {
  (x, y) = word.cut(',')
  vec2(try x.to_float(), try (try y).to_float())
}

fn parse_only_pixel(words: [Str]) -> Vec2<F64>? {
  [word] = words else return none
  parse_pixel(word)
}

fn parse_count(words: [Str]) -> LabelCount? {
  [word] = words else return none
  LabelCount.of(try word.to_int())
}

fn parse_spot(words: [Str]) -> SpotNumber? {
  [word] = words else return none
  SpotNumber.of(try word.to_int())
}

fn parse_place(words: [Str]) -> Place? {
  [ra, dec] = words else return none
  Place.checked(try ra.to_float(), try dec.to_float())
}

pub fn text_of(notices: [Notice]) -> Text {
  claim if notices is [only] { result == only.text() }
  claim if notices is [first, second] { result == first.text() + second.text() }

  notices.map(notice => notice.text()).join("")
}

// Whether a notice's text is its `star` lines, and then a `solved` line with this pose.
pub spec fn Notice.announces(self, pose: Pose) -> Bool {
  self is :solved(name, found)
    and @text()
      == star_lines(name, found.pairs).join("") + solved_line(name, pose, found.pairs.size)
}

pub fn Notice.text(self) -> Text {
  claim if self is :solved(name, found) {
    result
      == star_lines(name, found.pairs).join("")
        + solved_line(name, found.chart.pose, found.pairs.size)
  }

  claim if self is :labeled(name, labels) {
    result == label_lines(name, labels).join("") + "labeled {name} stars={labels.size}\n"
  }

  claim if self is :which(name, spot, place, is_sure, star) {
    result == match star {
      some(known) => "which {name} {spot} {place_text(place)} sure={yes_or_no(is_sure)} {known}\n"
      none => "unknown {name} {spot} {place_text(place)} sure={yes_or_no(is_sure)}\n"
    }
  }

  match self {
    :searching(name) => "searching {name}\n"
    :tried(name, count, region) => {
      center = regions.centers[region]
      "tried {name} {count}/{region_count} ra={center.ra.to_fixed(1)} dec={center.dec.to_fixed(1)}\n"
    }
    // The stars come first, so that a client can stop reading at `solved`.
    :solved(name, found) => {
      pairs = found.pairs
      star_lines(name, pairs).join("") + solved_line(name, found.chart.pose, pairs.size)
    }
    :unsolved(name) => "unsolved {name}\n"
    :refused(name, reason) => "refused {name} {reason}\n"
    :hinted(name, moved) => "hinted {name} moved={moved}\n"
    :ignored(name, reason) => "ignored {name} {reason}\n"
    :sky(name, place, is_sure) => "sky {name} {place_text(place)} sure={yes_or_no(is_sure)}\n"
    :pixel(name, position) => "pixel {name} {position_text(position)}\n"
    :outside(name) => "outside {name}\n"
    :labeled(name, labels) => {
      label_lines(name, labels).join("") + "labeled {name} stars={labels.size}\n"
    }
    :which(name, spot, place, is_sure, star) => {
      fields = "{name} {spot} {place_text(place)} sure={yes_or_no(is_sure)}"
      if star is some(known) { "which {fields} {known}\n" } else { "unknown {fields}\n" }
    }
  }
}

fn label_lines(name: Name, labels: [Label]) -> List<Text> {
  // There's a line for each label, in order, and it ends with that label's spot and star.
  claim result.size == labels.size
  claim every at, label in labels {
    result[at] == match label.spot {
      some(number) => "label {name} {position_text(label.position)} spot={number} {label.star}\n"
      none => "label {name} {position_text(label.position)} spot=none {label.star}\n"
    }
  }

  labels.map(label => {
    spot = if label.spot is some(number) { "{number}" } else { "none" }
    "label {name} {position_text(label.position)} spot={spot} {label.star}\n"
  })
}

fn position_text(position: Position) -> Text {
  pixel = position.pixel
  "x={pixel.x.to_fixed(1)} y={pixel.y.to_fixed(1)} sure={yes_or_no(position.is_sure)}"
}

fn place_text(place: Place) -> Text {
  "ra={bearing_text(place.ra, 5)} dec={place.dec.round_to(5).to_fixed(5)}"
}

fn yes_or_no(is_so: Bool) -> Str {
  if is_so { "yes" } else { "no" }
}

fn star_lines(name: Name, pairs: [Pair]) -> List<Text> {
  // There's a line for each pair, and no other.
  claim result.size == pairs.size
  claim every pair in pairs {
    result.has("star {name} {pair.spot.number} {pair.star.name}\n")
  }

  claim every line in result {
    any pair in pairs { line == "star {name} {pair.spot.number} {pair.star.name}\n" }
  }

  pairs
    .sorted_by(pair => pair.spot.number)
    .map(pair => "star {name} {pair.spot.number} {pair.star.name}\n")
}

fn solved_line(name: Name, pose: Pose, star_count: Size) -> Text {
  claim result.starts_with("solved {name} ")

  fields = [
    place_text(sky.place_of(pose.center())),
    "scale={pose.arcseconds_per_pixel().to_fixed(5)}",
    "rotation={bearing_text(pose.rotation(), 3)}",
    "mirrored={yes_or_no(pose.is_mirrored())}",
    "stars={star_count}",
  ]
  "solved {name} {fields.join(" ")}\n"
}

// An angle that rounds up to 360 degrees is written as 0.
fn bearing_text(degrees: F64, places: Int) -> Text {
  require 0 <= places <= 15

  degrees.round_to(places).floor_mod(360.0).to_fixed(places)
}
