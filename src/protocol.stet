// The lines that a client and the server send each other. README.md describes them.
import vectors { Vec2, vec2 }
import ./matching { Match }
import ./picture { OutsideFrame, Picture, Side }
import ./regions { Region, region_count }
import ./sky { Place }

// The name that a client gives a picture. It's echoed, so it can't hold a space or a control byte.
pub type Name = Text where 1 <= it.size <= 255, it.bytes.all(byte => byte > ' ' and byte != 0x7f)

pub type Request = solve(name: Name, picture: Picture) | hint(name: Name, place: Place)

pub type Notice =
  | searching(name: Name)
  | tried(name: Name, count: Int, region: Region)
  | solved(name: Name, found: Match)
  | unsolved(name: Name)
  | refused(name: Name, reason: Text)
  | hinted(name: Name, moved: Int)
  | ignored(name: Name, reason: Text)

// A command with bad values gets a notice, and the connection carries on.
pub type BadLine = not_a_command | bad_values(Notice)

pub fn parse_request(line: [u8]) -> Request fails BadLine {
  words = (line.utf8() else fail BadLine.not_a_command).words().list()
  [verb, word, ..] = words else fail BadLine.not_a_command
  name = Name.of(word) else fail BadLine.not_a_command
  match verb {
    "solve" => :solve(name, parse_picture(name, words[2..]))
    "hint" => {
      place = parse_place(words[2..]) else fail BadLine.bad_values(
        :ignored(name, "a hint is an RA from 0 to 360 and a DEC from -90 to 90")
      )
      :hint(name, place)
    }
    else => fail BadLine.not_a_command
  }
}

fn parse_picture(name: Name, words: [Str]) -> Picture fails BadLine {
  (width, height) = parse_size(words)
    else fail refusal(name, "the width and height must be whole numbers from 1 to 1000000")

  var pixels = List<Vec2<F64>>()
  for index, word in words[2..] {
    pixels.push(parse_pixel(word) else fail refusal(name, "star {index + 1} isn't written as X,Y"))
  }

  Picture(width, height, pixels) catch OutsideFrame(e) {
    fail refusal(name, "star {e.number} is outside the picture")
  }
}

fn refusal(name: Name, reason: Str) -> BadLine { :bad_values(:refused(name, reason)) }

fn parse_size(words: [Str]) -> (Side, Side)? {
  [width, height, ..] = words else return none
  (try Side.of(try width.to_int()), try Side.of(try height.to_int()))
}

fn parse_pixel(word: Str) -> Vec2<F64>? {
  (x, y) = word.cut(',')
  vec2(try x.to_float(), try (try y).to_float())
}

fn parse_place(words: [Str]) -> Place? {
  [ra, dec] = words else return none
  Place.checked(try ra.to_float(), try dec.to_float())
}

pub fn Notice.text(self) -> Text {
  match self {
    :searching(name) => "searching {name}\n"
    :tried(name, count, region) => {
      center = regions.centers[region]
      "tried {name} {count}/{region_count} ra={center.ra.to_fixed(1)} dec={center.dec.to_fixed(1)}\n"
    }
    :solved(name, found) => solution_text(name, found)
    :unsolved(name) => "unsolved {name}\n"
    :refused(name, reason) => "refused {name} {reason}\n"
    :hinted(name, moved) => "hinted {name} moved={moved}\n"
    :ignored(name, reason) => "ignored {name} {reason}\n"
  }
}

// The stars come first, so that a client can stop reading at `solved`.
fn solution_text(name: Name, found: Match) -> Text {
  pairs = found.alignment.pairs.sorted_by(pair => pair.spot.number)
  pose = found.alignment.pose
  center = sky.place_of(pose.center())
  fields = [
    "ra={bearing_text(center.ra, 5)}",
    "dec={center.dec.round_to(5).to_fixed(5)}",
    "scale={pose.arcseconds_per_pixel().to_fixed(5)}",
    "rotation={bearing_text(pose.rotation(), 3)}",
    "mirrored={if pose.is_mirrored() { "yes" } else { "no" }}",
    "stars={pairs.size}",
  ]
  stars = pairs.map(pair => "star {name} {pair.spot.number} {pair.star.name}\n").join("")
  "{stars}solved {name} {fields.join(" ")}\n"
}

// An angle that rounds up to 360 degrees is written as 0.
fn bearing_text(degrees: F64, places: Int) -> Text {
  require 0 <= places <= 15

  degrees.round_to(places).floor_mod(360.0).to_fixed(places)
}
