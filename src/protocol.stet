// The lines that a client and the server send each other. README.md describes them.
import vectors { Vec2, vec2 }
import ./picture { OutsideFrame, Picture, Side }
import ./regions { Region, region_count }

// The name that a client gives a picture. It's echoed, so it can't hold a space or a control byte.
pub type Name = Text where 1 <= it.size <= 255, it.bytes.all(byte => byte > ' ' and byte != 0x7f)

pub type Request = solve(name: Name, picture: Picture)

pub type Notice =
  | searching(name: Name)
  | tried(name: Name, count: Int, region: Region)
  | unsolved(name: Name)
  | refused(name: Name, reason: Text)

// A command with bad values gets a notice, and the connection carries on.
pub type BadLine = not_a_command | bad_values(Notice)

pub fn parse_request(line: [u8]) -> Request fails BadLine {
  words = (line.utf8() else fail BadLine.not_a_command).words().list()
  [verb, word, ..] = words else fail BadLine.not_a_command
  name = Name.of(word) else fail BadLine.not_a_command
  match verb {
    "solve" => :solve(name, parse_picture(name, words[2..]))
    else => fail BadLine.not_a_command
  }
}

fn parse_picture(name: Name, words: [Str]) -> Picture fails BadLine {
  (width, height) = parse_size(words)
    else fail refusal(name, "the width and height must be whole numbers from 1 to 1000000")

  var pixels = List<Vec2<F64>>()
  for index, word in words[2..] {
    pixels.push(parse_pixel(word) else fail refusal(name, "star {index + 1} isn't written as X,Y"))
  }

  Picture(width, height, pixels) catch OutsideFrame(e) {
    fail refusal(name, "star {e.number} is outside the picture")
  }
}

fn refusal(name: Name, reason: Str) -> BadLine { :bad_values(:refused(name, reason)) }

fn parse_size(words: [Str]) -> (Side, Side)? {
  [width, height, ..] = words else return none
  (try Side.of(try width.to_int()), try Side.of(try height.to_int()))
}

fn parse_pixel(word: Str) -> Vec2<F64>? {
  (x, y) = word.cut(',')
  vec2(try x.to_float(), try (try y).to_float())
}

pub fn Notice.line(self) -> Text {
  match self {
    :searching(name) => "searching {name}\n"
    :tried(name, count, region) => {
      center = regions.centers[region]
      "tried {name} {count}/{region_count} ra={center.ra.to_fixed(1)} dec={center.dec.to_fixed(1)}\n"
    }
    :unsolved(name) => "unsolved {name}\n"
    :refused(name, reason) => "refused {name} {reason}\n"
  }
}
