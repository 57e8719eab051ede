// What's known of a photograph: its size, and where its stars are. A picture's stars are called
// spots, to tell them from the catalog's.
import vectors { Vec2, vec2 }

// Fainter spots add little evidence, and make chance alignments likelier.
const max_spots = 100

// Once a picture is solved, its fainter spots are used too.
pub const max_pixels = 1000

// The length of a picture's side, in pixels.
pub type Side = Int where 1 <= it <= 1_000_000

// Pixels count right and down from the top left corner. `number` is the spot's place in the list
// that the client sent, from 1.
pub data Spot { number: Int, pixel: Vec2<F64> }

pub type Picture {
  pub readonly size: Vec2<F64>,
  // How far a spot may be from where a catalog star should appear and still line up, in pixels.
  pub readonly tolerance: F64,
  pub readonly spots: List<Spot> = [],   // brightest first
  pub readonly pixels: List<Vec2<F64>>,  // the start of the client's list, with none left out
}
  claim identical(@tolerance, max(@size.length() / 400.0, 1.5))

pub data OutsideFrame { number: Int }

pub spec fn is_inside(pixel: Vec2<F64>, width: Int, height: Int) -> Bool {
  0.0 <= pixel.x <= F64(width) and 0.0 <= pixel.y <= F64(height)
}

// Keeps the brightest spots. One that's very near a brighter one is left out, since it may be the
// same star measured twice, which mustn't count as more evidence.
pub fn Picture.new(width: Side, height: Side, pixels: [Vec2<F64>]) -> Picture fails OutsideFrame {
  claim if succeeds { identical(result.size, vec2(F64(width), F64(height))) }

  // It's refused just when a star is outside it.
  claim succeeds == every pixel in pixels { is_inside(pixel, width, height) }

  // A spot's number is its place in the client's list, whatever was left out before it.
  claim if succeeds {
    every spot in result.spots {
      1 <= spot.number <= pixels.size and identical(spot.pixel, pixels[spot.number - 1])
    }
  }

  claim if succeeds { identical(result.pixels, pixels[..min(pixels.size, 1000)]) }

  size = vec2(F64(width), F64(height))
  var picture = Picture {
    size,
    tolerance: max(size.length() / 400.0, 1.5),
    pixels: copy pixels.first_items(max_pixels),
  }

  for index, pixel in pixels {
    number = index + 1
    if not picture.contains(pixel) { fail OutsideFrame { number } }
    if picture.spots.size < max_spots
        and not picture.spots.any(spot => picture.blends(spot.pixel, pixel)) {
      picture.spots.push(Spot { number, pixel })
    }
  }

  picture
}

pub fn Picture.contains(self, pixel: Vec2<F64>) -> Bool {
  0.0 <= pixel.x <= @size.x and 0.0 <= pixel.y <= @size.y
}

// Whether two stars are so close that they count as one.
pub fn Picture.blends(self, a: Vec2<F64>, b: Vec2<F64>) -> Bool {
  (a - b).length() <= 2.0 * @tolerance
}

// Warps are measured from the center, in units that put a corner at a distance of 1.
pub fn Picture.unit(self) -> F64 { (@size / 2.0).length() }

pub fn Picture.tolerance_in_units(self) -> F64 { @tolerance / @unit() }

pub fn Picture.from_center(self, pixel: Vec2<F64>) -> Vec2<F64> { (pixel - @size / 2.0) / @unit() }

pub fn Picture.pixel_at(self, point: Vec2<F64>) -> Vec2<F64> { @size / 2.0 + point * @unit() }
