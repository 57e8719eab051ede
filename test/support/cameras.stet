// Made-up cameras, and the photographs that they take. They work in right ascension and
// declination, by the textbook's formulas, and share no code with the server.
import random { Rng }
import ./flaws { Flaws }
import ./skies { Star }

pub data Camera {
  ra: F64,
  dec: F64,
  scale: F64,           // arcseconds for each pixel
  rotation: F64 = 0.0,  // of the top of the picture, in degrees east of north
  is_mirrored: Bool = false,
  width: Int = 1200,
  height: Int = 900,
  // How much further out the lens puts a star at the corner, as a share of its distance from the
  // center. It's negative for barrel distortion, and `scale` is the scale at the center.
  distortion: F64 = 0.0,
  distortion_power: Int = 2,  // With 4, more of it is near the corners.
  // Where the lens's axis is, in pixels right and down from the center. Away from the center, the
  // picture is a crop, and `distortion` is at the corner of the frame that it was cut from.
  axis: (F64, F64) = (0.0, 0.0),
  stretch: F64 = 0.0,  // how much taller the picture is drawn, as when pixels aren't square
  tilt: F64 = 0.0,     // how much smaller it's drawn at the right, as when the sensor isn't level
  // Where the picture's center is in the frame that it was cut from, in pixels right and down. The
  // frame's own center is still at `ra` and `dec`, so the picture sees its part of the sky aslant.
  offset: (F64, F64) = (0.0, 0.0),
}

// Takes whole frames of 4000 by 3000 that are this many degrees wide, pointed and turned at random.
pub fn any_frame(edit rng: Rng, degrees: F64) -> Camera {
  Camera {
    ra: 360.0 * rng.float(),
    dec: (2.0 * rng.float() - 1.0).asin().to_degrees(),
    scale: (degrees / 2.0).to_radians().tan().to_degrees() * 3600.0 / 2000.0,
    rotation: 360.0 * rng.float(),
    is_mirrored: rng.chance(0.5),
    width: 4000,
    height: 3000,
  }
}

// Takes whole frames that are 10 to 40 degrees wide, through a lens that distorts by up to 4%.
pub fn any_lens(edit rng: Rng) -> Camera {
  frame = any_frame(edit rng, 10.0 + 30.0 * rng.float())
  Camera { ..frame, distortion: 0.08 * rng.float() - 0.04, distortion_power: 2 + 2 * rng.below(2) }
}

// Takes the top left quarter of any frame that's this many degrees wide.
pub fn top_left_quarter(edit rng: Rng, degrees: F64) -> Camera {
  any_frame(edit rng, degrees).cropped(0, 0, 2000, 1500)
}

pub fn Camera.cropped(self, left: Int, top: Int, width: Int, height: Int) -> Camera {
  offset = (F64(2 * left + width - @width) / 2.0, F64(2 * top + height - @height) / 2.0)
  Camera { ..self, width, height, offset }
}

// Keeps from a third to two thirds of each side. As often as not, each is cut from one end.
pub fn Camera.cropped_at_random(self, edit rng: Rng) -> Camera {
  (left, width) = any_part(edit rng, @width)
  (top, height) = any_part(edit rng, @height)
  @cropped(left, top, width, height)
}

fn any_part(edit rng: Rng, side: Int) -> (Int, Int) {
  length = rng.between(side / 3, 2 * side / 3)
  spare = side - length
  (if rng.chance(0.5) { spare * rng.below(2) } else { rng.between(0, spare) }, length)
}

// Returns none for a star that's out of the frame.
pub fn Camera.pixel_of(self, star: Star) -> (F64, F64)? {
  (x, y) = try @project(star)
  if @contains(x, y) { (x, y) } else { none }
}

// Returns where a star is drawn, which may be out of the frame.
pub fn Camera.project(self, star: Star) -> (F64, F64)? {
  apart = (star.ra - @ra).to_radians()
  dec = star.dec.to_radians()
  center = @dec.to_radians()
  depth = center.sin() * dec.sin() + center.cos() * dec.cos() * apart.cos()
  if depth <= 0.0 { return none }

  pixels = depth * (@scale / 3600.0).to_radians()
  east = dec.cos() * apart.sin() / pixels
  north = (center.cos() * dec.sin() - center.sin() * dec.cos() * apart.cos()) / pixels
  turn = @rotation.to_radians()
  up = east * turn.sin() + north * turn.cos()
  left = east * turn.cos() - north * turn.sin()

  // Far outside the frame, a barrel's formula would fold stars back in.
  reach = up.hypot(left) / @farthest_corner(@offset)
  if reach > 1.3 { return none }

  (right, down) = @through_lens(if @is_mirrored { left } else { -left }, -up)
  (center_right, center_down) = @through_lens(0.0, 0.0)
  lean = 1.0 + @tilt * (right - center_right) / (F64(@width) / 2.0)
  x = F64(@width) / 2.0 + (right - center_right) / lean - @offset.0
  y = F64(@height) / 2.0 + (down - center_down) / lean * (1.0 + @stretch) - @offset.1
  (x, y)
}

// Takes a point that's measured from the center, and returns it measured from the lens's axis.
fn Camera.through_lens(self, right: F64, down: F64) -> (F64, F64) {
  (x, y) = (right - @axis.0, down - @axis.1)
  corner = @farthest_corner((@axis.0 - @offset.0, @axis.1 - @offset.1))
  factor = 1.0 + @distortion * (x.hypot(y) / corner).powi(@distortion_power)
  (x * factor, y * factor)
}

// Returns the distance to the farthest corner, from a point that's measured from the center.
fn Camera.farthest_corner(self, point: (F64, F64)) -> F64 {
  (F64(@width) / 2.0 + point.0.abs()).hypot(F64(@height) / 2.0 + point.1.abs())
}

fn Camera.contains(self, x: F64, y: F64) -> Bool {
  0.0 <= x <= F64(@width) and 0.0 <= y <= F64(@height)
}

// Returns evenly spaced pixels, row by row, from one corner to the other.
pub fn Camera.grid(self, columns: Size, rows: Size) -> List<(F64, F64)> {
  List.filled_by(columns * rows, n => {
    (F64(n % columns * @width) / F64(columns - 1), F64(n / columns * @height) / F64(rows - 1))
  })
}

// Scatters about this many stars over a camera's whole frame, and more around it.
pub fn stars_around(edit rng: Rng, camera: Camera, count: Size) -> List<Star> {
  corner = (camera.farthest_corner(camera.offset) * camera.scale / 3600.0).to_radians()
  skies.scatter(edit rng, 2 * count, camera.ra, camera.dec, (1.1 * corner).atan().to_degrees())
}

// A star as a picture's measurements give it. One that's no star has no name.
pub data Speck { name: Text, x: F64, y: F64 }

pub fn Camera.is_hidden(self, flaws: Flaws, x: F64, y: F64) -> Bool {
  if y > flaws.horizon * F64(@height) { return true }
  (right, down) = (x - F64(@width) / 2.0, y - F64(@height) / 2.0)
  match flaws.hidden {
    :nothing => false
    :lower_half => down > 0.0
    :all_but_a_quarter => down > 0.0 or right > 0.0
    :middle => right.hypot(down) < F64(@height) / 2.0
  }
}

// Returns at most `count` specks, brightest first.
pub fn Camera.photograph(
  self,
  edit rng: Rng,
  stars: [Star],
  count: Size,
  flaws: Flaws = Flaws {},
) -> List<Speck> {
  var seen = List<(F64, Speck)>()
  for star in stars {
    (true_x, true_y) = @pixel_of(star) else continue
    if @is_hidden(flaws, true_x, true_y) { continue }
    x = true_x + flaws.position_error * rng.normal()
    y = true_y + flaws.position_error * rng.normal()
    if rng.chance(flaws.missed) or not @contains(x, y) { continue }
    seen.push(
      (star.magnitude + flaws.magnitude_error * rng.normal(), Speck { name: star.name, x, y })
    )
  }

  seen.sort_by(entry => entry.0)
  var specks = seen.first_items(count).map(entry => entry.1)
  for _ in 0..flaws.false_stars {
    speck = Speck { name: "", x: rng.float() * F64(@width), y: rng.float() * F64(@height) }
    specks.insert(rng.below(specks.size + 1), speck)
  }

  specks
}

// Returns lights or hot pixels, anywhere below this share of the height.
pub fn Camera.false_dots(self, edit rng: Rng, count: Size, below: F64 = 0.0) -> List<Speck> {
  List.filled_by(count, _ => Speck {
    name: "",
    x: rng.float() * F64(@width),
    y: (below + (1.0 - below) * rng.float()) * F64(@height),
  })
}

// Puts each dot anywhere in the list, and so gives it any brightness.
pub fn mixed_in(edit rng: Rng, dots: [Speck], take specks: List<Speck>) -> List<Speck> {
  for dot in dots { specks.insert(rng.below(specks.size + 1), dot) }
  specks
}
