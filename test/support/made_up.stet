// Made-up skies, and a camera to photograph them. It works in right ascension and declination, by
// the textbook's formulas, and shares no code with the server.
import random { Rng }
import vectors { Vec3, vec3 }

pub data Star { name: Text, ra: F64, dec: F64, magnitude: F64 }

// Scatters stars evenly within `radius` degrees of a place. As in the real sky, each magnitude has
// about three times as many as the one before. They come brightest first.
pub fn scatter(edit rng: Rng, count: Size, ra: F64, dec: F64, radius: F64) -> List<Star> {
  List.filled_by(count, i => {
    away = (1.0 - rng.float() * (1.0 - radius.to_radians().cos())).acos()
    star = Star { name: "S {i + 1}", ra, dec, magnitude: 2.0 * F64(i + 1).log10() }
    star.moved(away, (360.0 * rng.float()).to_radians())
  })
}

// Both angles are in radians.
fn Star.moved(self, away: F64, bearing: F64) -> Star {
  from = @dec.to_radians()
  up = from.sin() * away.cos() + from.cos() * away.sin() * bearing.cos()
  out = from.cos() * away.cos() - from.sin() * away.sin() * bearing.cos()
  east = away.sin() * bearing.sin()
  Star {
    ..self,
    ra: (@ra + east.atan2(out).to_degrees()).floor_mod(360.0),
    dec: up.atan2(out.hypot(east)).to_degrees(),
  }
}

// Its stars thin out from the middle, with a standard deviation of `spread` degrees. At any
// brightness, it has one for every `rarity` that `scatter` gives.
pub data Cluster { count: Size, spread: F64, rarity: F64 }

pub fn Cluster.around(self, edit rng: Rng, middle: Star) -> List<Star> {
  List.filled_by(@count, i => {
    away = @spread.to_radians() * rng.normal().hypot(rng.normal())
    Star {
      ..middle.moved(away, (360.0 * rng.float()).to_radians()),
      name: "{middle.name} C {i + 1}",
      magnitude: 2.0 * ((F64(i + 1) - rng.float()) * @rarity).log10(),
    }
  })
}

// Returns 400 clusters of 150 stars, to add to a whole sky.
pub fn scatter_clusters(edit rng: Rng) -> List<Star> {
  scatter(edit rng, 400, 0.0, 0.0, 180.0).flat_map(middle => {
    Cluster {
      count: 150,
      spread: 0.1 + 0.5 * rng.float(),
      rarity: 30.0 + 300.0 * rng.float(),
    }.around(edit rng, middle)
  })
}

pub fn catalog_text(stars: [Star]) -> Text {
  var text = "name,ra,dec,mag\n"
  for star in stars {
    text.add("{star.name},{star.ra},{star.dec},{star.magnitude}\n")
  }

  text
}

pub data Camera {
  ra: F64,
  dec: F64,
  scale: F64,           // arcseconds for each pixel
  rotation: F64 = 0.0,  // of the top of the picture, in degrees east of north
  is_mirrored: Bool = false,
  width: Int = 1200,
  height: Int = 900,
  // How much further out the lens puts a star at the corner, as a share of its distance from the
  // center. It's negative for barrel distortion, and `scale` is the scale at the center.
  distortion: F64 = 0.0,
  distortion_power: Int = 2,  // With 4, more of it is near the corners.
  // Where the lens's axis is, in pixels right and down from the center. Away from the center, the
  // picture is a crop, and `distortion` is at the corner of the frame that it was cut from.
  axis: (F64, F64) = (0.0, 0.0),
  stretch: F64 = 0.0,  // how much taller the picture is drawn, as when pixels aren't square
  tilt: F64 = 0.0,     // how much smaller it's drawn at the right, as when the sensor isn't level
  // Where the picture's center is in the frame that it was cut from, in pixels right and down. The
  // frame's own center is still at `ra` and `dec`, so the picture sees its part of the sky aslant.
  offset: (F64, F64) = (0.0, 0.0),
}

// Takes whole frames of 4000 by 3000 that are this many degrees wide, pointed and turned at random.
pub fn any_frame(edit rng: Rng, degrees: F64) -> Camera {
  Camera {
    ra: 360.0 * rng.float(),
    dec: (2.0 * rng.float() - 1.0).asin().to_degrees(),
    scale: (degrees / 2.0).to_radians().tan().to_degrees() * 3600.0 / 2000.0,
    rotation: 360.0 * rng.float(),
    is_mirrored: rng.chance(0.5),
    width: 4000,
    height: 3000,
  }
}

// Takes whole frames that are 10 to 40 degrees wide, through a lens that distorts by up to 4%.
pub fn any_lens(edit rng: Rng) -> Camera {
  frame = any_frame(edit rng, 10.0 + 30.0 * rng.float())
  Camera { ..frame, distortion: 0.08 * rng.float() - 0.04, distortion_power: 2 + 2 * rng.below(2) }
}

pub fn Camera.cropped(self, left: Int, top: Int, width: Int, height: Int) -> Camera {
  offset = (F64(2 * left + width - @width) / 2.0, F64(2 * top + height - @height) / 2.0)
  Camera { ..self, width, height, offset }
}

// Keeps from a third to two thirds of each side. As often as not, each is cut from one end.
pub fn Camera.cropped_at_random(self, edit rng: Rng) -> Camera {
  (left, width) = any_part(edit rng, @width)
  (top, height) = any_part(edit rng, @height)
  @cropped(left, top, width, height)
}

fn any_part(edit rng: Rng, side: Int) -> (Int, Int) {
  length = rng.between(side / 3, 2 * side / 3)
  spare = side - length
  (if rng.chance(0.5) { spare * rng.below(2) } else { rng.between(0, spare) }, length)
}

// Returns none for a star that's out of the frame.
pub fn Camera.pixel_of(self, star: Star) -> (F64, F64)? {
  (x, y) = try @project(star)
  if @contains(x, y) { (x, y) } else { none }
}

// Returns how far a place is from a pixel, in 400ths of the diagonal. It may be out of the frame.
pub fn Camera.error_at(self, ra: F64, dec: F64, x: F64, y: F64) -> F64 {
  (true_x, true_y) = @project(Star { name: "", ra, dec, magnitude: 0.0 }) else return F64.infinity()
  400.0 * (true_x - x).hypot(true_y - y) / F64(@width).hypot(F64(@height))
}

fn Camera.project(self, star: Star) -> (F64, F64)? {
  apart = (star.ra - @ra).to_radians()
  dec = star.dec.to_radians()
  center = @dec.to_radians()
  depth = center.sin() * dec.sin() + center.cos() * dec.cos() * apart.cos()
  if depth <= 0.0 { return none }

  pixels = depth * (@scale / 3600.0).to_radians()
  east = dec.cos() * apart.sin() / pixels
  north = (center.cos() * dec.sin() - center.sin() * dec.cos() * apart.cos()) / pixels
  turn = @rotation.to_radians()
  up = east * turn.sin() + north * turn.cos()
  left = east * turn.cos() - north * turn.sin()

  // Far outside the frame, a barrel's formula would fold stars back in.
  reach = up.hypot(left) / @farthest_corner(@offset)
  if reach > 1.3 { return none }

  (right, down) = @through_lens(if @is_mirrored { left } else { -left }, -up)
  (center_right, center_down) = @through_lens(0.0, 0.0)
  lean = 1.0 + @tilt * (right - center_right) / (F64(@width) / 2.0)
  x = F64(@width) / 2.0 + (right - center_right) / lean - @offset.0
  y = F64(@height) / 2.0 + (down - center_down) / lean * (1.0 + @stretch) - @offset.1
  (x, y)
}

// Takes a point that's measured from the center, and returns it measured from the lens's axis.
fn Camera.through_lens(self, right: F64, down: F64) -> (F64, F64) {
  (x, y) = (right - @axis.0, down - @axis.1)
  corner = @farthest_corner((@axis.0 - @offset.0, @axis.1 - @offset.1))
  factor = 1.0 + @distortion * (x.hypot(y) / corner).powi(@distortion_power)
  (x * factor, y * factor)
}

// Returns the distance to the farthest corner, from a point that's measured from the center.
pub fn Camera.farthest_corner(self, point: (F64, F64)) -> F64 {
  (F64(@width) / 2.0 + point.0.abs()).hypot(F64(@height) / 2.0 + point.1.abs())
}

// Returns how far a place is from the picture's center, in 400ths of its diagonal.
pub fn Camera.center_error(self, ra: F64, dec: F64) -> F64 {
  (x, y) = @pixel_of(Star { name: "", ra, dec, magnitude: 0.0 }) else return F64.infinity()
  (width, height) = (F64(@width), F64(@height))
  400.0 * (x - width / 2.0).hypot(y - height / 2.0) / width.hypot(height)
}

// Returns how many degrees from the top of the picture a bearing points, from a place in it.
pub fn Camera.top_error(self, ra: F64, dec: F64, bearing: F64) -> F64 {
  here = Star { name: "", ra, dec, magnitude: 0.0 }
  step = 1e-6
  ahead = Star {
    ..here,
    ra: ra + step * bearing.to_radians().sin() / dec.to_radians().cos(),
    dec: dec + step * bearing.to_radians().cos(),
  }

  (x, y) = @pixel_of(here) else return F64.infinity()
  (next_x, next_y) = @pixel_of(ahead) else return F64.infinity()
  (next_x - x).atan2(y - next_y).to_degrees().abs()
}

fn Camera.contains(self, x: F64, y: F64) -> Bool {
  0.0 <= x <= F64(@width) and 0.0 <= y <= F64(@height)
}

// A star as a picture's measurements give it. One that's no star has no name.
pub data Speck { name: Text, x: F64, y: F64 }

// The part of the frame that's behind a roof, a tree or the Moon.
pub type Hidden = nothing | lower_half | all_but_a_quarter | middle

pub fn Camera.is_hidden(self, flaws: Flaws, x: F64, y: F64) -> Bool {
  if y > flaws.horizon * F64(@height) { return true }
  (right, down) = (x - F64(@width) / 2.0, y - F64(@height) / 2.0)
  match flaws.hidden {
    :nothing => false
    :lower_half => down > 0.0
    :all_but_a_quarter => down > 0.0 or right > 0.0
    :middle => right.hypot(down) < F64(@height) / 2.0
  }
}

// The default is a perfect picture.
pub data Flaws {
  position_error: F64 = 0.0,   // the standard deviation, in pixels
  magnitude_error: F64 = 0.0,  // the same, in magnitudes
  missed: F64 = 0.0,           // the share of the stars that aren't seen
  false_stars: Size = 0,       // hot pixels and the like, of any brightness
  hidden: Hidden = :nothing,
  horizon: F64 = 1.0,  // All is hidden below this share of the height.
}

// Returns at most `count` specks, brightest first.
pub fn Camera.photograph(
  self,
  edit rng: Rng,
  stars: [Star],
  count: Size,
  flaws: Flaws = Flaws {},
) -> List<Speck> {
  var seen = List<(F64, Speck)>()
  for star in stars {
    (true_x, true_y) = @pixel_of(star) else continue
    if @is_hidden(flaws, true_x, true_y) { continue }
    x = true_x + flaws.position_error * rng.normal()
    y = true_y + flaws.position_error * rng.normal()
    if rng.chance(flaws.missed) or not @contains(x, y) { continue }
    seen.push(
      (star.magnitude + flaws.magnitude_error * rng.normal(), Speck { name: star.name, x, y })
    )
  }

  seen.sort_by(entry => entry.0)
  var specks = seen.first_items(count).map(entry => entry.1)
  for _ in 0..flaws.false_stars {
    speck = Speck { name: "", x: rng.float() * F64(@width), y: rng.float() * F64(@height) }
    specks.insert(rng.below(specks.size + 1), speck)
  }

  specks
}

// Returns lights or hot pixels, anywhere below this share of the height.
pub fn Camera.false_dots(self, edit rng: Rng, count: Size, below: F64 = 0.0) -> List<Speck> {
  List.filled_by(count, _ => Speck {
    name: "",
    x: rng.float() * F64(@width),
    y: (below + (1.0 - below) * rng.float()) * F64(@height),
  })
}

// Still water, whose far shore crosses the picture at this share of its height. It shows each star
// fainter by `dimming` magnitudes.
pub data Lake { shore: F64, dimming: F64 }

// Returns the stars that are above the lake, and their nameless reflections, for a camera to take.
pub fn Lake.reflect(self, camera: Camera, stars: [Star]) -> List<Star> {
  pitch = ((@shore - 0.5) * F64(camera.height) * (camera.scale / 3600.0).to_radians()).atan()
  center = Star { name: "", ra: camera.ra, dec: camera.dec, magnitude: 0.0 }
  zenith = center.moved(90.0.to_radians() - pitch, camera.rotation.to_radians()).vector()
  var seen = List<Star>()
  for star in stars {
    height = star.vector().dot(zenith)
    if height <= 0.0 { continue }
    image = star.vector() - zenith * (2.0 * height)
    seen.push(star)
    seen.push(Star {
      name: "",
      ra: image.y.atan2(image.x).to_degrees(),
      dec: image.z.atan2(image.xy().length()).to_degrees(),
      magnitude: star.magnitude + @dimming,
    })
  }

  seen
}

fn Star.vector(self) -> Vec3<F64> {
  (ra, dec) = (@ra.to_radians(), @dec.to_radians())
  vec3(dec.cos() * ra.cos(), dec.cos() * ra.sin(), dec.sin())
}

// Flips the picture itself about the shore, with no perspective. It has up to 300 stars, from the
// band whose whole reflection is in the frame.
pub fn Lake.draw(self, camera: Camera, stars: [Star]) -> List<Speck> {
  (shore, height) = (@shore * F64(camera.height), F64(camera.height))
  var band = List<(F64, Speck)>()
  for star in stars {
    (x, y) = camera.pixel_of(star) else continue
    if 2.0 * shore - height <= y <= shore {
      band.push((star.magnitude, Speck { name: star.name, x, y }))
    }
  }

  band.sort_by(entry => entry.0)
  band.truncate(300)
  images = band.map(((magnitude, speck)) => {
    (magnitude + @dimming, Speck { name: "", x: speck.x, y: 2.0 * shore - speck.y })
  })

  (band + images).sorted_by(entry => entry.0).map(entry => entry.1)
}
