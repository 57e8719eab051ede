// A small patch of sky, treated as flat, and the ways to lay a picture over it.
import vectors { Vec2, vec2, vec3 }
import ./sky { Direction }

// The plane that touches the sky at `center`. Its x is east and its y is north, and near the center
// both are in radians. A lens without distortion projects the sky in just this way.
pub type Plane { pub readonly center: Direction, east: Direction, north: Direction }

pub fn Plane.new(center: Direction) -> Plane {
  // At a pole no way is east, so take the one that goes with a right ascension of 0.
  east = vec3(-center.y, center.x, 0.0).normalize() else vec3(0.0, 1.0, 0.0)
  Plane { center, east, north: center.cross(east) }
}

// Returns none for the far half of the sky.
pub fn Plane.flatten(self, direction: Direction) -> Vec2<F64>? {
  depth = direction.dot(@center)
  if depth > 0.0 { vec2(direction.dot(@east), direction.dot(@north)) / depth } else { none }
}

pub fn Plane.direction_at(self, point: Vec2<F64>) -> Direction {
  toward = @center + @east * point.x + @north * point.y
  toward / toward.length()
}

// Points are multiplied as complex numbers, which scales and turns them.
pub fn product(a: Vec2<F64>, b: Vec2<F64>) -> Vec2<F64> {
  vec2(a.x * b.x - a.y * b.y, a.x * b.y + a.y * b.x)
}

// Returns the factor that takes `b` to `a`.
pub fn quotient(a: Vec2<F64>, b: Vec2<F64>) -> Vec2<F64> {
  vec2(b.dot(a), b.cross(a)) / b.length_squared()
}

pub fn reflect_if(is_mirrored: Bool, point: Vec2<F64>) -> Vec2<F64> {
  if is_mirrored { vec2(point.x, -point.y) } else { point }
}

// Takes a plane's points to a picture's pixels, and keeps their shapes.
pub data Similarity { is_mirrored: Bool, factor: Vec2<F64>, origin: Vec2<F64> }

pub fn Similarity.pixel_at(self, point: Vec2<F64>) -> Vec2<F64> {
  @origin + product(@factor, reflect_if(@is_mirrored, point))
}

pub fn Similarity.point_at(self, pixel: Vec2<F64>) -> Vec2<F64> {
  reflect_if(@is_mirrored, quotient(pixel - @origin, @factor))
}

// Finds the similarity that takes each point nearest to its pixel, by least squares. Returns none
// if the points, or the pixels, are all in one place.
pub fn Similarity.fit(pairs: [(Vec2<F64>, Vec2<F64>)], is_mirrored: Bool) -> Similarity? {
  var mean_point = vec2(0.0, 0.0), mean_pixel = vec2(0.0, 0.0)
  for (point, pixel) in pairs {
    mean_point += reflect_if(is_mirrored, point) / F64(pairs.size)
    mean_pixel += pixel / F64(pairs.size)
  }

  var agreement = vec2(0.0, 0.0), spread = 0.0
  for (point, pixel) in pairs {
    from = reflect_if(is_mirrored, point) - mean_point
    agreement += vec2(from.dot(pixel - mean_pixel), from.cross(pixel - mean_pixel))
    spread += from.length_squared()
  }

  factor = agreement / spread
  if factor.normalize() is none { return none }
  Similarity { is_mirrored, factor, origin: mean_pixel - product(factor, mean_point) }
}
