// Places on the sky. Sums are done on directions, which have no seam at 0 hours or at the poles.
import vectors { Vec3, vec3 }

// A vector of length 1, with z toward the north celestial pole.
pub type Direction = Vec3<F64>

// Right ascension and declination, in degrees.
pub data Place { ra: F64, dec: F64 }

// Returns none unless both angles are in range.
pub fn Place.checked(ra: F64, dec: F64) -> Place? {
  if 0.0 <= ra <= 360.0 and -90.0 <= dec <= 90.0 { Place { ra, dec } } else { none }
}

pub fn Place.direction(self) -> Direction {
  ra = @ra.to_radians()
  dec = @dec.to_radians()
  vec3(dec.cos() * ra.cos(), dec.cos() * ra.sin(), dec.sin())
}

pub fn place_of(direction: Direction) -> Place {
  Place {
    ra: direction.y.atan2(direction.x).to_degrees().floor_mod(360.0),
    dec: direction.z.atan2(direction.xy().length()).to_degrees(),
  }
}

pub fn degrees_between(a: Direction, b: Direction) -> F64 {
  a.cross(b).length().atan2(a.dot(b)).to_degrees()
}
