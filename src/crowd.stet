// Estimates how easily a star lines up with one of a crowd by accident.
import math
import vectors { Vec2 }
import ./picture { Picture }

// The pixels may be those of a picture's spots, or of the catalog's stars.
pub type Crowd { pixels: [Vec2<F64>], frame: Vec2<F64>, tolerance: F64 }

pub fn Crowd.new(pixels: [Vec2<F64>], picture: Picture) -> Crowd {
  Crowd { pixels, frame: picture.size, tolerance: picture.tolerance }
}

// Returns how likely it is that one of them lines up with a pixel. Stars come in clusters, so this
// counts those around the pixel as well as the whole frame's.
pub fn Crowd.chance_at(self, pixel: Vec2<F64>) -> F64 {
  // Areas are counted in targets, which are discs with the tolerance as their radius.
  reach = 8.0
  var nearby = 0, nearest = F64.infinity(), second = F64.infinity()
  for other in @pixels {
    area = (other - pixel).length_squared() / (@tolerance * @tolerance)
    if area <= 1.0 { continue }
    if area <= reach * reach { nearby += 1 }
    second = min(second, max(nearest, area))
    nearest = min(nearest, area)
  }

  counted = @chance_anywhere() + F64(nearby) / (reach * reach)

  // That count misses a loose cluster, and dilutes a knot. The two nearest stars measure a cluster
  // of any size, by the room that they share. It leaves out the four targets in which they'd blend
  // with one that lines up.
  max(counted, 2.0 / max(second - 4.0, 2.0))
}

// Returns that chance as it would be if they were spread evenly over the frame.
pub fn Crowd.chance_anywhere(self) -> F64 {
  F64(@pixels.size) * math.pi * @tolerance * @tolerance / (@frame.x * @frame.y)
}
