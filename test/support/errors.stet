// Measures how far the server's answers are from what a made-up camera really saw.
import ./cameras { Camera }
import ./skies { Star }

// Returns how far a place is from a pixel, in 400ths of the diagonal. It may be out of the frame.
pub fn error_at(camera: Camera, ra: F64, dec: F64, x: F64, y: F64) -> F64 {
  (true_x, true_y) =
    camera.project(Star { name: "", ra, dec, magnitude: 0.0 }) else return F64.infinity()
  400.0 * (true_x - x).hypot(true_y - y) / F64(camera.width).hypot(F64(camera.height))
}

// Returns how far a place is from the picture's center, in 400ths of its diagonal.
pub fn center_error(camera: Camera, ra: F64, dec: F64) -> F64 {
  (x, y) = camera.pixel_of(Star { name: "", ra, dec, magnitude: 0.0 }) else return F64.infinity()
  (width, height) = (F64(camera.width), F64(camera.height))
  400.0 * (x - width / 2.0).hypot(y - height / 2.0) / width.hypot(height)
}

// Returns how many degrees from the top of the picture a bearing points, from a place in it.
pub fn top_error(camera: Camera, ra: F64, dec: F64, bearing: F64) -> F64 {
  here = Star { name: "", ra, dec, magnitude: 0.0 }
  step = 1e-6
  ahead = Star {
    ..here,
    ra: ra + step * bearing.to_radians().sin() / dec.to_radians().cos(),
    dec: dec + step * bearing.to_radians().cos(),
  }

  (x, y) = camera.pixel_of(here) else return F64.infinity()
  (next_x, next_y) = camera.pixel_of(ahead) else return F64.infinity()
  (next_x - x).atan2(y - next_y).to_degrees().abs()
}
