// Measures how far the server's answers are from what a made-up camera really saw.
import ./cameras { Camera }
import ./skies { Star, point_at }

// Returns how far a place is from a pixel, in 400ths of the diagonal. It may be out of the frame.
pub fn error_at(camera: Camera, ra: F64, dec: F64, x: F64, y: F64) -> F64 {
  (true_x, true_y) = camera.project(point_at(ra, dec)) else return F64.infinity()
  (true_x - x).hypot(true_y - y) / tolerance_of(camera)
}

// What a `solved` line says, in its units.
pub data GivenPose { ra: F64, dec: F64, scale: F64, rotation: F64, is_mirrored: Bool }

pub data PoseError {
  center: F64,    // pixels
  rotation: F64,  // degrees
  scale: F64,     // as a multiple of the camera's
  is_flipped: Bool,
}

// Measures a pose by where the camera draws its center and its top. That suits any camera.
pub fn error_in_picture(camera: Camera, pose: GivenPose) -> PoseError {
  (x, y) = camera.pixel_of(point_at(pose.ra, pose.dec)) else (F64.infinity(), F64.infinity())
  PoseError {
    center: (x - F64(camera.width) / 2.0).hypot(y - F64(camera.height) / 2.0),
    rotation: top_error(camera, pose.ra, pose.dec, pose.rotation),
    scale: pose.scale / camera.scale,
    is_flipped: pose.is_mirrored != camera.is_mirrored,
  }
}

// Measures a pose against the numbers that the camera was aimed with, without drawing anything.
// They aren't those of a picture that was then cropped off center.
pub fn error_from_aim(camera: Camera, pose: GivenPose) -> PoseError {
  PoseError {
    center: point_at(pose.ra, pose.dec).degrees_from(camera.ra, camera.dec) * 3600.0 / camera.scale,
    rotation: ((pose.rotation - camera.rotation + 180.0).floor_mod(360.0) - 180.0).abs(),
    scale: pose.scale / camera.scale,
    is_flipped: pose.is_mirrored != camera.is_mirrored,
  }
}

// These are in a PoseError's units. `scales` has the least and the most.
pub data Limits { center: F64, rotation: F64, scales: (F64, F64) = (0.0, F64.infinity()) }

pub fn PoseError.is_within(self, limits: Limits) -> Bool {
  (least, most) = limits.scales
  @center < limits.center
    and @rotation < limits.rotation
    and least < @scale < most
    and not @is_flipped
}

// The limits in NOTES.md. They leave out the scale, since a warped picture has no one true scale.
pub fn promised_limits(camera: Camera) -> Limits {
  Limits { center: tolerance_of(camera), rotation: 1.15 }
}

// This is in pixels. It's less than the server allows a picture whose diagonal is under 600.
pub fn tolerance_of(camera: Camera) -> F64 { F64(camera.width).hypot(F64(camera.height)) / 400.0 }

// Returns how many degrees from the top of the picture a bearing points, from a place in it.
fn top_error(camera: Camera, ra: F64, dec: F64, bearing: F64) -> F64 {
  here = point_at(ra, dec)
  step = 1e-6
  ahead = Star {
    ..here,
    ra: ra + step * bearing.to_radians().sin() / dec.to_radians().cos(),
    dec: dec + step * bearing.to_radians().cos(),
  }

  (x, y) = camera.pixel_of(here) else return F64.infinity()
  (next_x, next_y) = camera.pixel_of(ahead) else return F64.infinity()
  (next_x - x).atan2(y - next_y).to_degrees().abs()
}
