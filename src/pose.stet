// Where a picture lies on the sky: its center, its scale and its rotation.
import vectors { Vec2, vec2 }
import ./flat { Plane, Similarity }
import ./sky { Direction, Place }

// The plane touches the sky at the picture's center.
pub type Pose { plane: Plane, similarity: Similarity }

// A direction on the sky, and the pixel where it seems to be.
pub data Sighting { direction: Direction, pixel: Vec2<F64> }

// Finds the pose that best explains the sightings, or none if they don't settle one.
pub fn Pose.fit(sightings: [Sighting], center_pixel: Vec2<F64>, is_mirrored: Bool) -> Pose? {
  // The sky has to be flattened around the center, which isn't known yet. So start at one of the
  // stars, and move the plane to each better estimate.
  var plane = Plane((try sightings.first()).direction)
  for _ in 0..4 {
    estimate = try fit_in(plane, sightings, is_mirrored)
    plane = Plane(plane.direction_at(estimate.point_at(center_pixel)))
  }

  similarity = try fit_in(plane, sightings, is_mirrored)
  Pose { plane, similarity: Similarity { ..similarity, origin: center_pixel } }
}

fn fit_in(plane: Plane, sightings: [Sighting], is_mirrored: Bool) -> Similarity? {
  var pairs = List<(Vec2<F64>, Vec2<F64>)>()
  for sighting in sightings {
    pairs.push((try plane.flatten(sighting.direction), sighting.pixel))
  }

  Similarity.fit(pairs, is_mirrored)
}

// Returns where a star would appear, which may be outside the frame.
pub fn Pose.pixel_of(self, direction: Direction) -> Vec2<F64>? {
  @similarity.pixel_at(try @plane.flatten(direction))
}

pub fn Pose.direction_at(self, pixel: Vec2<F64>) -> Direction {
  @plane.direction_at(@similarity.point_at(pixel))
}

pub fn Pose.center(self) -> Direction { @plane.center }

pub fn Pose.is_mirrored(self) -> Bool { @similarity.is_mirrored }

pub fn Pose.radians_per_pixel(self) -> F64 { 1.0 / @similarity.factor.length() }

pub fn Pose.arcseconds_per_pixel(self) -> F64 { @radians_per_pixel().to_degrees() * 3600.0 }

// Returns the way that the top of the picture points, in degrees east of north.
pub fn Pose.rotation(self) -> F64 {
  up = @similarity.point_at(@similarity.origin - vec2(0.0, 1.0))
  up.x.atan2(up.y).to_degrees().floor_mod(360.0)
}
