// Says what's where in a solved picture: by its flat pose, and then by the warp that its stars
// show.
import vectors { Vec2, vec2 }
import ./alignment { Alignment }
import ./catalog { Catalog }
import ./picture { Picture }
import ./pose { Pose }
import ./sky { Direction }
import ./tracing
import ./warp { Fit, Optics, Sample, Survey, Warp }

// How many times its likely error a sure position allows for.
const deviations = 2.5

// A warp is used only if it can be undone all over a grid, with this many cells along each side.
// Between the grid's points, that gets far more steps than it needed on them.
const grid_cells = 16
const max_steps_on_grid = 100
const max_steps = 1000

pub data Position { pixel: Vec2<F64>, is_sure: Bool }
pub data SkyPosition { direction: Direction, is_sure: Bool }

pub type Chart {
  pub readonly picture: Picture,
  pub readonly pose: Pose,
  warp: Warp,     // the best estimate, from the simplest optics that explain the stars
  cautious: Fit,  // allows for any optics, and so says how far off that estimate may be
  // No star in the picture is further than this from the pose's center, in a straight line.
  pub readonly radius: F64,
}

pub fn Chart.new(catalog: Catalog, picture: Picture, alignment: Alignment) -> Chart {
  claim identical(result.picture, picture) and identical(result.pose, alignment.pose)

  samples = tracing.trace_warp(catalog, picture, alignment)
  (survey, tolerance) = (Survey(samples), picture.tolerance_in_units())
  fits = Optics.all.map(optics => survey.fit(optics, tolerance))
  (warp, reach) = likeliest_warp(fits, picture)
  pose = alignment.pose
  radius = (reach * picture.unit() + picture.tolerance) * pose.radians_per_pixel()
  Chart { picture, pose, warp, cautious: cautious_fit(samples, tolerance), radius }
}

// A pair that the others can't place to within half the tolerance may be a stray, so no position is
// sure on its word.
fn cautious_fit(samples: [Sample], tolerance: F64) -> Fit {
  fit = Survey(samples).fit(:any, tolerance)
  vouched_for = samples.filter(sample => {
    variance = fit.variance_at(sample.predicted)
    variance <= (1.0 - variance / fit.noise) * (tolerance / 2.0).powi(2)
  })

  Survey(vouched_for).fit(:any, tolerance)
}

// Far from the stars, a fit can fold the picture over, and so give one pixel two places.
fn likeliest_warp(fits: [Fit], picture: Picture) -> (Warp, F64) {
  for fit in fits.sorted_by(fit => -fit.evidence) {
    if reach_of(fit.warp, picture) is some(reach) { return (fit.warp, reach) }
  }

  (Warp.flat(), 1.0)
}

// Returns how far from the center the frame reaches with the warp undone, or none if it can't be.
fn reach_of(warp: Warp, picture: Picture) -> F64? {
  var reach = 0.0
  for row in 0..=grid_cells {
    for column in 0..=grid_cells {
      pixel = picture.size.times(vec2(F64(column), F64(row)) / F64(grid_cells))
      reach = max(reach, (try warp.undo(picture.from_center(pixel), max_steps_on_grid)).length())
    }
  }

  reach
}

// Returns what's seen at a pixel of the picture.
pub fn Chart.sky_at(self, pixel: Vec2<F64>) -> SkyPosition {
  point = @warp.undo(@picture.from_center(pixel), max_steps)
    else return SkyPosition { direction: @pose.direction_at(pixel), is_sure: false }
  SkyPosition {
    direction: @pose.direction_at(@picture.pixel_at(point)),
    is_sure: @is_sure_at(point),
  }
}

// Returns where a direction is seen, to one decimal, or none if that's outside the picture.
pub fn Chart.position_of(self, direction: Direction) -> Position? {
  claim if result is some(position) { @picture.contains(position.pixel) }

  point = @picture.from_center(try @pose.pixel_of(direction))
  moved = @warp.apply(point)
  pixel = @picture.pixel_at(moved).map(length => length.round_to(1))
  if not @picture.contains(pixel) { return none }

  // Well outside the frame, a warp's formula can fold the sky back in.
  if ((try @warp.undo(moved, max_steps)) - point).length() > 1e-6 { return none }
  Position { pixel, is_sure: @is_sure_at(point) }
}

// Whether a star may be paired with a spot at this pixel. It may not if it's surely somewhere else.
pub spec fn Chart.allows(self, direction: Direction, pixel: Vec2<F64>) -> Bool {
  if @position_of(direction) is some(position) and position.is_sure {
    (pixel - position.pixel).length() <= @picture.tolerance
  }
}

// Whether a star is still within the tolerance of a pixel once the warp is allowed for. Where its
// position isn't sure, either estimate will do.
pub fn Chart.bears_out(self, direction: Direction, pixel: Vec2<F64>) -> Bool {
  claim if result { @allows(direction, pixel) }

  if @position_of(direction) is some(position) and position.is_sure {
    return (pixel - position.pixel).length() <= @picture.tolerance
  }

  point = @picture.from_center(@pose.pixel_of(direction) else return false)
  [@warp, @cautious.warp].any(warp => {
    (pixel - @picture.pixel_at(warp.apply(point))).length() <= @picture.tolerance
  })
}

fn Chart.is_sure_at(self, point: Vec2<F64>) -> Bool {
  disagreement = (@warp.apply(point) - @cautious.warp.apply(point)).length()
  doubt = disagreement + deviations * @cautious.variance_at(point).sqrt()
  doubt * @picture.unit() <= @picture.tolerance
}
