// Searches one region for a picture, by comparing triangles.
//
// A triangle is a star, called its anchor, and two of the nearest stars that are brighter than it.
// That rule has no scale in it, so the picture and the catalog make the same triangles whether the
// picture is of a constellation or a cluster. Two triangles with the same shape make a guess.
import vectors { Vec2, vec2 }
import ./catalog { Anchor, Catalog }
import ./crowd { Crowd }
import ./disc_grid { Disc, DiscGrid }
import ./flat { Plane, Similarity, quotient, reflect_if }
import ./matching { Guess, Match, is_match_of }
import ./picture { Picture }
import ./pose { Sighting }
import ./regions { Region }

const anchors_in_picture = 40

// How many of an anchor's neighbors can be corners. The picture's get more, since some of its spots
// aren't stars, and their order of brightness is never quite the catalog's.
const corners_in_catalog = 5
const corners_in_picture = 7

// The shape of a triangle that's under this many tolerances long is too vague to be worth looking
// up.
const min_triangle_length = 16.0

// Before a guess gets a full check, this many of the anchor's other neighbors have to land on
// spots. That's easy in a crowd, where it takes as many as make an accident this unlikely.
const min_landings = 2
const max_chance_of_landings = 1e-3

// These are indexes of spots. `near` is no further from the anchor than `far` is.
type Triangle { anchor: Size, near: Size, far: Size }

// A picture, with its triangles indexed by shape and its spots by pixel.
pub type Target {
  pub readonly picture: Picture,
  triangles: List<Triangle>,
  shapes: DiscGrid,
  spots: DiscGrid,
  chances: List<F64>,  // for each spot, how easily a star could line up near it by accident
}

pub fn Target.new(take picture: Picture) -> Target {
  claim identical(result.picture, old picture)

  var triangles = List<Triangle>(), shapes = List<Disc>()
  for anchor, spot in picture.spots.first_items(anchors_in_picture) {
    corners = corners_around(picture, anchor)
    for position, far in corners {
      long_side = picture.spots[far].pixel - spot.pixel
      if long_side.length() < min_triangle_length * picture.tolerance { continue }
      for near in corners[..position] {
        triangles.push(Triangle { anchor, near, far })
        center = shape_of(picture.spots[near].pixel - spot.pixel, long_side)
        shapes.push(Disc { center, radius: picture.tolerance / long_side.length() })
      }
    }
  }

  pixels = picture.spots.map(spot => spot.pixel)
  crowd = Crowd(pixels, picture)
  spots = pixels.map(center => Disc { center, radius: picture.tolerance })
  Target {
    triangles,
    shapes: DiscGrid(shapes, vec2(-1.0, -1.0), vec2(1.0, 1.0)),
    spots: DiscGrid(spots, vec2(0.0, 0.0), picture.size),
    chances: pixels.map(pixel => crowd.chance_at(pixel)),
    picture,
  }
}

// A triangle's shape is where its near corner lands when it's scaled and turned to put the anchor
// at (0, 0) and the far corner at (1, 0).
fn shape_of(short_side: Vec2<F64>, long_side: Vec2<F64>) -> Vec2<F64> {
  quotient(short_side, long_side)
}

// Returns the nearest spots that are brighter than the anchor or nearly as bright, nearest first.
fn corners_around(picture: Picture, anchor: Size) -> List<Size> {
  rivals = min(anchor + anchor / 4 + 3, picture.spots.size)
  var corners = List.filled_by(rivals, index => Size(index)).filter(index => index != anchor)
  corners.sort_by(
    index => (picture.spots[index].pixel - picture.spots[anchor].pixel).length_squared()
  )
  corners.truncate(corners_in_picture)
  corners
}

pub fn Target.search_region(self, catalog: Catalog, region: Region) -> Match? {
  claim if result is some(found) { is_match_of(found, catalog, @picture) }

  // It comes up empty only if no triangle of any of the region's stars gives a match.
  claim if result is none {
    every anchor in catalog.anchors[region] {
      every far in 1..min(anchor.neighbors.size, corners_in_catalog) {
        every near in 0..far { @try_triangle(catalog, anchor, near, far) is none }
      }
    }
  }

  for anchor in catalog.anchors[region] {
    for far in 1..min(anchor.neighbors.size, corners_in_catalog) {
      for near in 0..far {
        if @try_triangle(catalog, anchor, near, far) is some(found) { return found }
      }
    }
  }

  none
}

// Compares one of the catalog's triangles, and its mirror image, with the picture's.
fn Target.try_triangle(self, catalog: Catalog, anchor: Anchor, near: Size, far: Size) -> Match? {
  claim if result is some(found) { is_match_of(found, catalog, @picture) }

  long_side = anchor.neighbors[far].to_f64()
  shape = shape_of(anchor.neighbors[near].to_f64(), long_side)
  for is_mirrored in [false, true] {
    found = @shapes.first_result(reflect_if(is_mirrored, shape), index => {
      triangle = @triangles[index]
      origin = @picture.spots[triangle.anchor].pixel
      factor =
        quotient(@picture.spots[triangle.far].pixel - origin, reflect_if(is_mirrored, long_side))
      guess = try @guess(catalog, anchor, triangle, Similarity { is_mirrored, factor, origin })
      matching.confirm(catalog, @picture, guess)
    })

    if found is not none { return found }
  }

  none
}

// Nearly every guess is wrong, so this makes one only if more of the anchor's neighbors line up.
fn Target.guess(
  self,
  catalog: Catalog,
  anchor: Anchor,
  triangle: Triangle,
  similarity: Similarity,
) -> Guess? {
  if not @neighbors_land(anchor, triangle, similarity) { return none }

  plane = Plane(catalog.stars[anchor.rank].direction)
  var sightings: List<Sighting> = [Sighting { direction: plane.center, pixel: similarity.origin }]
  for point in anchor.neighbors {
    index = @spot_at(similarity, point.to_f64()) else continue
    sightings.push(Sighting {
      direction: plane.direction_at(point.to_f64()),
      pixel: @picture.spots[index].pixel,
    })
  }

  spots = @picture.spots
  numbers = [spots[triangle.anchor].number, spots[triangle.near].number, spots[triangle.far].number]
  Guess { triangle: numbers, sightings, is_mirrored: similarity.is_mirrored }
}

fn Target.neighbors_land(self, anchor: Anchor, triangle: Triangle, similarity: Similarity) -> Bool {
  var landed_on = List<Size>(), chance = 1.0
  for point in anchor.neighbors {
    index = @spot_at(similarity, point.to_f64()) else continue
    if triangle.corners().has(index) or landed_on.has(index) { continue }
    landed_on.push(index)
    chance *= @chances[index]
  }

  landed_on.size >= min_landings and chance <= max_chance_of_landings
}

fn Target.spot_at(self, similarity: Similarity, point: Vec2<F64>) -> Size? {
  pixel = similarity.pixel_at(point)
  if @picture.contains(pixel) { @spots.find(pixel) } else { none }
}

fn Triangle.corners(self) -> [Size; 3] { [@anchor, @near, @far] }
