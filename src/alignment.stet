// Lays the catalog over a picture in one pose, and pairs the stars that line up.
import vectors { Vec2 }
import ./catalog { Catalog, Star }
import ./crowd { Crowd }
import ./picture { Picture, Spot }
import ./pose { Pose }
import ./star_tree { Rank }
import ./warp { Sample }

pub data Pair { star: Star, spot: Spot }

// How likely a catalog star would be to line up if the pose were wrong, and the number of the spot
// that it did line up with. It's among spots if they're thicker around it than over the whole
// frame, which they aren't where the frame is hidden.
pub data Trial { chance: F64, spot: Int?, is_among_spots: Bool }

pub spec fn is_one_to_one(pairs: [Pair]) -> Bool {
  every i in 0..pairs.size {
    every j in 0..i {
      pairs[i].star.name != pairs[j].star.name and pairs[i].spot.number != pairs[j].spot.number
    }
  }
}

pub spec fn lines_up(pair: Pair, pose: Pose, tolerance: F64) -> Bool {
  pose.pixel_of(pair.star.direction) is some(pixel)
    and (pair.spot.pixel - pixel).length() <= tolerance
}

pub spec fn is_drawn_from(pairs: [Pair], stars: [Star], spots: [Spot]) -> Bool {
  every pair in pairs {
    (any star in stars { identical(star, pair.star) })
      and (any spot in spots { identical(spot, pair.spot) })
  }
}

pub type Alignment {
  pub readonly pose: Pose,
  pub readonly tolerance: F64,
  pub readonly pairs: List<Pair> = [],    // brightest star first
  pub readonly trials: List<Trial> = [],  // one for each catalog star that could have lined up
  // Where the pose puts each of those stars that didn't line up.
  pub readonly unpaired: List<Vec2<F64>> = [],
}
  claim is_one_to_one(@pairs)
  claim every pair in @pairs { lines_up(pair, @pose, @tolerance) }
  // The odds count each pair once, and count nothing else as having lined up.
  claim @trials.filter_map(trial => trial.spot) == @pairs.map(pair => pair.spot.number)

pub fn Alignment.new(catalog: Catalog, picture: Picture, pose: Pose) -> Alignment {
  claim identical(result.pose, pose) and identical(result.tolerance, picture.tolerance)
  claim is_drawn_from(result.pairs, catalog.stars, picture.spots)

  // Either may go much fainter than the other. Its faint stars could then only line up by chance,
  // so neither gets over twice as many as the other has.
  ranks = visible_stars(catalog, picture, pose, 2 * picture.spots.size)
  spots = picture.spots.first_items(2 * ranks.size)
  pixels = spots.map(spot => spot.pixel)
  crowd = Crowd(pixels, picture)

  var alignment = Alignment { pose, tolerance: picture.tolerance }
  for rank in ranks { alignment.offer(catalog.stars[rank], spots, crowd) }
  alignment
}

// Returns the pairs in the form that a warp is fitted to.
pub fn Alignment.samples(self, picture: Picture) -> List<Sample> {
  @pairs.map(pair => {
    pixel = @pose.pixel_of(pair.star.direction) else panic("a star that lines up has a pixel")
    Sample { predicted: picture.from_center(pixel), measured: picture.from_center(pair.spot.pixel) }
  })
}

// Returns the brightest stars in the frame. Like the picture, it leaves out any that would blend
// with a brighter one, so a double star goes by the brighter's name.
pub fn visible_stars(catalog: Catalog, picture: Picture, pose: Pose, count: Size) -> List<Rank> {
  radius = picture.size.length() / 2.0 * pose.radians_per_pixel()
  var taken = List<Vec2<F64>>()
  catalog.tree.brightest_within(pose.center(), radius, count, direction => {
    pixel = pose.pixel_of(direction) else return false
    if not picture.contains(pixel) or taken.any(other => picture.blends(other, pixel)) {
      return false
    }

    taken.push(pixel)
    true
  })
}

// Pairs the star with a spot that lines up with it, unless one of the two is already paired.
fn Alignment.offer(edit self, star: Star, spots: [Spot], crowd: Crowd) {
  pixel = @pose.pixel_of(star.direction) else return
  chance = crowd.chance_at(pixel)
  is_among_spots = chance > crowd.chance_anywhere()
  var trial = Trial { chance, spot: none, is_among_spots }
  if spots.first_where(spot => (spot.pixel - pixel).length() <= @tolerance) is some(spot)
      and @pairs.all(pair => pair.star.name != star.name and pair.spot.number != spot.number) {
    @pairs.push(Pair { star, spot })
    trial.spot = spot.number
  } else {
    @unpaired.push(pixel)
  }

  @trials.push(trial)
}
