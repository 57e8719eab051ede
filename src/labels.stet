// Lists the catalog's stars in a solved picture, and says which of the client's stars each one is.
import vectors { Vec2 }
import ./alignment { Pair, is_one_to_one }
import ./catalog { Catalog }
import ./chart { Position }
import ./matching { Match }
import ./picture { Picture }
import ./star_tree { Rank }

pub const max_labels = 1000

// `spot` is a place in the list that the client sent, from 1.
pub data Label { star: Text, position: Position, spot: Int? }

// Whether, across a picture's `star` lines and its labels, no star has two spots and no spot has
// two stars. A star that has a `star` line has that line's spot.
pub spec fn agree_with(labels: [Label], pairs: [Pair]) -> Bool {
  every label in labels {
    (every pair in pairs {
      (label.star == pair.star.name) == (label.spot == pair.spot.number)
    })
      and every other in labels {
        if label.spot is not none { (label.star == other.star) == (label.spot == other.spot) }
      }
  }
}

// Whether the two have a `star` line, or else the star's position lines up with that spot.
spec fn may_have(star: Str, spot: Int, found: Match, catalog: Catalog) -> Bool {
  (any pair in found.pairs { pair.star.name == star and pair.spot.number == spot })
    or any known in catalog.stars {
      known.name == star
        and found.chart.position_of(known.direction) is some(position)
        and is_near(spot, position.pixel, found.chart.picture)
    }
}

spec fn is_near(spot: Int, pixel: Vec2<F64>, picture: Picture) -> Bool {
  1 <= spot <= picture.pixels.size
    and (picture.pixels[spot - 1] - pixel).length() <= picture.tolerance
}

// Returns labels for the brightest stars in the picture, brightest first.
pub fn labels_of(found: Match, catalog: Catalog, count: Size) -> List<Label> {
  claim agree_with(result, found.pairs)
  claim every label in result { found.chart.picture.contains(label.position.pixel) }
  claim every label in result {
    if label.spot is some(spot) { may_have(label.star, spot, found, catalog) }
  }

  ranks = catalog.tree.brightest_within(
    found.chart.pose.center(),
    found.chart.radius,
    count,
    direction => { found.chart.position_of(direction) is not none },
  )

  stars = ranks.map(rank => {
    star = catalog.stars[rank]
    (star.name, found.chart.position_of(star.direction) else panic("it's in the picture"))
  })

  var pairing = Pairing(found.pairs)
  for (star, position) in stars {
    invariant pairing.holds(found.pairs) and pairing.fits(found, catalog)

    pairing.offer(star, position.pixel, found.chart.picture)
  }

  stars.map(((star, position)) => Label { star, position, spot: pairing.spots.get(star) })
}

// Which of the catalog's stars each spot is, however faint. It's kept with its picture, so it holds
// ranks, which take far less memory than names.
pub type Roster { ranks: List<Rank?> }

pub fn Roster.new(found: Match, catalog: Catalog) -> Roster {
  spec spot_count = found.chart.picture.pixels.size

  claim every spot in 1..=spot_count {
    if result.star_of(spot, catalog) is some(star) { may_have(star, spot, found, catalog) }
  }

  // No star has two spots.
  claim every spot in 1..=spot_count {
    every other in 1..spot {
      result.star_of(spot, catalog) is none
        or result.star_of(spot, catalog) != result.star_of(other, catalog)
    }
  }

  // A star that has a `star` line, or a label with a spot, has that spot and no other.
  claim every pair in found.pairs {
    every spot in 1..=spot_count {
      (result.star_of(spot, catalog) == pair.star.name) == (spot == pair.spot.number)
    }
  }

  claim every label in labels_of(found, catalog, 1000) {
    every spot in 1..=spot_count {
      if label.spot is not none {
        (result.star_of(spot, catalog) == label.star) == (label.spot == spot)
      }
    }
  }

  // However faint a star is, it isn't left out while a spot that lines up with it is unknown.
  claim every star in catalog.stars {
    every index, pixel in found.chart.picture.pixels {
      if found.chart.position_of(star.direction) is some(position)
          and (pixel - position.pixel).length() <= found.chart.picture.tolerance
          and result.star_of(index + 1, catalog) is none {
        (any spot in 1..=spot_count { result.star_of(spot, catalog) == star.name })
          or any pair in found.pairs { pair.star.name == star.name }
      }
    }
  }

  pairing = pair_every_star(found, catalog)
  var ranks = Map<Text, Rank>()
  for rank, star in catalog.stars {
    invariant every name, earlier in ranks {
      earlier < rank and catalog.stars[earlier].name == name
    }

    if pairing.spots.has(star.name) { ranks[star.name] = rank }
  }

  roster = Roster {
    ranks: List.filled_by(found.chart.picture.pixels.size, index => {
      ranks.get(try pairing.stars.get(index + 1)) else panic("its star is one of the catalog's")
    }),
  }

  prove every spot in 1..=spot_count { roster.star_of(spot, catalog) == pairing.stars.get(spot) }
  prove every name, spot in pairing.spots {
    if 1 <= spot <= spot_count { roster.star_of(spot, catalog) == name }
  }

  roster
}

// Starts from the labels' pairs, so that it can't contradict them, and goes on through the catalog.
fn pair_every_star(found: Match, catalog: Catalog) -> Pairing {
  claim result.holds(found.pairs) and result.fits(found, catalog)
  claim result.keeps(labels_of(found, catalog, 1000))
  claim every star in catalog.stars {
    if found.chart.position_of(star.direction) is some(position) {
      result.has_settled(star.name, position.pixel, found.chart.picture)
    }
  }

  labels = labels_of(found, catalog, max_labels)
  var pairing = Pairing(found.pairs)
  for at, label in labels {
    // Each label's pair is added in turn, and no earlier one has taken its star or its spot.
    invariant pairing.holds(found.pairs)
      and pairing.fits(found, catalog)
      and pairing.keeps(labels[..at])
    invariant every later in labels {
      if later.spot is some(spot) {
        pairing.spots.get(later.star) == spot
          or (not pairing.spots.has(later.star) and not pairing.stars.has(spot))
      }
    }

    if label.spot is some(spot) and not pairing.spots.has(label.star) {
      pairing.add(label.star, spot)
    }
  }

  for star in catalog.stars {
    // An offer adds only a pair that lines up, and takes none away.
    invariant pairing.holds(found.pairs) and pairing.fits(found, catalog) and pairing.keeps(labels)

    position = found.chart.position_of(star.direction) else continue
    pairing.offer(star.name, position.pixel, found.chart.picture)
  }

  pairing
}

// Returns the name of a spot's star, or none if it has none.
pub fn Roster.star_of(self, spot: Int, catalog: Catalog) -> Text? {
  catalog.stars[try @ranks[spot - 1]].name
}

// The spot of each star that has one, and the same the other way round.
type Pairing { spots: Map<Text, Int> = Map(), stars: Map<Int, Text> = Map() }
  claim every star, spot in @spots { @stars.get(spot) == star }
  claim every spot, star in @stars { @spots.get(star) == spot }

spec fn Pairing.holds(self, pairs: [Pair]) -> Bool {
  every pair in pairs { @spots.get(pair.star.name) == pair.spot.number }
}

spec fn Pairing.fits(self, found: Match, catalog: Catalog) -> Bool {
  every star, spot in @spots { may_have(star, spot, found, catalog) }
}

spec fn Pairing.keeps(self, labels: [Label]) -> Bool {
  every label in labels {
    if label.spot is some(spot) { @spots.get(label.star) == spot }
  }
}

// Whether a star has a spot, or else every spot that lines up with its pixel is another's.
spec fn Pairing.has_settled(self, star: Str, pixel: Vec2<F64>, picture: Picture) -> Bool {
  @spots.has(star) or every index, spot in picture.pixels {
    if (spot - pixel).length() <= picture.tolerance { @stars.has(index + 1) }
  }
}

fn Pairing.new(pairs: [Pair]) -> Pairing {
  proved require is_one_to_one(pairs)
  claim result.holds(pairs)
  claim every star, spot in result.spots {
    any pair in pairs { pair.star.name == star and pair.spot.number == spot }
  }

  var pairing = Pairing {}
  for at, pair in pairs {
    invariant every later in pairs[at..] {
      not pairing.spots.has(later.star.name) and not pairing.stars.has(later.spot.number)
    }

    pairing.add(pair.star.name, pair.spot.number)
  }

  pairing
}

fn Pairing.add(edit self, star: Str, spot: Int) {
  proved require not @spots.has(star) and not @stars.has(spot)

  @spots[star] = spot
  @stars[spot] = star
}

// Gives a star that has no spot the nearest free one that lines up with its pixel.
fn Pairing.offer(edit self, star: Str, pixel: Vec2<F64>, picture: Picture) {
  claim every earlier, spot in old @spots { @spots.get(earlier) == spot }
  claim every name, spot in @spots {
    (old @spots).get(name) == spot or (name == star and is_near(spot, pixel, picture))
  }

  claim every name: Text {
    every at: Vec2<F64> {
      if (old self).has_settled(name, at, picture) { @has_settled(name, at, picture) }
    }
  }

  claim @has_settled(star, pixel, picture)

  if @spots.has(star) { return }
  var nearest: Int? = none, least = F64.infinity()
  for index, spot in picture.pixels {
    invariant if nearest is some(number) { is_near(number, pixel, picture) }

    distance = (spot - pixel).length()
    if distance <= picture.tolerance
        and (nearest is none or distance < least)
        and not @stars.has(index + 1) {
      nearest = index + 1
      least = distance
    }
  }

  if nearest is some(spot) { @add(star, spot) }
}
