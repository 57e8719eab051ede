// Lists the catalog's stars in a solved picture, and says which of the client's stars each one is.
import vectors { Vec2 }
import ./alignment { Pair, is_one_to_one }
import ./catalog { Catalog }
import ./chart { Chart, Position }
import ./picture { Picture }
import ./star_tree { Rank }

pub const max_labels = 1000

// `spot` is a place in the list that the client sent, from 1.
pub data Label { star: Text, position: Position, spot: Int? }

// Whether, across a picture's `star` lines and its labels, no star has two spots and no spot has
// two stars. A star that has a `star` line has that line's spot.
pub spec fn agree_with(labels: [Label], pairs: [Pair]) -> Bool {
  every label in labels {
    (every pair in pairs {
      (label.star == pair.star.name) == (label.spot == pair.spot.number)
    })
      and every other in labels {
        if label.spot is not none { (label.star == other.star) == (label.spot == other.spot) }
      }
  }
}

// Returns labels for the brightest stars in the picture, brightest first.
pub fn labels_of(chart: Chart, catalog: Catalog, count: Size) -> List<Label> {
  claim agree_with(result, chart.alignment.pairs)
  claim every label in result { chart.picture.contains(label.position.pixel) }

  ranks = catalog.tree.brightest_within(
    chart.alignment.pose.center(),
    chart.radius,
    count,
    direction => { chart.position_of(direction) is not none },
  )

  stars = ranks.map(rank => {
    star = catalog.stars[rank]
    (star.name, chart.position_of(star.direction) else panic("it's in the picture"))
  })

  var pairing = Pairing(chart.alignment.pairs)
  for (star, position) in stars {
    invariant pairing.holds(chart.alignment.pairs)

    pairing.offer(star, position.pixel, chart.picture)
  }

  stars.map(((star, position)) => Label { star, position, spot: pairing.spots.get(star) })
}

// Which of the catalog's stars each spot is, however faint. It's kept with its picture, so it holds
// ranks, which take far less memory than names.
pub type Roster { ranks: List<Rank?> }

// Starts from the labels' pairs, so that it can't contradict them, and goes on through the catalog.
pub fn Roster.new(chart: Chart, catalog: Catalog) -> Roster {
  var pairing = Pairing(chart.alignment.pairs)
  for label in labels_of(chart, catalog, max_labels) {
    if label.spot is some(spot) and not pairing.spots.has(label.star) {
      pairing.add(label.star, spot)
    }
  }

  var ranks = Map<Text, Rank>()
  for rank, star in catalog.stars {
    if chart.position_of(star.direction) is some(position) {
      pairing.offer(star.name, position.pixel, chart.picture)
    }

    if pairing.spots.has(star.name) { ranks[star.name] = rank }
  }

  Roster {
    ranks: List.filled_by(chart.picture.pixels.size, index => {
      ranks.get(try pairing.stars.get(index + 1)) else panic("its star is one of the catalog's")
    }),
  }
}

// Returns the name of a spot's star, or none if it has none.
pub fn Roster.star_of(self, spot: Int, catalog: Catalog) -> Text? {
  catalog.stars[try @ranks[spot - 1]].name
}

// The spot of each star that has one, and the same the other way round.
type Pairing { spots: Map<Text, Int> = Map(), stars: Map<Int, Text> = Map() }
  claim every star, spot in @spots { @stars.get(spot) == star }

spec fn Pairing.holds(self, pairs: [Pair]) -> Bool {
  every pair in pairs { @spots.get(pair.star.name) == pair.spot.number }
}

fn Pairing.new(pairs: [Pair]) -> Pairing {
  proved require is_one_to_one(pairs)
  claim result.holds(pairs)

  var pairing = Pairing {}
  for at, pair in pairs {
    invariant every later in pairs[at..] {
      not pairing.spots.has(later.star.name) and not pairing.stars.has(later.spot.number)
    }

    pairing.add(pair.star.name, pair.spot.number)
  }

  pairing
}

fn Pairing.add(edit self, star: Str, spot: Int) {
  proved require not @spots.has(star) and not @stars.has(spot)

  @spots[star] = spot
  @stars[spot] = star
}

// Gives a star that has no spot the nearest free one that lines up with its pixel.
fn Pairing.offer(edit self, star: Str, pixel: Vec2<F64>, picture: Picture) {
  claim every earlier, spot in old @spots { @spots.get(earlier) == spot }

  if @spots.has(star) { return }
  var nearest: Int? = none, least = F64.infinity()
  for index, spot in picture.pixels {
    distance = (spot - pixel).length()
    if distance <= picture.tolerance and distance < least and not @stars.has(index + 1) {
      nearest = index + 1
      least = distance
    }
  }

  if nearest is some(spot) { @add(star, spot) }
}
