import random
import vectors { vec2 }
import /test/support/cameras { Camera, Speck, stars_around }
import /test/support/fixtures { catalog_of, direction_of, match_near }
import /test/support/flaws { Flaws }
import /test/support/skies { Star }

// A plain model of the labels, which guards against the tree skipping or reordering a star. Going
// brightest first, a star keeps its `star` line's spot, or else takes the nearest free one within
// the tolerance. `stars` is in the catalog's order, which settles ties in brightness.
fn plain_labels(found: Match, stars: [Star], specks: [Speck]) -> List<Label> {
  var taken = found.pairs.map(pair => pair.spot.number), labels = List<Label>()
  for star in stars.sorted_by(star => star.magnitude) {
    position = found.chart.position_of(direction_of(star)) else continue
    distances =
      specks.first_items(1000).map(speck => (vec2(speck.x, speck.y) - position.pixel).length())
    free = List
      .filled_by(distances.size, i => i + 1)
      .filter(
        number => distances[number - 1] <= found.chart.picture.tolerance and not taken.has(number)
      )
    spot = found.pairs.first_where(pair => pair.star.name == star.name)?.spot.number
      else free.sorted_by(number => (distances[number - 1], number)).first()
    if spot is some(number) { taken.push(number) }
    labels.push(Label { star: star.name, position, spot })
  }

  labels
}

// Many stars are close doubles or equally bright, and many spots are measured twice.
test "labels are those of a plain scan, and a smaller count gives the first of them" (seed: u8) {
  var rng = random.new(seed)
  camera = Camera { ..cameras.any_frame(edit rng, 20.0), distortion: 0.06 * rng.float() - 0.03 }
  var stars = stars_around(edit rng, camera, 60)
  stars += stars.first_items(60).map(star => Star {
    ..skies.scatter(edit rng, 1, star.ra, star.dec, 0.08)[0],
    name: "{star.name} B",
    magnitude: star.magnitude + rng.float(),
  })

  for edit star in stars { star.magnitude = star.magnitude.round_to(1) }
  rng.shuffle(edit stars)
  var specks = camera.photograph(edit rng, stars, 70, Flaws { position_error: 1.0, missed: 0.2 })
  specks += copy specks.first_items(10)

  known = catalog_of(stars)
  found = match_near(known, camera, specks) else return
  expected = plain_labels(found, stars, specks)
  for count in [1, 7, 40, 1000] {
    expect labels_of(found, known, count) == expected.first_items(count)
  }
}

// The faintest stars are close doubles, and often equally bright. The picture's last spots are
// theirs, with some measured twice, and then strays.
test "a roster has the pairs of a plain scan, past the stars that can have labels" (seed: u8) {
  var rng = random.new(seed)
  frame = cameras.any_frame(edit rng, 20.0)
  camera = Camera { ..frame, width: 400, height: 300, scale: 10.0 * frame.scale, distortion: 0.02 }
  var stars = stars_around(edit rng, camera, 1500)
  faint = camera.photograph(edit rng, stars.last_items(300), 100, Flaws { position_error: 0.7 })
  specks = camera.photograph(edit rng, stars, 100, Flaws { position_error: 0.2, missed: 0.1 })
    + faint
    + faint.first_items(30)
    + camera.photograph(edit rng, [], 0, Flaws { false_stars: 30 })
  stars += stars.last_items(300).map(star => Star {
    ..skies.scatter(edit rng, 1, star.ra, star.dec, 0.08)[0],
    name: "{star.name} B",
    magnitude: star.magnitude + 0.2 * rng.normal(),
  })

  for edit star in stars { star.magnitude = star.magnitude.round_to(1) }
  rng.shuffle(edit stars)

  known = catalog_of(stars)
  found = match_near(known, camera, specks) else panic("the picture wasn't solved")
  labels = plain_labels(found, stars, specks)
  expect labels[1000..].count(label => label.spot is not none) >= 50

  roster = Roster(found, known)
  for spot in 1..=specks.size {
    expected = found.pairs.first_where(pair => pair.spot.number == spot)?.star.name
      else labels.first_where(label => label.spot == spot)?.star
    expect roster.star_of(spot, known) == expected
  }
}

test "a star takes the nearest free spot, the lower on a tie, up to the tolerance away" {
  pixels = [vec2(112.5, 100.0), vec2(100.0, 104.0), vec2(96.0, 100.0), vec2(100.0, 112.6)]
  var pairing = Pairing([])
  for star in ["a", "b", "a", "c", "d"] {
    pairing.offer(star, vec2(100.0, 100.0), Picture(4000, 3000, pixels))
  }

  expect pairing.spots == Map.of_pairs([("a", 2), ("b", 3), ("c", 1)])
}

test "the 1000th star can be taken, and the next can't" {
  pixels = List.filled(999, vec2(5.0, 5.0)) + [vec2(100.0, 100.0), vec2(200.0, 200.0)]
  var pairing = Pairing([])
  pairing.offer("a", pixels[999], Picture(4000, 3000, pixels))
  pairing.offer("b", pixels[1000], Picture(4000, 3000, pixels))
  expect pairing.spots == Map.of_pairs([("a", 1000)])
}
