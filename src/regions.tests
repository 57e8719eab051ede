import random
import /test/support/skies

test "each region holds its own center" {
  expect centers.map(center => Int(region_at(center))) == List.filled_by(region_count, i => i)
}

test "every place is in a region whose center is near it" {
  for ra in 0..=360 by 3 {
    for dec in -90..=90 by 2 {
      place = Place { ra: F64(ra), dec: F64(dec) }
      expect sky.degrees_between(place.direction(), centers[region_at(place)].direction()) < 9.0
    }
  }
}

test "a hint's regions reach across 0 hours and over a pole" {
  across = likely_near(Place { ra: 1.0, dec: 4.0 }).map(region => centers[region])
  expect across[..3].map(center => (center.ra, center.dec))
    == [(5.0, 5.0), (355.0, 5.0), (5.0, -5.0)]
  expect likely_near(Place { ra: 10.0, dec: 89.0 })[..3] == [0, 2, 1]
}

test "a hint's regions include every place within five degrees of it" (ra: u8, dec: u8) {
  hint = Place { ra: F64(ra) * 360.0 / 255.0, dec: F64(dec) * 180.0 / 255.0 - 90.0 }
  likely = likely_near(hint)
  var rng = random.new(1)
  for star in skies.scatter(edit rng, 200, hint.ra, hint.dec, 5.0) {
    expect likely.has(region_at(Place { ra: star.ra, dec: star.dec }))
  }
}
