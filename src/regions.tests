test "each region holds its own center" {
  expect centers.map(center => Int(region_at(center))) == List.filled_by(region_count, i => i)
}

test "every place is in a region whose center is near it" {
  for ra in 0..=360 by 3 {
    for dec in -90..=90 by 2 {
      place = Place { ra: F64(ra), dec: F64(dec) }
      expect sky.degrees_between(place.direction(), centers[region_at(place)].direction()) < 9.0
    }
  }
}
