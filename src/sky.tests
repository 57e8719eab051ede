test "a place comes back from its direction" {
  place = Place { ra: each(0.0, 83.8, 180.0, 359.999), dec: each(-89.999, -5.4, 0.0, 60.0) }
  back = place_of(place.direction())
  expect back.ra.is_near(place.ra, 1e-9) and back.dec.is_near(place.dec, 1e-9)
}

test "angles are measured across 0 hours and over a pole" {
  expect degrees_between(
    Place { ra: 359.0, dec: 0.0 }.direction(),
    Place { ra: 2.0, dec: 0.0 }.direction(),
  ).is_near(3.0, 1e-9)
  expect degrees_between(
    Place { ra: 10.0, dec: 88.0 }.direction(),
    Place { ra: 190.0, dec: 89.0 }.direction(),
  ).is_near(3.0, 1e-9)
}

test "a place has to be on the sky" {
  expect Place.checked(each(0.0, 360.0), each(-90.0, 90.0)) is not none
  expect Place.checked(each(-0.1, 360.1, F64.nan()), 0.0) is none
  expect Place.checked(0.0, each(-90.1, 90.1, F64.nan())) is none
}
