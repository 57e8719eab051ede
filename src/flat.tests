import ./sky { Place }

test "east is x and north is y, and the far side of the sky has no point" {
  plane = Plane(Place { ra: 90.0, dec: 0.0 }.direction())
  expect plane.flatten(Place { ra: 135.0, dec: 0.0 }.direction()) is some(east)
    and (east - vec2(1.0, 0.0)).length() < 1e-12
  expect plane.flatten(Place { ra: 90.0, dec: 45.0 }.direction()) is some(north)
    and (north - vec2(0.0, 1.0)).length() < 1e-12
  expect plane.flatten(Place { ra: 200.0, dec: 0.0 }.direction()) is none
}

test "a point comes back from its direction, even at a pole" {
  plane = Plane(each(vec3(0.0, 0.0, 1.0), vec3(0.0, 0.0, -1.0), vec3(0.6, 0.0, -0.8)))
  point = vec2(0.03, -0.2)
  expect plane.flatten(plane.direction_at(point)) is some(back) and (back - point).length() < 1e-12
}

test "a fit recovers a similarity" {
  is_mirrored = each(false, true)
  real = Similarity { is_mirrored, factor: vec2(30.0, -40.0), origin: vec2(7.0, 9.0) }
  points = [vec2(0.0, 1.0), vec2(2.0, 0.5), vec2(-1.0, 3.0)]
  fitted = Similarity.fit(points.map(point => (point, real.pixel_at(point))), is_mirrored)
    else panic("no fit")
  expect (fitted.point_at(real.pixel_at(vec2(5.0, 6.0))) - vec2(5.0, 6.0)).length() < 1e-9
}

test "nothing fits points or pixels that are all in one place" {
  a = vec2(1.0, 1.0)
  b = vec2(2.0, 3.0)
  expect Similarity.fit([], false) is none
  expect Similarity.fit([(a, a), (a, b)], false) is none
  expect Similarity.fit([(a, a), (b, a)], false) is none
}
