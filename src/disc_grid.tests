fn point_of(x: i8, y: i8) -> Vec2<F64> { vec2(F64(x), F64(y)) / 4.0 }

// The discs and the point reach outside the grid's box.
test "a point is in the discs that a plain scan finds" (circles: List<(i8, i8, u8)>, x: i8, y: i8) {
  discs = circles.map(circle => Disc {
    center: point_of(circle.0, circle.1),
    radius: F64(circle.2) / 8.0,
  })

  grid = DiscGrid(discs, vec2(-20.0, -10.0), vec2(20.0, 25.0))
  point = point_of(x, y)
  for index, disc in discs {
    is_found =
      grid.first_result(point, each => if each == index { some(index) } else { none }) is not none
    expect is_found == ((point - disc.center).length() <= disc.radius)
  }
}

test "the first disc that holds a point is found, and none holds one that isn't a number" {
  discs = [5.0, 1.0, 1.5].map(x => Disc { center: vec2(x, 0.0), radius: 1.0 })
  grid = DiscGrid(discs, vec2(0.0, 0.0), vec2(8.0, 8.0))
  expect grid.find(vec2(1.4, 0.0)) == 1
  expect grid.find(vec2(F64.nan(), 0.0)) is none
}
