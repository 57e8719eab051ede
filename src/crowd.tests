import vectors { vec2 }

test "the chance of an accident is that of the whole frame, and of the crowd around the pixel" {
  pixels = [1.0, 3.0, 15.0, 17.0].map(x => vec2(x, 0.0))
  crowd = Crowd { pixels, frame: vec2(100.0, 50.0), tolerance: 2.0 }
  anywhere = 4.0 * math.pi * 2.0 * 2.0 / 5000.0
  expect crowd.chance_at(vec2(90.0, 40.0)).is_near(anywhere, 1e-12)

  // The first is the one that lines up, and the last is too far away to count as nearby.
  expect crowd.chance_at(vec2(0.0, 0.0)).is_near(anywhere + 2.0 / 64.0, 1e-12)
}

test "the chance of an accident is at least what the two nearest spots make it, near or far" {
  (second, chance) = each((40.0, 2.0 / 396.0), (8.0, 2.0 / 12.0), (4.5, 1.0))
  pixels = [vec2(500.0, 0.0), vec2(0.0, second), vec2(0.0, 0.0), vec2(0.9 * second, 0.0)]
  crowd = Crowd { pixels, frame: vec2(900.0, 900.0), tolerance: 2.0 }
  expect crowd.chance_at(vec2(0.0, 0.0)).is_near(chance, 1e-12)
}
