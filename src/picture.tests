test "the tolerance is a 400th of the diagonal, but at least a pixel and a half" {
  expect Picture(4000, 3000, []).tolerance == 12.5
  expect Picture(40, 30, []).tolerance == 1.5
}

test "a star that's measured twice is kept once, and the others keep their numbers" {
  picture = Picture(800, 600, [vec2(10.0, 10.0), vec2(12.0, 11.0), vec2(800.0, 600.0)])
  expect picture.spots.map(spot => spot.number) == [1, 3]
}

test "only the brightest spots are kept, but all have to be in the frame" {
  var pixels = List.filled_by(150, i => vec2(F64(i % 15) * 50.0, F64(i / 15) * 50.0))
  expect Picture(800, 600, pixels).spots.map(spot => spot.number) == List.filled_by(100, i => i + 1)

  pixels.push(each(vec2(-0.1, 5.0), vec2(5.0, -0.1), vec2(800.1, 5.0), vec2(5.0, 600.1)))
  expect Picture(800, 600, pixels) fails OutsideFrame { number: 151 }
}

test "the first 1000 stars are kept for questions, even those that a search leaves out" {
  pixels = List.filled_by(1001, i => vec2(F64(i) / 2.0, 5.0))
  expect Picture(800, 600, pixels).pixels == pixels[..1000]
}
