import random

test "noise alone looks like a warp one time in ten, at a chance of a tenth" {
  (count, bends) = (each(8, 30), each(3, 7))
  var rng = random.new(3), alarms = 0
  for _ in 0..1000 {
    samples = List.filled_by(count, _ => {
      predicted = vec2(rng.float(), rng.float()) * 0.6
      Sample { predicted, measured: predicted + vec2(rng.normal(), rng.normal()) * 0.001 }
    })

    even = LensFit.of(samples, [:even]) else panic("no fit")
    fuller = LensFit.of(samples, Bend.all[..bends]) else panic("no fit")
    if chance_of_noise(even, fuller) < 0.1 { alarms += 1 }
  }

  expect 75 <= alarms <= 125
}
