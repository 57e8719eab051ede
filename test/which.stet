// Asks the built server which star each of a wide frame's is, on real sockets, with a deep catalog.
import random { Rng }
import ./support/cameras { Camera, Speck }
import ./support/driver { Client, Server, Shot }
import ./support/flaws { Flaws, half_pixel }
import ./support/skies
import ./support/wire { pair_in, verb_of }

const frames = 40
const out_of_order = Flaws { ..half_pixel, magnitude_error: 0.3 }

fn main() {
  var rng = random.new(17)
  check_whole_frames(edit rng)
  check_deep_frame(edit rng)
}

fn check_whole_frames(edit rng: Rng) {
  stars = skies.whole_sky(edit rng, 240_000)
  server = Server.start(stars)
  var client = server.connect(), named = 0
  for _ in 0..frames {
    frame = cameras.any_frame(edit rng, 20.0 + 20.0 * rng.float())
    camera = Camera {
      ..frame,
      distortion: 0.08 * rng.float() - 0.04,
      distortion_power: 2 + 2 * rng.below(2),
    }

    specks = camera.photograph(edit rng, stars, 1001, out_of_order)
    if specks.size != 1001 { panic("the frame has {specks.size} stars") }
    client.expect_solved("p", Shot.with_true_hint(camera, specks))
    named += count_own_names(edit client, specks)
    if not client.ask("which p 1001").starts_with("ignored p ") { panic("1001 was answered") }
  }

  if named < 980 * frames {
    panic("only {named} of {1000 * frames} stars have their own names")
  }

  server.stop()
}

// Half of the picture's stars are strays, so its spots are never all taken by the bright stars.
fn check_deep_frame(edit rng: Rng) {
  camera = Camera { ..cameras.any_frame(edit rng, 20.0), distortion: -0.03 }
  stars = skies.scatter(edit rng, 100_000, camera.ra, camera.dec, 13.5)
  if stars.count(star => camera.pixel_of(star) is not none) < 50_000 {
    panic("too few are in view")
  }

  server = Server.start(stars)
  var client = server.connect()
  specks = camera.photograph(edit rng, stars, 500, out_of_order)
    + camera.photograph(edit rng, [], 0, Flaws { false_stars: 500 })
  client.expect_solved("p", Shot.with_true_hint(camera, specks))

  start = Clock.monotonic()
  named = count_own_names(edit client, specks)
  spent = Clock.monotonic() - start
  if spent >= 10s { panic("1000 questions took {spent}") }
  if named < 490 { panic("only {named} of 500 stars have their own names") }
  server.stop()
}

// Asks about the first 1000 stars, one at a time. No name may come twice, or differ from a label's.
fn count_own_names(edit client: Client, specks: [Speck]) -> Int {
  var spots = Map<Text, Int>(), count = 0
  for spot in 1..=1000 {
    line = client.ask("which p {spot}")
    if not line.starts_with("{verb_of(line)} p {spot} ") {
      panic("that's no answer for {spot}: {line}")
    }

    star = pair_in(line)?.star else continue
    if spots.has(star) { panic("{star} was named twice") }
    spots[star] = spot
    if star == specks[spot - 1].name { count += 1 }
  }

  for label in client.ask_for_labels("p") {
    if spots.get(label.star) != label.spot { panic("`which` and `label` disagree on {label.star}") }
  }

  count
}
