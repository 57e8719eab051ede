// Asks the built server about solved pictures, on real sockets, with a catalog of the whole sky.
import random { Rng }
import ./support/cameras { Camera }
import ./support/driver { Server, Shot }
import ./support/errors { error_at }
import ./support/examiner { Position, ask_on_grid, expect_share, expect_sure, expect_true_if_sure }
import ./support/flaws { half_pixel }
import ./support/skies { Star }

const catalog_size = 200_000  // A frame that's 10 degrees wide has over 300.
const frames = 60

fn main() {
  var rng = random.new(7)
  stars = skies.whole_sky(edit rng, catalog_size)
  server = Server.start(stars)

  check_whole_frames(server, edit rng, stars)
  check_top_thirds(server, edit rng, stars)
  check_most_kept(server, edit rng, stars)
  server.stop()
}

fn check_whole_frames(server: Server, edit rng: Rng, stars: [Star]) {
  var client = server.connect(), positions = List<Position>(), are_named = List<Bool>()
  for _ in 0..frames {
    camera = cameras.any_lens(edit rng)
    specks = camera.photograph(edit rng, stars, 300, half_pixel)
    client.expect_solved("p", Shot.with_true_hint(camera, specks))
    positions.append(ask_on_grid(edit client, "p", camera, 9, 13))

    for label in client.ask_for_labels("p") {
      number = label.star.strip_prefix("S ")?.to_int() else panic("no such star: {label.star}")
      star = stars[number - 1]
      error = error_at(camera, star.ra, star.dec, label.x, label.y)
      positions.push(Position { y: label.y, is_sure: label.is_sure, is_true: error <= 1.0 })
      if specks.find_where(speck => speck.name == star.name) is some(index) {
        are_named.push(label.spot == index + 1)
      }
    }
  }

  expect_sure(positions, 0.95)
  expect_true_if_sure(positions, 0.999)
  expect_share("named", are_named, 0.95)
  if are_named.size < frames * 295 { panic("only {are_named.size} of the stars have labels") }
}

fn check_top_thirds(server: Server, edit rng: Rng, stars: [Star]) {
  var client = server.connect(), positions = List<Position>()
  for _ in 0..frames {
    camera = cameras.any_lens(edit rng)
    specks = camera.photograph(edit rng, stars, 300, half_pixel).filter(speck => speck.y <= 1000.0)
    client.expect_solved("p", Shot.with_true_hint(camera, specks))
    positions.append(ask_on_grid(edit client, "p", camera, 9, 13))
  }

  expect_true_if_sure(positions, 0.99)
  expect_true_if_sure(positions.filter(position => position.y > 1000.0), 0.99)
  expect_sure(positions.filter(position => position.y <= 1000.0), 0.9)
}

// Keeps as many pictures as it may, with as many stars as they use, and asks for all their labels.
fn check_most_kept(server: Server, edit rng: Rng, stars: [Star]) {
  camera = Camera { ..cameras.any_frame(edit rng, 30.0), distortion: -0.03 }
  shot = Shot.with_true_hint(camera, camera.photograph(edit rng, stars, 1100, half_pixel))
  var client = server.connect()
  for n in 0..256 { client.expect_solved("p{n}", shot) }

  client.send(List.filled_by(256, n => "label p{n} 1000"))
  first = client.read_labels("p0")
  if first.size != 1000 { panic("{first.size} labels") }
  expect_share("labels with spots", first.map(label => label.spot is not none), 0.99)
  for n in 1..256 {
    if client.read_labels("p{n}") != first { panic("p{n} has other labels") }
  }
}
