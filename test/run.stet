// Tries the built server on real sockets, with a catalog of the whole sky.
import random { Rng }
import ./support/cameras { Camera, Speck }
import ./support/driver { Client, Server }
import ./support/errors { Limits, error_in_picture }
import ./support/flaws { Flaws, Hidden, ordinary }
import ./support/skies { Star }
import ./support/wire { pose_in, solve_line }

const catalog_size = 40_000

fn main() {
  var rng = random.new(1)
  stars = skies.whole_sky(edit rng, catalog_size)
  server = Server.start(stars)

  check_full_batch(server, edit rng, stars)
  check_late_hint(server, edit rng, stars)
  check_longest_line(server, edit rng, stars)
  check_poor_lenses(server, edit rng, stars)

  // A shutdown doesn't wait for searches, even those of a client that has finished sending.
  var client = server.connect()
  for n in 0..100 { send_picture(client, "noise-{n}", noise(edit rng)) }
  Net.shutdown(client.socket)
  _ = client.read_until("tried noise-99 ")
  server.stop()
  if client.read_until("bye ") != "bye the server is shutting down" { panic("no goodbye") }
}

// Every picture here is 1200 by 900. This doesn't wait for the answer.
fn send_picture(client: Client, name: Str, specks: [Speck]) {
  client.send([solve_line(name, 1200, 900, specks)])
}

// Sends as many pictures as may be under way. Every eighth is noise.
fn check_full_batch(server: Server, edit rng: Rng, stars: [Star]) {
  var pictures = List<List<Speck>>(), cameras = List<Camera?>()
  for n in 0..256 {
    camera = any_camera(edit rng)
    is_noise = n % 8 == 0
    cameras.push(if is_noise { none } else { camera })
    pictures.push(
      if is_noise { noise(edit rng) } else { camera.photograph(edit rng, stars, 60, ordinary) }
    )
  }

  for n, answer in answers_to(server, pictures) {
    match cameras[n] {
      some(camera) => check_solution(answer, camera)
      none => if answer != "unsolved p{n}" { panic("noise was taken for stars: {answer}") }
    }
  }
}

// Sends all the pictures and then stops sending. Each has to get one answer.
fn answers_to(server: Server, pictures: [List<Speck>]) -> List<Text> {
  var client = server.connect(), answers = Map<Text, Text>()
  for n, specks in pictures { send_picture(client, "p{n}", specks) }
  Net.shutdown(client.socket)
  while client.read_line_or_end() is some(line) {
    [verb, name, ..] = line.words().list() else panic("that's no notice: {line}")
    if verb is "searching" | "tried" | "star" { continue }
    if answers.has(name) { panic("a second answer: {line}") }
    answers[name] = line
  }

  if answers.size != pictures.size { panic("{answers.size} answers to {pictures.size} pictures") }
  List.filled_by(pictures.size, n => answers.get("p{n}") else panic("p{n} got no answer"))
}

// The picture is in one of the last regions, and the noise slows its search, so the hint is in
// time.
fn check_late_hint(server: Server, edit rng: Rng, stars: [Star]) {
  camera = Camera { ra: 100.0, dec: -75.0, scale: 25.0 }
  var client = server.connect()
  send_picture(client, "south", camera.photograph(edit rng, stars, 60, ordinary))
  for n in 0..100 { send_picture(client, "noise-{n}", noise(edit rng)) }
  _ = client.read_until("tried south 20/")

  client.send(["hint south 101 -74"])
  _ = client.read_until("hinted south ")
  next = client.read_until("tried south ")
  if not next.ends_with(" ra=100.0 dec=-75.0") { panic("the hint wasn't followed: {next}") }
  check_solution(client.read_until("solved south "), camera)
}

fn check_longest_line(server: Server, edit rng: Rng, stars: [Star]) {
  camera = Camera { ra: 300.0, dec: 40.0, scale: 150.0 }
  var specks = camera.photograph(edit rng, stars, catalog_size, ordinary)
  while specks.size < 18_000 { specks.append(noise(edit rng)) }

  var client = server.connect()
  client.send([solve_line("deep", camera.width, camera.height, specks).pad_end(256 << 10)])
  check_solution(client.read_until("solved deep "), camera)
}

// Sends pictures through lenses that distort by up to 6%, most of them partly hidden. Some can't be
// solved, but no answer may be wrong.
fn check_poor_lenses(server: Server, edit rng: Rng, stars: [Star]) {
  var pictures = List<List<Speck>>(), cameras = List<Camera>()
  for n in 0..100 {
    camera = Camera {
      ..any_camera(edit rng),
      distortion: 0.12 * rng.float() - 0.06,
      distortion_power: if rng.chance(0.5) { 2 } else { 4 },
    }

    hidden = Hidden.all[n % Hidden.all.size]
    cameras.push(camera)
    pictures.push(camera.photograph(edit rng, stars, 60, Flaws { ..ordinary, hidden }))
  }

  var unsolved = 0
  for n, answer in answers_to(server, pictures) {
    if answer == "unsolved p{n}" {
      unsolved += 1
    } else {
      check_solution(answer, cameras[n], through_poor_lens)
    }
  }

  if unsolved > 15 {
    panic("{unsolved} pictures through poor lenses weren't solved")
  }
}

// Its pictures are from 10 to 30 degrees wide.
fn any_camera(edit rng: Rng) -> Camera {
  Camera {
    ra: 360.0 * rng.float(),
    dec: (2.0 * rng.float() - 1.0).asin().to_degrees(),
    scale: 30.0 + 60.0 * rng.float(),
    rotation: 360.0 * rng.float(),
    is_mirrored: rng.chance(0.5),
  }
}

fn noise(edit rng: Rng) -> List<Speck> {
  Camera { ra: 0.0, dec: 0.0, scale: 1.0 }.photograph(edit rng, [], 0, Flaws { false_stars: 100 })
}

// How far off a solution may be: in pixels, as a share of the scale, and in degrees.
type Slack { center: F64, scale: F64, rotation: F64 }

const through_true_lens = Slack { center: 1.0, scale: 0.002, rotation: 0.2 }
const through_poor_lens = Slack { center: 3.75, scale: 0.005, rotation: 0.4 }

fn check_solution(line: Str, camera: Camera, slack: Slack = through_true_lens) {
  // A lens that distorts has a range of scales, from its center's to the average out to a corner.
  at_corner = 1.0 / (1.0 + camera.distortion)
  scales = (min(at_corner, 1.0) - slack.scale, max(at_corner, 1.0) + slack.scale)
  limits = Limits { center: slack.center, rotation: slack.rotation, scales }
  if not error_in_picture(camera, pose_in(line)).is_within(limits) {
    panic("wrong solution for {camera}: {line}")
  }
}
