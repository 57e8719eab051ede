// Asks the built server about solved pictures, on real sockets, with a catalog of the whole sky.
import random { Rng }
import ./support/cameras { Camera }
import ./support/driver { Client, Server, expect_share }
import ./support/errors { error_at }
import ./support/flaws { half_pixel }
import ./support/skies { Star }
import ./support/wire { number_in }

const catalog_size = 200_000  // A frame that's 10 degrees wide has over 300.
const frames = 60

fn main() {
  var rng = random.new(7)
  stars = skies.whole_sky(edit rng, catalog_size)
  server = Server.start(stars)

  check_whole_frames(server, edit rng, stars)
  check_top_thirds(server, edit rng, stars)
  check_most_kept(server, edit rng, stars)
  server.stop()
}

// What the server says of a pixel, and whether it's within the tolerance of the truth.
type Answer { y: F64, is_sure: Bool, is_true: Bool }

fn check_whole_frames(server: Server, edit rng: Rng, stars: [Star]) {
  var client = server.connect(), answers = List<Answer>(), are_named = List<Bool>()
  for _ in 0..frames {
    camera = cameras.any_lens(edit rng)
    specks = camera.photograph(edit rng, stars, 300, half_pixel)
    client.solve_frame("p", camera, specks)
    answers.append(ask_on_grid(edit client, camera))

    client.socket.add("label p 1000\n".bytes)
    for line in read_labels(edit client) {
      (spot, name) = (line.cut_text("spot=").1 else panic("no spot: {line}")).cut(' ')
      star = stars[(name?.strip_prefix("S ")?.to_int() else panic("no star: {line}")) - 1]
      answers.push(
        judge(camera, star.ra, star.dec, number_in(line, "x"), number_in(line, "y"), line)
      )
      if specks.find_where(speck => speck.name == star.name) is some(index) {
        are_named.push(spot == "{index + 1}")
      }
    }
  }

  expect_share("sure", answers.map(answer => answer.is_sure), 0.95)
  expect_share("sure and true", answers.filter(a => a.is_sure).map(a => a.is_true), 0.999)
  expect_share("named", are_named, 0.95)
  if are_named.size < frames * 295 { panic("only {are_named.size} of the stars have labels") }
}

fn check_top_thirds(server: Server, edit rng: Rng, stars: [Star]) {
  var client = server.connect(), answers = List<Answer>()
  for _ in 0..frames {
    camera = cameras.any_lens(edit rng)
    specks = camera.photograph(edit rng, stars, 300, half_pixel).filter(speck => speck.y <= 1000.0)
    client.solve_frame("p", camera, specks)
    answers.append(ask_on_grid(edit client, camera))
  }

  sure = answers.filter(answer => answer.is_sure)
  expect_share("sure and true", sure.map(answer => answer.is_true), 0.99)
  expect_share("true where hidden", sure.filter(a => a.y > 1000.0).map(a => a.is_true), 0.99)
  expect_share("sure in view", answers.filter(a => a.y <= 1000.0).map(a => a.is_sure), 0.9)
}

// Keeps as many pictures as it may, with as many stars as they use, and asks for all their labels.
fn check_most_kept(server: Server, edit rng: Rng, stars: [Star]) {
  camera = Camera { ..cameras.any_frame(edit rng, 30.0), distortion: -0.03 }
  specks = camera.photograph(edit rng, stars, 1100, half_pixel)
  var client = server.connect()
  for n in 0..256 { client.solve_frame("p{n}", camera, specks) }

  client.socket.add(List.filled_by(256, n => "label p{n} 1000\n").join("").bytes)
  first = read_labels(edit client)
  if first.size != 1000 { panic("{first.size} labels") }
  expect_share("labels with spots", first.map(line => not line.contains("spot=none")), 0.99)
  for n in 1..256 {
    if read_labels(edit client) != first.map(line => line.replace("label p0 ", "label p{n} ")) {
      panic("p{n} has other labels")
    }
  }
}

fn ask_on_grid(edit client: Client, camera: Camera) -> List<Answer> {
  grid = List.filled_by(9 * 13, n => (F64(n % 9) * 500.0, F64(n / 9) * 250.0))
  client.socket.add(grid.map(((x, y)) => "sky p {x},{y}\n").join("").bytes)
  grid.map(((x, y)) => {
    line = client.read_line() else panic("the connection closed")
    judge(camera, number_in(line, "ra"), number_in(line, "dec"), x, y, line)
  })
}

fn read_labels(edit client: Client) -> List<Text> {
  var lines = List<Text>()
  loop {
    line = client.read_line() else panic("the connection closed")
    if line.starts_with("labeled ") and line.ends_with(" stars={lines.size}") { return lines }
    if not line.starts_with("label ") { panic("that's no label: {line}") }
    lines.push(line)
  }
}

fn judge(camera: Camera, ra: F64, dec: F64, x: F64, y: F64, line: Str) -> Answer {
  Answer { y, is_sure: line.contains("sure=yes"), is_true: error_at(camera, ra, dec, x, y) <= 1.0 }
}
