// Sends the built server pictures that have what real photographs do, and judges all that it says.
//
// It's run in an empty folder, with the program's path in PROGRAM and a free port in PORT.
import exec
import net
import random { Rng }
import settings
import ./support/driver { Client, expect_share, number_in, solve_line, start_server }
import ./support/made_up { Camera, Cluster, Flaws, Speck, Star }
import ./support/reviewed { Scene }

const tolerance = 12.5  // pixels
const measured = Flaws { position_error: 0.5 }

fn main() {
  port = settings.port("PORT") else panic("PORT isn't set")
  var rng = random.new(26)
  check_barrels(port)
  check_clusters(port, edit rng)
}

fn check_barrels(port: net.Port) {
  _ = examine_scenes(port, List.filled_by(100, seed => reviewed.barrel(u32(seed))))
}

fn check_clusters(port: net.Port, edit rng: Rng) {
  in_corner = examine_scenes(port, List.filled_by(100, seed => reviewed.cluster(u32(seed))))
  expect_sure_and_true(in_corner)
  expect_share("named in a corner", in_corner.flat_map(report => report.are_named), 0.98)

  stars = made_up.scatter(edit rng, 120_000, 0.0, 0.0, 180.0) + made_up.scatter_clusters(edit rng)
  on_sky = examine_all(port, stars, List.filled_by(100, n => {
    camera = made_up.any_lens(edit rng)
    (camera, camera.photograph(edit rng, stars, [300, 1000][n % 2], measured))
  }))

  expect_share("solved among clusters", on_sky.map(report => report is not none), 0.95)
  solved = on_sky.filter_map(report => report)
  expect_sure_and_true(solved)
  expect_share("named among clusters", solved.flat_map(report => report.are_named), 0.98)

  // A knot's stars can be nearer each other than they're measured, so their names aren't counted.
  expect_sure_and_true(examine_scenes(port, List.filled_by(100, _ => knot_near_edge(edit rng))))
}

fn knot_near_edge(edit rng: Rng) -> Scene {
  camera = made_up.any_lens(edit rng)
  reach = (2750.0 * camera.scale / 3600.0).to_radians().atan().to_degrees()
  var stars = made_up.scatter(edit rng, 2400, camera.ra, camera.dec, reach)
  middle = stars.first_where(star => {
    camera.pixel_of(star) is some((x, y)) and (x - 2000.0).hypot(y - 1500.0) > 1500.0
  })

  spread = (6.0 + 44.0 * rng.float()) * camera.scale / 3600.0
  stars += Cluster { count: rng.between(100, 600), spread, rarity: 0.5 + 5.0 * rng.float() }.around(
    edit rng,
    middle else panic("no star is near the edge"),
  )
  flaws = Flaws { position_error: 1.5 * rng.float(), magnitude_error: 0.2 }
  specks = camera.photograph(edit rng, stars, 300, flaws)
  Scene { camera, stars, specks }
}

fn expect_sure_and_true(reports: [Report]) {
  positions = reports.flat_map(report => report.positions)
  expect_share("sure", positions.map(position => position.is_sure), 0.95)
  expect_true_if_sure(positions, 0.999)
}

fn expect_true_if_sure(positions: [Position], least: F64) {
  sure = positions.filter(position => position.is_sure)
  expect_share("sure and true", sure.map(position => position.is_true), least)
}

// What the server says of a solved picture: on a grid of 10 by 10, and of each real star.
type Report { positions: List<Position>, are_named: List<Bool> }
type Position { is_sure: Bool, is_true: Bool }

// Each scene has a catalog of its own, and has to be solved.
fn examine_scenes(port: net.Port, scenes: [Scene]) -> List<Report> {
  scenes.map(scene => {
    examine_all(port, scene.stars, [(scene.camera, scene.specks)])[0]
      else panic("it wasn't solved: {scene.camera}")
  })
}

fn examine_all(port: net.Port, stars: [Star], pictures: [(Camera, List<Speck>)]) -> List<Report?> {
  server = start_server(port, stars)
  var client = Client(port)
  reports = pictures.map(((camera, specks)) => examine(edit client, stars, camera, specks))
  if exec.stop(server, :term, 10s) is not :exited(0) { panic("the server didn't stop cleanly") }
  reports
}

// Returns none if the picture is unsolved.
fn examine(edit client: Client, stars: [Star], camera: Camera, specks: [Speck]) -> Report? {
  client.socket.add("{solve_line("p", specks, "4000 3000")}\n".bytes)
  lines = read_through(edit client, "solved ")
  if lines.last() == "unsolved p" { return none }

  names = ask_each(edit client, List.filled_by(specks.size, i => "which p {i + 1}"))
  client.socket.add("label p 1000\n".bytes)
  check_pairs(edit client, stars, specks, lines + names + read_through(edit client, "labeled "))

  grid = List.filled_by(100, n => (F64(n % 10) * 4000.0 / 9.0, F64(n / 10) * 3000.0 / 9.0))
  places = ask_each(edit client, grid.map(((x, y)) => "sky p {x},{y}"))
  var report = Report { positions: [], are_named: [] }
  for n, (x, y) in grid {
    error = camera.error_at(number_in(places[n], "ra"), number_in(places[n], "dec"), x, y)
    report.positions.push(Position {
      is_sure: places[n].ends_with(" sure=yes"),
      is_true: error <= 1.0,
    })
  }

  for n, speck in specks {
    if not speck.name.is_empty() {
      report.are_named.push(pair_in(names[n]) == (n + 1, speck.name))
    }
  }

  report
}

// No line may pair a star with one of the catalog's whose sure position is beyond the tolerance.
fn check_pairs(edit client: Client, stars: [Star], specks: [Speck], lines: [Text]) {
  pairs = lines.filter_map(line => pair_in(line))
  names = Set.of(pairs.map(pair => pair.1))
  paired = stars.filter(star => names.has(star.name))
  replies = ask_each(edit client, paired.map(star => "pixel p {star.ra} {star.dec}"))
  positions = Map.of_pairs(List.filled_by(paired.size, i => (paired[i].name, replies[i])))
  for (number, name) in pairs {
    position = positions.get(name) else panic("{name} isn't in the catalog")
    if not position.ends_with(" sure=yes") { continue }
    speck = specks[number - 1]
    if (number_in(position, "x") - speck.x).hypot(number_in(position, "y") - speck.y) > tolerance {
      panic("{speck} was paired with {name}, but: {position}")
    }
  }
}

// Returns the number of the picture's star and the name of the catalog's, if the line has both.
fn pair_in(line: Str) -> (Int, Text)? {
  words = line.words().list()
  match words[0] {
    "star" => (try words[2].to_int(), words[3..].join(" "))
    "which" => (try words[2].to_int(), words[6..].join(" "))
    "label" => (try words[5].trim_prefix("spot=").to_int(), words[6..].join(" "))
    else => none
  }
}

fn ask_each(edit client: Client, questions: [Text]) -> List<Text> {
  client.socket.add(questions.map(question => "{question}\n").join("").bytes)
  questions.map(_ => client.read_line() else panic("the connection closed"))
}

fn read_through(edit client: Client, ending: Str) -> List<Text> {
  var lines = List<Text>()
  loop {
    line = client.read_line() else panic("the connection closed")
    lines.push(line)
    if line.contains(ending) { return lines }
  }
}
