// Sends the built server pictures of 4000 by 3000, and judges all that it says of them.
import ./cameras { Camera, Speck }
import ./driver { Client, Server, expect_share }
import ./errors { error_at }
import ./reviewed { Scene }
import ./skies { Star }
import ./wire { number_in, pixels_from, solve_line }

const tolerance = 12.5  // pixels

// A hint is an RA and a DEC.
pub data Shot { camera: Camera, specks: List<Speck>, hint: (F64, F64)? }

// What the server says of a solved picture: on a grid of 10 by 10, and of each real star.
pub data Report { answer: Text, positions: List<Position>, are_named: List<Bool> }
pub data Position { y: F64, is_sure: Bool, is_true: Bool }

pub fn expect_true_if_sure(positions: [Position], least: F64) {
  sure = positions.filter(position => position.is_sure)
  expect_share("sure and true", sure.map(position => position.is_true), least)
}

// Each scene has a catalog of its own, and has to be solved.
pub fn examine_scenes(scenes: [Scene]) -> List<Report> {
  scenes.map(scene => {
    examine_all(scene.stars, [Shot { camera: scene.camera, specks: scene.specks, hint: none }])[0]
      else panic("it wasn't solved: {scene.camera}")
  })
}

pub fn examine_all(stars: [Star], shots: [Shot]) -> List<Report?> {
  server = Server.start(stars)
  var client = server.connect()
  reports = shots.map(shot => examine(edit client, stars, shot))
  server.stop()
  reports
}

// Returns none if the picture is unsolved.
fn examine(edit client: Client, stars: [Star], shot: Shot) -> Report? {
  (camera, specks) = (shot.camera, shot.specks)
  lines = solve(edit client, shot)
  if lines.last() == "unsolved p" { return none }

  names = ask_each(edit client, List.filled_by(specks.size, i => "which p {i + 1}"))
  client.socket.add("label p 1000\n".bytes)
  check_pairs(edit client, stars, specks, lines + names + read_through(edit client, "labeled "))

  grid = List.filled_by(100, n => (F64(n % 10) * 4000.0 / 9.0, F64(n / 10) * 3000.0 / 9.0))
  places = ask_each(edit client, grid.map(((x, y)) => "sky p {x},{y}"))
  var report = Report { answer: lines[lines.size - 1], positions: [], are_named: [] }
  for n, (x, y) in grid {
    error = error_at(camera, number_in(places[n], "ra"), number_in(places[n], "dec"), x, y)
    report.positions.push(Position {
      y,
      is_sure: places[n].ends_with(" sure=yes"),
      is_true: error <= 1.0,
    })
  }

  for n, speck in specks {
    if not speck.name.is_empty() {
      report.are_named.push(pair_in(names[n]) == (n + 1, speck.name))
    }
  }

  report
}

// Returns the lines that came, with the answer last.
fn solve(edit client: Client, shot: Shot) -> List<Text> {
  hint = if shot.hint is some((ra, dec)) { "hint p {ra} {dec}\n" } else { "" }
  client.socket.add("{solve_line("p", 4000, 3000, shot.specks)}\n{hint}".bytes)
  lines = read_through(edit client, "solved ")

  // The hint can come too late, and then its reply follows the answer.
  if shot.hint is not none and not lines.any(line => line.starts_with("hinted ")) {
    _ = client.read_until("ignored ")
  }

  lines
}

// No line may pair a star with one of the catalog's whose sure position is beyond the tolerance.
fn check_pairs(edit client: Client, stars: [Star], specks: [Speck], lines: [Text]) {
  pairs = lines.filter_map(line => pair_in(line))
  names = Set.of(pairs.map(pair => pair.1))
  paired = stars.filter(star => names.has(star.name))
  replies = ask_each(edit client, paired.map(star => "pixel p {star.ra} {star.dec}"))
  positions = Map.of_pairs(List.filled_by(paired.size, i => (paired[i].name, replies[i])))
  for (number, name) in pairs {
    position = positions.get(name) else panic("{name} isn't in the catalog")
    if not position.ends_with(" sure=yes") { continue }
    speck = specks[number - 1]
    (x, y) = (speck.x.round_to(2), speck.y.round_to(2))  // as they were sent
    if pixels_from(position, x, y) > tolerance {
      panic("{speck} was paired with {name}, but: {position}")
    }
  }
}

// Returns the number of the picture's star and the name of the catalog's, if the line has both.
fn pair_in(line: Str) -> (Int, Text)? {
  words = line.words().list()
  match words[0] {
    "star" => (try words[2].to_int(), words[3..].join(" "))
    "which" => (try words[2].to_int(), words[6..].join(" "))
    "label" => (try words[5].trim_prefix("spot=").to_int(), words[6..].join(" "))
    else => none
  }
}

fn ask_each(edit client: Client, questions: [Text]) -> List<Text> {
  client.socket.add(questions.map(question => "{question}\n").join("").bytes)
  questions.map(_ => client.read_line() else panic("the connection closed"))
}

fn read_through(edit client: Client, ending: Str) -> List<Text> {
  var lines = List<Text>()
  loop {
    line = client.read_line() else panic("the connection closed")
    lines.push(line)
    if line.contains(ending) { return lines }
  }
}
