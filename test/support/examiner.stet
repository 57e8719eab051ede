// Asks the built server about made-up pictures, and judges what it says of them.
import ./cameras { Camera }
import ./driver { Client, Server, Shot }
import ./errors { error_at, tolerance_of }
import ./pitfalls { Scene }
import ./skies { Star }
import ./wire { Pair, number_in, pair_in, pixels_from, says_yes }

pub fn expect_share(what: Str, outcomes: [Bool], least: F64) {
  count = outcomes.count(is_so => is_so)
  if outcomes.is_empty() or F64(count) < least * F64(outcomes.size) {
    panic("only {count} of {outcomes.size} are {what}")
  }
}

// Whether the server is sure of a position, and whether it's within the tolerance of the truth.
pub data Position { y: F64, is_sure: Bool, is_true: Bool }

pub fn expect_sure(positions: [Position], least: F64) {
  expect_share("sure", positions.map(position => position.is_sure), least)
}

pub fn expect_true_if_sure(positions: [Position], least: F64) {
  sure = positions.filter(position => position.is_sure)
  expect_share("sure and true", sure.map(position => position.is_true), least)
}

// Asks for the place at each point of a grid that includes the picture's corners.
pub fn ask_on_grid(
  edit client: Client,
  name: Str,
  camera: Camera,
  columns: Size,
  rows: Size,
) -> List<Position> {
  grid = camera.grid(columns, rows)
  lines = client.ask_each(grid.map(((x, y)) => "sky {name} {x},{y}"))
  List.filled_by(grid.size, n => {
    (x, y) = grid[n]
    error = error_at(camera, number_in(lines[n], "ra"), number_in(lines[n], "dec"), x, y)
    Position { y, is_sure: says_yes(lines[n], "sure"), is_true: error <= 1.0 }
  })
}

// A picture's `solved` line, its positions on a grid of 10 by 10, and whether `which` gives each
// real star its own name.
pub data Report { answer: Text, positions: List<Position>, are_named: List<Bool> }

// Each scene has a catalog of its own, and has to be solved.
pub fn examine_scenes(scenes: [Scene]) -> List<Report> {
  scenes.map(scene => {
    shot = Shot { camera: scene.camera, specks: scene.specks, hint: none }
    examine_all(scene.stars, [shot])[0] else panic("it wasn't solved: {scene.camera}")
  })
}

// An unsolved picture has no report. Each of the others has to pass `check_pairs`.
pub fn examine_all(stars: [Star], shots: [Shot]) -> List<Report?> {
  server = Server.start(stars)
  var client = server.connect()
  reports = shots.map(shot => examine(edit client, stars, shot))
  server.stop()
  reports
}

fn examine(edit client: Client, stars: [Star], shot: Shot) -> Report? {
  solution = try client.solve("p", shot)
  named = client.ask_each(List.filled_by(shot.specks.size, i => "which p {i + 1}")).map(pair_in)
  labeled =
    client.ask_for_labels("p").filter_map(label => Pair { spot: try label.spot, star: label.star })
  check_pairs(edit client, stars, shot, solution.pairs + named.filter_map(pair => pair) + labeled)

  var are_named = List<Bool>()
  for n, speck in shot.specks {
    if not speck.name.is_empty() {
      are_named.push(named[n] == Pair { spot: n + 1, star: speck.name })
    }
  }

  positions = ask_on_grid(edit client, "p", shot.camera, 10, 10)
  Report { answer: solution.answer, positions, are_named }
}

// No line may pair a star with one of the catalog's whose sure position is beyond the tolerance.
fn check_pairs(edit client: Client, stars: [Star], shot: Shot, pairs: [Pair]) {
  names = Set.of(pairs.map(pair => pair.star))
  paired = stars.filter(star => names.has(star.name))
  replies = client.ask_each(paired.map(star => "pixel p {star.ra} {star.dec}"))
  positions = Map.of_pairs(List.filled_by(paired.size, i => (paired[i].name, replies[i])))
  for pair in pairs {
    position = positions.get(pair.star) else panic("{pair.star} isn't in the catalog")
    if position == "outside p" or not says_yes(position, "sure") { continue }
    speck = shot.specks[pair.spot - 1]
    (x, y) = (speck.x.round_to(2), speck.y.round_to(2))  // as they were sent
    if pixels_from(position, x, y) > tolerance_of(shot.camera) {
      panic("{speck} was paired with {pair.star}, but: {position}")
    }
  }
}
