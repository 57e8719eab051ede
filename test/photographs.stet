// Sends the built server pictures that have what real photographs do, and judges all that it says.
//
// It's run in an empty folder, with the program's path in PROGRAM and a free port in PORT.
import exec
import net
import settings
import ./support/driver { Client, number_in, solve_line, start_server }
import ./support/reviewed { Scene }

const tolerance = 12.5  // pixels

fn main() {
  port = settings.port("PORT") else panic("PORT isn't set")
  for seed in 0..100 { examine_alone(port, reviewed.barrel(u32(seed))) }
}

// Starts a server with just this scene's stars. Its picture has to be solved.
fn examine_alone(port: net.Port, scene: Scene) {
  server = start_server(port, scene.stars)
  var client = Client(port)
  client.socket.add("{solve_line("p", scene.specks, "4000 3000")}\n".bytes)
  lines = read_through(edit client, "solved ")
  if lines.last()?.starts_with("solved ") != true { panic("it wasn't solved") }

  names = ask_each(edit client, List.filled_by(scene.specks.size, i => "which p {i + 1}"))
  client.socket.add("label p 1000\n".bytes)
  check_pairs(edit client, scene, lines + names + read_through(edit client, "labeled "))
  if exec.stop(server, :term, 10s) is not :exited(0) { panic("the server didn't stop cleanly") }
}

// No line may pair a star with one of the catalog's whose sure position is beyond the tolerance.
fn check_pairs(edit client: Client, scene: Scene, lines: [Text]) {
  pairs = lines.filter_map(line => pair_in(line))
  names = Set.of(pairs.map(pair => pair.1))
  stars = scene.stars.filter(star => names.has(star.name))
  replies = ask_each(edit client, stars.map(star => "pixel p {star.ra} {star.dec}"))
  positions = Map.of_pairs(List.filled_by(stars.size, i => (stars[i].name, replies[i])))
  for (number, name) in pairs {
    position = positions.get(name) else panic("{name} isn't in the catalog")
    if not position.ends_with(" sure=yes") { continue }
    speck = scene.specks[number - 1]
    if (number_in(position, "x") - speck.x).hypot(number_in(position, "y") - speck.y) > tolerance {
      panic("{speck} was paired with {name}, but: {position}")
    }
  }
}

// Returns the number of the picture's star and the name of the catalog's, if the line has both.
fn pair_in(line: Str) -> (Int, Text)? {
  words = line.words().list()
  match words[0] {
    "star" => (try words[2].to_int(), words[3..].join(" "))
    "which" => (try words[2].to_int(), words[6..].join(" "))
    "label" => (try words[5].trim_prefix("spot=").to_int(), words[6..].join(" "))
    else => none
  }
}

fn ask_each(edit client: Client, questions: [Text]) -> List<Text> {
  client.socket.add(questions.map(question => "{question}\n").join("").bytes)
  questions.map(_ => client.read_line() else panic("the connection closed"))
}

fn read_through(edit client: Client, ending: Str) -> List<Text> {
  var lines = List<Text>()
  loop {
    line = client.read_line() else panic("the connection closed")
    lines.push(line)
    if line.contains(ending) { return lines }
  }
}
