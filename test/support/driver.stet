// Starts the built server, and talks to it over a real socket.
//
// A script is run in an empty folder, with the program's path in PROGRAM and a free port in PORT.
import exec
import io
import net
import settings
import streams
import ./cameras { Camera, Speck }
import ./skies { Star }
import ./wire { Label, Pair, label_in, pair_in, solve_line, verb_of }

pub unique type Server { process: exec.Child, port: net.Port }

pub fn Server.start(stars: [Star]) -> Server { Server.start_with_csv(skies.catalog_text(stars)) }

// Returns once it's listening. There's one port, so only one server can run at a time.
pub fn Server.start_with_csv(csv: [u8]) -> Server {
  port = settings.port("PORT") else panic("PORT isn't set")
  program = Env.get("PROGRAM") else panic("PROGRAM isn't set")
  io.save("stars.csv", csv)

  command = exec.any_program(program, ["--listen", "127.0.0.1:{port}", "--catalog", "stars.csv"])
  :started(process) = exec.start(command, exec.Start { output: :pipe, error: :inherit })
    else panic("the server didn't start")
  if Exec.stream(process, :output)?.next() is none { panic("the server didn't start") }
  Server { process, port }
}

pub fn Server.stop(take self) {
  if exec.stop(@process, :term, 10s) is not :exited(0) { panic("the server didn't stop cleanly") }
}

pub unique type Client { pub socket: net.Conn, lines: streams.LineReader }

pub fn Server.connect(self) -> Client {
  Client { socket: net.connect("127.0.0.1", @port), lines: streams.LineReader.new_fail_fast(1024) }
}

pub fn Client.send(self, lines: [Text]) {
  @socket.add(lines.map(line => "{line}\n").join("").bytes)
}

pub fn Client.read_line_or_end(edit self) -> Text? {
  if @socket.next_line(edit @lines) { @lines.line().utf8_lossy() } else { none }
}

fn Client.read_line(edit self) -> Text { @read_line_or_end() else panic("the connection closed") }

// Skips to the line that starts like this, and returns it.
pub fn Client.read_until(edit self, start: Str) -> Text {
  loop {
    line = @read_line_or_end() else panic("the connection closed before: {start}")
    if line.starts_with(start) { return line }
  }
}

// A picture to send, and the RA and the DEC of any hint that goes with it.
pub data Shot { camera: Camera, specks: List<Speck>, hint: (F64, F64)? }

// Its hint is where the camera points.
pub fn Shot.with_true_hint(camera: Camera, take specks: List<Speck>) -> Shot {
  Shot { camera, specks, hint: (camera.ra, camera.dec) }
}

// A picture's `star` lines, and its `solved` line.
pub data Solution { pairs: List<Pair>, answer: Text }

// Returns none if the picture is unsolved. No other search may be under way on this connection.
pub fn Client.solve(edit self, name: Str, shot: Shot) -> Solution? {
  var request: List<Text> = [solve_line(name, shot.camera.width, shot.camera.height, shot.specks)]
  if shot.hint is some((ra, dec)) { request.push("hint {name} {ra} {dec}") }
  @send(request)

  var pairs = List<Pair>(), solution: Solution? = none, is_hint_pending = shot.hint is not none
  loop {
    line = @read_line()
    match verb_of(line) {
      "searching" | "tried" => {}
      "hinted" => is_hint_pending = false
      "star" => pairs.push(pair_in(line) else panic("no pair in: {line}"))
      "solved" => {
        solution = Solution { pairs, answer: line }
        break
      }
      "unsolved" => break
      else => panic("that's no part of a search: {line}")
    }
  }

  // The hint can come too late, and then its reply follows the answer.
  if is_hint_pending { _ = @read_until("ignored {name} ") }
  solution
}

pub fn Client.expect_solved(edit self, name: Str, shot: Shot) {
  if @solve(name, shot) is none { panic("it wasn't solved: {shot.camera}") }
}

// Sends the questions all at once, and returns the one line that each gets.
pub fn Client.ask_each(edit self, questions: [Text]) -> List<Text> {
  @send(questions)
  questions.map(_ => @read_line())
}

pub fn Client.ask(edit self, take question: Text) -> Text { @ask_each([question])[0] }

pub fn Client.ask_for_labels(edit self, name: Str) -> List<Label> {
  @send(["label {name} 1000"])
  @read_labels(name)
}

// Reads the reply to a `label` that has been sent.
pub fn Client.read_labels(edit self, name: Str) -> List<Label> {
  var labels = List<Label>()
  loop {
    line = @read_line()
    if line == "labeled {name} stars={labels.size}" { return labels }
    if not line.starts_with("label {name} ") { panic("that's no label of {name}'s: {line}") }
    labels.push(label_in(line))
  }
}
