// Starts the built server, and talks to it over a real socket.
//
// A script is run in an empty folder, with the program's path in PROGRAM and a free port in PORT.
import exec
import io
import net
import settings
import streams
import ./cameras { Camera, Speck }
import ./skies { Star }
import ./wire { solve_line }

pub unique type Server { process: exec.Child, port: net.Port }

// Returns once it's listening. There's one port, so only one server can run at a time.
pub fn Server.start(stars: [Star]) -> Server {
  port = settings.port("PORT") else panic("PORT isn't set")
  program = Env.get("PROGRAM") else panic("PROGRAM isn't set")
  io.save("stars.csv", skies.catalog_text(stars))

  command = exec.any_program(program, ["--listen", "127.0.0.1:{port}", "--catalog", "stars.csv"])
  :started(process) = exec.start(command, exec.Start { output: :pipe, error: :inherit })
    else panic("the server didn't start")
  if Exec.stream(process, :output)?.next() is none { panic("the server didn't start") }
  Server { process, port }
}

pub fn Server.stop(take self) {
  if exec.stop(@process, :term, 10s) is not :exited(0) { panic("the server didn't stop cleanly") }
}

pub unique type Client { pub socket: net.Conn, lines: streams.LineReader }

pub fn Server.connect(self) -> Client {
  Client { socket: net.connect("127.0.0.1", @port), lines: streams.LineReader.new_fail_fast(1024) }
}

pub fn Client.solve(self, name: Str, specks: [Speck]) {
  @socket.add("{solve_line(name, 1200, 900, specks)}\n".bytes)
}

// Solves a picture of 4000 by 3000, with a hint at where its camera points.
pub fn Client.solve_frame(edit self, name: Str, camera: Camera, specks: [Speck]) {
  @socket.add(
    "{solve_line(name, camera.width, camera.height, specks)}\nhint {name} {camera.ra} {camera.dec}\n".bytes
  )

  // The hint can come too late, and then its reply follows the answer.
  var is_solved = false, is_hinted = false
  while not (is_solved and is_hinted) {
    line = @read_line() else panic("the connection closed")
    if line.starts_with("unsolved ") { panic("it wasn't solved: {camera}") }
    if line.starts_with("solved ") { is_solved = true }
    if line.starts_with("hinted ") or line.starts_with("ignored ") { is_hinted = true }
  }
}

pub fn Client.read_line(edit self) -> Text? {
  if @socket.next_line(edit @lines) { @lines.line().utf8_lossy() } else { none }
}

pub fn Client.read_until(edit self, start: Str) -> Text {
  loop {
    line = @read_line() else panic("the connection closed before: {start}")
    if line.starts_with(start) { return line }
  }
}

pub fn expect_share(what: Str, outcomes: [Bool], least: F64) {
  count = outcomes.count(is_so => is_so)
  if outcomes.is_empty() or F64(count) < least * F64(outcomes.size) {
    panic("only {count} of {outcomes.size} are {what}")
  }
}
