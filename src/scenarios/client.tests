// Plays a client of the simulated server.
import server/scenarios { Reply, wait, write_bytes }

// Sends text on the named connection, which stays open, and returns the lines that arrive until
// the server pauses. A simulation delays each of a search's notices, so they can take seconds.
pub fn send(connection: Str, text: [u8]) -> List<Text> {
  lines_of(write_bytes(connection, text, 10s))
}

pub fn receive(connection: Str) -> List<Text> { lines_of(write_bytes(connection, "", 1s)) }

// Returns the one line that a question gets.
pub fn ask(connection: Str, question: Str) -> Text {
  [line] = send(connection, "{question}\n") else panic("{question} didn't get one line")
  line
}

// Sends text and doesn't read the replies, so the server stops once 64 KB of them are waiting.
// That's how a scene, where work takes no time, catches searches while they're under way.
pub fn send_without_reading(connection: Str, text: [u8]) {
  expect write_bytes(connection, text, 1ms).bytes().is_empty()
  wait(1s)
}

pub fn without_progress(lines: [Text]) -> List<Text> {
  lines.filter(line => not line.starts_with("tried "))
}

fn lines_of(reply: Reply) -> List<Text> { reply.bytes().utf8_lossy().lines().map(line => "{line}") }
