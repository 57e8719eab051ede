// Closes a client's sending side in the middle of a line, which a scenario can't do. That line is
// dropped, and the picture before it still gets its answer.
import ./support/driver { Server }
import ./support/wire { verb_of }

const pleiades: [u8] = embed "../sample/pleiades.csv"
const solve_m45: [u8] = embed "../sample/picture.txt"

const m45_solved =
  "solved m45 ra=56.74990 dec=24.12007 scale=6.00055 rotation=30.009 mirrored=no stars=13"

fn main() {
  server = Server.start_with_csv(pleiades)
  var client = server.connect(), lines = List<Text>()
  client.socket.add(concat([solve_m45, "hint m45 57 24"]))
  Net.shutdown(client.socket)
  while client.read_line_or_end() is some(line) { lines.push(line) }

  if lines.any(line => verb_of(line) is "hinted" | "ignored") { panic("half a line was answered") }
  tried = lines.count(line => verb_of(line) == "tried")
  if tried != 108 { panic("{tried} regions were tried") }
  if lines.last() != m45_solved { panic("the answer didn't come last: {lines.last_items(3)}") }
  server.stop()
}
