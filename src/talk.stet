// Handles one connection: it reads each line, and sends the replies.
import net
import server/listener
import ./protocol { Notice }

const max_line_size = 256 << 10  // Over ten thousand stars fit.

pub const options: listener.Options = listener.Options {
  shutdown_timeout: 4s,
  files_per_connection: 0,
  memory_per_connection: 16 * max_line_size,
}

pub fn handle_connection(edit connection: listener.Connection) {
  loop {
    connection.mark_idle()
    line = connection.read_line(max_line_size)
    :solve(name, _) = protocol.parse_request(line) catch e {
      // The client may be speaking some other protocol, so anything but a command ends the talk.
      :bad_values(notice) = e else return connection.send("bye that isn't a command\n")
      connection.send(notice.line())
      continue
    }

    connection.send(Notice.unsolved(name).line())
  }
}

// The listener calls this whenever a connection ends, unless handle_connection returned normally.
pub fn send_goodbye(socket: net.Conn, reason: listener.EndReason) {
  why = match reason {
    :full => "the server is full"
    :draining => "the server is shutting down"
    :idle => "you were silent for too long"
    :too_long => "that line is too long"
    :stopped(_) | :closed | :aborted => return
  }

  _ = Net.write(socket, "bye {why}\n")
}
