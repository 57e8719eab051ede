// A server that identifies a photograph's patch of sky from the positions of its stars.
import cli
import io
import net
import tasks
import server/listener
import ./catalog { Catalog }
import ./talk

data Options is cli.Cli {
  listen: net.Address,  // where clients connect
  catalog: cli.File,    // a CSV file of stars, with the columns name, ra, dec and mag
}

// The exit code is 2 for a bad option, and 1 for any other failure.
fn main() {
  Options { listen: address, catalog: file } = cli.read<Options>("which-stars")
  known = load_catalog(file)
  Log.line("the catalog has {known.stars.size} stars")
  has_listened = listener.serve(
    address.host,
    address.port,
    talk.options,
    port => Console.line("listening on {address.line_with_port(port)}"),
    connection => talk.handle_connection(edit connection, known),
    talk.send_goodbye,
  )
  if not has_listened { tasks.quit(1) }
}

fn load_catalog(file: cli.File) -> Catalog {
  catalog.parse(io.read_text(file.path())) catch e {
    Log.line("can't use the catalog: {e}")
    tasks.quit(1)
  }
}
