// sacks --listen HOST:PORT [--rate N]
//
// Turns a platform scale's readings into one settled weight for each sack of coffee.

import cli
import net
import tasks
import server/listener
import ./settling { Rate }
import ./talk

data Options is cli.Cli {
  listen: net.Address,  // where terminals connect
  rate: Rate = 10,      // how many readings a scale makes in a second
}

// The exit code is 2 for a bad option, and 1 for any other failure.
fn main() {
  Options { listen: address, rate } = cli.read<Options>("sacks")
  has_listened = listener.serve(
    address.host,
    address.port,
    talk.options,
    port => Console.line("listening on {address.line_with_port(port)}"),
    connection => talk.handle_connection(edit connection, rate),
    talk.send_goodbye,
  )
  if not has_listened { tasks.quit(1) }
}
