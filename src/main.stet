// playground --listen HOST:PORT [--seed N]
//
// Serves Whoever Shouted Last to line-by-line clients.

import cli
import net
import tasks
import server/listener
import ./child { Child }
import ./playground { Playground }
import ./state { Shared }
import ./talk

// Nothing in the program teaches a child a rule but a shout, which shows it to those who learn it.
claim never uses Child.hear except [Playground.spread]
claim never uses Playground.spread except [Playground.shout]

data Options is cli.Cli {
  listen: net.Address,  // where players connect
  seed: Int?,           // to start the same game each time
}

// The exit code is 2 for a bad option, and 1 for any other failure.
fn main() {
  Options { listen: address, seed } = cli.read<Options>("playground")
  with Shared = state.new(seed else Random.below(1 << 48)) {
    has_listened = listener.serve(
      address.host,
      address.port,
      talk.options,
      port => Console.line("listening on {address.line_with_port(port)}"),
      connection => talk.handle_connection(edit connection),
      talk.send_goodbye,
      background: state.keep_playing,
    )
    if not has_listened { tasks.quit(1) }
  }
}
