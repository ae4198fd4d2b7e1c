// reef --listen HOST:PORT
//
// Simulates reef tanks and their controllers behind a line protocol, which README.md describes.

import cli
import net
import tasks
import server/listener
import ./aquarium { Aquarium }
import ./doser { Doser }
import ./reef { Reef }
import ./state { Shared }
import ./talk

// Every dose is checked, recorded and poured by the one function whose claims tie those together.
claim never uses Aquarium.receive_dose except [Reef.dose]
claim never uses Doser.give except [Reef.dose]

data Options is cli.Cli {
  listen: net.Address,  // where clients connect
}

// The exit code is 2 for a bad option, and 1 for any other failure.
fn main() {
  Options { listen: address } = cli.read<Options>("reef")
  with Shared = state.new() {
    has_listened = listener.serve(
      address.host,
      address.port,
      talk.options,
      port => Console.line("listening on {address.line_with_port(port)}"),
      connection => talk.handle_connection(edit connection),
      talk.send_goodbye,
    )
    if not has_listened { tasks.quit(1) }
  }
}
