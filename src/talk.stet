// Handles one connection: it reads each line, carries it out, and sends the reply.
import net
import shared_state
import server/listener
import ./commands
import ./protocol
import ./replies
import ./state { Shared }

const max_line_size = 1_024

pub const options: listener.Options = listener.Options {
  idle_timeout: 10m,
  request_read_timeout: 30s,
  shutdown_timeout: 4s,
  files_per_connection: 0,
}

pub fn handle_connection(edit connection: listener.Connection) {
  loop {
    connection.mark_idle()  // A shutdown doesn't wait for a connection that is between requests.
    line = connection.read_line(max_line_size)
    reply = respond(line) catch refusal {
      // The client may be speaking another protocol, so its later lines mustn't run as commands.
      if refusal is :unknown { return connection.send("{replies.refused(refusal)}\n") }
      replies.refused(refusal)
    }

    connection.send("{reply}\n")
  }
}

fn respond(line: [u8]) -> Text {
  match protocol.parse(line) {
    :help => replies.listing(protocol.usages)
    :tanks => replies.listing(shared_state.read(Shared, state => state.names()))
    :create(tank, size) => {
      shared_state.change(Shared, (state, _) => state.create(tank, size))
      "ok"
    }
    :drop(tank) => {
      shared_state.change(Shared, (state, _) => state.drop(tank))
      "ok"
    }
    :query(tank, query) =>
      shared_state.read(Shared, state => commands.answer(state.tank(tank), query))
    :command(tank, command) => shared_state.change(
      Shared,
      (state, _) => commands.run(edit state.tank_to_edit(tank), command),
    )
  }
}

pub fn send_goodbye(socket: net.Conn, reason: listener.EndReason) {
  match reason {
    :full => _ = Net.write(socket, "err full the server has too many connections\n")
    :too_long => _ = Net.write(socket, "err too_long a line is at most {max_line_size} bytes\n")
    :draining | :idle | :stopped(_) | :closed | :aborted => {}
  }
}
