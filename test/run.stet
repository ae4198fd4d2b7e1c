// Checks the built server over real sockets, with as many clients as there can be tanks.
import exec
import net
import settings
import unix

fn main() {
  program = Env.get("PROGRAM") else panic("PROGRAM isn't set")
  port = settings.port("PORT") else panic("PORT isn't set")
  command = exec.any_program(program, ["--listen", "127.0.0.1:{port}"])
  :started(server) = exec.start(command, exec.Start { output: :pipe, error: :inherit })
    else panic("the server didn't start")
  if Exec.stream(server, :output)?.next() is none { panic("the server didn't start") }

  var clients = List<net.Conn>()
  for _ in 0..100 { clients.push(net.connect("127.0.0.1", port)) }
  for i, client in clients { check_reply(client, "new t{i} 100000L", "ok") }
  check_reply(clients[0], "new another 1L", "err quota")

  // On Windows, :term is a kill.
  stopped = exec.stop(server, :term, 10s)
  if stopped is not :exited(0) and Process.system() is not :windows {
    panic("the server didn't stop cleanly")
  }
}

// Sends a request, reads that many lines, and checks how they begin.
fn check_reply(client: net.Conn, request: Str, start: Str, lines: Int = 1) {
  client.add("{request}\n".bytes)
  var reply = ""
  while reply.count("\n") < lines {
    reply.add((client.next() else panic("no reply to {request}")).utf8_lossy())
  }

  if not reply.starts_with(start) { panic("{request} got {reply}") }
}
