// Checks the built server over real sockets, with the most tanks, each as large and as busy as a
// tank can be, the longest run, a shelf that's changed many times, and a year of tests to remember.
import exec
import net
import settings
import unix

fn main() {
  program = Env.get("PROGRAM") else panic("PROGRAM isn't set")
  port = settings.port("PORT") else panic("PORT isn't set")
  command = exec.any_program(program, ["--listen", "127.0.0.1:{port}"])
  :started(server) = exec.start(command, exec.Start { output: :pipe, error: :inherit })
    else panic("the server didn't start")
  if Exec.stream(server, :output)?.next() is none { panic("the server didn't start") }

  var clients = List<net.Conn>()
  for _ in 0..100 { clients.push(net.connect("127.0.0.1", port)) }
  for i, client in clients { check_reply(client, "new t{i} 100000L", "ok") }
  check_reply(clients[0], "new another 1L", "err quota")
  for i, client in clients { run_busy_year(client, "t{i}") }
  change_products(clients[0], "t0")
  test_a_falling_tank(clients[0], "t0")

  // On Windows, :term is a kill.
  stopped = exec.stop(server, :term, 10s)
  if stopped is not :exited(0) and Process.system() is not :windows {
    panic("the server didn't stop cleanly")
  }
}

fn run_busy_year(client: net.Conn, tank: Str) {
  minerals = ["alkalinity", "calcium", "magnesium"]
  for i in 0..16 {
    check_reply(client, "additive {tank} a{i} {minerals[i % 3]} 1 1000L 1000000L", "ok")
    for other in 0..i { check_reply(client, "react {tank} a{i} a{other}", "ok") }
  }

  for i, mineral in minerals {
    check_reply(client, "test {tank} {mineral} 0", "ok")
    check_reply(client, "target {tank} {mineral} 10000 a{i}", "ok")
    check_reply(client, "guard {tank} {mineral} 366d 10000", "ok")
  }

  check_reply(
    client,
    List.filled(1_000, "dose {tank} a15 1ml").join("\n"),
    "ok\n".repeat(1_000),
    lines: 1_000,
  )
  check_reply(client, "stock {tank} fresh 1000000L", "ok")
  check_reply(client, "run {tank} 366d", "ok minute=527040 alarm=none")

  // After the first hour there's a dose every 30 minutes, which makes 18,566 with the manual ones.
  check_reply(client, "history {tank}", "ok lines=1000\nnumber=8567 ", lines: 1_001)

  // Each mineral's one test has only now grown too old, and it's still far from its target.
  first = ["stale", "consumption", "off_target"].map(kind => "warning={kind} mineral=alkalinity")
  check_reply(client, "warnings {tank}", "ok lines=9\n{first.join("\n")}\n", lines: 10)
}

// Each product has a new name and a reaction, which the tank remembers after it's removed.
fn change_products(client: net.Conn, tank: Str) {
  check_reply(client, "remove {tank} a0", "err in_use")
  check_reply(client, "remove {tank} a15", "ok")
  for batch in 0..100 {
    lines = List.filled_by(200, i => "p{batch}-{i}").flat_map(name => [
      "additive {tank} {name} calcium 1 1L 1L",
      "react {tank} {name} a14",
      "remove {tank} {name}",
    ])
    check_reply(client, lines.join("\n"), "ok\n".repeat(lines.size), lines: lines.size)
  }

  check_reply(client, "additive {tank} p0-0 calcium 1 1L 1L", "ok")
  check_reply(client, "run {tank} 1d", "ok")
  check_reply(client, "dose {tank} a14 1ml", "ok")
  check_reply(client, "dose {tank} p0-0 1ml", "err mixing")
}

// Each result is lower than all before it, so none can be forgotten.
fn test_a_falling_tank(client: net.Conn, tank: Str) {
  minerals = ["alkalinity", "calcium", "magnesium"]
  check_reply(client, "drop {tank}", "ok")
  check_reply(client, "new {tank} 200L", "ok")
  check_reply(client, "stock {tank} fresh 1000000L", "ok")
  for hours in 0..366 * 24 {
    lines = minerals.map(mineral => "test {tank} {mineral} {10_000 - hours}") + ["run {tank} 1h"]
    check_reply(client, lines.join("\n"), "ok\nok\nok\nok ", lines: 4)
  }

  for mineral in minerals {
    check_reply(client, "additive {tank} {mineral} {mineral} 1 1L 1000L", "ok")
    check_reply(client, "target {tank} {mineral} 10000 {mineral}", "ok")
  }

  check_reply(client, "drain {tank} 50L", "ok")
  check_reply(client, "run {tank} 366d", "ok minute=1054080 alarm=unfinished_change")
}

// Sends a request, reads that many lines, and checks how they begin.
fn check_reply(client: net.Conn, request: Str, start: Str, lines: Int = 1) {
  client.add("{request}\n".bytes)
  var reply = ""
  while reply.count("\n") < lines {
    reply.add((client.next() else panic("no reply to {request}")).utf8_lossy())
  }

  if not reply.starts_with(start) { panic("{request} got {reply}") }
}
