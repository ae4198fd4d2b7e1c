// These tests run the real main on a simulated network and clock.
import tasks
import server/scenarios { checkpoint, send_sigterm, write_bytes }
import ./script { lime, soda }

with scenarios

fn with_server(scenario: fn()) {
  scenarios.run(main, settings: ["--listen", "127.0.0.1:8090"], scenario)
}

// Sends a request on the named connection, which stays open, and returns the reply.
fn send(connection: Str, request: Str) -> Text {
  write_bytes(connection, "{request}\n", 1s).bytes().utf8_lossy().trim_end()
}

test "clients share the tanks" {
  with_server(() => {
    expect send("a", "new t 200L") == "ok"
    expect send("b", "new t 50L") == "err exists that name is taken"
    expect send("b", "drop t") == "ok"
    expect send("a", "drop t") == "err no_tank there's no such tank"
  })
}

test "tanks are listed by name" {
  with_server(() => {
    for tank in ["nano", "frag"] { expect send("a", "new {tank} 40L") == "ok" }
    expect send("b", "tanks") == "ok lines=2\nfrag\nnano"
  })
}

test "each tank has its own clock" {
  with_server(() => {
    for tank in ["one", "two"] { expect send("a", "new {tank} 200L") == "ok" }
    expect send("a", "run one 2h").starts_with("ok minute=120")
    expect send("b", "status one").starts_with("ok minute=120")
    expect send("b", "status two").starts_with("ok minute=0")
    expect send("b", each("status three", "run three 1m")).starts_with("err no_tank")
  })
}

test "a tank that's dropped leaves no doses or reactions to a new one of its name" {
  with_server(() => {
    set_up_two_part()
    for request in ["dose t soda 100ml", "remove t soda", "drop t", "new t 200L", soda, lime] {
      expect send("a", request) == "ok"
    }

    for request in ["dose t soda 100ml", "dose t lime 1ml"] { expect send("a", request) == "ok" }
    expect send("a", "history t") == """
      ok lines=2
      number=1 minute=0 additive=soda ml=100.000 source=manual
      number=2 minute=0 additive=lime ml=1.000 source=manual
      """
  })
}

test "help says how many lines follow" {
  with_server(() => {
    reply = send("a", "help")
    expect reply.starts_with("ok lines={reply.lines().size - 1}\nhelp\n")
    for verb in ["consumption", "guard", "warnings", "remove"] {
      expect reply.contains("\n{verb} TANK")
    }
  })
}

test "a line that isn't a command closes the connection, and the lines after it aren't run" {
  with_server(() => {
    reply = write_bytes("stranger", "HELO\nnew t 200L\n", 1s)
    expect reply.bytes() == "err unknown there's no such command; try help\n"
    expect reply.is_closed()
    expect send("a", "new t 200L") == "ok"
  })
}

test "a line that's too long is refused" {
  with_server(() => {
    expect send("a", "new t 200L".pad_end(1_024)) == "ok"
    expect send("a", "drop t".pad_end(1_025)) == "err too_long a line is at most 1024 bytes"
  })
}

test "when clients create the same tank at once, only one succeeds" {
  with_server(() => {
    replies = simulate(only: [], () => tasks.map_index(3, i => send("client-{i}", "new t 200L")))
    expect replies.count(reply => reply == "ok") == 1
    expect replies.count(reply => reply.starts_with("err exists")) == 2
  })
}

fn set_up_two_part() {
  for request in ["new t 200L", soda, lime, "react t soda lime"] {
    expect send("keeper", request) == "ok"
  }
}

test "scripts that dose at once share one limit" {
  with_server(() => {
    set_up_two_part()
    replies =
      simulate(only: [], () => tasks.map_index(3, i => send("client-{i}", "dose t soda 40ml")))
    expect replies.count(reply => reply == "ok") == 2
    expect replies.count(reply => reply.starts_with("err limit")) == 1
    expect send("keeper", "history t").starts_with("ok lines=2\n")
  })
}

test "of two reacting doses that are sent at once, only one is given" {
  with_server(() => {
    set_up_two_part()
    replies =
      simulate(only: [], () => tasks.map(["soda", "lime"], name => send(name, "dose t {name} 1ml")))
    expect replies.sorted() == ["err mixing an additive that it reacts with is still mixing", "ok"]
  })
}

test "of a removal and a target that are sent at once, only one is accepted" {
  with_server(() => {
    set_up_two_part()
    requests = ["remove t soda", "target t alkalinity 8 soda"]
    replies = simulate(only: [], () => tasks.map_index(2, i => send("client-{i}", requests[i])))
    is_removed = not send("keeper", "additives t").contains("name=soda")
    expect replies
      == if is_removed {
        ["ok", "err no_additive there's no such additive"]
      } else {
        ["err in_use a target uses that additive", "ok"]
      }
  })
}

test "scripts that each add an additive again and dose it still share one limit" {
  with_server(() => {
    set_up_two_part()
    expect send("keeper", "dose t soda 40ml") == "ok"
    replies = simulate(only: [], () => tasks.map_index(3, i => {
      for request in ["remove t soda", soda] { _ = send("client-{i}", request) }
      send("client-{i}", "dose t soda 40ml")
    }))

    expect replies.count(reply => reply == "ok") == 1
    expect send("keeper", "history t").starts_with("ok lines=2\n")
  })
}

test "of two far results that agree and are sent at once, one is held and the other confirms it" {
  with_server(() => {
    for request in ["new t 200L", "guard t alkalinity 7d 1", "test t alkalinity 8"] {
      expect send("keeper", request) == "ok"
    }

    replies =
      simulate(only: [], () => tasks.map_index(2, i => send("client-{i}", "test t alkalinity 10")))
    expect replies.sorted() == ["ok", "ok result=held"]
    expect send("keeper", "warnings t") == "ok lines=0"
  })
}

test "a reset that's refused says what to send" {
  with_server(() => {
    for request in ["new t 200L", "test t salinity 30"] { expect send("a", request) == "ok" }
    reply = send("a", "reset t")
    expect reply.starts_with("err unchecked") and reply.contains("reset TANK VOLUME")
    expect send("a", "reset t 200").starts_with("err bad_volume")
    expect send("a", "reset t 200L") == "ok"
  })
}

test "a shutdown doesn't wait for an idle client" {
  with_server(() => {
    expect send("a", "new t 200L") == "ok"
    since = checkpoint()
    send_sigterm()
    expect since.exit_codes() == [0]
    elapsed_ms = checkpoint().at - since.at
    expect elapsed_ms < 1000
  })
}
