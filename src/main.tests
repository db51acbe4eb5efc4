// These tests run the real main on a simulated network, disk and clock.
import tasks
import server/scenarios { power_loss, set_disk_fault, start, write_bytes }

with scenarios

fn with_server(scenario: fn()) {
  scenarios.run(main, settings: ["--listen", "127.0.0.1:8090"], scenario)
}

// Sends a request on the named connection, which stays open. Returns the reply, which is empty if
// there wasn't one.
fn send(connection: Str, request: Str) -> Text {
  write_bytes(connection, "{request}\n", 10s).bytes().utf8_lossy().trim_end()
}

// ## Collecting

test "a confirmed record survives a power failure, exactly as it was written" {
  with_server(() => {
    record = `{ "price" : 1.50e1, "name": "caf\u00e9 ☕" }`
    expect send("before", "EVENT shop v1 buy {record}") == "OK 1"
    power_loss()
    start([])
    expect send("after", `EVENT shop v1 buy {}`) == "OK 2"
    expect send("after", "RECORD shop v1 buy 1") == "{record}\nOK"
  })
}

test "a bad request is rejected, and the connection carries on" {
  with_server(() => {
    for (request, word) in [
      ("EVENT shop v1", "usage"),
      ("EVENT shop  buy \{}", "label"),
      ("EVENT shop {"v".repeat(101)} buy \{}", "label"),
      ("EVENT shop v1 buy", "record"),
      ("EVENT shop v1 buy [1]", "record"),
      (`EVENT shop v1 buy {"a":1,"a":2}`, "record"),
      ("EVENT shop v1 buy \{{" ".repeat(70_000)}}", "too_long"),
      ("RECORD shop v1 buy first", "usage"),
      ("RECORD shop v1 buy 1", "missing"),
    ] {
      expect send("client", request).starts_with("ERR {word} ")
    }

    expect send("client", `EVENT shop v1 buy {}`) == "OK 1"
  })
}

test "a line that isn't a command closes the connection, and the lines after it aren't run" {
  with_server(() => {
    reply = write_bytes("client", "HELLO\nEVENT shop v1 buy \{}\n", 1s)
    expect reply.bytes() == "ERR unknown there's no such command\n"
    expect reply.is_closed()
    expect send("reader", "RECORD shop v1 buy 1").starts_with("ERR missing")
  })
}

test "a record that can't be saved isn't confirmed or shown" {
  with_server(() => {
    set_disk_fault(:full)
    expect send("writer", `EVENT shop v1 buy {}`).starts_with("ERR down")
    expect send("reader", "RECORD shop v1 buy 1").starts_with("ERR missing")
  })
}

test "records that arrive at once each get a number of their own" {
  with_server(() => {
    replies = simulate(only: [], () => {
      tasks.map_index(3, i => send("client-{i}", "EVENT shop v1 buy \{\"from\":{i}}"))
    })

    expect replies.sorted() == ["OK 1", "OK 2", "OK 3"]
    for i, reply in replies {
      expect send("reader", "RECORD shop v1 buy {reply.trim_prefix("OK ")}")
        == "\{\"from\":{i}}\nOK"
    }
  })
}
