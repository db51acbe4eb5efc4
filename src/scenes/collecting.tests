// Saving records, and reading them back.
import tasks
import server/scenarios { set_disk_fault, write_bytes }
import /src/main {
  fill_quota, query, restart_after_power_loss, send, send_all, shop_token, sign_in, with_server,
  without_messages,
}

with scenarios

test "a confirmed record survives a power failure, exactly as it was written" {
  with_server(() => {
    record = `{ "price" : 1.50e1, "name": "caf\u00e9 ☕" }`
    expect send("shop", "EVENT shop v1 buy {record}") == "OK 1"
    restart_after_power_loss()
    expect send("shop", `EVENT shop v1 buy {}`) == "OK 2"
    expect send("analyst", "RECORD shop v1 buy 1") == "{record}\nOK"
  })
}

test "a record keeps the spaces around it, and is found by no number but its own" {
  with_server(() => {
    expect send("shop", "EVENT shop v1 buy  \t\{} \t") == "OK 1"
    expect send("analyst", "RECORD shop v1 buy 1") == " \t\{} \t\nOK"
    expect send("analyst", "RECORD shop v1 buy 0").starts_with("ERR missing")
  })
}

test "a bad request is rejected, and the connection carries on" {
  with_server(() => {
    for (request, word) in [
      ("EVENT shop v1", "usage"),
      ("EVENT shop  buy \{}", "label"),
      ("EVENT shop {"v".repeat(101)} buy \{}", "label"),
      ("EVENT shop v{Char(u8(0x7f))} buy \{}", "label"),
      ("EVENT shop v1 buy", "record"),
      ("EVENT shop v1 buy [1]", "record"),
      (`EVENT shop v1 buy {"a":1,"a":2}`, "record"),
      ("EVENT shop v1 buy \{{" ".repeat(70_000)}}", "too_long"),
    ] {
      expect send("shop", request).starts_with("ERR {word} ")
    }

    expect send("analyst", "RECORD shop v1 buy first").starts_with("ERR usage")
    expect send("analyst", "RECORD shop v1 buy 1").starts_with("ERR missing")
    expect send("shop", `EVENT shop v1 buy {}`) == "OK 1"
  })
}

fn nested(depth: Int) -> Text { "{`{"a":`.repeat(depth)}1{"}".repeat(depth)}" }

test "a record may be 100 objects deep, and no deeper" {
  with_server(() => {
    expect send("shop", "EVENT shop v1 purchase {nested(100)}") == "OK 1"
    expect send("shop", "EVENT shop v1 purchase {nested(101)}").starts_with("ERR record ")
  })
}

test "a line that isn't a command closes the connection, and the lines after it aren't run" {
  with_server(() => {
    reply = write_bytes("shop", "HELLO\nEVENT shop v1 buy \{}\n", 1s)
    expect reply.bytes() == "ERR unknown there's no such command\n"
    expect reply.is_closed()
    expect send("analyst", "RECORD shop v1 buy 1").starts_with("ERR missing")
  })
}

test "records that are sent without waiting are answered in order, and a bad one spoils no others" {
  with_server(() => {
    lines = [
      `EVENT shop v1 buy {"n":1}`,
      "EVENT shop v2 buy \{\"n\":2}\r",
      `EVENT other v1 buy {"n":3}`,
      `EVENT shop v1 buy {"n":4}`,
      `EVENT shop v1 buy {"n":`,
      `EVENT shop v1 buy {"n":6}`,
      `EVENT shop v1 buy {"n":7}`,
    ]
    replies = without_messages(send("shop", lines.join("\n")))
    expect replies == ["OK 1", "OK 1", "ERR forbidden", "OK 2", "ERR record", "OK 3", "OK 4"]
    expect send("analyst", "RECORD shop v2 buy 1") == "\{\"n\":2}\nOK"
    expect query("RECORD shop v1 buy 4", ["n"]) == ["7"]
    expect query("PROFILES other", ["source"]).is_empty()
  })
}

test "a line that's too long is refused behind others too" {
  with_server(() => {
    lines = [60_000, 0, 65_537, 0].map(size => "EVENT shop v1 buy \{}".pad_end(size))
    replies = without_messages(send("shop", lines.join("\n")))
    expect replies == ["OK 1", "OK 2", "ERR too_long", "OK 3"]
  })
}

test "large records that are sent without waiting are all answered, in order" {
  with_server(() => {
    lines = List.filled(200, "EVENT shop v1 buy \{{" ".repeat(29_998)}}")
    expect send_all("shop", lines) == List.filled_by(200, i => "OK {i + 1}\n").join("")
  }, quota_mb: 10)
}

test "a record that can't be saved isn't confirmed or shown" {
  with_server(() => {
    set_disk_fault(:full)
    expect send("shop", `EVENT shop v1 buy {}`).starts_with("ERR down")
    expect send("analyst", "RECORD shop v1 buy 1").starts_with("ERR missing")
  })
}

test "records that arrive at once each get a number of their own" {
  with_server(() => {
    for i in 0..3 { sign_in("client-{i}", shop_token) }

    replies = simulate(only: [], () => {
      tasks.map_index(3, i => send("client-{i}", "EVENT shop v1 buy \{\"from\":{i}}"))
    })

    expect replies.sorted() == ["OK 1", "OK 2", "OK 3"]
    for i, reply in replies {
      expect send("analyst", "RECORD shop v1 buy {reply.trim_prefix("OK ")}")
        == "\{\"from\":{i}}\nOK"
    }
  })
}

test "a source that has used up its quota doesn't stop the others" {
  with_server(() => {
    fill_quota("shop", leaving: 0)
    expect send("shop", `EVENT shop v2 buy {}`) == "ERR quota the source has used up its quota"
    expect send("shop", `EVENT shop v0 fill {}`).starts_with("ERR quota")
    expect send("other", `EVENT other v1 buy {}`) == "OK 1"
    expect query("PROFILES shop", ["records"]) == ["20"]
  })
}
