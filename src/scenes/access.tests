// Who may do what, and that a source learns nothing of another.
import server/scenarios { write_bytes }
import /src/main {
  declare, query, restart_after_power_loss, send, send_records, shop_token, with_server,
}

with scenarios

test "a connection that doesn't begin with a valid token is closed" {
  with_server(() => {
    for i, first in ["PROFILES", "AUTH", "AUTH ", "AUTH {shop_token}x", "AUTH {"a".repeat(2000)}"] {
      reply = write_bytes("stranger-{i}", "{first}\nPROFILES\n", 1s)
      expect reply.bytes() == "ERR auth the first line has to be AUTH and a valid token\n"
      expect reply.is_closed()
    }
  })
}

test "a source only sends its own records, and an analyst sends none" {
  with_server(() => {
    expect send("shop", `EVENT shop v1 buy {}`) == "OK 1"
    for request in [
      `EVENT other v1 buy {}`,
      "RECORD shop v1 buy 1",
      "PROFILES",
      "PROFILE shop v1 buy",
      "COMPARE shop v1 v1",
      "CHECK shop v1 v1",
      `REPORT shop sales {"buy":[]}`,
      "RETIRE shop sales",
      "REPORTS shop",
    ] {
      expect send("shop", request) == "ERR forbidden this token may not do that"
    }

    expect send("analyst", `EVENT shop v1 buy {}`).starts_with("ERR forbidden")
    expect query("PROFILES", ["source", "records"]) == ["shop 1"]
  })
}

// Returns all that the shop is told, as it asks about the other source and then passes its quota.
fn replies_to_shop<E>(other_source_acts: fn() fails E) -> List<Text> {
  var replies = List<Text>()
  with_server(() => {
    replies.push(send("shop", `EVENT shop v1 buy {"a":1}`))
    other_source_acts()
    for request in [
      `EVENT shop v1 buy {"a":2}`,
      `EVENT shop secret launch {"a":3}`,
      `EVENT other secret launch {}`,
      `EVENT other secret launch {`,
      "RECORD other secret launch 1",
      "PROFILES other",
      "PROFILE other secret launch",
      "COMPARE other v1 secret",
      "CHECK other v1 secret sales",
      "RETIRE other sales",
      "REPORTS other",
    ] {
      replies.push(send("shop", request))
    }

    restart_after_power_loss()
    for _ in 0..17 {
      replies.push(send("shop", "EVENT shop v1 buy \{{" ".repeat(60_000)}}"))
    }

    replies.push(send("shop", `EVENT shop v1 buy {}`))
  })

  replies
}

test "a source is told the same whether or not another has sent anything" {
  alone = replies_to_shop(() => {})
  expect alone.last_items(3) == ["OK 18", "ERR quota the source has used up its quota", "OK 19"]

  beside_another = replies_to_shop(() => {
    send_records("other v1 buy", 3, _ => "'a':1")
    declare("sales", `{"launch":["a"]}`, source: "other")
    replies =
      List.filled_by(17, _ => send("other", "EVENT other secret launch \{{" ".repeat(60_000)}}"))
    expect replies[15] == "OK 16" and replies[16].starts_with("ERR quota")
  })

  expect beside_another == alone
}
