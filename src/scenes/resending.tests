// Records that have an event_id, and may be sent more than once.
import tasks
import server/scenarios { kill, power_loss, set_disk_fault, wait, write_bytes }
import /src/main {
  confirmations, declare, query, restart_after_power_loss, send, send_all, send_records,
  settle_after_faults, shop_token, sign_in, start_again, verdicts, with_id, with_server,
  without_messages,
}

with scenarios

test "a resent record gets its first number, and changes nothing in its profile" {
  with_server(() => {
    expect ["a1", "a2", "a1", "a3"].map(id => send("shop", with_id(id)))
      == ["OK 1", "OK 2", "OK 1", "OK 3"]
    expect query("PROFILE shop v1 purchase", ["records", "field", "present"])
      == ["3", "event_id 3", "price 3"]
    expect send("analyst", "RECORD shop v1 purchase 3")
      == `{"event_id":"a3","price":19.99}` + "\nOK"
    expect send("analyst", "RECORD shop v1 purchase 4").starts_with("ERR missing")

    profile = send("analyst", "PROFILE shop v1 purchase")
    wait(1s)
    expect send("shop", with_id("a2")) == "OK 2"
    expect send("analyst", "PROFILE shop v1 purchase") == profile
  })
}

test "a different record with a saved id is refused, since confirming it would lose it" {
  with_server(() => {
    first = with_id("a1")
    refusal = "ERR conflict a different record is already saved with that event_id\n"
    expect send_all("shop", [first, first.replace("19.99", "5"), first, "{first} ", with_id("a2")])
      == "OK 1\n{refusal}OK 1\n{refusal}OK 2\n"
    expect query("RECORD shop v1 purchase 1", ["price"]) == ["19.99"]
    expect query("PROFILES", ["records"]) == ["2"]
  })
}

test "a bad record gets its usual error whatever its id, and an id is known through its escapes" {
  with_server(() => {
    replies = [
      `{"event_id":"a1"}`,
      `{"event_id":"a1","a":1,"a":2}`,
      `{"event_id":"a1","N":1}`.replace("N", "n".repeat(257)),
      `{"event_id":"\u00611"}`,
      `{"event_id":"a1"}`,
    ].map(record => send("shop", "EVENT shop v1 purchase {record}"))
    expect without_messages(replies.join("\n"))
      == ["OK 1", "ERR record", "ERR path", "ERR conflict", "OK 1"]
  })
}

test "an id belongs to one source, release and event" {
  with_server(() => {
    expect send("shop", with_id("a1")) == "OK 1"
    for labels in ["shop v2 purchase", "shop v1 refund", "other v1 purchase"] {
      expect send_all(labels.cut(' ').0, [with_id("a2", labels), with_id("a1", labels)])
        == confirmations([1, 2])
    }
  })
}

test "a record without an id is saved each time that it's sent" {
  with_server(() => {
    lines = [
      `{"price":5}`,
      `{"event_id":7}`,
      `{"event_id":""}`,
      `{"meta":{"event_id":"a1"}}`,
      `{"event_id":"X"}`.replace("X", "x".repeat(101)),
      `{"event_id":"X"}`.replace("X", "x".repeat(100)),
    ].flat_map(text => List.filled(2, "EVENT shop v1 purchase {text}"))
    expect send_all("shop", lines) == confirmations([1, 2, 3, 4, 5, 6, 7, 8, 9, 10, 11, 11])
  })
}

test "resends are known among lines sent without waiting, and on two connections at once" {
  with_server(() => {
    expect send_all("shop", ["a1", "a1", "a1", "a2"].map(id => with_id(id)))
      == confirmations([1, 1, 1, 2])

    sign_in("twin", shop_token)
    lines = List.filled_by(1000, i => with_id("b{i + 1}"))
    replies = tasks.map(["shop", "twin"], connection => send_all(connection, lines))
    expect replies == List.filled(2, confirmations(List.filled_by(1000, i => i + 3)))
    expect query("PROFILES", ["records"]) == ["1002"]
  })
}

test "of the records that race for one id, just the copies of the saved one are confirmed" {
  with_server(() => {
    for i in 0..3 { sign_in("client-{i}", shop_token) }

    lines = ["1", "1", "2"].map(price => with_id("a1").replace("19.99", price))
    replies = simulate(only: [], () => tasks.map_index(3, i => send("client-{i}", lines[i])))

    saved = send("analyst", "RECORD shop v1 purchase 1").trim_suffix("\nOK")
    for i, reply in replies {
      expect if lines[i].ends_with(saved) {
        reply == "OK 1"
      } else {
        reply.starts_with("ERR conflict")
      }
    }

    expect query("PROFILES", ["records"]) == ["1"]
  })
}

test "ids are remembered after a kill or a power failure" {
  loses_power = each(false, true)
  with_server(() => {
    expect send_all("shop", ["a1", "a2"].map(id => with_id(id))) == confirmations([1, 2])
    if loses_power { power_loss() } else { kill() }
    start_again()
    expect ["a2", "a1", "a3"].map(id => send("shop", with_id(id))) == ["OK 2", "OK 1", "OK 3"]
  })
}

test "a resend isn't confirmed while its first copy is still on its way to the disk" {
  with_server(() => {
    sign_in("twin", shop_token)
    set_disk_fault(:slow(2s))
    for connection in ["shop", "twin"] {
      expect write_bytes(connection, "{with_id("a1")}\n", 200ms).bytes().is_empty()
    }

    for connection in ["shop", "twin"] {
      expect write_bytes(connection, "", 10s).bytes() == "OK 1\n"
    }
  })
}

test "a record that couldn't be saved leaves no id, so its resend isn't confirmed" {
  with_server(() => {
    sign_in("twin", shop_token)
    set_disk_fault(:full)
    for connection in ["shop", "twin"] {
      expect send(connection, with_id("a1")).starts_with("ERR down")
    }
  })
}

test "whatever fails, sending everything again saves each record once, under its confirmed number" {
  with_server(() => {
    sign_in("twin", shop_token)
    lines = ["a1", "a2"].map(id => with_id(id))
    replies = simulate(() => tasks.map(["shop", "twin"], connection => send_all(connection, lines)))

    settle_after_faults()
    restart_after_power_loss()
    confirmed = replies.flat_map(reply => reply.lines().filter(line => line.starts_with("OK")))
    for line in confirmed {
      number = line.trim_prefix("OK ")
      expect query("RECORD shop v1 purchase {number}", ["event_id"]) == ["a{number}"]
    }

    expect send_all("shop", lines) == confirmations([1, 2])
    expect query("PROFILE shop v1 purchase", ["records", "present"]) == ["2", "2", "2"]
  })
}

test "one purchase that's caught in a retry loop doesn't break a report" {
  with_server(() => {
    declare("promos", `{"purchase":["coupon"]}`)
    send_records("shop v1 purchase", 300, i => {
      "'event_id':'p{i + 1}','price':19.99{if i % 2 == 1 { ",'coupon':'SAVE'" } else { "" }}"
    })

    send_records("shop v2 purchase", 150, _ => "'event_id':'a1','price':19.99")
    expect query("PROFILES shop v2", ["records"]) == ["1"]
    expect verdicts() == ["promos unsure, purchase too_few, purchase undecided coupon"]
  })
}

test "a release that sends undefined as a third of its ids keeps those purchases" {
  with_server(() => {
    declare("revenue", `{"purchase":["price"]}`)
    send_records("shop v1 purchase", 600, i => {
      "'event_id':'o{i + 1}','price':{10 + (i + 1) % 90}.99"
    })

    lines = List.filled_by(600, i => {
      (id, point) = if (i + 1) % 3 == 0 { ("undefined", "") } else { ("n{i + 1}", ".") }
      with_id(id, "shop v2 purchase").replace("19.99", "{10 + (i + 1) % 90}{point}99")
    })

    expect send_all("shop", lines) == confirmations(List.filled_by(600, i => i + 1))
    expect verdicts() == ["revenue unsure, purchase undecided price"]
  })
}
