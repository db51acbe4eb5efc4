// What PROFILE and PROFILES show, and that their counts match the saved records.
import tasks
import server/scenarios { wait }
import /src/fixtures { many_members }
import /src/main {
  query, send, send_all, send_records, settle_after_faults, shop_token, sign_in, with_server,
}

with scenarios

test "releases that run together keep separate profiles" {
  with_server(() => {
    for i in 0..3 { sign_in("client-{i}", shop_token) }

    senders = [
      `EVENT shop v1 buy {"price":5}`,
      `EVENT shop v2 buy {"price":"5","tax":1}`,
      `EVENT shop v1 buy {"price":0}`,
    ]
    simulate(only: [], () => { _ = tasks.map_index(3, i => send("client-{i}", senders[i])) })

    names = ["records", "field", "present", "kinds"]
    expect query("PROFILE shop v1 buy", names) == ["2", `price 2 {"number":2}`]
    expect query("PROFILE shop v2 buy", names) == ["1", `price 1 {"text":1}`, `tax 1 {"number":1}`]
    expect send("analyst", "PROFILE shop v3 buy").starts_with("ERR missing")
  })
}

test "a profile shows each field's usual values" {
  with_server(() => {
    for (id, price) in [("a", "0"), ("b", "9.5"), ("c", "9.5"), ("d", "30")] {
      _ = send("shop", "EVENT shop v1 buy \{\"id\":\"{id}\",\"price\":{price}}")
    }

    expect query("PROFILE shop v1 buy", ["field", "common", "amounts"])[1..]
      == ["id []", `price [{"value":"9.5","percent":50}] {"low":9.5,"median":9.5,"high":30}`]
  })
}

test "a profile says when its records came, and whether it has counted every field" {
  with_server(() => {
    names = ["fields", "has_uncounted_fields", "first_seen", "last_seen"]
    send_records("shop v1 buy", 1, _ => many_members(500))
    full = query("PROFILES", names)[0].words().list()
    expect full[..2] == ["500", "false"] and full[2] == full[3]

    wait(1m)
    send_records("shop v1 buy", 1, _ => "'late':1")
    over = query("PROFILES", names)[0].words().list()
    expect over[..2] == ["500", "true"] and over[2] == full[2] and over[3] > full[3]
    expect query("RECORD shop v1 buy 2", ["late"]) == ["1"]
  })
}

test "usual values go by the counts, though a rare form is sampled as fully as a common one" {
  with_server(() => {
    send_records("shop v1 buy", 500, i => if i % 5 == 0 { "'tip':2" } else { "'tip':0" })
    expect query("PROFILE shop v1 buy", ["common"])[1]
      == `[{"value":"0","percent":80},{"value":"2","percent":20}]`
  })
}

test "profiles are listed for everyone, for a source or for a release" {
  with_server(() => {
    all: List<Text> = ["other v1 buy", "shop v1 buy", "shop v1 view", "shop v10 buy"]
    for labels in all {
      expect send(labels.cut(' ').0, "EVENT {labels} \{}") == "OK 1"
    }

    names = ["source", "release", "event"]
    expect query("PROFILES", names) == all
    expect query("PROFILES shop", names) == all[1..]
    expect query("PROFILES shop v1", names) == all[1..3]
    expect query("PROFILES sho", names).is_empty()
  })
}

// This runs many times, with a crash, a power loss, a full disk or a failed sync at each step.
test "whatever fails, a record is saved with its count or not at all, and a confirmed one is kept" {
  with_server(() => {
    expect send("shop", `EVENT shop v1 buy {"a":1}`) == "OK 1"
    reply = simulate(() => send("shop", `EVENT shop v1 buy {"a":2}`))

    settle_after_faults()
    counts = query("PROFILE shop v1 buy", ["records", "present"])
    second = send("analyst", "RECORD shop v1 buy 2")
    was_saved = counts == ["2", "2"] and second == "\{\"a\":2}\nOK"
    was_dropped = counts == ["1", "1"] and second.starts_with("ERR missing")
    expect was_saved or (was_dropped and reply != "OK 2")
    expect send("analyst", "RECORD shop v1 buy 1") == "\{\"a\":1}\nOK"
  })
}

test "whatever fails during a batch, each confirmed number is its own record's" {
  with_server(() => {
    releases: List<Text> = ["v1", "v2", "v1"]
    lines = List.filled_by(3, i => "EVENT shop {releases[i]} buy \{\"from\":{i}}")

    replies = simulate(() => send_all("shop", lines))

    settle_after_faults()
    for i, reply in replies.lines() {
      number = reply.strip_prefix("OK ") else continue
      expect query("RECORD shop {releases[i]} buy {number}", ["from"]) == ["{i}"]
    }

    for release in query("PROFILES shop", ["release"]) {
      saved =
        ["1", "2", "3"].count(n => send("analyst", "RECORD shop {release} buy {n}").ends_with("OK"))
      expect query("PROFILE shop {release} buy", ["records", "present"]) == ["{saved}", "{saved}"]
    }
  })
}
