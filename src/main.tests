// These tests run the real main on a simulated network, disk and clock.
import json
import tasks
import server/scenarios {
  close, kill, power_loss, set_disk_fault, start, wait, write_bytes, write_bytes_until,
}
import ./fixtures { many_members, object, shuffle_odds }

with scenarios

const shop_token = "token-for-the-shop-0123"
const other_token = "token-for-another-01234"
const analyst_token = "token-for-an-analyst-01"

// ## The server and its connections

// The connections "shop", "other" and "analyst" are signed in.
fn with_server(scenario: fn(), quota_mb: Int = 1) {
  tokens = "source.shop:{shop_token},source.other:{other_token},analyst.ann:{analyst_token}"
  scenarios.run(
    main,
    settings: ["--listen", "127.0.0.1:8090", "--quota-mb", "{quota_mb}", "TOKENS={tokens}"],
    () => {
      sign_in_everyone()
      scenario()
    },
  )
}

// Sends a request on the named connection, which stays open. Returns the reply, which is empty if
// there wasn't one.
fn send(connection: Str, request: Str) -> Text {
  write_bytes(connection, "{request}\n", 10s).bytes().utf8_lossy().trim_end()
}

// Sends these requests at once, and returns when each has a reply or the connection has closed.
fn send_all(connection: Str, requests: [Text]) -> Text {
  reply = write_bytes_until(
    connection,
    "{requests.join("\n")}\n",
    1m,
    so_far => so_far.bytes().count(byte => byte == '\n') == requests.size,
  )
  reply.bytes().utf8_lossy()
}

fn sign_in(connection: Str, token: Str) { expect send(connection, "AUTH {token}") == "OK" }

fn sign_in_everyone() {
  sign_in("shop", shop_token)
  sign_in("other", other_token)
  sign_in("analyst", analyst_token)
}

fn restart_after_power_loss() {
  power_loss()
  start_again()
}

fn start_again() {
  start([])
  for connection in ["shop", "other", "analyst"] { close(connection) }

  sign_in_everyone()
}

// A record whose connection was reset may still be on its way to the disk, and would then arrive
// between two of the test's reads.
fn settle_after_faults() {
  wait(10s)
  close("analyst")  // A crash may have broken it.
  sign_in("analyst", analyst_token)
}

// ## What a source sends

// Sends records with these labels, without waiting for each reply. `members` is given each record's
// position, and returns the members of its `object`.
fn send_records(labels: Str, count: Int, members: fn(Int) -> Text) {
  lines = List.filled_by(count, i => "EVENT {labels} {object(members(i))}")
  expect send_all(labels.cut(' ').0, lines).count("OK ") == count
}

// Sends a purchase for each price, which is in JSON with ' for each ", or is "" if it has none.
fn send_prices(release: Str, prices: [Text]) {
  send_records("shop {release} purchase", prices.size, i => {
    if prices[i].is_empty() { "" } else { "'price':{prices[i]}" }
  })
}

// Repeats each price the number of times that comes with it.
fn runs(counted: [(Int, Str)]) -> List<Text> {
  counted.flat_map(((count, price)) => List.filled(count, "{price}"))
}

// Returns the line that sends a purchase with this event_id.
fn with_id(id: Str, labels: Str = "shop v1 purchase") -> Text {
  "EVENT {labels} \{\"event_id\":\"{id}\",\"price\":19.99}"
}

fn confirmations(numbers: [Int]) -> Text { numbers.map(number => "OK {number}\n").join("") }

// Returns each line of some replies as "OK n" or "ERR word".
fn without_messages(replies: Str) -> List<Text> {
  replies.lines().map(line => line.words().list()[..2].join(" "))
}

// Sends 20 records, which use up all but `leaving` bytes of a quota of 1 MB.
fn fill_quota(source: Str, leaving: Int) {
  labels = "{source}v0fill".size
  for number in 1..=20 {
    new_profile = if number == 1 { 16 + labels } else { 0 }
    padding = " ".repeat((1_000_000 - leaving) / 20 - new_profile - labels - "\{}".size)
    expect send(source, "EVENT {source} v0 fill \{{padding}}") == "OK {number}"
  }
}

// ## What an analyst asks

fn declare(name: Str, reads: Str, source: Str = "shop") {
  expect send("analyst", "REPORT {source} {name} {reads}") == "OK"
}

// Sends a query, and returns the lines before its closing OK.
fn reply_lines(request: Str) -> List<Text> {
  var lines = send("analyst", request).lines().map(line => "{line}")
  expect lines.pop() == "OK"
  lines
}

// Sends a query, and returns the named members of each line in its reply, with spaces between them.
fn query(request: Str, names: [Str]) -> List<Text> {
  reply_lines(request).map(line => {
    document = json.parse(line)
    members = names.filter_map(name => document.root().get(name))
    members
      .map(member => if member.as_text() is some(text) { "{text}" } else { member.json() })
      .join(" ")
  })
}

data ShownVerdict is json.Json { report: Text, status: Text, reasons: List<ShownReason> }
data ShownReason { event: Text, why: Text, field: Text?, new_field: Text?, summary: Text }

// Returns each verdict as its report and status, and then its reasons without their summaries.
fn verdicts(arguments: Str = "shop v1 v2") -> List<Text> {
  reply_lines("CHECK {arguments}").map(line => {
    verdict = json.decode_strict<ShownVerdict>(line)
    reasons = verdict.reasons.map(reason => {
      paths = [reason.field, reason.new_field].filter_map(path => path.map(each => " {each}"))
      ", {reason.event} {reason.why}{paths.join("")}"
    })

    "{verdict.report} {verdict.status}{reasons.join("")}"
  })
}

// ## Collecting

test "a confirmed record survives a power failure, exactly as it was written" {
  with_server(() => {
    record = `{ "price" : 1.50e1, "name": "caf\u00e9 ☕" }`
    expect send("shop", "EVENT shop v1 buy {record}") == "OK 1"
    restart_after_power_loss()
    expect send("shop", `EVENT shop v1 buy {}`) == "OK 2"
    expect send("analyst", "RECORD shop v1 buy 1") == "{record}\nOK"
  })
}

test "a record keeps the spaces around it, and is found by no number but its own" {
  with_server(() => {
    expect send("shop", "EVENT shop v1 buy  \t\{} \t") == "OK 1"
    expect send("analyst", "RECORD shop v1 buy 1") == " \t\{} \t\nOK"
    expect send("analyst", "RECORD shop v1 buy 0").starts_with("ERR missing")
  })
}

test "a bad request is rejected, and the connection carries on" {
  with_server(() => {
    for (request, word) in [
      ("EVENT shop v1", "usage"),
      ("EVENT shop  buy \{}", "label"),
      ("EVENT shop {"v".repeat(101)} buy \{}", "label"),
      ("EVENT shop v{Char(u8(0x7f))} buy \{}", "label"),
      ("EVENT shop v1 buy", "record"),
      ("EVENT shop v1 buy [1]", "record"),
      (`EVENT shop v1 buy {"a":1,"a":2}`, "record"),
      ("EVENT shop v1 buy \{{" ".repeat(70_000)}}", "too_long"),
    ] {
      expect send("shop", request).starts_with("ERR {word} ")
    }

    expect send("analyst", "RECORD shop v1 buy first").starts_with("ERR usage")
    expect send("analyst", "RECORD shop v1 buy 1").starts_with("ERR missing")
    expect send("shop", `EVENT shop v1 buy {}`) == "OK 1"
  })
}

test "a line that isn't a command closes the connection, and the lines after it aren't run" {
  with_server(() => {
    reply = write_bytes("shop", "HELLO\nEVENT shop v1 buy \{}\n", 1s)
    expect reply.bytes() == "ERR unknown there's no such command\n"
    expect reply.is_closed()
    expect send("analyst", "RECORD shop v1 buy 1").starts_with("ERR missing")
  })
}

test "records that are sent without waiting are answered in order, and a bad one spoils no others" {
  with_server(() => {
    lines = [
      `EVENT shop v1 buy {"n":1}`,
      "EVENT shop v2 buy \{\"n\":2}\r",
      `EVENT other v1 buy {"n":3}`,
      `EVENT shop v1 buy {"n":4}`,
      `EVENT shop v1 buy {"n":`,
      `EVENT shop v1 buy {"n":6}`,
      `EVENT shop v1 buy {"n":7}`,
    ]
    replies = without_messages(send("shop", lines.join("\n")))
    expect replies == ["OK 1", "OK 1", "ERR forbidden", "OK 2", "ERR record", "OK 3", "OK 4"]
    expect send("analyst", "RECORD shop v2 buy 1") == "\{\"n\":2}\nOK"
    expect query("RECORD shop v1 buy 4", ["n"]) == ["7"]
    expect query("PROFILES other", ["source"]).is_empty()
  })
}

test "a line that's too long is refused behind others too" {
  with_server(() => {
    lines = [60_000, 0, 65_537, 0].map(size => "EVENT shop v1 buy \{}".pad_end(size))
    replies = without_messages(send("shop", lines.join("\n")))
    expect replies == ["OK 1", "OK 2", "ERR too_long", "OK 3"]
  })
}

test "large records that are sent without waiting are all answered, in order" {
  with_server(() => {
    lines = List.filled(200, "EVENT shop v1 buy \{{" ".repeat(29_998)}}")
    expect send_all("shop", lines) == List.filled_by(200, i => "OK {i + 1}\n").join("")
  }, quota_mb: 10)
}

test "a record that can't be saved isn't confirmed or shown" {
  with_server(() => {
    set_disk_fault(:full)
    expect send("shop", `EVENT shop v1 buy {}`).starts_with("ERR down")
    expect send("analyst", "RECORD shop v1 buy 1").starts_with("ERR missing")
  })
}

test "records that arrive at once each get a number of their own" {
  with_server(() => {
    for i in 0..3 { sign_in("client-{i}", shop_token) }

    replies = simulate(only: [], () => {
      tasks.map_index(3, i => send("client-{i}", "EVENT shop v1 buy \{\"from\":{i}}"))
    })

    expect replies.sorted() == ["OK 1", "OK 2", "OK 3"]
    for i, reply in replies {
      expect send("analyst", "RECORD shop v1 buy {reply.trim_prefix("OK ")}")
        == "\{\"from\":{i}}\nOK"
    }
  })
}

test "a source that has used up its quota doesn't stop the others" {
  with_server(() => {
    fill_quota("shop", leaving: 0)
    expect send("shop", `EVENT shop v2 buy {}`) == "ERR quota the source has used up its quota"
    expect send("shop", `EVENT shop v0 fill {}`).starts_with("ERR quota")
    expect send("other", `EVENT other v1 buy {}`) == "OK 1"
    expect query("PROFILES shop", ["records"]) == ["20"]
  })
}

// ## Resending

test "a resent record gets its first number, and changes nothing in its profile" {
  with_server(() => {
    expect ["a1", "a2", "a1", "a3"].map(id => send("shop", with_id(id)))
      == ["OK 1", "OK 2", "OK 1", "OK 3"]
    expect query("PROFILE shop v1 purchase", ["records", "field", "present"])
      == ["3", "event_id 3", "price 3"]
    expect send("analyst", "RECORD shop v1 purchase 3")
      == `{"event_id":"a3","price":19.99}` + "\nOK"
    expect send("analyst", "RECORD shop v1 purchase 4").starts_with("ERR missing")

    profile = send("analyst", "PROFILE shop v1 purchase")
    wait(1s)
    expect send("shop", with_id("a2")) == "OK 2"
    expect send("analyst", "PROFILE shop v1 purchase") == profile
  })
}

test "a different record with a saved id is refused, since confirming it would lose it" {
  with_server(() => {
    first = with_id("a1")
    refusal = "ERR conflict a different record is already saved with that event_id\n"
    expect send_all("shop", [first, first.replace("19.99", "5"), first, "{first} ", with_id("a2")])
      == "OK 1\n{refusal}OK 1\n{refusal}OK 2\n"
    expect query("RECORD shop v1 purchase 1", ["price"]) == ["19.99"]
    expect query("PROFILES", ["records"]) == ["2"]
  })
}

test "an id belongs to one source, release and event" {
  with_server(() => {
    expect send("shop", with_id("a1")) == "OK 1"
    for labels in ["shop v2 purchase", "shop v1 refund", "other v1 purchase"] {
      expect send_all(labels.cut(' ').0, [with_id("a2", labels), with_id("a1", labels)])
        == confirmations([1, 2])
    }
  })
}

test "a record without an id is saved each time that it's sent" {
  with_server(() => {
    lines = [
      `{"price":5}`,
      `{"event_id":7}`,
      `{"event_id":""}`,
      `{"meta":{"event_id":"a1"}}`,
      `{"event_id":"X"}`.replace("X", "x".repeat(101)),
      `{"event_id":"X"}`.replace("X", "x".repeat(100)),
    ].flat_map(text => List.filled(2, "EVENT shop v1 purchase {text}"))
    expect send_all("shop", lines) == confirmations([1, 2, 3, 4, 5, 6, 7, 8, 9, 10, 11, 11])
  })
}

test "resends are known among lines sent without waiting, and on two connections at once" {
  with_server(() => {
    expect send_all("shop", ["a1", "a1", "a1", "a2"].map(id => with_id(id)))
      == confirmations([1, 1, 1, 2])

    sign_in("twin", shop_token)
    lines = List.filled_by(1000, i => with_id("b{i + 1}"))
    replies = tasks.map(["shop", "twin"], connection => send_all(connection, lines))
    expect replies == List.filled(2, confirmations(List.filled_by(1000, i => i + 3)))
    expect query("PROFILES", ["records"]) == ["1002"]
  })
}

test "of the records that race for one id, just the copies of the saved one are confirmed" {
  with_server(() => {
    for i in 0..3 { sign_in("client-{i}", shop_token) }

    lines = ["1", "1", "2"].map(price => with_id("a1").replace("19.99", price))
    replies = simulate(only: [], () => tasks.map_index(3, i => send("client-{i}", lines[i])))

    saved = send("analyst", "RECORD shop v1 purchase 1").trim_suffix("\nOK")
    for i, reply in replies {
      expect if lines[i].ends_with(saved) {
        reply == "OK 1"
      } else {
        reply.starts_with("ERR conflict")
      }
    }

    expect query("PROFILES", ["records"]) == ["1"]
  })
}

test "ids are remembered after a kill or a power failure" {
  loses_power = each(false, true)
  with_server(() => {
    expect send_all("shop", ["a1", "a2"].map(id => with_id(id))) == confirmations([1, 2])
    if loses_power { power_loss() } else { kill() }
    start_again()
    expect ["a2", "a1", "a3"].map(id => send("shop", with_id(id))) == ["OK 2", "OK 1", "OK 3"]
  })
}

test "a resend isn't confirmed while its first copy is still on its way to the disk" {
  with_server(() => {
    sign_in("twin", shop_token)
    set_disk_fault(:slow(2s))
    for connection in ["shop", "twin"] {
      expect write_bytes(connection, "{with_id("a1")}\n", 200ms).bytes().is_empty()
    }

    for connection in ["shop", "twin"] {
      expect write_bytes(connection, "", 10s).bytes() == "OK 1\n"
    }
  })
}

test "a record that couldn't be saved leaves no id, so its resend isn't confirmed" {
  with_server(() => {
    sign_in("twin", shop_token)
    set_disk_fault(:full)
    for connection in ["shop", "twin"] {
      expect send(connection, with_id("a1")).starts_with("ERR down")
    }
  })
}

test "whatever fails, sending everything again saves each record once, under its confirmed number" {
  with_server(() => {
    sign_in("twin", shop_token)
    lines = ["a1", "a2"].map(id => with_id(id))
    replies = simulate(() => tasks.map(["shop", "twin"], connection => send_all(connection, lines)))

    settle_after_faults()
    restart_after_power_loss()
    confirmed = replies.flat_map(reply => reply.lines().filter(line => line.starts_with("OK")))
    for line in confirmed {
      number = line.trim_prefix("OK ")
      expect query("RECORD shop v1 purchase {number}", ["event_id"]) == ["a{number}"]
    }

    expect send_all("shop", lines) == confirmations([1, 2])
    expect query("PROFILE shop v1 purchase", ["records", "present"]) == ["2", "2", "2"]
  })
}

test "one purchase that's caught in a retry loop doesn't break a report" {
  with_server(() => {
    declare("promos", `{"purchase":["coupon"]}`)
    send_records("shop v1 purchase", 300, i => {
      "'event_id':'p{i + 1}','price':19.99{if i % 2 == 1 { ",'coupon':'SAVE'" } else { "" }}"
    })

    send_records("shop v2 purchase", 150, _ => "'event_id':'a1','price':19.99")
    expect query("PROFILES shop v2", ["records"]) == ["1"]
    expect verdicts() == ["promos unsure, purchase too_few, purchase undecided coupon"]
  })
}

test "a release that sends undefined as a third of its ids keeps those purchases" {
  with_server(() => {
    declare("revenue", `{"purchase":["price"]}`)
    send_records("shop v1 purchase", 600, i => {
      "'event_id':'o{i + 1}','price':{10 + (i + 1) % 90}.99"
    })

    lines = List.filled_by(600, i => {
      (id, point) = if (i + 1) % 3 == 0 { ("undefined", "") } else { ("n{i + 1}", ".") }
      with_id(id, "shop v2 purchase").replace("19.99", "{10 + (i + 1) % 90}{point}99")
    })

    expect send_all("shop", lines) == confirmations(List.filled_by(600, i => i + 1))
    expect verdicts() == ["revenue unsure, purchase undecided price"]
  })
}

// ## Profiles

test "releases that run together keep separate profiles" {
  with_server(() => {
    for i in 0..3 { sign_in("client-{i}", shop_token) }

    senders = [
      `EVENT shop v1 buy {"price":5}`,
      `EVENT shop v2 buy {"price":"5","tax":1}`,
      `EVENT shop v1 buy {"price":0}`,
    ]
    simulate(only: [], () => { _ = tasks.map_index(3, i => send("client-{i}", senders[i])) })

    names = ["records", "field", "present", "kinds"]
    expect query("PROFILE shop v1 buy", names) == ["2", `price 2 {"number":2}`]
    expect query("PROFILE shop v2 buy", names) == ["1", `price 1 {"text":1}`, `tax 1 {"number":1}`]
    expect send("analyst", "PROFILE shop v3 buy").starts_with("ERR missing")
  })
}

test "a profile shows each field's usual values" {
  with_server(() => {
    for (id, price) in [("a", "0"), ("b", "9.5"), ("c", "9.5"), ("d", "30")] {
      _ = send("shop", "EVENT shop v1 buy \{\"id\":\"{id}\",\"price\":{price}}")
    }

    expect query("PROFILE shop v1 buy", ["field", "common", "amounts"])[1..]
      == ["id []", `price [{"value":"9.5","percent":50}] {"low":9.5,"median":9.5,"high":30}`]
  })
}

test "a profile says when its records came, and whether it has counted every field" {
  with_server(() => {
    names = ["fields", "has_uncounted_fields", "first_seen", "last_seen"]
    send_records("shop v1 buy", 1, _ => many_members(500))
    full = query("PROFILES", names)[0].words().list()
    expect full[..2] == ["500", "false"] and full[2] == full[3]

    wait(1m)
    send_records("shop v1 buy", 1, _ => "'late':1")
    over = query("PROFILES", names)[0].words().list()
    expect over[..2] == ["500", "true"] and over[2] == full[2] and over[3] > full[3]
    expect query("RECORD shop v1 buy 2", ["late"]) == ["1"]
  })
}

test "usual values go by the counts, though a rare form is sampled as fully as a common one" {
  with_server(() => {
    send_records("shop v1 buy", 500, i => if i % 5 == 0 { "'tip':2" } else { "'tip':0" })
    expect query("PROFILE shop v1 buy", ["common"])[1]
      == `[{"value":"0","percent":80},{"value":"2","percent":20}]`
  })
}

test "profiles are listed for everyone, for a source or for a release" {
  with_server(() => {
    all: List<Text> = ["other v1 buy", "shop v1 buy", "shop v1 view", "shop v10 buy"]
    for labels in all {
      expect send(labels.cut(' ').0, "EVENT {labels} \{}") == "OK 1"
    }

    names = ["source", "release", "event"]
    expect query("PROFILES", names) == all
    expect query("PROFILES shop", names) == all[1..]
    expect query("PROFILES shop v1", names) == all[1..3]
    expect query("PROFILES sho", names).is_empty()
  })
}

// This runs many times, with a crash, a power loss, a full disk or a failed sync at each step.
test "whatever fails, a record is saved with its count or not at all, and a confirmed one is kept" {
  with_server(() => {
    expect send("shop", `EVENT shop v1 buy {"a":1}`) == "OK 1"
    reply = simulate(() => send("shop", `EVENT shop v1 buy {"a":2}`))

    settle_after_faults()
    counts = query("PROFILE shop v1 buy", ["records", "present"])
    second = send("analyst", "RECORD shop v1 buy 2")
    was_saved = counts == ["2", "2"] and second == "\{\"a\":2}\nOK"
    was_dropped = counts == ["1", "1"] and second.starts_with("ERR missing")
    expect was_saved or (was_dropped and reply != "OK 2")
    expect send("analyst", "RECORD shop v1 buy 1") == "\{\"a\":1}\nOK"
  })
}

test "whatever fails during a batch, each confirmed number is its own record's" {
  with_server(() => {
    releases: List<Text> = ["v1", "v2", "v1"]
    lines = List.filled_by(3, i => "EVENT shop {releases[i]} buy \{\"from\":{i}}")

    replies = simulate(() => send_all("shop", lines))

    settle_after_faults()
    for i, reply in replies.lines() {
      number = reply.strip_prefix("OK ") else continue
      expect query("RECORD shop {releases[i]} buy {number}", ["from"]) == ["{i}"]
    }

    for release in query("PROFILES shop", ["release"]) {
      saved =
        ["1", "2", "3"].count(n => send("analyst", "RECORD shop {release} buy {n}").ends_with("OK"))
      expect query("PROFILE shop {release} buy", ["records", "present"]) == ["{saved}", "{saved}"]
    }
  })
}

// ## A plain model

type Source = shop | other
type Release = v1 | v10
type Member = a | ab | b

// A record's event_id.
table Tag   | sent: Str         | is_id: Bool {
  x         | "x"               | true
  xy        | "xy"              | true
  undefined | "undefined"       | false
  object    | "[object Object]" | false
}

// A large record takes a third of the `room` that each source is left.
data Sent { source: Source, release: Release, members: Set<Member>, is_large: Bool, tag: Tag? }
type Lines = List<Sent> where it.size <= 5
type Action = both_send(shop: Lines, other: Lines) | resend_all | lose_power
type Actions = List<Action> where it.size <= 5

data Saved { labels: Text, members: Set<Member>, id: Int, tag: Tag?, text: Text }

const room = 6_000

// Each member's value is `id`, so that a record can't be mistaken for another.
fn Sent.to_saved(self, id: Int) -> Saved {
  var members = @members.map(member => "\"{member}\":{id}")
  if @tag is some(tag) { members.push("\"event_id\":\"{tag.sent}\"") }
  padding = if @is_large { " ".repeat(room / 3) } else { "" }
  text = "\{{members.join(",")}{padding}}"
  Saved { labels: "{@source} {@release} buy", members: @members, id, tag: @tag, text }
}

// README.md's rule, for records that are too few to fill a sample.
fn total_charge(own: [Saved]) -> Int {
  var total = 0
  for i, record in own {
    labels = record.labels.replace(" ", "").size
    earlier = own[..i].filter(each => each.labels == record.labels)
    total += max(16, labels + record.text.size)
    if earlier.is_empty() { total += 16 + labels }
    for member in record.members {
      if not earlier.any(each => each.members.has(member)) { total += 32 * (16 + member.name.size) }
      total += 16 + labels + member.name.size + "{record.id}".size
    }

    if record.tag is some(tag) {
      if earlier.all(each => each.tag is none) { total += 32 * (16 + "event_id".size) }
      total += 16 + labels + "event_id".size + tag.sent.size  // for its sample
      if tag.is_id { total += 16 + labels + tag.sent.size }
    }
  }

  total
}

// Returns the start of the reply that a source should get. `own` has only that source's records.
fn offer(edit own: List<Saved>, source: Source, record: Saved) -> Text {
  if not record.labels.starts_with("{source} ") { return "ERR forbidden" }
  for i, earlier in own.filter(each => each.labels == record.labels) {
    if record.tag?.is_id == true and record.tag == earlier.tag {
      return if record.text == earlier.text { "OK {i + 1}" } else { "ERR conflict" }
    }
  }

  if total_charge(own + [record]) > room { return "ERR quota" }
  own.push(record)
  "OK {own.count(each => each.labels == record.labels)}"
}

fn expect_profile(labels: Str, saved: [Saved]) {
  for i, record in saved {
    expect send("analyst", "RECORD {labels} {i + 1}") == "{record.text}\nOK"
  }

  expect send("analyst", "RECORD {labels} {saved.size + 1}").starts_with("ERR missing")
  if saved.is_empty() {
    expect send("analyst", "PROFILE {labels}").starts_with("ERR missing")
    return
  }

  var counts: List<Text> = ["{saved.size}"]
  for member in Member.all {
    present = saved.count(record => record.members.has(member))
    if present > 0 { counts.push("{member} {present}") }
  }

  tagged = saved.count(record => record.tag is not none)
  if tagged > 0 { counts.push("event_id {tagged}") }

  expect query("PROFILE {labels}", ["records", "field", "present"]) == counts
}

test "the server agrees with a plain list of each source's records" (actions: Actions) {
  set_time_limit(120s)
  with_server(() => {
    for source in Source.all { fill_quota(source.name, leaving: room) }

    var model = [List<Saved>(), List<Saved>()], id = 0
    var history = [List<Saved>(), List<Saved>()]
    for action in actions {
      var outgoing = [List<Saved>(), List<Saved>()]
      match action {
        :both_send(from_shop, from_other) => for at, lines in [from_shop, from_other] {
          for sent in lines {
            id += 1
            outgoing[at].push(sent.to_saved(id))
          }

          history[at].extend(outgoing[at])
        }
        :resend_all => outgoing = copy history
        :lose_power => {
          restart_after_power_loss()
          continue
        }
      }

      var requests = [List<Text>(), List<Text>()], expected = [List<Text>(), List<Text>()]
      for at, lines in outgoing {
        for record in lines {
          requests[at].push("EVENT {record.labels} {record.text}\n")
          expected[at].push(offer(edit model[at], Source.all[at], record))
        }
      }

      replies = tasks.map_index(
        2,
        at => write_bytes(Source.all[at].name, requests[at].join(""), 1s).bytes().utf8_lossy(),
      )
      for at, reply in replies { expect without_messages(reply) == expected[at] }
    }

    for source in Source.all {
      for release in Release.all {
        labels = "{source} {release} buy"
        expect_profile(labels, model[Int(source)].filter(record => record.labels == labels))
      }
    }
  })
}

// ## Comparing

// Returns the values that the first finding shows for "old" or "new".
fn example_values(side: Str) -> List<Text> {
  shown = json.decode<ShownSide>(query("COMPARE shop v1 v2", [side])[1])
  shown.examples.map(example => example.value)
}

data ShownSide is json.Json { examples: List<ShownValue> }
data ShownValue { value: Text }

test "a missing field comes with examples from both releases" {
  with_server(() => {
    send_records("shop v1 buy", 100, i => "'id':1,'coupon':'C{i % 2}'")
    send_records("shop v2 buy", 99, _ => "'id':1")
    expect query("COMPARE shop v1 v2", ["finding", "summary"]) == [
      "1 finding.",
      "undecided coupon is in 100 of 100 old records and 0 of 99 new ones, which is too few to judge by.",
    ]

    send_records("shop v2 buy", 1, _ => "'id':1")
    expect query("COMPARE shop v1 v2 buy", ["finding", "field"])[1..] == ["missing coupon"]
    expect query("COMPARE shop v1 v2 buy", ["old"])[1]
      == `{"present":100,"kinds":{"text":100},"examples":[`
        + `{"record":21,"kind":"text","value":"C0"},{"record":2,"kind":"text","value":"C1"}]}`
    expect query("COMPARE shop v1 v2 buy", ["new"])[1]
      == `{"present":0,"kinds":{},"examples":[],"absent_from":100}`
  })
}

test "every event of either release is compared, and a mistyped name isn't taken for no change" {
  with_server(() => {
    for labels in ["shop v1 buy", "shop v1 view", "shop v2 view", "shop v2 add", "other v2 buy"] {
      send_records(labels, 1, _ => "'id':1")
    }

    expect query("COMPARE shop v1 v2", ["event", "old_records", "new_records", "summary"]) == [
      "buy 1 0 The new release hasn't sent this event.",
      "view 1 1 0 findings.",
      "add 0 1 The old release hasn't sent this event.",
    ]
    for arguments in ["shop v1 v3", "shop v0 v2 view", "shop v1 v2 veiw", "other v1 v2"] {
      expect send("analyst", "COMPARE {arguments}").starts_with("ERR missing")
    }
  })
}

test "a changed type is shown with a count of each kind" {
  with_server(() => {
    send_records("shop v1 buy", 60, _ => "'id':7")
    send_records("shop v2 buy", 60, i => if i < 10 { "'id':7" } else { "'id':'7'" })
    expect query("COMPARE shop v1 v2", ["finding", "summary"])[1..]
      == ["type_changed id was number, and is now number (10) or text (50)."]
  })
}

fn purchase(i: Int) -> Text { "'price':{10 + i % 90}.99,'user':'u{i}','gift':true" }

test "fields that are now always 0 or undefined are blanked, and still count as present" {
  with_server(() => {
    send_records("shop v1 buy", 300, i => purchase(i + 1))
    send_records("shop v2 buy", 300, _ => "'price':0,'user':'undefined','gift':false")
    expect query("COMPARE shop v1 v2", ["finding", "field"])[1..]
      == ["blanked price", "blanked user"]
    expect query("COMPARE shop v1 v2", ["old"])[1..]
      .all(side => side.starts_with(`{"present":300,`))
    sides = query("COMPARE shop v1 v2", ["new"])[1..]
    expect sides[0].starts_with(`{"present":300,"kinds":{"number":300},`)
    expect sides[1].starts_with(`{"present":300,"kinds":{"text":300},`)
    expect example_values("new") == ["0"] and sides[1].contains(`"value":"undefined"`)
  })
}

test "a number that's now NaN is both blanked and of a new type" {
  with_server(() => {
    send_records("shop v1 buy", 300, i => purchase(i + 1))
    send_records("shop v2 buy", 300, _ => "'price':'NaN','user':'undefined','gift':false")
    expect query("COMPARE shop v1 v2", ["finding", "field"])[1..]
      == ["blanked price", "type_changed price", "blanked user"]
  })
}

test "a text that's now empty in two of every five records is blanked" {
  first = each(0..5)
  with_server(() => {
    send_records("shop v1 buy", 300, i => purchase(i + 1))
    send_records("shop v2 buy", 300, i => {
      n = i + 1
      if (n + first) % 5 < 2 { purchase(n).replace("u{n}", "") } else { purchase(n) }
    })

    expect query("COMPARE shop v1 v2", ["finding", "field"])[1..] == ["blanked user"]
    expect example_values("new").has("")
  })
}

test "only money is said to have switched from dollars to cents" {
  with_server(() => {
    send_records("shop v1 buy", 40, i => "'price':{i + 5}.99,'wait':{i + 1}000,'width':{i + 1}")
    send_records("shop v2 buy", 40, i => "'price':{i + 5}99,'wait':{i + 1},'width':{i + 1}00")
    expect query("COMPARE shop v1 v2", ["factor", "summary"])[1..] == [
      "100 price is now about 100 times larger, as if it switched from dollars to cents.",
      "0.001 wait is now about 1,000 times smaller.",
      "100 width is now about 100 times larger.",
    ]
  })
}

test "a switch to cents on every second or fourth page is doubted, with an example of it" {
  period = each(2, 4)
  with_server(() => {
    send_prices("v1", List.filled_by(1000, i => "{10 + i % 90}.99"))
    send_prices(
      "v2",
      List.filled_by(1000, i => "{10 + i % 90}{if i % period == 0 { "" } else { "." }}99"),
    )
    expect query("COMPARE shop v1 v2", ["finding", "field"])[1..] == ["undecided price"]
    expect example_values("new").any(value => (value.to_float() else 0.0) >= 1099.0)

    send_prices("v3", List.filled_by(1000, i => "{10 + (i + 45) % 90}.99"))
    expect query("COMPARE shop v1 v3", ["summary"]) == ["0 findings."]
  })
}

// Returns the 100 texts that `pattern` gives with 1 to 100 for its N, or 001 to 100 for its NNN.
fn spelled(pattern: Str) -> List<Text> { List.filled_by(100, i => "'{spell(pattern, i + 1)}'") }

fn spell(pattern: Str, n: Int) -> Text { pattern.replace("NNN", n.zero_pad(3)).replace("N", "{n}") }

test "a switch to cents is found in prices that had a currency sign or commas" {
  (earlier, later) = each(("$N.99", "N99"), ("N,99 €", "N99"), ("1,NNN.50", "1NNN50"))
  with_server(() => {
    send_prices("v1", spelled(earlier))
    send_prices("v2", spelled(later))
    expect query("COMPARE shop v1 v2", ["finding", "factor"])[1..] == ["unit_changed 100"]
    expect query("PROFILE shop v1 purchase", ["kinds"])[1] == `{"text":100}`
    expect example_values("old") == [11, 51, 91].map(n => spell(earlier, n))
  })
}

test "a switch to cents is found in refunds whose minus came before the currency sign" {
  with_server(() => {
    send_prices("v1", spelled("-$N.99"))
    send_prices("v2", spelled("-N99"))
    expect query("COMPARE shop v1 v2", ["finding", "factor"])[1..] == ["unit_changed 100"]
  })
}

test "another way to write the same prices, or a text that isn't an amount, is no switch" {
  (earlier, later) = each(("AN.99", "N99"), ("-$-N.99", "-N99"), ("1,NNN.50", "1.NNN,50"))
  with_server(() => {
    send_prices("v1", spelled(earlier))
    send_prices("v2", spelled(later))
    expect query("COMPARE shop v1 v2", ["summary"]) == ["0 findings."]
  })
}

test "a rename shows the old field's examples beside the new one's" {
  with_server(() => {
    send_records("shop v1 buy", 100, _ => "'cur':'USD'")
    send_records("shop v2 buy", 100, _ => "'currency':'usd'")
    expect query("COMPARE shop v1 v2", ["finding", "field", "new_field", "confidence"])[1..]
      == ["renamed cur currency high"]
    sides = query("COMPARE shop v1 v2", ["old", "new"])[1].words().list()
    expect sides[0].contains(`"value":"USD"`) and sides[1].contains(`"value":"usd"`)
  })
}

test "every finding is sent, in the order of the fields" {
  with_server(() => {
    paths = List.filled_by(30, i => "f{i.zero_pad(2)}")
    send_records("shop v1 buy", 100, _ => paths.reversed().map(path => "'{path}':1").join(","))
    send_records("shop v2 buy", 100, _ => "")
    expect query("COMPARE shop v1 v2", ["finding", "field"])[1..]
      == paths.map(path => "missing {path}")
  })
}

// ## Reports

test "each finding names the reports that depend on its field" {
  with_server(() => {
    declare("revenue", `{"buy":["price","cur"]}`)
    declare("markets", `{"buy":["currency"],"view":["price"]}`)
    declare("orders", `{"buy":[]}`)
    declare("revenue-2", `{"buy":["price"]}`, source: "other")
    declare("revenue-3", `{"buy":["price"]}`, source: "shop2")

    send_records("shop v1 buy", 100, _ => "'cur':'USD','price':5,'note':'x'")
    send_records("shop v2 buy", 100, _ => "'currency':'USD','price':500")
    expect query("COMPARE shop v1 v2", ["finding", "field", "reports"]) == [
      `["markets","orders","revenue"]`,
      `renamed cur ["markets","revenue"]`,
      "missing note []",
      `unit_changed price ["revenue"]`,
    ]
  })
}

// Declares five reports on a list's prices, which then switch to cents.
fn switch_listed_prices() {
  for (name, path) in [
    ("first", "items[0].price"),
    ("all", "items[*].price"),
    ("dotted", "items.price"),
    ("typo", "items[].prise"),
    ("whole", "items"),
  ] {
    declare(name, object("'purchase':['{path}']"))
  }

  send_records("shop v1 purchase", 100, i => "'items':[\{'price':{i + 1}.99}]")
  send_records("shop v2 purchase", 100, i => "'items':[\{'price':{i + 1}99}]")
}

test "a report that reads one item of a list, or each, is named when the list's field changes" {
  with_server(() => {
    switch_listed_prices()
    expect query("COMPARE shop v1 v2", ["finding", "reports"])[1..]
      == [`unit_changed ["all","first","whole"]`]
    expect query("REPORTS shop", ["reads"])[..3]
      == ["items[*].price", "items.price", "items[0].price"].map(
        path => "\{\"purchase\":[\"{path}\"]}"
      )
  })
}

test "a heading lists the declared paths that match no field, which aren't findings" {
  with_server(() => {
    switch_listed_prices()
    expect query("COMPARE shop v1 v2", ["summary", "unmatched"])[0]
      == `1 finding. [{"report":"dotted","path":"items.price"},{"report":"typo","path":"items[].prise"}]`

    for name in ["dotted", "typo"] { expect send("analyst", "RETIRE shop {name}") == "OK" }
    expect not send("analyst", "COMPARE shop v1 v2").contains("unmatched")
  })
}

test "a report can be replaced and retired" {
  with_server(() => {
    for body in [`{"buy":["price"]}`, `{"buy":["cents"]}`] { declare("revenue", body) }

    restart_after_power_loss()
    expect send("analyst", "REPORTS shop")
      == `{"name":"revenue","reads":{"buy":["cents"]}}` + "\nOK"
    expect send("analyst", "RETIRE shop revenue") == "OK"
    expect send("analyst", "RETIRE shop revenue").starts_with("ERR missing")
    expect send("analyst", "REPORTS shop") == "OK"
  })
}

// ## Checking

test "each report gets a verdict with its reasons, and the broken ones come first" {
  with_server(() => {
    send_records("shop v1 purchase", 200, i => "'price':{i + 1}.99,'cur':'USD'")
    send_records("shop v2 purchase", 200, i => "'price':{i + 1}99,'currency':'USD'")
    send_records("shop v1 view", 200, _ => "'page':'/'")
    send_records("shop v2 view", 200, _ => "'page':'/','theme':'dark'")
    for release in ["v1", "v2"] { send_records("shop {release} refund", 20, _ => "'amount':5") }

    declare("revenue", `{"purchase":["price","cur"]}`)
    declare("refunds", `{"refund":["amount"]}`)
    declare("typo", `{"view":["pgae"]}`)
    declare("traffic", `{"view":["page","theme"]}`)
    expect verdicts() == [
      "revenue broken, purchase renamed cur currency, purchase unit_changed price",
      "refunds unsure, refund too_few",
      "typo unsure, view unmatched pgae",
      "traffic ok",
    ]
    expect send("analyst", "CHECK shop v1 v2 typo")
      == `{"report":"typo","status":"unsure","reasons":[{"event":"view","why":"unmatched","field":"pgae",`
        + `"summary":"pgae matches no field that either release has sent."}]}`
        + "\nOK"
    expect send("analyst", "CHECK shop v1 v2 traffic")
      == `{"report":"traffic","status":"ok","reasons":[]}` + "\nOK"

    expect send("analyst", "RETIRE shop typo") == "OK"
    for arguments in ["shop v1 v2 typo", "shop v1 v9", "shop v9 v2 revenue", "other v1 v2"] {
      expect send("analyst", "CHECK {arguments}").starts_with("ERR missing")
    }
  })
}

test "a source with no reports gets no verdicts, whatever reports the others have" {
  with_server(() => {
    declare("sales", `{"buy":[]}`, source: "other")
    for release in ["v1", "v2"] { send_records("shop {release} buy", 1, _ => "") }

    expect send("analyst", "CHECK shop v1 v2") == "OK"
    expect send("analyst", "CHECK shop v1 v2 sales").starts_with("ERR missing")
    expect send("analyst", "CHECK shop v1 v9").starts_with("ERR missing")
  })
}

test "an event is missing once the new release has sent enough of the old one's other events" {
  with_server(() => {
    declare("orders", `{"purchase":[]}`)
    send_records("shop v1 view", 900, _ => "")
    send_records("shop v1 purchase", 100, _ => "")
    send_records("shop v2 view", 140, _ => "")
    send_records("shop v2 scroll", 5_000, _ => "")
    expect verdicts() == ["orders unsure, purchase too_few"]

    send_records("shop v2 view", 1, _ => "")
    expect verdicts() == ["orders broken, purchase event_missing"]
    expect verdicts("shop v1 v2 orders") == ["orders broken, purchase event_missing"]

    send_records("shop v2 purchase", 1, _ => "")
    expect verdicts() == ["orders unsure, purchase too_few"]

    send_records("shop v2 purchase", 99, _ => "")
    expect verdicts() == ["orders ok"]
  })
}

test "a report's events come in the order of their names, even one that nobody has sent" {
  with_server(() => {
    members = many_members(501)
    for release in ["v1", "v2"] { send_records("shop {release} wide", 100, _ => members) }

    declare("both", `{"wide":["sku0"],"signup":["x"]}`)
    expect verdicts() == ["both unsure, signup too_few, wide uncounted"]
  }, quota_mb: 10)
}

type Event = buy | add | view
type Count = Int where it is 0 | 20 | 99 | 100 | 300
type Shape = plain | in_cents | blank | quoted | renamed | patchy
type Read = price | price_usd | id | typo
data Stream { count: Count, shape: Shape }
type Site = Map<Event, Stream>
type Reads = Map<Event, Set<Read>> where not it.is_empty()
type Agency = List<Reads> where it.size <= 4

fn send_site(release: Str, site: Site) {
  send_records("shop {release} ping", 1, _ => "")
  for event, stream in site {
    if stream.count == 0 { continue }
    send_records("shop {release} {event}", stream.count, i => match stream.shape {
      :plain => "'id':1,'price':5"
      :in_cents => "'id':1,'price':500"
      :blank => "'id':'','price':0"
      :quoted => "'id':'1','price':5"
      :renamed => "'price_usd':5"
      :patchy => if i % 3 == 0 { "'id':1" } else { "'id':1,'price':5" }
    })
  }
}

// A heading or a finding.
data ComparedLine is json.Json {
  event: Text,
  finding: Text?,
  field: Text?,
  new_field: Text?,
  reports: List<Text>,
  unmatched: List<UnmatchedPath> = [],
}

data UnmatchedPath { report: Text, path: Text }

// README.md's rule for `event_missing` and `too_few`, with its rule for a missing field.
fn expected_shortage(event: Event, earlier: Site, later: Site) -> Text? {
  (old_count, new_count) = (earlier.get(event)?.count else 0, later.get(event)?.count else 0)
  known = Event.all.filter(each => (earlier.get(each)?.count else 0) > 0)
  old_total = 1 + known.sum(each => Int(earlier[each].count))
  new_total = 1 + known.sum(each => Int(later.get(each)?.count else 0))
  least = old_count - (16 * old_count).isqrt()
  is_clear = least * new_total >= 12 * old_total
    or (old_count >= 17
      and old_count * new_total >= 12 * old_total
      and shuffle_odds(old_count, old_total, new_total)[0] < 1e-6)
  if new_count == 0 and min(old_total, new_total) >= 100 and is_clear { return "event_missing" }

  if min(old_count, new_count) < 100 { "too_few" } else { none }
}

fn expected_verdict(
  name: Str,
  reads: Reads,
  earlier: Site,
  later: Site,
  lines: [ComparedLine],
) -> Text {
  var reasons = List<Text>()
  for event in reads.keys().sorted_by(each => each.name) {
    if expected_shortage(event, earlier, later) is some(why) { reasons.push(", {event} {why}") }
    own = lines.filter(line => line.event == event.name and line.reports.has(name))
    for line in own {
      if line.finding is some(why) and why != "added" {
        reasons.push(
          ", {event} {[why, line.field else "", line.new_field else ""].join(" ").trim()}"
        )
      }
    }

    for each in own.flat_map(line => line.unmatched) {
      if each.report == name { reasons.push(", {event} unmatched {each.path}") }
    }
  }

  breaking = [
    "event_missing", "missing", "rarer", "renamed", "blanked", "type_changed", "unit_changed",
  ]
  is_broken = reasons.any(reason => reason.words().any(word => breaking.has(word)))
  "{name} {if is_broken { "broken" } else if reasons.is_empty() { "ok" } else { "unsure" }}{reasons.join("")}"
}

test "CHECK agrees with what an analyst would piece together from COMPARE" (
  earlier: Site,
  later: Site,
  agency: Agency,
) {
  set_time_limit(120s)
  with_server(() => {
    send_site("v1", earlier)
    send_site("v2", later)
    for i, reads in agency {
      events =
        reads.map((event, paths) => "\"{event}\":[{paths.map(path => "\"{path}\"").join(",")}]")
      declare("r{i}", "\{{events.join(",")}}")
    }

    lines = reply_lines("COMPARE shop v1 v2").map(line => json.decode<ComparedLine>(line))
    expected =
      List.filled_by(agency.size, i => expected_verdict("r{i}", agency[i], earlier, later, lines))
    expect verdicts() == ["broken", "unsure", "ok"].flat_map(
      status => expected.filter(each => each.contains(" {status}"))
    )
  })
}

test "a check sees one moment, while records arrive and its report is replaced" {
  with_server(() => {
    sign_in("colleague", analyst_token)
    declare("sales", `{"buy":["typo"]}`)
    for labels in ["shop v1 buy", "shop v2 view"] { send_records(labels, 1, _ => "'id':1") }

    requests = [
      ("analyst", "CHECK shop v1 v2"),
      ("shop", `EVENT shop v1 buy {"typo":1}`),
      ("colleague", `REPORT shop sales {"buy":["id"]}`),
    ]
    replies = simulate(only: [], () => tasks.map(requests, ((name, line)) => send(name, line)))

    reasons = json.decode<ShownVerdict>(replies[0].cut('\n').0).reasons
    counts = reasons[0].summary.words().list()[2]
    expect (counts, reasons.size) is ("1", 2) | ("1", 1) | ("2", 1)
    expect verdicts() == ["sales unsure, buy too_few"]
  })
}

// ## Whether revenue can be trusted

// Returns the status of a report that reads price, and then COMPARE's findings.
fn revenue(earlier: [(Int, Str)], later: [(Int, Str)]) -> Text {
  var words = List<Text>()
  with_server(() => {
    declare("revenue", `{"purchase":["price"]}`)
    send_prices("v1", runs(earlier))
    send_prices("v2", runs(later))
    words = query("CHECK shop v1 v2", ["status"])
    words.extend(query("COMPARE shop v1 v2", ["finding"])[1..])
  })

  words.join(" ")
}

test "a switch to cents is doubted though the best seller changed in the same release" {
  dollars = [(90, "9.99"), (10, "19.99")]
  cents = [(20, "999"), (80, "1999")]
  expect revenue(dollars, cents) == "unsure undecided"
  expect revenue(cents, dollars) == "unsure undecided"
  expect revenue(dollars, [(20, "9.99"), (80, "19.99")]) == "ok"
}

test "prices that grew over tenfold are doubted, though the factor is no known unit's" {
  expect revenue([(100, "29.99")], [(100, "1949")]) == "unsure undecided"
  expect revenue([(100, "1999")], [(100, "19990000")]) == "unsure undecided"
  expect revenue([(100, "5")], [(100, "40")]) == "ok"
}

// The first `present` of the purchases have a price.
fn prices_in(present: Int, purchases: Int) -> List<(Int, Str)> {
  [(present, "19.99"), (purchases - present, "")]
}

test "a price that lost most of its records breaks revenue" {
  expect revenue(prices_in(97, 100), prices_in(30, 100)) == "broken rarer"
  expect revenue(prices_in(45, 100), prices_in(3, 100)) == "broken rarer"
  expect revenue(prices_in(1_000, 10_000), prices_in(2, 200)) == "broken rarer"
  expect revenue([(97, "19.99"), (3, "0")], [(30, "19.99"), (70, "0")]) == "broken blanked"
}

test "a loss that's less sure, or on a small sample, is doubted, but not one that may well be chance" {
  expect revenue(prices_in(30, 100), prices_in(7, 100)) == "unsure undecided"
  expect revenue(prices_in(30, 100), prices_in(15, 100)) == "ok"
  expect revenue(prices_in(16, 100), [(10_000, "")]) == "unsure undecided"
  expect revenue(prices_in(10, 1_000), [(100, "")]) == "unsure undecided"
}

test "prices that partly turned into texts break revenue, or raise a doubt" {
  for (texts, numbers, expected) in [
    (34, 66, "broken type_changed"),
    (20, 80, "broken type_changed"),
    (15, 85, "unsure undecided"),
    (1_100, 8_900, "unsure undecided"),
    (1, 99, "ok"),
  ] {
    expect revenue([(100, "19.99")], [(texts, "'19.99'"), (numbers, "19.99")]) == expected
  }
}

// ## Access

test "a connection that doesn't begin with a valid token is closed" {
  with_server(() => {
    for i, first in ["PROFILES", "AUTH", "AUTH ", "AUTH {shop_token}x", "AUTH {"a".repeat(2000)}"] {
      reply = write_bytes("stranger-{i}", "{first}\nPROFILES\n", 1s)
      expect reply.bytes() == "ERR auth the first line has to be AUTH and a valid token\n"
      expect reply.is_closed()
    }
  })
}

test "a source only sends its own records, and an analyst sends none" {
  with_server(() => {
    expect send("shop", `EVENT shop v1 buy {}`) == "OK 1"
    for request in [
      `EVENT other v1 buy {}`,
      "RECORD shop v1 buy 1",
      "PROFILES",
      "PROFILE shop v1 buy",
      "COMPARE shop v1 v1",
      "CHECK shop v1 v1",
      `REPORT shop sales {"buy":[]}`,
      "RETIRE shop sales",
      "REPORTS shop",
    ] {
      expect send("shop", request) == "ERR forbidden this token may not do that"
    }

    expect send("analyst", `EVENT shop v1 buy {}`).starts_with("ERR forbidden")
    expect query("PROFILES", ["source", "records"]) == ["shop 1"]
  })
}

// Returns all that the shop is told, as it asks about the other source and then passes its quota.
fn replies_to_shop<E>(other_source_acts: fn() fails E) -> List<Text> {
  var replies = List<Text>()
  with_server(() => {
    replies.push(send("shop", `EVENT shop v1 buy {"a":1}`))
    other_source_acts()
    for request in [
      `EVENT shop v1 buy {"a":2}`,
      `EVENT shop secret launch {"a":3}`,
      `EVENT other secret launch {}`,
      `EVENT other secret launch {`,
      "RECORD other secret launch 1",
      "PROFILES other",
      "PROFILE other secret launch",
      "COMPARE other v1 secret",
      "CHECK other v1 secret sales",
      "RETIRE other sales",
      "REPORTS other",
    ] {
      replies.push(send("shop", request))
    }

    restart_after_power_loss()
    for _ in 0..17 {
      replies.push(send("shop", "EVENT shop v1 buy \{{" ".repeat(60_000)}}"))
    }

    replies.push(send("shop", `EVENT shop v1 buy {}`))
  })

  replies
}

test "a source is told the same whether or not another has sent anything" {
  alone = replies_to_shop(() => {})
  expect alone.last_items(3) == ["OK 18", "ERR quota the source has used up its quota", "OK 19"]

  beside_another = replies_to_shop(() => {
    send_records("other v1 buy", 3, _ => "'a':1")
    declare("sales", `{"launch":["a"]}`, source: "other")
    replies =
      List.filled_by(17, _ => send("other", "EVENT other secret launch \{{" ".repeat(60_000)}}"))
    expect replies[15] == "OK 16" and replies[16].starts_with("ERR quota")
  })

  expect beside_another == alone
}
