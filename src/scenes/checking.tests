// What CHECK sends.
import json
import tasks
import server/scenarios
import /src/fixtures { many_members, shuffle_odds }
import /src/main {
  analyst_token, declare, reply_lines, send, send_records, ShownVerdict, sign_in, verdicts,
  with_server,
}

with scenarios

test "each report gets a verdict with its reasons, and the broken ones come first" {
  with_server(() => {
    send_records("shop v1 purchase", 200, i => "'price':{i + 1}.99,'cur':'USD'")
    send_records("shop v2 purchase", 200, i => "'price':{i + 1}99,'currency':'USD'")
    send_records("shop v1 view", 200, _ => "'page':'/'")
    send_records("shop v2 view", 200, _ => "'page':'/','theme':'dark'")
    for release in ["v1", "v2"] { send_records("shop {release} refund", 20, _ => "'amount':5") }

    declare("revenue", `{"purchase":["price","cur"]}`)
    declare("refunds", `{"refund":["amount"]}`)
    declare("typo", `{"view":["pgae"]}`)
    declare("traffic", `{"view":["page","theme"]}`)
    expect verdicts() == [
      "revenue broken, purchase renamed cur currency, purchase unit_changed price",
      "refunds unsure, refund too_few",
      "typo unsure, view unmatched pgae",
      "traffic ok",
    ]
    expect send("analyst", "CHECK shop v1 v2 typo")
      == `{"report":"typo","status":"unsure","reasons":[{"event":"view","why":"unmatched","field":"pgae",`
        + `"summary":"pgae matches no field that either release has sent."}]}`
        + "\nOK"
    expect send("analyst", "CHECK shop v1 v2 traffic")
      == `{"report":"traffic","status":"ok","reasons":[]}` + "\nOK"

    expect send("analyst", "RETIRE shop typo") == "OK"
    for arguments in ["shop v1 v2 typo", "shop v1 v9", "shop v9 v2 revenue", "other v1 v2"] {
      expect send("analyst", "CHECK {arguments}").starts_with("ERR missing")
    }
  })
}

test "a source with no reports gets no verdicts, whatever reports the others have" {
  with_server(() => {
    declare("sales", `{"buy":[]}`, source: "other")
    for release in ["v1", "v2"] { send_records("shop {release} buy", 1, _ => "") }

    expect send("analyst", "CHECK shop v1 v2") == "OK"
    expect send("analyst", "CHECK shop v1 v2 sales").starts_with("ERR missing")
    expect send("analyst", "CHECK shop v1 v9").starts_with("ERR missing")
  })
}

test "an event is missing once the new release has sent enough of the old one's other events" {
  with_server(() => {
    declare("orders", `{"purchase":[]}`)
    send_records("shop v1 view", 900, _ => "")
    send_records("shop v1 purchase", 100, _ => "")
    send_records("shop v2 view", 140, _ => "")
    send_records("shop v2 scroll", 5_000, _ => "")
    expect verdicts() == ["orders unsure, purchase too_few"]

    send_records("shop v2 view", 1, _ => "")
    expect verdicts() == ["orders broken, purchase event_missing"]
    expect verdicts("shop v1 v2 orders") == ["orders broken, purchase event_missing"]

    send_records("shop v2 purchase", 1, _ => "")
    expect verdicts() == ["orders unsure, purchase too_few"]

    send_records("shop v2 purchase", 99, _ => "")
    expect verdicts() == ["orders ok"]
  })
}

test "a report's events come in the order of their names, even one that nobody has sent" {
  with_server(() => {
    members = many_members(501)
    for release in ["v1", "v2"] { send_records("shop {release} wide", 100, _ => members) }

    declare("both", `{"wide":["sku0"],"signup":["x"]}`)
    expect verdicts() == ["both unsure, signup too_few, wide uncounted"]
  }, quota_mb: 10)
}

type Event = buy | add | view
type Count = Int where it is 0 | 20 | 99 | 100 | 300
type Shape = plain | in_cents | blank | quoted | renamed | patchy
type Read = price | price_usd | id | typo
data Stream { count: Count, shape: Shape }
type Site = Map<Event, Stream>
type Reads = Map<Event, Set<Read>> where not it.is_empty()
type Agency = List<Reads> where it.size <= 4

fn send_site(release: Str, site: Site) {
  send_records("shop {release} ping", 1, _ => "")
  for event, stream in site {
    if stream.count == 0 { continue }
    send_records("shop {release} {event}", stream.count, i => match stream.shape {
      :plain => "'id':1,'price':5"
      :in_cents => "'id':1,'price':500"
      :blank => "'id':'','price':0"
      :quoted => "'id':'1','price':5"
      :renamed => "'price_usd':5"
      :patchy => if i % 3 == 0 { "'id':1" } else { "'id':1,'price':5" }
    })
  }
}

// A heading or a finding.
data ComparedLine is json.Json {
  event: Text,
  finding: Text?,
  field: Text?,
  new_field: Text?,
  reports: List<Text>,
  unmatched: List<UnmatchedPath> = [],
}

data UnmatchedPath { report: Text, path: Text }

// README.md's rule for `event_missing` and `too_few`, with its rule for a missing field.
fn expected_shortage(event: Event, earlier: Site, later: Site) -> Text? {
  (old_count, new_count) = (earlier.get(event)?.count else 0, later.get(event)?.count else 0)
  known = Event.all.filter(each => (earlier.get(each)?.count else 0) > 0)
  old_total = 1 + known.sum(each => Int(earlier[each].count))
  new_total = 1 + known.sum(each => Int(later.get(each)?.count else 0))
  least = old_count - (16 * old_count).isqrt()
  is_clear = least * new_total >= 12 * old_total
    or (old_count >= 17
      and old_count * new_total >= 12 * old_total
      and shuffle_odds(old_count, old_total, new_total)[0] < 1e-6)
  if new_count == 0 and min(old_total, new_total) >= 100 and is_clear { return "event_missing" }

  if min(old_count, new_count) < 100 { "too_few" } else { none }
}

fn expected_verdict(
  name: Str,
  reads: Reads,
  earlier: Site,
  later: Site,
  lines: [ComparedLine],
) -> Text {
  var reasons = List<Text>()
  for event in reads.keys().sorted_by(each => each.name) {
    if expected_shortage(event, earlier, later) is some(why) { reasons.push(", {event} {why}") }
    own = lines.filter(line => line.event == event.name and line.reports.has(name))
    for line in own {
      if line.finding is some(why) and why != "added" {
        reasons.push(
          ", {event} {[why, line.field else "", line.new_field else ""].join(" ").trim()}"
        )
      }
    }

    for each in own.flat_map(line => line.unmatched) {
      if each.report == name { reasons.push(", {event} unmatched {each.path}") }
    }
  }

  breaking = [
    "event_missing", "missing", "rarer", "renamed", "blanked", "type_changed", "unit_changed",
  ]
  is_broken = reasons.any(reason => reason.words().any(word => breaking.has(word)))
  "{name} {if is_broken { "broken" } else if reasons.is_empty() { "ok" } else { "unsure" }}{reasons.join("")}"
}

test "CHECK agrees with what an analyst would piece together from COMPARE" (
  earlier: Site,
  later: Site,
  agency: Agency,
) {
  set_time_limit(120s)
  with_server(() => {
    send_site("v1", earlier)
    send_site("v2", later)
    for i, reads in agency {
      events =
        reads.map((event, paths) => "\"{event}\":[{paths.map(path => "\"{path}\"").join(",")}]")
      declare("r{i}", "\{{events.join(",")}}")
    }

    lines = reply_lines("COMPARE shop v1 v2").map(line => json.decode<ComparedLine>(line))
    expected =
      List.filled_by(agency.size, i => expected_verdict("r{i}", agency[i], earlier, later, lines))
    expect verdicts() == ["broken", "unsure", "ok"].flat_map(
      status => expected.filter(each => each.contains(" {status}"))
    )
  })
}

test "a check sees one moment, while records arrive and its report is replaced" {
  with_server(() => {
    sign_in("colleague", analyst_token)
    declare("sales", `{"buy":["typo"]}`)
    for labels in ["shop v1 buy", "shop v2 view"] { send_records(labels, 1, _ => "'id':1") }

    requests = [
      ("analyst", "CHECK shop v1 v2"),
      ("shop", `EVENT shop v1 buy {"typo":1}`),
      ("colleague", `REPORT shop sales {"buy":["id"]}`),
    ]
    replies = simulate(only: [], () => tasks.map(requests, ((name, line)) => send(name, line)))

    reasons = json.decode<ShownVerdict>(replies[0].cut('\n').0).reasons
    counts = reasons[0].summary.words().list()[2]
    expect (counts, reasons.size) is ("1", 2) | ("1", 1) | ("2", 1)
    expect verdicts() == ["sales unsure, buy too_few"]
  })
}
