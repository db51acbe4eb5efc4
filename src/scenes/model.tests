// Compares the server with a plain list of each source's records.
import tasks
import server/scenarios { write_bytes }
import /src/main {
  fill_quota, query, restart_after_power_loss, send, with_server, without_messages,
}

with scenarios

type Source = shop | other
type Release = v1 | v10
type Member = a | ab | b

// A record's event_id.
table Tag   | sent: Str         | is_id: Bool {
  x         | "x"               | true
  xy        | "xy"              | true
  undefined | "undefined"       | false
  object    | "[object Object]" | false
}

// A large record takes a third of the `room` that each source is left.
data Sent { source: Source, release: Release, members: Set<Member>, is_large: Bool, tag: Tag? }
type Lines = List<Sent> where it.size <= 5
type Action = both_send(shop: Lines, other: Lines) | resend_all | lose_power
type Actions = List<Action> where it.size <= 5

data Saved { labels: Text, members: Set<Member>, id: Int, tag: Tag?, text: Text }

const room = 6_000

// Each member's value is `id`, so that a record can't be mistaken for another.
fn Sent.to_saved(self, id: Int) -> Saved {
  var members = @members.map(member => "\"{member}\":{id}")
  if @tag is some(tag) { members.push("\"event_id\":\"{tag.sent}\"") }
  padding = if @is_large { " ".repeat(room / 3) } else { "" }
  text = "\{{members.join(",")}{padding}}"
  Saved { labels: "{@source} {@release} buy", members: @members, id, tag: @tag, text }
}

// README.md's rule, for records that are too few to fill a sample.
fn total_charge(own: [Saved]) -> Int {
  var total = 0
  for i, record in own {
    labels = record.labels.replace(" ", "").size
    earlier = own[..i].filter(each => each.labels == record.labels)
    total += max(16, labels + record.text.size)
    if earlier.is_empty() { total += 16 + labels }
    for member in record.members {
      if not earlier.any(each => each.members.has(member)) { total += 32 * (16 + member.name.size) }
      total += 16 + labels + member.name.size + "{record.id}".size
    }

    if record.tag is some(tag) {
      if earlier.all(each => each.tag is none) { total += 32 * (16 + "event_id".size) }
      total += 16 + labels + "event_id".size + tag.sent.size  // for its sample
      if tag.is_id { total += 16 + labels + tag.sent.size }
    }
  }

  total
}

// Returns the start of the reply that a source should get. `own` has only that source's records.
fn offer(edit own: List<Saved>, source: Source, record: Saved) -> Text {
  if not record.labels.starts_with("{source} ") { return "ERR forbidden" }
  for i, earlier in own.filter(each => each.labels == record.labels) {
    if record.tag?.is_id == true and record.tag == earlier.tag {
      return if record.text == earlier.text { "OK {i + 1}" } else { "ERR conflict" }
    }
  }

  if total_charge(own + [record]) > room { return "ERR quota" }
  own.push(record)
  "OK {own.count(each => each.labels == record.labels)}"
}

fn expect_profile(labels: Str, saved: [Saved]) {
  for i, record in saved {
    expect send("analyst", "RECORD {labels} {i + 1}") == "{record.text}\nOK"
  }

  expect send("analyst", "RECORD {labels} {saved.size + 1}").starts_with("ERR missing")
  if saved.is_empty() {
    expect send("analyst", "PROFILE {labels}").starts_with("ERR missing")
    return
  }

  var counts: List<Text> = ["{saved.size}"]
  for member in Member.all {
    present = saved.count(record => record.members.has(member))
    if present > 0 { counts.push("{member} {present}") }
  }

  tagged = saved.count(record => record.tag is not none)
  if tagged > 0 { counts.push("event_id {tagged}") }

  expect query("PROFILE {labels}", ["records", "field", "present"]) == counts
}

test "the server agrees with a plain list of each source's records" (actions: Actions) {
  set_time_limit(120s)
  with_server(() => {
    for source in Source.all { fill_quota(source.name, leaving: room) }

    var model = [List<Saved>(), List<Saved>()], id = 0
    var history = [List<Saved>(), List<Saved>()]
    for action in actions {
      var outgoing = [List<Saved>(), List<Saved>()]
      match action {
        :both_send(from_shop, from_other) => for at, lines in [from_shop, from_other] {
          for sent in lines {
            id += 1
            outgoing[at].push(sent.to_saved(id))
          }

          history[at].extend(outgoing[at])
        }
        :resend_all => outgoing = copy history
        :lose_power => {
          restart_after_power_loss()
          continue
        }
      }

      var requests = [List<Text>(), List<Text>()], expected = [List<Text>(), List<Text>()]
      for at, lines in outgoing {
        for record in lines {
          requests[at].push("EVENT {record.labels} {record.text}\n")
          expected[at].push(offer(edit model[at], Source.all[at], record))
        }
      }

      replies = tasks.map_index(
        2,
        at => write_bytes(Source.all[at].name, requests[at].join(""), 1s).bytes().utf8_lossy(),
      )
      for at, reply in replies { expect without_messages(reply) == expected[at] }
    }

    for source in Source.all {
      for release in Release.all {
        labels = "{source} {release} buy"
        expect_profile(labels, model[Int(source)].filter(record => record.labels == labels))
      }
    }
  })
}
