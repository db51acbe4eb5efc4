// The steps that the tests in scenes/ share. Those run the real main on a simulated network, disk
// and clock.
import json
import server/scenarios { close, power_loss, start, wait, write_bytes, write_bytes_until }
import ./fixtures { object }

pub const shop_token = "token-for-the-shop-0123"
const other_token = "token-for-another-01234"
pub const analyst_token = "token-for-an-analyst-01"

// ## The server and its connections

// The connections "shop", "other" and "analyst" are signed in.
pub fn with_server(scenario: fn(), quota_mb: Int = 1) {
  tokens = "source.shop:{shop_token},source.other:{other_token},analyst.ann:{analyst_token}"
  scenarios.run(
    main,
    settings: ["--listen", "127.0.0.1:8090", "--quota-mb", "{quota_mb}", "TOKENS={tokens}"],
    () => {
      sign_in_everyone()
      scenario()
    },
  )
}

// Sends a request on the named connection, which stays open. Returns the reply, which is empty if
// there wasn't one.
pub fn send(connection: Str, request: Str) -> Text {
  write_bytes(connection, "{request}\n", 10s).bytes().utf8_lossy().trim_end()
}

// Sends these requests at once, and returns when each has a reply or the connection has closed.
pub fn send_all(connection: Str, requests: [Text]) -> Text {
  reply = write_bytes_until(
    connection,
    "{requests.join("\n")}\n",
    1m,
    so_far => so_far.bytes().count(byte => byte == '\n') == requests.size,
  )
  reply.bytes().utf8_lossy()
}

pub fn sign_in(connection: Str, token: Str) { expect send(connection, "AUTH {token}") == "OK" }

fn sign_in_everyone() {
  sign_in("shop", shop_token)
  sign_in("other", other_token)
  sign_in("analyst", analyst_token)
}

pub fn restart_after_power_loss() {
  power_loss()
  start_again()
}

pub fn start_again() {
  start([])
  for connection in ["shop", "other", "analyst"] { close(connection) }

  sign_in_everyone()
}

// A record whose connection was reset may still be on its way to the disk, and would then arrive
// between two of the test's reads.
pub fn settle_after_faults() {
  wait(10s)
  close("analyst")  // A crash may have broken it.
  sign_in("analyst", analyst_token)
}

// ## What a source sends

// Sends records with these labels, without waiting for each reply. `members` is given each record's
// position, and returns the members of its `object`.
pub fn send_records(labels: Str, count: Int, members: fn(Int) -> Text) {
  lines = List.filled_by(count, i => "EVENT {labels} {object(members(i))}")
  expect send_all(labels.cut(' ').0, lines).count("OK ") == count
}

// Sends a purchase for each price, which is in JSON with ' for each ", or is "" if it has none.
pub fn send_prices(release: Str, prices: [Text]) {
  send_records("shop {release} purchase", prices.size, i => {
    if prices[i].is_empty() { "" } else { "'price':{prices[i]}" }
  })
}

// Repeats each price the number of times that comes with it.
pub fn runs(counted: [(Int, Str)]) -> List<Text> {
  counted.flat_map(((count, price)) => List.filled(count, "{price}"))
}

// Returns the line that sends a purchase with this event_id.
pub fn with_id(id: Str, labels: Str = "shop v1 purchase") -> Text {
  "EVENT {labels} \{\"event_id\":\"{id}\",\"price\":19.99}"
}

pub fn confirmations(numbers: [Int]) -> Text { numbers.map(number => "OK {number}\n").join("") }

// Returns each line of some replies as "OK n" or "ERR word".
pub fn without_messages(replies: Str) -> List<Text> {
  replies.lines().map(line => line.words().list()[..2].join(" "))
}

// Sends 20 records, which use up all but `leaving` bytes of a quota of 1 MB.
pub fn fill_quota(source: Str, leaving: Int) {
  labels = "{source}v0fill".size
  for number in 1..=20 {
    new_profile = if number == 1 { 16 + labels } else { 0 }
    padding = " ".repeat((1_000_000 - leaving) / 20 - new_profile - labels - "\{}".size)
    expect send(source, "EVENT {source} v0 fill \{{padding}}") == "OK {number}"
  }
}

// ## What an analyst asks

pub fn declare(name: Str, reads: Str, source: Str = "shop") {
  expect send("analyst", "REPORT {source} {name} {reads}") == "OK"
}

// Sends a query, and returns the lines before its closing OK.
pub fn reply_lines(request: Str) -> List<Text> {
  var lines = send("analyst", request).lines().map(line => "{line}")
  expect lines.pop() == "OK"
  lines
}

// Sends a query, and returns the named members of each line in its reply, with spaces between them.
pub fn query(request: Str, names: [Str]) -> List<Text> {
  reply_lines(request).map(line => {
    document = json.parse(line)
    members = names.filter_map(name => document.root().get(name))
    members
      .map(member => if member.as_text() is some(text) { "{text}" } else { member.json() })
      .join(" ")
  })
}

pub data ShownVerdict is json.Json { report: Text, status: Text, reasons: List<ShownReason> }
pub data ShownReason { event: Text, why: Text, field: Text?, new_field: Text?, summary: Text }

// Returns each verdict as its report and status, and then its reasons without their summaries.
pub fn verdicts(arguments: Str = "shop v1 v2") -> List<Text> {
  reply_lines("CHECK {arguments}").map(line => {
    verdict = json.decode_strict<ShownVerdict>(line)
    reasons = verdict.reasons.map(reason => {
      paths = [reason.field, reason.new_field].filter_map(path => path.map(each => " {each}"))
      ", {reason.event} {reason.why}{paths.join("")}"
    })

    "{verdict.report} {verdict.status}{reasons.join("")}"
  })
}
