// Declaring reports, and how COMPARE names them.
import server/scenarios
import /src/fixtures { object }
import /src/main { declare, query, restart_after_power_loss, send, send_records, with_server }

with scenarios

test "each finding names the reports that depend on its field" {
  with_server(() => {
    declare("revenue", `{"buy":["price","cur"]}`)
    declare("markets", `{"buy":["currency"],"view":["price"]}`)
    declare("orders", `{"buy":[]}`)
    declare("revenue-2", `{"buy":["price"]}`, source: "other")
    declare("revenue-3", `{"buy":["price"]}`, source: "shop2")

    send_records("shop v1 buy", 100, _ => "'cur':'USD','price':5,'note':'x'")
    send_records("shop v2 buy", 100, _ => "'currency':'USD','price':500")
    expect query("COMPARE shop v1 v2", ["finding", "field", "reports"]) == [
      `["markets","orders","revenue"]`,
      `renamed cur ["markets","revenue"]`,
      "missing note []",
      `unit_changed price ["revenue"]`,
    ]
  })
}

// Declares five reports on a list's prices, which then switch to cents.
fn switch_listed_prices() {
  for (name, path) in [
    ("first", "items[0].price"),
    ("all", "items[*].price"),
    ("dotted", "items.price"),
    ("typo", "items[].prise"),
    ("whole", "items"),
  ] {
    declare(name, object("'purchase':['{path}']"))
  }

  send_records("shop v1 purchase", 100, i => "'items':[\{'price':{i + 1}.99}]")
  send_records("shop v2 purchase", 100, i => "'items':[\{'price':{i + 1}99}]")
}

test "a report that reads one item of a list, or each, is named when the list's field changes" {
  with_server(() => {
    switch_listed_prices()
    expect query("COMPARE shop v1 v2", ["finding", "reports"])[1..]
      == [`unit_changed ["all","first","whole"]`]
    expect query("REPORTS shop", ["reads"])[..3]
      == ["items[*].price", "items.price", "items[0].price"].map(
        path => "\{\"purchase\":[\"{path}\"]}"
      )
  })
}

test "a heading lists the declared paths that match no field, which aren't findings" {
  with_server(() => {
    switch_listed_prices()
    expect query("COMPARE shop v1 v2", ["summary", "unmatched"])[0]
      == `1 finding. [{"report":"dotted","path":"items.price"},{"report":"typo","path":"items[].prise"}]`

    for name in ["dotted", "typo"] { expect send("analyst", "RETIRE shop {name}") == "OK" }
    expect not send("analyst", "COMPARE shop v1 v2").contains("unmatched")
  })
}

test "a report can be replaced and retired" {
  with_server(() => {
    for body in [`{"buy":["price"]}`, `{"buy":["cents"]}`] { declare("revenue", body) }

    restart_after_power_loss()
    expect send("analyst", "REPORTS shop")
      == `{"name":"revenue","reads":{"buy":["cents"]}}` + "\nOK"
    expect send("analyst", "RETIRE shop revenue") == "OK"
    expect send("analyst", "RETIRE shop revenue").starts_with("ERR missing")
    expect send("analyst", "REPORTS shop") == "OK"
  })
}

test "a source may have 1,000 reports, and retiring one makes room for another" {
  with_server(() => {
    reads = `{"purchase":["price"]}`
    for i in 1..=1_000 { declare("r{i}", reads) }

    expect send("analyst", "REPORT shop r1001 {reads}").starts_with("ERR quota ")
    expect send("analyst", "RETIRE shop r1") == "OK"
    declare("r1001", reads)
  })
}
