// What COMPARE sends.
import json
import server/scenarios
import /src/main { query, send, send_prices, send_records, with_server }

with scenarios

// Returns the examples that the first finding shows for "old" or "new".
fn examples(side: Str) -> List<ShownValue> {
  json.decode<ShownSide>(query("COMPARE shop v1 v2", [side])[1]).examples
}

fn example_values(side: Str) -> List<Text> { examples(side).map(example => example.value) }

data ShownSide is json.Json { examples: List<ShownValue> }
data ShownValue { record: Int, value: Text }

test "a missing field comes with examples from both releases" {
  with_server(() => {
    send_records("shop v1 buy", 100, i => "'id':1,'coupon':'C{i % 2}'")
    send_records("shop v2 buy", 99, _ => "'id':1")
    expect query("COMPARE shop v1 v2", ["finding", "summary"]) == [
      "1 finding.",
      "undecided coupon is in 100 of 100 old records and 0 of 99 new ones, which is too few to judge by.",
    ]

    send_records("shop v2 buy", 1, _ => "'id':1")
    expect query("COMPARE shop v1 v2 buy", ["finding", "field"])[1..] == ["missing coupon"]
    expect query("COMPARE shop v1 v2 buy", ["old"])[1]
      == `{"present":100,"kinds":{"text":100},"examples":[`
        + `{"record":21,"kind":"text","value":"C0"},{"record":2,"kind":"text","value":"C1"}]}`
    expect query("COMPARE shop v1 v2 buy", ["new"])[1]
      == `{"present":0,"kinds":{},"examples":[],"absent_from":100}`
  })
}

test "a long example is cut, and its record has all of it" {
  with_server(() => {
    note = "x".repeat(150)
    send_records("shop v1 purchase", 100, _ => "'note':'{note}'")
    send_records("shop v2 purchase", 100, _ => "")
    expect query("COMPARE shop v1 v2", ["finding", "field"])[1..] == ["missing note"]
    expect example_values("old") == ["{"x".repeat(100)}…"]
    expect query("RECORD shop v1 purchase {examples("old")[0].record}", ["note"]) == [note]
  })
}

test "every event of either release is compared, and a mistyped name isn't taken for no change" {
  with_server(() => {
    for labels in ["shop v1 buy", "shop v1 view", "shop v2 view", "shop v2 add", "other v2 buy"] {
      send_records(labels, 1, _ => "'id':1")
    }

    expect query("COMPARE shop v1 v2", ["event", "old_records", "new_records", "summary"]) == [
      "buy 1 0 The new release hasn't sent this event.",
      "view 1 1 0 findings.",
      "add 0 1 The old release hasn't sent this event.",
    ]
    for arguments in ["shop v1 v3", "shop v0 v2 view", "shop v1 v2 veiw", "other v1 v2"] {
      expect send("analyst", "COMPARE {arguments}").starts_with("ERR missing")
    }
  })
}

test "a changed type is shown with a count of each kind" {
  with_server(() => {
    send_records("shop v1 buy", 60, _ => "'id':7")
    send_records("shop v2 buy", 60, i => if i < 10 { "'id':7" } else { "'id':'7'" })
    expect query("COMPARE shop v1 v2", ["finding", "summary"])[1..]
      == ["type_changed id was number, and is now number (10) or text (50)."]
  })
}

fn purchase(i: Int) -> Text { "'price':{10 + i % 90}.99,'user':'u{i}','gift':true" }

test "fields that are now always 0 or undefined are blanked, and still count as present" {
  with_server(() => {
    send_records("shop v1 buy", 300, i => purchase(i + 1))
    send_records("shop v2 buy", 300, _ => "'price':0,'user':'undefined','gift':false")
    expect query("COMPARE shop v1 v2", ["finding", "field"])[1..]
      == ["blanked price", "blanked user"]
    expect query("COMPARE shop v1 v2", ["old"])[1..]
      .all(side => side.starts_with(`{"present":300,`))
    sides = query("COMPARE shop v1 v2", ["new"])[1..]
    expect sides[0].starts_with(`{"present":300,"kinds":{"number":300},`)
    expect sides[1].starts_with(`{"present":300,"kinds":{"text":300},`)
    expect example_values("new") == ["0"] and sides[1].contains(`"value":"undefined"`)
  })
}

test "a number that's now NaN is both blanked and of a new type" {
  with_server(() => {
    send_records("shop v1 buy", 300, i => purchase(i + 1))
    send_records("shop v2 buy", 300, _ => "'price':'NaN','user':'undefined','gift':false")
    expect query("COMPARE shop v1 v2", ["finding", "field"])[1..]
      == ["blanked price", "type_changed price", "blanked user"]
  })
}

test "a text that's now empty in two of every five records is blanked" {
  first = each(0..5)
  with_server(() => {
    send_records("shop v1 buy", 300, i => purchase(i + 1))
    send_records("shop v2 buy", 300, i => {
      n = i + 1
      if (n + first) % 5 < 2 { purchase(n).replace("u{n}", "") } else { purchase(n) }
    })

    expect query("COMPARE shop v1 v2", ["finding", "field"])[1..] == ["blanked user"]
    expect example_values("new").has("")
  })
}

test "only money is said to have switched from dollars to cents" {
  with_server(() => {
    send_records("shop v1 buy", 40, i => "'price':{i + 5}.99,'wait':{i + 1}000,'width':{i + 1}")
    send_records("shop v2 buy", 40, i => "'price':{i + 5}99,'wait':{i + 1},'width':{i + 1}00")
    expect query("COMPARE shop v1 v2", ["factor", "summary"])[1..] == [
      "100 price is now about 100 times larger, as if it switched from dollars to cents.",
      "0.001 wait is now about 1,000 times smaller.",
      "100 width is now about 100 times larger.",
    ]
  })
}

test "a switch to cents on every second or fourth page is doubted, with an example of it" {
  period = each(2, 4)
  with_server(() => {
    send_prices("v1", List.filled_by(1000, i => "{10 + i % 90}.99"))
    send_prices(
      "v2",
      List.filled_by(1000, i => "{10 + i % 90}{if i % period == 0 { "" } else { "." }}99"),
    )
    expect query("COMPARE shop v1 v2", ["finding", "field"])[1..] == ["undecided price"]
    expect example_values("new").any(value => (value.to_float() else 0.0) >= 1099.0)

    send_prices("v3", List.filled_by(1000, i => "{10 + (i + 45) % 90}.99"))
    expect query("COMPARE shop v1 v3", ["summary"]) == ["0 findings."]
  })
}

// Returns the 100 texts that `pattern` gives with 1 to 100 for its N, or 001 to 100 for its NNN.
fn spelled(pattern: Str) -> List<Text> { List.filled_by(100, i => "'{spell(pattern, i + 1)}'") }

fn spell(pattern: Str, n: Int) -> Text { pattern.replace("NNN", n.zero_pad(3)).replace("N", "{n}") }

test "a switch to cents is found in prices that had a currency sign or commas" {
  (earlier, later) = each(("$N.99", "N99"), ("N,99 €", "N99"), ("1,NNN.50", "1NNN50"))
  with_server(() => {
    send_prices("v1", spelled(earlier))
    send_prices("v2", spelled(later))
    expect query("COMPARE shop v1 v2", ["finding", "factor"])[1..] == ["unit_changed 100"]
    expect query("PROFILE shop v1 purchase", ["kinds"])[1] == `{"text":100}`
    expect example_values("old") == [11, 51, 91].map(n => spell(earlier, n))
  })
}

test "a switch to cents is found in refunds whose minus came before the currency sign" {
  with_server(() => {
    send_prices("v1", spelled("-$N.99"))
    send_prices("v2", spelled("-N99"))
    expect query("COMPARE shop v1 v2", ["finding", "factor"])[1..] == ["unit_changed 100"]
  })
}

test "another way to write the same prices, or a text that isn't an amount, is no switch" {
  (earlier, later) = each(("AN.99", "N99"), ("-$-N.99", "-N99"), ("1,NNN.50", "1.NNN,50"))
  with_server(() => {
    send_prices("v1", spelled(earlier))
    send_prices("v2", spelled(later))
    expect query("COMPARE shop v1 v2", ["summary"]) == ["0 findings."]
  })
}

test "a rename shows the old field's examples beside the new one's" {
  with_server(() => {
    send_records("shop v1 buy", 100, _ => "'cur':'USD'")
    send_records("shop v2 buy", 100, _ => "'currency':'usd'")
    expect query("COMPARE shop v1 v2", ["finding", "field", "new_field", "confidence"])[1..]
      == ["renamed cur currency high"]
    sides = query("COMPARE shop v1 v2", ["old", "new"])[1].words().list()
    expect sides[0].contains(`"value":"USD"`) and sides[1].contains(`"value":"usd"`)
  })
}

test "every finding is sent, in the order of the fields" {
  with_server(() => {
    paths = List.filled_by(30, i => "f{i.zero_pad(2)}")
    send_records("shop v1 buy", 100, _ => paths.reversed().map(path => "'{path}':1").join(","))
    send_records("shop v2 buy", 100, _ => "")
    expect query("COMPARE shop v1 v2", ["finding", "field"])[1..]
      == paths.map(path => "missing {path}")
  })
}
