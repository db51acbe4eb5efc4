// What becomes of a report on revenue when its prices change.
import server/scenarios
import /src/main { declare, query, runs, send_prices, send_records, verdicts, with_server }

with scenarios

fn declare_revenue() { declare("revenue", `{"purchase":["price"]}`) }

// Returns the status of a report that reads price, and then COMPARE's findings.
fn revenue(earlier: [(Int, Str)], later: [(Int, Str)]) -> Text {
  var words = List<Text>()
  with_server(() => {
    declare_revenue()
    send_prices("v1", runs(earlier))
    send_prices("v2", runs(later))
    words = query("CHECK shop v1 v2", ["status"])
    words.extend(query("COMPARE shop v1 v2", ["finding"])[1..])
  })

  words.join(" ")
}

test "a switch to cents is doubted though the best seller changed in the same release" {
  dollars = [(90, "9.99"), (10, "19.99")]
  cents = [(20, "999"), (80, "1999")]
  expect revenue(dollars, cents) == "unsure undecided"
  expect revenue(cents, dollars) == "unsure undecided"
  expect revenue(dollars, [(20, "9.99"), (80, "19.99")]) == "ok"
}

test "prices that grew over tenfold are doubted, though the factor is no known unit's" {
  expect revenue([(100, "29.99")], [(100, "1949")]) == "unsure undecided"
  expect revenue([(100, "1999")], [(100, "19990000")]) == "unsure undecided"
  expect revenue([(100, "5")], [(100, "40")]) == "ok"
}

// The first `present` of the purchases have a price.
fn prices_in(present: Int, purchases: Int) -> List<(Int, Str)> {
  [(present, "19.99"), (purchases - present, "")]
}

test "a price that lost most of its records breaks revenue" {
  expect revenue(prices_in(97, 100), prices_in(30, 100)) == "broken rarer"
  expect revenue(prices_in(45, 100), prices_in(3, 100)) == "broken rarer"
  expect revenue(prices_in(1_000, 10_000), prices_in(2, 200)) == "broken rarer"
  expect revenue([(97, "19.99"), (3, "0")], [(30, "19.99"), (70, "0")]) == "broken blanked"
}

test "a loss that's less sure, or on a small sample, is doubted, but not one that may well be chance" {
  expect revenue(prices_in(30, 100), prices_in(7, 100)) == "unsure undecided"
  expect revenue(prices_in(30, 100), prices_in(15, 100)) == "ok"
  expect revenue(prices_in(16, 100), [(10_000, "")]) == "unsure undecided"
  expect revenue(prices_in(10, 1_000), [(100, "")]) == "unsure undecided"
}

test "prices that were partly lost are still checked for a new unit" {
  (lost, finding) = each(("", "rarer"), ("0", "blanked"))
  with_server(() => {
    declare_revenue()
    send_prices("v1", runs([(100, "19.99")]))
    send_prices("v2", runs([(40, "1999"), (60, lost)]))
    expect query("COMPARE shop v1 v2", ["finding", "factor"])[1..] == [finding, "unit_changed 100"]
    expect verdicts() == ["revenue broken, purchase {finding} price, purchase unit_changed price"]
  })
}

test "prices that partly turned into texts break revenue, or raise a doubt" {
  for (texts, numbers, expected) in [
    (34, 66, "broken type_changed"),
    (20, 80, "broken type_changed"),
    (15, 85, "unsure undecided"),
    (1_100, 8_900, "unsure undecided"),
    (1, 99, "ok"),
  ] {
    expect revenue([(100, "19.99")], [(texts, "'19.99'"), (numbers, "19.99")]) == expected
  }
}

test "a price that moved into an object was renamed, which breaks revenue" {
  with_server(() => {
    declare_revenue()
    send_prices("v1", runs([(100, "19.99")]))
    send_prices("v2", runs([(100, "\{'amount':19.99}")]))
    expect query("COMPARE shop v1 v2", ["finding", "field", "new_field", "confidence"])[1..]
      == ["renamed price price.amount medium"]
    expect verdicts() == ["revenue broken, purchase renamed price price.amount"]
  })
}

test "a renamed price that grew over tenfold gets both findings, and each counts against revenue" {
  with_server(() => {
    declare_revenue()
    send_prices("v1", runs([(100, "29.99")]))
    send_records("shop v2 purchase", 100, _ => "'Price':1949")
    names = ["finding", "field", "new_field", "confidence", "reports"]
    expect query("COMPARE shop v1 v2", names)[1..]
      == [`renamed price Price medium ["revenue"]`, `undecided price Price ["revenue"]`]
    expect query("COMPARE shop v1 v2", ["summary"])[2].contains("over 10 times larger")
    expect verdicts()
      == ["revenue broken, purchase renamed price Price, purchase undecided price Price"]
  })
}
