fn Report.depends_on(self, event: Str, field: Str) -> Bool {
  @reading(event)?.has_any(covering_paths(field)) else false
}

test "a report depends on the fields that it names, and on those inside them" {
  report = parse("sales", `{"buy":["price","items","user"],"view":[]}`)
  for field in ["price", "items[]", "items[].sku", "user.address.city"] {
    expect report.depends_on("buy", field)
  }

  for field in ["price_cents", "cart.price", "item", `user\.name`] {
    expect not report.depends_on("buy", field)
  }

  expect not report.depends_on("view", "price")
  expect not report.depends_on("refund", "price")
}

test "a report lists paths under the names of events" {
  body = each("", `{}`, `["price"]`, `{"buy":"price"}`, `{"add to cart":[]}`)
  expect parse("sales", body) fails Rejection.report
}
