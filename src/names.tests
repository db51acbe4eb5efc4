expect words_of("items[].unitPrice") == ["items", "unit", "price"]
expect words_of("USER_ID") == words_of("userID")
expect words_of("größe-cm") == ["größe", "cm"]
expect words_of("_.").is_empty()

expect Name("cart.dim1").distance(Name("cart_dim_12")) == 2

expect is_money(words_of("cart.subTotal"))
expect not is_money(words_of("taxi_minutes"))

test "names are matched the same way in either order" {
  cases: List<(Text, Text, NameMatch)> = [
    ("userId", "user_id", :same),
    ("cart_total", "cart.total", :same),
    ("price", "price_cents", :but_for_unit),
    ("wait", "waitInMs", :but_for_unit),
    ("price", "price_in", :close),
    ("user.email", "customer.email", :close),
    ("price", "price.amount", :close),
    ("qty", "quantity", :close),
    ("uid", "user_id", :close),
    ("user_id", "customer_id", :related),
    ("total", "revenue", :related),
    ("user.email", "user.country", :unlike),
    ("product_name", "product_brand", :unlike),
    ("_", "price", :unlike),
  ]
  for (first, second, expected) in cases {
    expect Name(first).compare(Name(second)) == expected
    expect Name(second).compare(Name(first)) == expected
  }
}
