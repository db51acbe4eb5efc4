expect words_of("items[].unitPrice") == ["items", "unit", "price"]
expect words_of("USER_ID") == words_of("userID")
expect words_of("größe-cm") == ["größe", "cm"]
expect words_of("_.").is_empty()

expect is_money(words_of("cart.subTotal"))
expect not is_money(words_of("taxi_minutes"))
