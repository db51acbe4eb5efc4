import ./fixtures { uniform }

fn amounts_in(text: Str) -> List<F64> { uniform(1, "'a':'{text}'").fields["a"].amounts() }

type Notation = bare | grouped | grouped_whole | decimal_comma | dots_and_comma
type Sign = Text where it == "$" or it == "€" or it == "£"
type Currency = unmarked | before(Sign, is_spaced: Bool) | after(Sign, is_spaced: Bool)

fn written(whole: Int, cents: Int, notation: Notation) -> Text {
  match notation {
    :bare => "{whole}.{cents.zero_pad(2)}"
    :grouped => "{whole.with_commas()}.{cents.zero_pad(2)}"
    :grouped_whole => whole.with_commas()
    :decimal_comma => "{whole},{cents.zero_pad(2)}"
    :dots_and_comma => "{whole.with_commas().replace(",", ".")},{cents.zero_pad(2)}"
  }
}

test "however a price is written, it's read as that amount" (
  whole: i32,
  hundredths: u8,
  notation: Notation,
  currency: Currency,
) {
  cents = if notation is :grouped_whole { 0 } else { hundredths % 100 }
  number = written(whole, cents, notation)
  text = match currency {
    :unmarked => number
    :before(sign, is_spaced) => "{sign}{if is_spaced { " " } else { "" }}{number}"
    :after(sign, is_spaced) => "{number}{if is_spaced { " " } else { "" }}{sign}"
  }

  amount = written(whole, cents, :bare).to_float() else panic("it's a bare number")
  expect amounts_in(text) == [amount].filter(each => each != 0.0)
}

expect amounts_in("19,99\u{a0}€") == [19.99]
expect amounts_in("€1.234") == [1.234]

test "a number's one sign may stand before its currency sign" (whole: u16, notation: Notation) {
  currency = each("$", "€ ", "£\u{a0}")
  number = written(Int(whole) + 1, 0, notation)
  expect amounts_in("-{currency}{number}") == [-F64(whole) - 1.0]
  expect amounts_in("+{currency}{number}") == [F64(whole) + 1.0]
  for signs in ["-C-", "-C+", "+C-", "+C+", "--C", "- C", "-CC"] {
    expect amounts_in("{signs.replace("C", currency)}{number}").is_empty()
  }
}

test "any other text is no amount" {
  for text in [
    "", "$", "$ ", ",", ",99", "A1.99", "1.99 USD", "¥199", "$$5", "$5€", "5$5", "$  5", " $5",
    "$5 ", "5 ", "1 000", "1,5", "1,2345", "1234,567", "12,34,567", "1,234,56", "1,,234", ",234",
    "1,234,", "1.23,45", "1234.567,89", "1.234,567", "1,23.45", "1,234.5.6", "1,234.5,67",
    "1,234e5", "1e3,50", "1,2x", "1,-23", "--1,00", "$inf", "$0.00", "0,00 €", "-", "-$", "-$5€",
  ] {
    expect amounts_in(text).is_empty()
  }
}
