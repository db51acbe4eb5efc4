// Reads the amount that a text spells, such as "19.99", "-$1,019.99" or "1.019,99 €".

const currency_signs: List<Text> = ["$", "€", "£"]

const no_break_space = "\u{a0}"  // This is the one that browsers write beside a sign.

// Returns none for any other text, and for a number that's too large for an F64.
pub fn parse(text: Str) -> F64? {
  // The number's sign may stand before the currency's. If it has another, it's no number.
  if text.first_bytes(1) is "-" | "+" {
    return parse_number("{text[..1]}{without_currency(text[1..])}")
  }

  parse_number(without_currency(text))
}

fn parse_number(number: Str) -> F64? {
  if not number.has(',') { return number.to_float() }

  unsigned = number.strip_prefix("+") else number.trim_prefix("-")
  size = try parse_with_commas(unsigned)
  if number.starts_with("-") { -size } else { size }
}

fn without_currency(text: Str) -> Str {
  for sign in currency_signs {
    if text.strip_prefix(sign) is some(rest) {
      return rest.strip_prefix(" ") else rest.trim_prefix(no_break_space)
    }

    if text.strip_suffix(sign) is some(rest) {
      return rest.strip_suffix(" ") else rest.trim_suffix(no_break_space)
    }
  }

  text
}

fn parse_with_commas(text: Str) -> F64? {
  (before_comma, after_comma) = text.cut_last(',')
  if after_comma is some(cents) and cents.size == 2 { return join(before_comma, '.', cents) }

  (whole, fraction) = text.cut('.')
  join(whole, ',', fraction else "0")
}

// `whole` may have a separator between each three digits, and nowhere else.
fn join(whole: Str, separator: u8, fraction: Str) -> F64? {
  groups = whole.split(separator).list()
  is_in_threes =
    groups.size == 1 or (groups[0].size <= 3 and groups[1..].all(group => group.size == 3))
  if not is_in_threes or not groups.all(is_digits) or not is_digits(fraction) { return none }
  "{groups.join("")}.{fraction}".to_float()
}

fn is_digits(text: Str) -> Bool {
  not text.is_empty() and text.bytes.all(byte => byte.is_digit())
}
