// One value of a field, reduced to what a profile needs.
import ./amounts

const max_text_size = 100

// What an analyst calls a field's type. Whole numbers and fractions are one kind, since a price may
// be 20 in one record and 19.99 in the next.
pub type Kind = number | text | boolean

// Each form is counted and sampled by itself. So a discount that's nearly always 0 still has a
// sample of its real amounts, and a kind that's rare still has examples. A numeral is a text that
// spells an amount other than 0, such as "19.99" or "$19.99". Earlier builds saved those with a
// currency sign or commas as plain texts, so a sample of that form can hold amounts too.
pub table Form | kind: Kind {
  number       | :number
  zero         | :number
  numeral      | :text
  text         | :text
  boolean      | :boolean
}

// `text` is how the value was written, without quotes. A long one is cut, and ends with "…".
pub data Value { form: Form, text: Text }

// Returns none for 0, and for a number that's too large for an F64 or so long that it was cut.
pub fn Value.amount(self) -> F64? {
  number = try amounts.parse(@text)
  if number == 0.0 { none } else { number }
}

// Returns whether this is what a site's code writes for a value that it doesn't have.
pub fn is_placeholder(text: Str) -> Bool {
  text is "" | "undefined" | "null" | "NaN" | "[object Object]"
}

// A blank is what a site sends when it has lost a value. Every other value is real.
pub fn Value.is_blank(self) -> Bool {
  match @form {
    :zero => true
    :text => is_placeholder(@text) or amounts.parse(@text) == 0.0
    :number | :numeral | :boolean => false
  }
}

pub fn of_number(written: Str) -> Value {
  Value { form: if written.to_float() == 0.0 { :zero } else { :number }, text: shorten(written) }
}

pub fn of_text(whole: Str) -> Value {
  text = shorten(whole)
  is_numeral = amounts.parse(text) is some(number) and number != 0.0
  Value { form: if is_numeral { :numeral } else { :text }, text }
}

pub fn of_boolean(flag: Bool) -> Value { Value { form: :boolean, text: "{flag}" } }

fn shorten(text: Str) -> Text {
  if text.size <= max_text_size { text } else { "{text.first_bytes(max_text_size)}…" }
}
