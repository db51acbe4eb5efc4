// What can be told from a field's name.

// Returns a path's words in lower case, so `cart.unitPrice` and `cart_unit_price` give the same.
pub fn words_of(path: Str) -> List<Text> {
  var words = List<Text>(), word = "", previous = ' '
  for char in path.chars {
    is_separator = Int(char) < 128 and char is not 'a'..='z' | 'A'..='Z' | '0'..='9'
    starts_word = char is 'A'..='Z' and previous is 'a'..='z' | '0'..='9'
    if (is_separator or starts_word) and not word.is_empty() { words.push(replace(edit word, "")) }
    if not is_separator { word.push_char(char.lower_ascii()) }
    previous = char
  }

  if not word.is_empty() { words.push(word) }
  words
}

const money_words: List<Text> = [
  "amount", "cents", "cost", "discount", "dollars", "fee", "price", "revenue", "shipping",
  "subtotal", "tax", "total", "usd", "value",
]

pub fn is_money(words: [Text]) -> Bool { words.any(word => money_words.has(word)) }
