// What can be told from a field's name.

// Returns a path's words in lower case, so `cart.unitPrice` and `cart_unit_price` give the same.
pub fn words_of(path: Str) -> List<Text> {
  var words = List<Text>(), word = "", previous = ' '
  for char in path.chars {
    is_separator = Int(char) < 128 and char is not 'a'..='z' | 'A'..='Z' | '0'..='9'
    starts_word = char is 'A'..='Z' and previous is 'a'..='z' | '0'..='9'
    if (is_separator or starts_word) and not word.is_empty() { words.push(replace(edit word, "")) }
    if not is_separator { word.push_char(char.lower_ascii()) }
    previous = char
  }

  if not word.is_empty() { words.push(word) }
  words
}

const money_words: List<Text> = [
  "amount", "cents", "cost", "discount", "dollars", "fee", "price", "revenue", "shipping",
  "subtotal", "tax", "total", "usd", "value",
]

pub fn is_money(words: [Text]) -> Bool { words.any(word => money_words.has(word)) }

const unit_words: List<Text> = ["cents", "dollars", "grams", "micros", "millis", "ms", "seconds"]

pub type Name {
  words: List<Text>,
  own_words: List<Text>,  // This leaves out the objects that the field is inside.
  letters: Text,
  terms: Set<Text>,  // The words, with any number split off, so `dim12` gives `dim` and `12`.
}

pub fn Name.new(path: Str) -> Name {
  words = words_of(path)
  (_, own) = path.cut_last('.')
  var terms = Set<Text>()
  for word in words {
    for run in word.bytes.chunks_by(byte => byte.is_digit()) { terms.add(run.utf8_lossy()) }
  }

  Name { words, own_words: words_of(own else path), letters: words.join(""), terms }
}

pub table NameMatch | points: Int | description: Str {
  same              | 100         | "the names have the same words"
  but_for_unit      | 100         | "the names only differ by a unit"
  close             | 80          | "the names are close"
  related           | 40          | "the names are related"
  unlike            | 0           | "the names differ"
}

pub fn Name.compare(self, other: Name) -> NameMatch {
  if @words.is_empty() or other.words.is_empty() { return :unlike }
  if @letters == other.letters { return :same }
  if @adds_unit_to(other) or other.adds_unit_to(self) { return :but_for_unit }
  if @own_words == other.own_words or @is_short_for(other) or other.is_short_for(self) {
    return :close
  }

  if @words.last() == other.words.last() or (is_money(@words) and is_money(other.words)) {
    return :related
  }

  :unlike
}

// How many words and numbers are in only one of the two names.
pub fn Name.distance(self, other: Name) -> Int {
  @terms.size + other.terms.size - 2 * @terms.count(term => other.terms.has(term))
}

// `price_cents` and `priceInCents` add a unit to `price`.
fn Name.adds_unit_to(self, other: Name) -> Bool {
  @letters.strip_prefix(other.letters) is some(rest) and unit_words.has(rest.trim_prefix("in"))
}

// `price` is short for `unit_price`, and `uid` for `user_id`.
fn Name.is_short_for(self, other: Name) -> Bool {
  @words.all(word => other.words.has(word)) or abbreviates(@letters, other.letters)
}

// An abbreviation keeps the first letter, and some of the others in order.
fn abbreviates(short: Str, long: Str) -> Bool {
  if short.get(0) != long.get(0) { return false }
  var matched = 0
  for byte in long.bytes {
    if short.get(matched) == byte { matched += 1 }
  }

  matched == short.size
}
