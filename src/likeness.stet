// Judges whether two fields hold the same sort of values.
import ./amounts
import ./fields { Field }
import ./units { Spread }

pub table ValueMatch | description: Str {
  same               | "the values match"
  similar            | "the values are similar"
  unlike             | "the values differ"
}

// What a field's values are like. It's worked out once, since a field may meet hundreds of others.
pub type Likeness {
  shares: Map<Text, F64>,  // These are in lower case.
  shapes: Map<Text, F64>,
  spread: Spread?,   // This is none unless the field is mostly amounts.
  is_whole: Bool,    // None of its amounts has a fraction.
  is_telling: Bool,  // An unrelated field is unlikely to have the same values.
  is_varied: Bool,   // Its values seldom repeat, as with ids.
}

// Unrelated fields often hold these.
const fillers: List<Text> = ["", "0", "true", "false", "yes", "no", "null", "none", "unknown"]

// Unrelated counts and ratings often hold the same few numbers.
const min_telling_numbers = 10

pub fn Likeness.new(field: Field) -> Likeness {
  var shares = Map<Text, F64>(), shapes = Map<Text, F64>()
  var filler_share = 0.0, numeric_share = 0.0, amount_share = 0.0
  for text, share in field.shares() {
    shares.get_or_insert(text.lower_ascii(), 0.0) += share
    shapes.get_or_insert(shape_of(text), 0.0) += share
    if fillers.has(text.lower_ascii()) { filler_share += share }
    if text.to_float() is not none { numeric_share += share }
    if amounts.parse(text) is not none { amount_share += share }
  }

  is_numeric = numeric_share > 0.5  // "$9.99" is an amount, but can't be a count or a rating.
  sampled = field.amounts()
  Likeness {
    shares,
    shapes,
    spread: if amount_share > 0.5 { units.spread_of(sampled) } else { none },
    is_whole: sampled.all(amount => amount == amount.floor()),
    is_telling: filler_share < 0.5 and (not is_numeric or shares.size >= min_telling_numbers),
    is_varied: 4 * shares.size > field.sample.size,
  }
}

// Keeps the punctuation, so that "ann@shop.com" gives "w@w.w".
fn shape_of(text: Str) -> Text {
  var shape = ""
  for byte in text.bytes {
    if byte < 128 and not byte.is_letter() and not byte.is_digit() {
      shape.push(byte)
    } else if not shape.ends_with("w") {
      shape.push('w')
    }
  }

  shape
}

// Also returns how much the values overlap, from 0 to 1. Amounts in another unit count for half.
pub fn Likeness.compare(self, other: Likeness) -> (ValueMatch, F64) {
  shared = overlap(@shares, other.shares)
  are_telling = @is_telling and other.is_telling
  are_same = are_telling and shared >= 0.6

  if @spread is some(mine) and other.spread is some(theirs) {
    close = mine.overlap(theirs, 0, 1.25)
    if are_same { return (:same, max(shared, close)) }
    if units.find_shift(mine, theirs) is some(shift) {
      return (:similar, mine.overlap(theirs, shift, 1.25) / 2.0)
    }

    if are_telling and @is_whole == other.is_whole and close >= 0.75 { return (:same, close) }
    return (if mine.overlap(theirs, 0, 3.0) >= 0.5 { :similar } else { :unlike }, close)
  }

  if are_same { return (:same, shared) }

  // Two lists of choices that share none are different things, however alike they're spelled.
  are_alike_ids = @is_varied and other.is_varied and overlap(@shapes, other.shapes) >= 0.6
  (if shared >= 0.3 or are_alike_ids { :similar } else { :unlike }, shared)
}

fn overlap(first: Map<Text, F64>, second: Map<Text, F64>) -> F64 {
  var shared = 0.0
  for text, share in first {
    if second.get(text) is some(other) { shared += min(share, other) }
  }

  shared
}
