import ./fixtures { release, uniform }

// Returns the heading's summary, and then each finding's word and summary.
fn wording(before: SampledProfile, after: SampledProfile) -> List<Text> {
  compared = compare("buy", before, after, []) else panic("both releases have records")
  [compared.heading.summary] + compared.explanations.map(line => "{line.finding}: {line.summary}")
}

test "each verdict on a field is worded with its evidence" {
  before = uniform(200, "'coupon':'X','cur':'USD','note':true")
  after =
    release(200, (i, _) => "'currency':'USD','step':3{if i < 50 { ",'note':true" } else { "" }}")
  expect wording(before, after) == [
    "4 findings.",
    "missing: coupon has gone missing. It's in 200 of 200 old records and 0 of 200 new ones.",
    "renamed: cur was probably renamed to currency: the names are close, and the values match.",
    "rarer: note is sent much less often. It's in 200 of 200 old records and 50 of 200 new ones.",
    "added: step is new. It's in 0 of 200 old records and 200 of 200 new ones.",
  ]
}

test "on a small sample, each change is worded as a doubt" {
  expect wording(uniform(100, "'coupon':'X','id':7,'price':5"), uniform(5, "'id':'7','price':500"))
    == [
      "3 findings.",
      "undecided: coupon is in 100 of 100 old records and 0 of 5 new ones, which is too few to judge by.",
      "undecided: id may have changed type, but has too few values to tell.",
      "undecided: price may have changed unit, but has too few amounts to tell.",
    ]
}

test "a field that wasn't counted is shown with no count, and no record that's said to lack it" {
  before = uniform(101, "'price':1")
  skus = List.filled_by(500, i => "'sku{i}':1").join(",")
  after = release(101, (i, _) => if i == 0 { skus } else { "'price':1" })
  expect wording(before, after)[..2] == [
    "501 findings. The event has too many fields, so some weren't compared.",
    "undecided: The new release has too many fields to count price.",
  ]

  shown = side(after, "price")
  expect shown.present is none and shown.absent_from is none
}

test "a switch back from cents is called that" {
  expect wording(uniform(30, "'price':500"), uniform(30, "'price':5"))[1..] == [
    "unit_changed: price is now about 100 times smaller, as if it switched from cents to dollars.",
  ]
}
