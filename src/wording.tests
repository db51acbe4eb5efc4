import ./fixtures { compared, many_members, priced, release, Sales, summaries_of, uniform }
import ./units { Shift }

test "each verdict on a field is worded with its evidence" {
  before = uniform(200, "'coupon':'X','cur':'USD','note':true")
  after =
    release(200, (i, _) => "'currency':'USD','step':3{if i < 50 { ",'note':true" } else { "" }}")
  expect summaries_of(before, after) == [
    "4 findings.",
    "missing: coupon has gone missing. It's in 200 of 200 old records and 0 of 200 new ones.",
    "renamed: cur was probably renamed to currency: the names are close, and the values match.",
    "rarer: note is sent much less often. It's in 200 of 200 old records and 50 of 200 new ones.",
    "added: step is new. It's in 0 of 200 old records and 200 of 200 new ones.",
  ]
}

test "on a small sample, each change is worded as a doubt" {
  expect summaries_of(
    uniform(100, "'coupon':'X','id':7,'price':5"),
    uniform(3, "'id':'7','price':500"),
  )
    == [
      "3 findings.",
      "undecided: coupon is in 100 of 100 old records and 0 of 3 new ones, which is too few to judge by.",
      "undecided: id may have changed type, but has too few values to tell.",
      "undecided: price may have changed unit, but has too few amounts to tell.",
    ]
}

test "a field that wasn't counted is worded as a doubt, and the heading says why" {
  before = uniform(101, "'price':1")
  after = release(101, (i, _) => if i == 0 { many_members(500) } else { "'price':1" })
  expect summaries_of(before, after)[..2] == [
    "501 findings. The event has too many fields, so some weren't compared.",
    "undecided: The new release has too many fields to count price.",
  ]

  expect summaries_of(after, before)[0].ends_with("so some weren't compared.")
}

test "blanks are worded with their counts, which say if they're estimated" {
  expect summaries_of(
    uniform(200, "'price':5,'user':'ann'"),
    uniform(100, "'price':0,'user':''"),
  )[1..]
    == [
      "blanked: price has turned blank. It has a real value in 200 of 200 old records and 0 of 100 new ones.",
      "blanked: user has turned blank. It has a real value in about 200 of 200 old records and 0 of 100 new ones.",
    ]
  expect summaries_of(uniform(100, "'price':5"), uniform(9, "'price':0"))[1..] == [
    "undecided: price may have turned blank. It has a real value in 100 of 100 old records and 0 of 9 new ones, but too few values are known to tell.",
  ]
}

test "a renamed field's new type is that of its replacement" {
  expect summaries_of(uniform(100, "'userId':7"), uniform(100, "'user_id':'ann'"))[1..] == [
    "renamed: userId was probably renamed to user_id: the names have the same words, and the values differ.",
    "type_changed: userId was number, and is now text.",
  ]
}

// ## Units

test "a switch back from cents is called that" {
  expect summaries_of(uniform(30, "'price':500"), uniform(30, "'price':5"))[1..] == [
    "unit_changed: price is now about 100 times smaller, as if it switched from cents to dollars.",
  ]
}

test "a switch that most records made, but not all, is worded as a doubt" {
  after = release(100, (i, _) => if i % 5 == 0 { "'price':5" } else { "'price':500" })
  expect summaries_of(uniform(100, "'price':5"), after) == [
    "1 finding.",
    "undecided: price may have changed unit. Some of its amounts fit a new one, but too few to tell.",
  ]
}

test "amounts that leapt are worded as a doubt, which doesn't say that they fit a unit" {
  (dollars, cents) = (uniform(100, "'price':29.99"), uniform(100, "'price':1949"))
  expect summaries_of(dollars, cents)[1..] == [
    "undecided: price may have changed unit. Many of its amounts are over 10 times larger than the usual old ones, but there's too little to tell.",
  ]
  expect summaries_of(cents, dollars)[1].contains(" over 10 times smaller than ")
}

// Returns the factor and the summary for prices of i to this power, once they're multiplied.
fn scaled(power: Int, by: F64) -> Text {
  before = List.filled_by(100, i => F64((i + 1).pow(power)))
  after = before.map(price => price * by)
  lines = compared(priced(before), priced(after)).explanations
  [line] = lines else panic("there should be one finding")
  "{line.finding} {line.factor else 0.0}: {line.summary}"
}

test "a switch that's far from its factor is given its own ratio, and no unit" {
  expect scaled(1, 60.0)
    == "unit_changed 100: price is now about 60 times larger, but the unit is uncertain."
  expect scaled(2, 35.0)
    == "unit_changed 100: price is now about 35 times larger, but the unit is uncertain."
  expect scaled(2, 3_600.0)
    == "unit_changed 1000: price is now about 3,600 times larger, but the unit is uncertain."
  expect scaled(1, 1.0 / 60.0)
    == "unit_changed 0.01: price is now about 60 times smaller, but the unit is uncertain."
  expect scaled(2, each(100.0 / 1.5, 120.0, 150.0))
    == "unit_changed 100: price is now about 100 times larger, as if it switched from dollars to cents."
}

test "a ratio of any size is written to two significant digits" {
  ratios = [1.0, 3.46, 9.96, 34.9, 99.6, 3_649.0, 2.5e18, 3.6e30]
  expect ratios.map(ratio => to_two_digits(ratio.log10()))
    == ["1.0", "3.5", "10", "35", "100", "3,600", "2,500,000,000,000,000,000", "3.6e+30"]
}

type Power = Int where 1 <= it <= 3
type Drift = Int where 30 <= it <= 400  // The percentage of a known factor that the prices move by.
type Exponent = Int where -300 <= it <= 300

// One new price is also moved by 10 to the power `outlier`.
data Rescaling { power: Power, shift: Shift, drift: Drift, outlier: Exponent, has_refunds: Bool }

test "the ratio that a summary states is how far the amounts really moved" (
  rescaling: Rescaling,
  sales: Sales,
) {
  Rescaling { power, shift, drift, outlier, has_refunds } = rescaling
  factor = F64(10).powi(shift) * F64(drift) / 100.0
  before = List.filled_by(sales, i => F64((i + 1).pow(power)))
  after = List.filled_by(sales, i => {
    sign = if has_refunds and i % 3 == 0 { -1.0 } else { 1.0 }
    sign * before[i] * factor * if i == 0 { F64(10).powi(outlier) } else { 1.0 }
  })

  ratio = factor * F64(10).pow(F64(outlier) / F64(sales))

  for line in compared(priced(before), priced(after)).explanations {
    known = line.factor else continue
    words = line.summary.words().list()
    times = words[4].replace(",", "").to_float() else panic("it's a number")
    stated = if words[6].starts_with("larger") { times } else { 1.0 / times }
    if max(ratio / known, known / ratio) > 1.500_001 {
      expect stated.is_near(ratio, 0.053 * ratio)
      expect (times.decimal_digits()?.0 else 100) < 100
      expect line.summary.contains("uncertain") and not line.summary.contains("cents")
    } else if max(ratio / known, known / ratio) < 1.499_999 {
      expect stated.is_near(known, 1e-9 * known) and not line.summary.contains("uncertain")
    }
  }
}
