import random
import ./fixtures { release, shuffle_odds, uniform }

fn changes(before: SampledProfile, after: SampledProfile) -> List<Text> {
  compare(before, after).map(finding => match finding.change {
    :renamed(grounds) => "{finding.path} to {finding.new_path} {grounds.confidence}"
    :unit_changed(switch, _) => "{finding.path} unit_changed({switch.shift})"
    :undecided(:unit(suspicion, _)) => "{finding.path} undecided({suspicion})"
    else => "{finding.path} {finding.change}"
  })
}

// One record in `period` has a coupon.
fn with_coupons(count: Int, period: Int) -> SampledProfile {
  release(count, (i, _) => if i % period == 0 { "'id':1,'coupon':'X'" } else { "'id':1" })
}

// ## Presence

test "fields that come and go are found" {
  expect changes(
    uniform(100, "'id':1,'cart':\{'coupon':'X'}"),
    uniform(100, "'id':1,'is_app':true"),
  ) == ["cart.coupon missing", "is_app added"]
}

test "a field that's now always null is missing" {
  expect changes(uniform(100, "'user':'ann'"), uniform(100, "'user':null")) == ["user missing"]
}

test "a rare field stays undecided until the new release has enough records" {
  before = with_coupons(2000, 50)
  expect changes(before, uniform(200, "'id':1")) == ["coupon undecided(presence)"]
  expect changes(before, uniform(2000, "'id':1")) == ["coupon missing"]
  expect changes(before, with_coupons(200, 50)).is_empty()
}

test "a field that only some pages lost is rarer" {
  expect changes(with_coupons(200, 1), with_coupons(200, 4)) == ["coupon rarer"]
}

fn with_prices(present: Int, count: Int) -> SampledProfile {
  release(count, (i, _) => if i < present { "'price':19.99" } else { "" })
}

test "a field that was in 98% of the records, and is now in 80%, is rarer" {
  expect changes(with_prices(3000, 3000), with_prices(1800, 3000)) == ["price rarer"]
  expect changes(with_prices(98, 100), with_prices(80, 100)) == ["price rarer"]
  expect changes(with_prices(97, 100), with_prices(80, 100)).is_empty()
  expect changes(with_prices(98, 100), with_prices(81, 100)).is_empty()
  expect changes(with_prices(100, 100), with_prices(60, 99)).is_empty()
}

test "a field that a full profile didn't count is neither missing nor added" {
  crowded = release(700, (i, _) => if i < 500 { "'sku{i}':1" } else { "'price':1" })
  plain = uniform(700, "'price':1")
  expect changes(plain, crowded).filter(each => each.starts_with("price"))
    == ["price undecided(uncounted)"]
  expect not changes(crowded, plain).any(each => each.starts_with("price"))
}

// ## Blanks

test "an amount of 0 is a blank however it's written, and so are five texts" {
  for blank in [
    "0", "-0.0", "0e3", "'0'", "'0.00'", "'$0.00'", "'-$0'", "'0,00 €'", "''", "'undefined'",
    "'null'", "'NaN'", "'[object Object]'",
  ] {
    expect changes(uniform(100, "'a':1"), uniform(100, "'a':{blank}")).has("a blanked")
  }

  for real in [
    "false", "'false'", "' '", "'NULL'", "'nan'", "'none'", "'$'", "'0x'", "0.01", "1e999",
  ] {
    expect not changes(uniform(100, "'a':1"), uniform(100, "'a':{real}")).has("a blanked")
  }
}

// The first `real` of 100 records have a real value, and the next `blank` have a blank.
fn with_blanks(real: Int, blank: Int) -> SampledProfile {
  release(100, (i, _) => if i < real {
    "'user':'u{i}'"
  } else if i < real + blank {
    "'user':''"
  } else {
    ""
  })
}

test "blanks count as absent, unless the field is missing or rarer anyway" {
  expect changes(with_blanks(98, 2), with_blanks(80, 20)) == ["user blanked"]
  expect changes(with_blanks(100, 0), with_blanks(80, 1)) == ["user blanked"]
  expect changes(with_blanks(97, 3), with_blanks(80, 20)).is_empty()
  expect changes(with_blanks(98, 2), with_blanks(81, 19)).is_empty()
  expect changes(with_blanks(100, 0), with_blanks(0, 80)) == ["user rarer"]
  expect changes(with_blanks(100, 0), with_blanks(0, 1)) == ["user missing"]
  expect changes(with_blanks(0, 100), with_blanks(100, 0)).is_empty()
  expect changes(with_blanks(100, 0), uniform(99, "'user':''")) == ["user undecided(blanks)"]
}

test "real values that fell by half beyond chance are found, whether they're absent or blank" {
  old_real = each(25, 45, 60, 80, 97)
  new_real = each(0, 3, 7, 15, 28, 45)
  new_blank = each(0, 7, 28, 55)
  if 2 * new_real > old_real { return }

  found = changes(with_blanks(old_real, 0), with_blanks(new_real, new_blank))
  chance = shuffle_odds(old_real + new_real, 100, 100)[new_real]
  if chance < 1e-4 { expect found.size == 1 }
  if chance < 1e-6 {
    expect found[0][..] is "user missing" | "user rarer" | "user blanked"
  }
}

test "a doubt about a field's presence doesn't hide that it has turned blank" {
  expect changes(with_blanks(60, 0), with_blanks(0, 28)) == ["user blanked"]
}

test "a rare field that's now always sent, and always blank, is both blanked and added" {
  before = with_coupons(2000, 40)
  expect changes(before, uniform(2000, "'id':1,'coupon':0"))
    == ["coupon blanked", "coupon type_changed", "coupon added"]

  // A sample of 100 texts could miss the one in 40 that's real.
  expect changes(before, uniform(2000, "'id':1,'coupon':'undefined'"))
    == ["coupon undecided(blanks)", "coupon added"]
}

test "a rare amount is only blanked once the new release has enough records" {
  before = release(10_000, (i, _) => if i % 100 == 99 { "'discount':5" } else { "'discount':0" })
  expect changes(before, uniform(1_474, "'discount':0")) == ["discount undecided(blanks)"]
  expect changes(before, uniform(each(1_475, 2_000), "'discount':0")) == ["discount blanked"]
}

fn with_rare_coupons(seed: Int) -> SampledProfile {
  release(
    3_000,
    (_, rng) => if rng.below(100) < 3 { "'coupon':'SAVE'" } else { "'coupon':''" },
    seed,
  )
}

test "chance in a sample doesn't make a rare text blanked" {
  set_time_limit(120s)
  for draw in 0..100 {
    found = changes(with_rare_coupons(2 * draw), with_rare_coupons(2 * draw + 1))
    expect found.all(each => each == "coupon undecided(blanks)")
  }
}

// ## Types

test "a number that's now a text has changed type" {
  expect changes(uniform(100, "'price':19.99"), uniform(100, "'price':'19.99'"))
    == ["price type_changed"]
  expect changes(uniform(100, "'paid':true"), uniform(100, "'paid':1")) == ["paid type_changed"]
}

test "whole numbers, fractions and zeros are one type" {
  after = release(100, (i, _) => if i % 2 == 0 { "'price':0" } else { "'price':19.99" })
  expect changes(uniform(100, "'price':20"), after) == ["price blanked"]
}

test "a type that only some pages changed is found, but a stray value isn't a change" {
  before = uniform(300, "'id':7")
  expect changes(before, release(300, (i, _) => if i % 5 == 0 { "'id':'7'" } else { "'id':7" }))
    == ["id type_changed"]
  expect changes(before, release(300, (i, _) => if i == 0 { "'id':'7'" } else { "'id':7" }))
    .is_empty()
}

type Count = Int where 0 <= it <= 60
type Kinds = (Count, Count, Count) where it.0 + it.1 + it.2 > 0

fn tally_of(kinds: Kinds) -> Tally {
  Tally { numbers: kinds.0, texts: kinds.1, booleans: kinds.2 }
}

// The least chance of any kind's split, among those whose share has halved.
fn least_chance(before: Tally, after: Tally) -> F64 {
  var least = 1.0
  for kind in Kind.all {
    (old_hits, new_hits) = (before.of_kind(kind), after.of_kind(kind))
    if 2 * new_hits * before.total() <= old_hits * after.total() {
      least = min(least, shuffle_odds(old_hits + new_hits, before.total(), after.total())[new_hits])
    }
  }

  least
}

test "a kind whose share has doubled or halved is judged by its chance" (
  earlier: Kinds,
  later: Kinds,
) {
  (before, after) = (tally_of(earlier), tally_of(later))
  chance = min(least_chance(before, after), least_chance(after, before))
  found = type_change(before, after)
  if chance < 1e-6 { expect found is some(:type_changed) }
  if chance < 1e-4 { expect found is not none }
  if chance > 1e-5 { expect found is not some(:type_changed) }
  if chance > 1e-4 and before.main_kind() == after.main_kind() { expect found is none }
}

test "a few values of another type leave it undecided" {
  expect changes(uniform(100, "'id':7"), uniform(each(1, 3), "'id':'7'")) == ["id undecided(kind)"]
  expect changes(uniform(100, "'id':7"), uniform(each(4, 5), "'id':'7'")) == ["id type_changed"]
}

// ## Units
//
// These begin with records. units.tests has how often a unit is found or doubted.

fn cents(edit rng: random.Rng) -> Int { 500 + rng.below(20_000) }

fn dollars(edit rng: random.Rng) -> Text { (F64(cents(edit rng)) / 100.0).to_fixed(2) }

test "a price that switched to cents is found, and so is the switch back" {
  before = release(150, (_, rng) => "'items':[\{'price':{dollars(edit rng)}}]")
  after = release(150, (_, rng) => "'items':[\{'price':{cents(edit rng)}}]", seed: 2)
  expect changes(before, after) == ["items[].price unit_changed(2)"]
  expect changes(after, before) == ["items[].price unit_changed(-2)"]
}

test "a switch is found though the new release sold a few more of a cheap product" {
  before = release(100, (i, _) => if i < 10 { "'price':1.00" } else { "'price':299.00" })
  after = release(100, (i, _) => if i < 18 { "'price':100" } else { "'price':29900" })
  expect changes(before, after) == ["price unit_changed(2)"]
  expect changes(after, before) == ["price unit_changed(-2)"]
}

test "a type and a unit can change together" {
  before = release(100, (_, rng) => "'price':'{dollars(edit rng)}'")
  after = release(100, (_, rng) => "'price':{cents(edit rng)}", seed: 2)
  expect changes(before, after) == ["price type_changed", "price unit_changed(2)"]
}

test "a switch is found in a negative amount that's nearly always 0" {
  before =
    release(800, (i, rng) => "'discount':-{if i % 20 == 0 { dollars(edit rng) } else { "0" }}")
  after =
    release(800, (i, rng) => "'discount':-{if i % 20 == 0 { cents(edit rng) } else { 0 }}", seed: 2)
  expect changes(before, after) == ["discount unit_changed(2)"]
}

test "a few large amounts leave it undecided" {
  expect changes(uniform(100, "'price':5"), uniform(29, "'price':500"))
    == ["price undecided(few_amounts)"]
  expect changes(uniform(29, "'price':5"), uniform(100, "'price':500"))
    == ["price undecided(few_amounts)"]
}

test "a leap by a quarter of the amounts is found though their form is the rarer one" {
  quarter = release(2000, (i, _) => if i % 4 == 0 { "'price':'200'" } else { "'price':19.99" })
  expect changes(uniform(2000, "'price':19.99"), quarter)
    == ["price type_changed", "price undecided(leap(larger))"]
}

test "amounts count by how often they're sent, though a rare form is sampled as fully" {
  before = uniform(2000, "'price':5")
  quarter = release(2000, (i, _) => if i % 4 == 0 { "'price':'500'" } else { "'price':5" })
  expect changes(before, quarter) == ["price type_changed", "price undecided(mixed_units)"]
  few = release(2000, (i, _) => if i % 20 == 0 { "'price':'500'" } else { "'price':5" })
  expect changes(before, few) == ["price type_changed"]
}

test "a stray amount that's written as a text doesn't hide a switch" {
  after = release(100, (i, _) => if i == 0 { "'price':'5'" } else { "'price':500" })
  expect changes(uniform(100, "'price':5"), after) == ["price unit_changed(2)"]
}

test "numbers at the ends of the range are no trouble" {
  odd = uniform(40, "'a':1e999,'b':1e-999,'c':5e-324,'d':-1.7e308,'e':{"9".repeat(150)}")
  expect changes(odd, odd).is_empty()
}

// ## Renames

test "a rename is found by its values, its name or both" {
  before = release(
    150,
    (i, rng) => "'geo':'{["US", "DE"][i % 2]}','userId':'u{i}','qty':{1 + rng.below(3)}",
  )
  after = release(
    150,
    (
      i,
      rng,
    ) => "'country':'{["US", "DE"][i % 2]}','user':\{'id':'x{i}'},'quantity':{1 + rng.below(3)}",
    seed: 2,
  )
  expect changes(before, after)
    == ["geo to country medium", "qty to quantity medium", "userId to user.id high"]
}

test "a renamed price is still checked for a new type and a new unit" {
  before = release(100, (_, rng) => "'price':'{dollars(edit rng)}'")
  after = release(100, (_, rng) => "'amount_cents':{cents(edit rng)}", seed: 2)
  expect changes(before, after)
    == ["price to amount_cents medium", "price type_changed", "price unit_changed(2)"]
}

test "prices with a currency sign are amounts wherever bare ones are" {
  before = release(300, (_, rng) => "'price':'${dollars(edit rng)}'")
  renamed = release(300, (_, rng) => "'price_cents':'{cents(edit rng)}'", seed: 2)
  expect changes(before, renamed) == ["price to price_cents medium", "price unit_changed(2)"]

  partly = release(300, (i, rng) => {
    if i % 4 == 0 { "'price':'{cents(edit rng)}'" } else { "'price':'${dollars(edit rng)}'" }
  })

  expect changes(before, partly) == ["price undecided(mixed_units)"]

  seldom =
    release(800, (i, rng) => "'tip':'${if i % 20 == 0 { dollars(edit rng) } else { "0.00" }}'")
  in_cents = release(800, (i, rng) => "'tip':'{if i % 20 == 0 { cents(edit rng) } else { 0 }}'")
  expect changes(seldom, in_cents) == ["tip unit_changed(2)"]
}

test "a few prices with a currency sign are enough to tell a field by" {
  expect changes(uniform(100, "'plan':'$9.99'"), uniform(100, "'tier':'$9.99'"))
    == ["plan to tier medium"]
}

test "of two possible replacements, only the better is paired" {
  before = release(100, (_, rng) => "'price':{dollars(edit rng)}")
  after =
    release(100, (_, rng) => "'cost':{dollars(edit rng)},'unit_price':{dollars(edit rng)}", seed: 2)
  expect changes(before, after) == ["cost added", "price to unit_price high"]
  expect changes(after, before) == ["cost missing", "unit_price to price high"]
}

test "of two replacements that are alike in the same ways, the one with more shared values wins" {
  before = release(100, (i, _) => "'geo':'c{i % 10}'")
  after = release(100, (i, _) => "'area':'c{i % 10 + 3}','country':'c{i % 10}'")
  expect changes(before, after) == ["area added", "geo to country medium"]
}

fn address(i: Int, first_city: Int) -> Text { "\{'city':'c{first_city + i % 50}'}" }

test "two fields with much the same values aren't swapped for a slightly better overlap" {
  before = release(100, (i, _) => "'billing':{address(i, 0)},'shipping':{address(i, 40)}")
  after = release(100, (i, _) => "'Billing':{address(i, 21)},'Shipping':{address(i, 19)}")
  expect changes(before, after)
    == ["billing.city to Billing.city high", "shipping.city to Shipping.city high"]
}

test "another new price doesn't hide a switch to cents" {
  before = release(100, (_, rng) => "'price':{dollars(edit rng)}")
  after = release(
    100,
    (_, rng) => "'list_price':{dollars(edit rng)},'price_cents':{cents(edit rng)}",
    seed: 2,
  )
  expect changes(before, after)
    == ["list_price added", "price to price_cents medium", "price unit_changed(2)"]
}

test "unrelated fields that swap in one release aren't paired" {
  before = uniform(100, "'is_member':true,'payment_type':'card','step':2")
  after = uniform(100, "'dark_mode':true,'device_type':'phone','stars':2")
  expect not changes(before, after).any(each => each.contains(" to "))
}

test "a field isn't replaced by one that was already there, or by one that's far rarer" {
  expect changes(uniform(100, "'cur':'USD','currency':'USD'"), uniform(100, "'currency':'USD'"))
    == ["cur missing"]
  after = release(100, (i, _) => if i < 5 { "'currency':'USD'" } else { "" })
  expect changes(uniform(100, "'cur':'USD'"), after) == ["cur missing", "currency added"]
}

test "a straggler doesn't hide a rename, and a small sample doesn't suggest one" {
  before = uniform(200, "'cur':'USD'")
  after = release(200, (i, _) => if i == 0 { "'cur':'USD'" } else { "'currency':'USD'" })
  expect changes(before, after) == ["cur to currency high"]
  expect changes(before, uniform(20, "'currency':'USD'"))
    == ["cur undecided(presence)", "currency added"]
}
