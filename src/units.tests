import math { tau }
import random

type Price = Int where 1 <= it <= 1_000_000
type Prices = List<Price> where 1 <= it.size <= 40

fn conclude(before: [F64], after: [F64]) -> Conclusion? { compare(before, after)?.conclusion }

// ## A switch by all of the amounts

// Prices around $40. Two in three are within a factor of e to the power `width` of that.
fn price_list(edit rng: random.Rng, count: Int, width: F64, factor: F64) -> List<F64> {
  List.filled_by(count, _ => {
    normal = (-2.0 * (1.0 - rng.float()).ln()).sqrt() * (tau * rng.float()).cos()
    40.0 * (width * normal).exp() * factor
  })
}

fn prices(edit rng: random.Rng, count: Int, width: F64, factor: F64) -> Spread {
  spread_of(price_list(edit rng, count, width, factor)) else panic("count isn't 0")
}

// Returns the answers for 500 pairs of samples.
fn answers(count: Int, width: F64, factor: F64) -> List<Shift?> {
  var rng = random.new(7)
  List.filled_by(500, _ => {
    before = prices(edit rng, count, width, 1.0)
    find_shift(before, prices(edit rng, count, width, factor))
  })
}

test "each switch of unit is found in at least 99% of full samples" {
  shift = each(shifts)
  found = answers(100, each(0.0, 0.5, 1.5), F64(10).powi(shift))
  expect found.count(answer => answer == shift) >= 495
}

// Sales of a cheap product and a dear one, which costs `ratio` times as much.
data Shop { cheap_percent: Int, ratio: F64 }

fn each_shop() -> Shop {
  Shop { cheap_percent: each(3, 6, 15, 50, 85, 94, 97), ratio: each(10.0, 80.0, 300.0) }
}

fn Shop.sales(self, edit rng: random.Rng, factor: F64) -> Spread {
  amounts =
    List.filled_by(100, _ => if rng.below(100) < @cheap_percent { factor } else { factor * @ratio })
  spread_of(amounts) else panic("it has 100")
}

// Returns the answers for 500 pairs of full samples.
fn Shop.answers(self, factor: F64) -> List<Shift?> {
  var rng = random.new(7)
  List.filled_by(500, _ => {
    before = @sales(edit rng, 1.0)
    find_shift(before, @sales(edit rng, factor))
  })
}

test "however a shop's sales are split, each switch is found in at least 97% of full samples" {
  shift = each(shifts)
  expect each_shop().answers(F64(10).powi(shift)).count(answer => answer == shift) >= 485
}

test "however a shop's sales are split, chance or a change of prices isn't a switch" {
  expect each_shop().answers(each(0.3, 1.0, 3.0)).all(answer => answer is none)
}

test "a switch is found though prices rose by a third in the same release" {
  expect answers(100, each(0.0, 1.0), 133.0).all(answer => answer == 2)
}

test "chance, a sale or a rise in prices isn't a switch" {
  found = answers(each(min_amounts, 100), each(0.0, 0.5, 2.0), each(0.3, 1.0, 3.0))
  expect found.all(answer => answer is none)
}

fn stickers_and_jackets(stickers: Int) -> Spread {
  spread_of(List.filled_by(100, i => if i < stickers { 1.0 } else { 100.0 }))
    else panic("it has 100")
}

test "selling more of a product that costs 100 times as much isn't a switch" {
  expect find_shift(stickers_and_jackets(80), stickers_and_jackets(20)) is none
  expect find_shift(stickers_and_jackets(100), stickers_and_jackets(20)) is none
}

test "amounts never switch unit against themselves" (amounts: List<i32>) {
  spread = spread_of(amounts.filter(amount => amount != 0).map(amount => F64(amount))) else return
  expect find_shift(spread, spread) is none
  expect spread.overlap(spread, 0, 1.0) == 1.0
}

// ## A switch by most of them

test "a unit that four in five amounts switched to is never passed over" (
  prices: Prices,
  shift: Shift,
) {
  before = prices.flat_map(price => [F64(price); 5])
  var after = copy before
  for i, edit amount in after {
    if i % 5 != 0 { amount *= F64(10).powi(shift) }
  }

  expect conclude(before, after) is not none
}

test "a switch is passed over in under 1% of the smallest samples that are judged" {
  cheap_percent = each(3, 15, 50, 85, 97)
  var rng = random.new(7), passed_over = 0
  for _ in 0..1_000 {
    sales = List.filled_by(60, _ => if rng.below(100) < cheap_percent { 1.0 } else { 299.0 })
    if conclude(sales[..30], sales[30..].map(price => price * 100.0)) is none { passed_over += 1 }
  }

  expect passed_over < 10
}

test "chance or a change of prices raises no doubt about a unit" {
  cheap_percent = each(3, 15, 50, 85, 97)
  factor = each(0.5, 1.0, 2.0)
  var rng = random.new(7)
  for _ in 0..1_000 {
    sales = List.filled_by(200, _ => if rng.below(100) < cheap_percent { 1.0 } else { 100.0 })
    expect conclude(sales[..100], sales[100..].map(price => price * factor)) is none
  }
}

// ## A switch by some pages

test "a switch by a quarter of a large release is passed over in under 1% of full samples" {
  factor = each(0.001, 0.01, 100.0, 1_000_000.0)
  var rng = random.new(7), passed_over = 0
  for _ in 0..1_000 {
    sales = List.filled_by(200, _ => 10.0 + 90.0 * rng.float())
    later = sales[100..].map(price => if rng.below(4) == 0 { price * factor } else { price })
    if conclude(sales[..100], later) is none { passed_over += 1 }
  }

  expect passed_over < 10
}

test "a switch by some pages is doubted where it lands between two old prices" {
  before = List.filled_by(100, i => if i < 50 { 5.0 } else { 5_000.0 })
  after = List.filled_by(100, i => if i < 25 { 500.0 } else { before[i] })
  expect conclude(before, after) is some(:suspected(:mixed_units))
}

test "a switch by some pages is doubted though their sales grew, or the other prices doubled" {
  before = List.filled_by(90, i => 11.0 + F64(i))
  for after in [
    List.filled_by(90, i => if i % 2 == 0 { 1_100.0 } else { before[i] }),
    List.filled_by(90, i => before[i] * if i % 4 == 0 { 100.0 } else { 2.0 }),
  ] {
    expect conclude(before, after) is some(:suspected(:mixed_units))
  }
}

// The old sample can miss a dear product that the new one has several times.
test "a rare, dear product raises a doubt in under 1 of 200 samples of any size" {
  (old_size, new_size) = each((30, 30), (30, 100), (100, 30), (100, 100), (12, 100))
  dear_percent = each(2, 5, 10, 15)
  var rng = random.new(7), doubted = 0
  for _ in 0..2_000 {
    sales = List.filled_by(old_size + new_size, _ => if rng.below(100) < dear_percent {
      100.0
    } else {
      1.0
    })

    if conclude(sales[..old_size], sales[old_size..]) is not none { doubted += 1 }
  }

  expect doubted < 10
}

test "a few stray amounts, or prices that all moved up to tenfold, raise no doubt" {
  lowest = each(2.0, 11.0)
  before = List.filled_by(90, i => lowest + F64(i))
  for factor in [0.1, 0.2, 5.0, 10.0] {
    expect conclude(before, before.map(price => price * factor)) is none
  }

  expect conclude(before, before + before.last_items(8).map(price => price * 100.0)) is none
}

test "however widely amounts are spread, under 1 in 200 samples show a partial switch by chance" {
  (old_size, new_size) = each((3, 100), (12, 100), (30, 30), (30, 100), (100, 100))
  width = each(1.0, 2.5, 5.0)
  var rng = random.new(7), doubted = 0
  for _ in 0..1_000 {
    before = price_list(edit rng, old_size, width, 1.0)
    after = price_list(edit rng, new_size, width, 1.0)
    if not switched_amounts(before, after).is_empty() { doubted += 1 }
  }

  expect doubted < 5
}

// ## A leap

test "a leap takes 30 amounts in each release, and a quarter that moved over tenfold" {
  before = List.filled(100, 19.99)
  leapt = Conclusion.suspected(:leap(:larger))
  expect conclude(before, before[..75] + List.filled(25, 200.0)) == leapt
  expect conclude(before, before[..76] + List.filled(24, 200.0)) is none
  expect conclude(before[..30], List.filled(30, 200.0)) == leapt
  expect conclude(before[..29], List.filled(30, 200.0)) is none
  expect conclude(before[..30], List.filled(29, 200.0)) is none
}

test "a price that moved exactly tenfold hasn't leapt, however it's rounded" (price: Price) {
  (low, high) = (List.filled(30, F64(price) / 100.0), List.filled(30, F64(price) / 10.0))
  expect conclude(low, high) is none and conclude(high, low) is none
}
