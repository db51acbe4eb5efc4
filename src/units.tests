import math { tau }
import random

// Prices around $40. Two in three are within a factor of e to the power `width` of that.
fn price_list(edit rng: random.Rng, count: Int, width: F64, factor: F64) -> List<F64> {
  List.filled_by(count, _ => {
    normal = (-2.0 * (1.0 - rng.float()).ln()).sqrt() * (tau * rng.float()).cos()
    40.0 * (width * normal).exp() * factor
  })
}

fn prices(edit rng: random.Rng, count: Int, width: F64, factor: F64) -> Spread {
  spread_of(price_list(edit rng, count, width, factor)) else panic("count isn't 0")
}

// Returns the answers for 500 pairs of samples.
fn answers(count: Int, width: F64, factor: F64) -> List<Shift?> {
  var rng = random.new(7)
  List.filled_by(500, _ => {
    before = prices(edit rng, count, width, 1.0)
    find_shift(before, prices(edit rng, count, width, factor))
  })
}

test "each switch of unit is found in at least 99% of full samples" {
  shift = each(shifts)
  found = answers(100, each(0.0, 0.5, 1.5), F64(10).powi(shift))
  expect found.count(answer => answer == shift) >= 495
}

// Sales of a cheap product and a dear one, which costs `ratio` times as much.
data Shop { cheap_percent: Int, ratio: F64 }

fn each_shop() -> Shop {
  Shop { cheap_percent: each(3, 6, 15, 50, 85, 94, 97), ratio: each(10.0, 80.0, 300.0) }
}

fn Shop.sales(self, edit rng: random.Rng, factor: F64) -> Spread {
  amounts =
    List.filled_by(100, _ => if rng.below(100) < @cheap_percent { factor } else { factor * @ratio })
  spread_of(amounts) else panic("it has 100")
}

// Returns the answers for 500 pairs of full samples.
fn Shop.answers(self, factor: F64) -> List<Shift?> {
  var rng = random.new(7)
  List.filled_by(500, _ => {
    before = @sales(edit rng, 1.0)
    find_shift(before, @sales(edit rng, factor))
  })
}

test "however a shop's sales are split, each switch is found in at least 97% of full samples" {
  shift = each(shifts)
  expect each_shop().answers(F64(10).powi(shift)).count(answer => answer == shift) >= 485
}

test "however a shop's sales are split, chance or a change of prices isn't a switch" {
  expect each_shop().answers(each(0.3, 1.0, 3.0)).all(answer => answer is none)
}

test "a switch is found though prices rose by a third in the same release" {
  expect answers(100, each(0.0, 1.0), 133.0).all(answer => answer == 2)
}

test "chance, a sale or a rise in prices isn't a switch" {
  found = answers(each(min_amounts, 100), each(0.0, 0.5, 2.0), each(0.3, 1.0, 3.0))
  expect found.all(answer => answer is none)
}

test "however widely amounts are spread, under 1 in 200 samples show a partial switch by chance" {
  (old_size, new_size) = each((3, 100), (12, 100), (30, 30), (30, 100), (100, 100))
  width = each(1.0, 2.5, 5.0)
  var rng = random.new(7), doubted = 0
  for _ in 0..1_000 {
    before = price_list(edit rng, old_size, width, 1.0)
    after = price_list(edit rng, new_size, width, 1.0)
    if not switched_amounts(before, after).is_empty() { doubted += 1 }
  }

  expect doubted < 5
}

fn stickers_and_jackets(stickers: Int) -> Spread {
  spread_of(List.filled_by(100, i => if i < stickers { 1.0 } else { 100.0 }))
    else panic("it has 100")
}

test "selling more of a product that costs 100 times as much isn't a switch" {
  expect find_shift(stickers_and_jackets(80), stickers_and_jackets(20)) is none
  expect find_shift(stickers_and_jackets(100), stickers_and_jackets(20)) is none
}

test "amounts never switch unit against themselves" (amounts: List<i32>) {
  spread = spread_of(amounts.filter(amount => amount != 0).map(amount => F64(amount))) else return
  expect find_shift(spread, spread) is none
  expect spread.overlap(spread, 0, 1.0) == 1.0
}
