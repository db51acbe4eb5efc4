// Finds amounts that switched unit, as from dollars to cents. It works on the logarithms of the
// amounts, where a change of unit moves the whole distribution and keeps its shape.
import ./fields { percentile }

// With fewer sampled amounts than this in either release, a switch is only suspected.
pub const min_amounts = 30

// The new amounts are the old ones times 10 to this power. That covers cents, milliseconds, grams
// and micros. A factor of 10 is left out, since real prices can move that much.
pub type Shift = Int where it is -6 | -3 | -2 | 2 | 3 | 6

const shifts: [Shift; 6] = [-6, -3, -2, 2, 3, 6]

const level_count = 50

// The base-10 logarithms of a field's amounts, at evenly spaced percentiles. Signs are ignored,
// since a refund switches unit as a price does.
pub type Spread { levels: [F64; level_count] }

// None of the amounts may be 0.
pub fn spread_of(amounts: [F64]) -> Spread? {
  if amounts.is_empty() { return none }
  sorted = sorted_levels(amounts)
  var levels = [0.0; level_count]
  for i, edit level in levels { level = percentile(sorted, 100 * i / level_count + 1) }

  Spread { levels }
}

fn level_of(amount: F64) -> F64 { amount.abs().log10() }

fn sorted_levels(amounts: [F64]) -> List<F64> {
  amounts.map(amount => level_of(amount)).sorted_by(level => level)
}

// Returns the share of these amounts that, once they're multiplied by 10 to the power `shift`, can
// each be matched with one of the other's that's within a factor of `tolerance`.
pub fn Spread.overlap(self, other: Spread, shift: Int, tolerance: F64) -> F64 {
  F64(@matches(other.levels, shift, tolerance)) / F64(level_count)
}

// The same as a count, for any sorted levels.
fn Spread.matches(self, others: [F64], shift: Int, tolerance: F64) -> Int {
  slack = tolerance.log10()
  var mine = 0, theirs = 0, matched = 0
  while mine < level_count and theirs < others.size {
    gap = others[theirs] - (@levels[mine] + F64(shift))
    if gap >= -slack { mine += 1 }
    if gap <= slack { theirs += 1 }
    if gap.abs() <= slack { matched += 1 }
  }

  matched
}

pub fn find_shift(before: Spread, after: Spread) -> Shift? {
  shifts
    .filter(shift => has_all_moved(before, after, shift) and do_most_fit(before, after, shift))
    .max_by(shift => before.overlap(after, shift, price_drift))
}

// Returns the base-10 logarithm of the ratio of the new amounts' geometric mean to the old ones',
// or none if that's near enough to the shift for it to be stated as fact. Each list has an amount,
// and none may be 0.
pub fn move_unlike(shift: Shift, before: [F64], after: [F64]) -> F64? {
  moved = mean_level(after) - mean_level(before)
  if is_over((moved - F64(shift)).abs(), price_drift) { moved } else { none }
}

fn mean_level(amounts: [F64]) -> F64 { sorted_levels(amounts).sum() / F64(amounts.size) }

// This is weaker than finding a shift. It also holds if some pages kept the old unit, or if sales
// moved to a product that costs 100 times as much.
pub fn has_mostly_moved(before: Spread, after: Spread) -> Bool {
  shifts.any(shift => {
    halfway = F64(10).powi(shift.abs()).sqrt()
    has_moved(before.levels, after.levels, shift, halfway) and do_most_fit(before, after, shift)
  })
}

const price_drift = 1.5  // Prices may change by this factor in the release that switches unit.

fn do_most_fit(before: Spread, after: Spread, shift: Shift) -> Bool {
  before.overlap(after, shift, price_drift) >= 0.6
}

// A stray is a new amount that's over this factor from every old one.
const stray_distance = 3.0

// Where a quarter of the amounts are strays, 999 in 1,000 full samples have this many.
const min_stray_percent = 12

// This is just enough for a quarter of `min_amounts` to count.
const max_chance = 0.0025

// Returns the new amounts that show a switch by some pages, or an empty list if there's no sign of
// one. They're strays that would fit the old amounts in another unit. No amount may be 0.
pub fn switched_amounts(before: [F64], after: [F64]) -> List<F64> {
  old_levels = sorted_levels(before)
  strays = after.filter(amount => is_stray(level_of(amount), old_levels))
  switched = strays.filter(amount => {
    shifts.any(shift => is_near(level_of(amount) - F64(shift), old_levels, price_drift))
  })

  shows_switch = 100 * strays.size >= min_stray_percent * after.size
    and 2 * switched.size > strays.size
    and chance_of(strays, old_levels, after.size) <= max_chance
    and not have_all_prices_moved(before, after)
  if shows_switch { switched } else { [] }
}

// If all prices rose tenfold, the dearest would be strays that fit the cheapest in another unit.
// But they'd far outnumber those, and the other amounts would have moved too.
fn have_all_prices_moved(before: [F64], after: [F64]) -> Bool {
  old_spread = spread_of(before) else return false
  new_spread = spread_of(after) else return false
  old_levels = sorted_levels(before)
  strays = new_spread.levels.filter(level => is_stray(level, old_levels))
  others = new_spread.levels.filter(level => not is_stray(level, old_levels))
  shifts.all(shift => 3 * old_spread.matches(strays, shift, price_drift) <= strays.size)
    and 4 * old_spread.matches(others, 0, price_drift) <= 3 * others.size
}

fn is_stray(level: F64, old_levels: [F64]) -> Bool {
  not is_near(level, old_levels, stray_distance)
}

fn is_near(level: F64, others: [F64], factor: F64) -> Bool {
  slack = factor.log10()
  others.any(other => (level - other).abs() <= slack)
}

// If nothing changed, each amount of the two samples was as likely to be any of them. Returns how
// likely it then is that the longest run of strays with no old amount among them would all be new.
fn chance_of(strays: [F64], old_levels: [F64], new_count: Int) -> F64 {
  runs = sorted_levels(strays).map(level => old_levels.count(other => other < level))
  longest = runs.map(run => runs.count(other => other == run)).max() else 0
  var chance = 1.0
  for taken in 0..longest {
    chance *= F64(new_count - taken) / F64(new_count + old_levels.size - taken)
  }

  chance
}

pub type Direction = larger | smaller

// New amounts that are all over `leap_factor` times larger than every old one, or all that much
// smaller.
pub data Leap { direction: Direction, amounts: List<F64> }

pub const leap_factor = 10.0

// Returns none unless a quarter of the new amounts have leapt. Unlike a switch, that needs no known
// unit, and no likeness between the two releases' sales. No amount may be 0.
pub fn find_leap(before: [F64], after: [F64]) -> Leap? {
  old_levels = sorted_levels(before)
  (lowest, highest) = (try old_levels.first(), try old_levels.last())
  larger = after.filter(amount => is_over(level_of(amount) - highest, leap_factor))
  smaller = after.filter(amount => is_over(lowest - level_of(amount), leap_factor))
  leap = if larger.size >= smaller.size {
    Leap { direction: :larger, amounts: larger }
  } else {
    Leap { direction: :smaller, amounts: smaller }
  }

  // This is 25% to the nearest percent, since thinning a rarer form leaves a quarter as 33 of 133.
  if 1_000 * leap.amounts.size >= 245 * after.size { leap } else { none }
}

// Returns whether two levels with this gap are over `factor` apart, by more than their rounding.
fn is_over(gap: F64, factor: F64) -> Bool { gap > factor.log10() + 1e-12 }

// Selling more of the dear products moves the average, but a new unit also moves the cheapest
// amounts and the dearest. The ends are noisier, so they get more slack.
//
// Each end is a fifth of the levels, or else just the outermost. The fifth's mean withstands a
// stray amount, but where prices have a gap, it swings with the chance number of sales on each
// side.
fn has_all_moved(before: Spread, after: Spread, shift: Shift) -> Bool {
  end_sizes = [level_count / 5, 1]
  has_moved(before.levels, after.levels, shift, slack: 3.0)
    and end_sizes.any(size => {
      has_moved(before.levels.first_items(size), after.levels.first_items(size), shift, slack: 5.0)
    })
    and end_sizes.any(size => {
      has_moved(before.levels.last_items(size), after.levels.last_items(size), shift, slack: 5.0)
    })
}

// Returns whether the levels' mean has moved as far as the shift, less a factor of `slack`.
fn has_moved(before: [F64], after: [F64], shift: Shift, slack: F64) -> Bool {
  moved = (after.sum() - before.sum()) / F64(before.size)
  moved * F64(shift.sign()) >= F64(shift.abs()) - slack.log10()
}
