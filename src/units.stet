// Finds amounts that switched unit, as from dollars to cents. It works on the logarithms of the
// amounts, where a change of unit moves the whole distribution and keeps its shape.
//
// There are three ways to see a new unit, each with a section below: a switch by all or most of
// the amounts, a switch by some of a site's pages, and a leap, which needn't fit any known unit.
import ./fields { percentile }

// With fewer sampled amounts than this in either release, a switch is only suspected.
const min_amounts = 30

// The new amounts are the old ones times 10 to this power. That covers cents, milliseconds, grams
// and micros. A factor of 10 is left out, since real prices can move that much.
pub type Shift = Int where it is -6 | -3 | -2 | 2 | 3 | 6

const shifts: [Shift; 6] = [-6, -3, -2, 2, 3, 6]

const price_drift = 1.5  // Prices may change by this factor in the release that switches unit.

// What happened to a field's unit, and the new amounts that show it.
pub data UnitChange { conclusion: Conclusion, moved: MovedAmounts }

pub type Conclusion = switched(Switch) | suspected(Suspicion)

// `shift` is the one that fits best. If the amounts really moved too far from that for it to be
// stated as fact, `true_move` is the base-10 logarithm of the ratio of their geometric means.
pub data Switch { shift: Shift, true_move: F64? }

pub type Suspicion =
  | few_amounts      // They fit a new unit, but a release has under `min_amounts`.
  | mixed_units      // Some of them fit a new unit, but not all.
  | leap(Direction)  // Many of them are far beyond all of the old ones.

// The new amounts that show a switch by some pages, and those that leapt. Either list may be empty.
pub data MovedAmounts { switched: List<F64>, leapt: List<F64> }

// Returns none if nothing suggests a new unit. No amount may be 0, here or anywhere in this module.
pub fn compare(before: [F64], after: [F64]) -> UnitChange? {
  old_spread = try spread_of(before)
  new_spread = try spread_of(after)
  switched = switched_amounts(before, after)
  has_sign_of_switch = not switched.is_empty() or has_majority_switched(old_spread, new_spread)
  has_few_amounts = min(before.size, after.size) < min_amounts
  if has_few_amounts and not has_sign_of_switch { return none }

  leap = find_leap(before, after)
  conclusion: Conclusion = if has_few_amounts {
    :suspected(:few_amounts)
  } else if has_sign_of_switch and find_shift(old_spread, new_spread) is some(shift) {
    :switched(Switch { shift, true_move: move_unlike(shift, before, after) })
  } else if has_sign_of_switch and leap?.amounts.size != after.size {
    // A switch by some pages says more than a leap does, but it can't explain a leap by all.
    :suspected(:mixed_units)
  } else if leap is some(found) {
    :suspected(:leap(found.direction))
  } else {
    return none
  }

  UnitChange { conclusion, moved: MovedAmounts { switched, leapt: leap?.amounts else [] } }
}

// ## A switch by all or most of the amounts

// Returns the shift that nearly all of the amounts made, if there is one.
pub fn find_shift(before: Spread, after: Spread) -> Shift? {
  shifts
    .filter(shift => {
      have_mean_and_ends_moved(before, after, shift) and do_spreads_overlap(before, after, shift)
    })
    .max_by(shift => before.overlap(after, shift, price_drift))
}

// This is weaker than finding a shift, since the mean only has to move halfway, and the ends not at
// all. It also holds if some pages kept the old unit, or if sales moved to a product that costs 100
// times as much.
fn has_majority_switched(before: Spread, after: Spread) -> Bool {
  shifts.any(shift => {
    halfway = F64(10).powi(shift.abs()).sqrt()
    has_mean_moved(before.levels, after.levels, shift, halfway)
      and do_spreads_overlap(before, after, shift)
  })
}

// Returns whether most of the old amounts, once they're shifted, can be matched with new ones.
fn do_spreads_overlap(before: Spread, after: Spread, shift: Shift) -> Bool {
  before.overlap(after, shift, price_drift) >= 0.6
}

// Selling more of the dear products moves the average, but a new unit also moves the cheapest
// amounts and the dearest. The ends are noisier, so they get more slack.
//
// Each end is a fifth of the levels, or else just the outermost. The fifth's mean withstands a
// stray amount, but where prices have a gap, it swings with the chance number of sales on each
// side.
fn have_mean_and_ends_moved(before: Spread, after: Spread, shift: Shift) -> Bool {
  (from, to) = (before.levels, after.levels)
  ends = [level_count / 5, 1]
  has_mean_moved(from, to, shift, slack: 3.0)
    and ends.any(n => has_mean_moved(from.first_items(n), to.first_items(n), shift, slack: 5.0))
    and ends.any(n => has_mean_moved(from.last_items(n), to.last_items(n), shift, slack: 5.0))
}

// Returns whether the levels' mean has moved as far as the shift, less a factor of `slack`.
fn has_mean_moved(before: [F64], after: [F64], shift: Shift, slack: F64) -> Bool {
  moved = (after.sum() - before.sum()) / F64(before.size)
  moved * F64(shift.sign()) >= F64(shift.abs()) - slack.log10()
}

// Returns a Switch's `true_move`. Each list has an amount.
fn move_unlike(shift: Shift, before: [F64], after: [F64]) -> F64? {
  moved = mean_level(after) - mean_level(before)
  if is_over((moved - F64(shift)).abs(), price_drift) { moved } else { none }
}

fn mean_level(amounts: [F64]) -> F64 { sorted_levels(amounts).sum() / F64(amounts.size) }

// ## A switch by some pages

// A stray is a new amount that's over this factor from every old one.
const stray_distance = 3.0

// Where a quarter of the amounts are strays, 999 in 1,000 full samples have this many.
const min_stray_percent = 12

// This is just enough for a quarter of `min_amounts` to count.
const max_chance = 0.0025

// Returns the new amounts that show a switch by some pages, or an empty list if there's no sign of
// one. They're strays that would fit the old amounts in another unit.
fn switched_amounts(before: [F64], after: [F64]) -> List<F64> {
  old_levels = sorted_levels(before)
  strays = after.filter(amount => is_stray(level_of(amount), old_levels))
  switched = strays.filter(amount => {
    shifts.any(shift => is_near(level_of(amount) - F64(shift), old_levels, price_drift))
  })

  shows_switch = 100 * strays.size >= min_stray_percent * after.size
    and 2 * switched.size > strays.size
    and chance_of(strays, old_levels, after.size) <= max_chance
    and not looks_like_repricing(before, after)
  if shows_switch { switched } else { [] }
}

// If all prices rose tenfold, the dearest would be strays that fit the cheapest in another unit.
// But they'd far outnumber those, and the other amounts would have moved too.
fn looks_like_repricing(before: [F64], after: [F64]) -> Bool {
  old_spread = spread_of(before) else return false
  new_spread = spread_of(after) else return false
  old_levels = sorted_levels(before)
  strays = new_spread.levels.filter(level => is_stray(level, old_levels))
  others = new_spread.levels.filter(level => not is_stray(level, old_levels))
  shifts.all(shift => 3 * old_spread.matches(strays, shift, price_drift) <= strays.size)
    and 4 * old_spread.matches(others, 0, price_drift) <= 3 * others.size
}

fn is_stray(level: F64, old_levels: [F64]) -> Bool {
  not is_near(level, old_levels, stray_distance)
}

fn is_near(level: F64, others: [F64], factor: F64) -> Bool {
  slack = factor.log10()
  others.any(other => (level - other).abs() <= slack)
}

// If nothing changed, each amount of the two samples was as likely to be any of them. Returns how
// likely it then is that the longest run of strays with no old amount among them would all be new.
fn chance_of(strays: [F64], old_levels: [F64], new_count: Int) -> F64 {
  runs = sorted_levels(strays).map(level => old_levels.count(other => other < level))
  longest = runs.map(run => runs.count(other => other == run)).max() else 0
  var chance = 1.0
  for taken in 0..longest {
    chance *= F64(new_count - taken) / F64(new_count + old_levels.size - taken)
  }

  chance
}

// ## A leap

pub type Direction = larger | smaller

// New amounts that are all over `leap_factor` times larger than every old one, or all that much
// smaller.
data Leap { direction: Direction, amounts: List<F64> }

pub const leap_factor = 10.0

// Returns none unless a quarter of the new amounts have leapt. Unlike a switch, that needs no known
// unit, and no likeness between the two releases' sales.
fn find_leap(before: [F64], after: [F64]) -> Leap? {
  old_levels = sorted_levels(before)
  (lowest, highest) = (try old_levels.first(), try old_levels.last())
  larger = after.filter(amount => is_over(level_of(amount) - highest, leap_factor))
  smaller = after.filter(amount => is_over(lowest - level_of(amount), leap_factor))
  leap = if larger.size >= smaller.size {
    Leap { direction: :larger, amounts: larger }
  } else {
    Leap { direction: :smaller, amounts: smaller }
  }

  // This is 25% to the nearest percent, since thinning a rarer form leaves a quarter as 33 of 133.
  if 1_000 * leap.amounts.size >= 245 * after.size { leap } else { none }
}

// ## Levels and spreads

const level_count = 50

// The levels of a field's amounts, at evenly spaced percentiles.
pub type Spread { levels: [F64; level_count] }

pub fn spread_of(amounts: [F64]) -> Spread? {
  if amounts.is_empty() { return none }
  sorted = sorted_levels(amounts)
  var levels = [0.0; level_count]
  for i, edit level in levels { level = percentile(sorted, 100 * i / level_count + 1) }

  Spread { levels }
}

// An amount's level is its base-10 logarithm. Signs are ignored, since a refund switches unit as a
// price does.
fn level_of(amount: F64) -> F64 { amount.abs().log10() }

// Returns whether two levels with this gap are over `factor` apart, by more than their rounding.
fn is_over(gap: F64, factor: F64) -> Bool { gap > factor.log10() + 1e-12 }

fn sorted_levels(amounts: [F64]) -> List<F64> {
  amounts.map(amount => level_of(amount)).sorted_by(level => level)
}

// Returns the share of these amounts that, once they're multiplied by 10 to the power `shift`, can
// each be matched with one of the other's that's within a factor of `tolerance`.
pub fn Spread.overlap(self, other: Spread, shift: Int, tolerance: F64) -> F64 {
  F64(@matches(other.levels, shift, tolerance)) / F64(level_count)
}

// The same as a count, for any sorted levels.
fn Spread.matches(self, others: [F64], shift: Int, tolerance: F64) -> Int {
  slack = tolerance.log10()
  var mine = 0, theirs = 0, matched = 0
  while mine < level_count and theirs < others.size {
    gap = others[theirs] - (@levels[mine] + F64(shift))
    if gap >= -slack { mine += 1 }
    if gap <= slack { theirs += 1 }
    if gap.abs() <= slack { matched += 1 }
  }

  matched
}
