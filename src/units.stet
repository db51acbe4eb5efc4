// Finds amounts that switched unit, as from dollars to cents. It works on the logarithms of the
// amounts, where a change of unit moves the whole distribution and keeps its shape.
import ./fields { percentile }

// With fewer sampled amounts than this in either release, a switch is only suspected.
pub const min_amounts = 30

// The new amounts are the old ones times 10 to this power. That covers cents, milliseconds, grams
// and micros. A factor of 10 is left out, since real prices can move that much.
pub type Shift = Int where it is -6 | -3 | -2 | 2 | 3 | 6

const shifts: [Shift; 6] = [-6, -3, -2, 2, 3, 6]

const level_count = 50

// The base-10 logarithms of a field's amounts, at evenly spaced percentiles. Signs are ignored,
// since a refund switches unit as a price does.
pub type Spread { levels: [F64; level_count] }

// None of the amounts may be 0.
pub fn spread_of(amounts: [F64]) -> Spread? {
  if amounts.is_empty() { return none }
  sorted = amounts.map(amount => amount.abs().log10()).sorted_by(level => level)
  var levels = [0.0; level_count]
  for i, edit level in levels { level = percentile(sorted, 100 * i / level_count + 1) }

  Spread { levels }
}

// Returns the share of these amounts that, once they're multiplied by 10 to the power `shift`, can
// each be matched with one of the other's that's within a factor of `tolerance`.
pub fn Spread.overlap(self, other: Spread, shift: Int, tolerance: F64) -> F64 {
  slack = tolerance.log10()
  var mine = 0, theirs = 0, matched = 0
  while mine < level_count and theirs < level_count {
    gap = other.levels[theirs] - (@levels[mine] + F64(shift))
    if gap >= -slack { mine += 1 }
    if gap <= slack { theirs += 1 }
    if gap.abs() <= slack { matched += 1 }
  }

  F64(matched) / F64(level_count)
}

pub fn find_shift(before: Spread, after: Spread) -> Shift? {
  shifts
    .filter(shift => has_all_moved(before, after, shift) and do_most_fit(before, after, shift))
    .max_by(shift => before.overlap(after, shift, price_drift))
}

// This is weaker than finding a shift. It also holds if some pages kept the old unit, or if sales
// moved to a product that costs 100 times as much.
pub fn has_mostly_moved(before: Spread, after: Spread) -> Bool {
  shifts.any(shift => {
    halfway = F64(10).powi(shift.abs()).sqrt()
    has_moved(before.levels, after.levels, shift, halfway) and do_most_fit(before, after, shift)
  })
}

const price_drift = 1.5  // Prices may change by this factor in the release that switches unit.

fn do_most_fit(before: Spread, after: Spread, shift: Shift) -> Bool {
  before.overlap(after, shift, price_drift) >= 0.6
}

// Selling more of the dear products moves the average, but a new unit also moves the cheapest
// amounts and the dearest. The ends are noisier, so they get more slack.
//
// Each end is a fifth of the levels, or else just the outermost. The fifth's mean withstands a
// stray amount, but where prices have a gap, it swings with the chance number of sales on each
// side.
fn has_all_moved(before: Spread, after: Spread, shift: Shift) -> Bool {
  end_sizes = [level_count / 5, 1]
  has_moved(before.levels, after.levels, shift, slack: 3.0)
    and end_sizes.any(size => {
      has_moved(before.levels.first_items(size), after.levels.first_items(size), shift, slack: 5.0)
    })
    and end_sizes.any(size => {
      has_moved(before.levels.last_items(size), after.levels.last_items(size), shift, slack: 5.0)
    })
}

// Returns whether the levels' mean has moved as far as the shift, less a factor of `slack`.
fn has_moved(before: [F64], after: [F64], shift: Shift, slack: F64) -> Bool {
  moved = (after.sum() - before.sum()) / F64(before.size)
  moved * F64(shift.sign()) >= F64(shift.abs()) - slack.log10()
}
