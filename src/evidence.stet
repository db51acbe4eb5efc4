// Decides whether something has really become rarer, or whether that could be chance.

// No field is declared missing or rarer until both releases have this many records.
pub const min_records = 100

// Something happened `hits` times in `total` tries.
pub data Share { hits: Size, total: Size } where hits <= total

pub type Trend =
  | kept    // Nothing shows that it's become much rarer.
  | unsure  // It looks gone, but there are too few tries to tell.
  | rarer   // It's at most half as common as it was, or it's a field that's been partly lost.
  | gone    // It's at most a twentieth as common, so that a few stragglers don't hide the change.

// Returns whether this rate is at most one `parts`-th of the other.
pub fn Share.is_within(self, parts: u8, of: Share) -> Bool {
  i128(@hits) * parts * of.total <= i128(of.hits) * @total
}

pub fn Share.is_negligible_beside(self, other: Share) -> Bool { @is_within(20, other) }

pub fn Share.is_comparable_to(self, other: Share) -> Bool {
  not @is_within(3, other) and not other.is_within(3, self)
}

// Returns whether the rate fell even if `before` was lucky and `after` unlucky. The 12 is for
// counts near 0: something that's due 12 times fails to appear about once in 160,000 tries.
fn has_clearly_fallen(before: Share, after: Share) -> Bool {
  least_before = before.hits - margin(before.hits)
  most_after = after.hits + margin(after.hits) + 12
  least_before > 0 and i128(most_after) * before.total <= i128(least_before) * after.total
}

// A count varies by about its square root, and this allows four times that.
fn margin(count: Size) -> Int { (16 * count).isqrt() }

pub fn trend(before: Share, after: Share) -> Trend {
  if before.hits == 0 or not after.is_within(2, before) { return :kept }
  match (after.is_negligible_beside(before), has_clearly_fallen(before, after)) {
    (true, true) => :gone
    (true, false) => :unsure
    (false, true) => :rarer
    (false, false) => :kept
  }
}

// The trend of a field, from the share of each release's records that have it. The first records
// of a release may all be from one visitor or one page, so this waits for more than `trend` does.
pub fn presence_trend(before: Share, after: Share) -> Trend {
  // **Small samples.** Nothing is declared on a small sample, or of a field that could easily have
  // been missed in a sample of this size.
  claim if result is :gone | :rarer { is_large_sample(before.total, before.hits, after.total) }

  // A field that's still in use isn't called gone.
  claim if result is :gone { 20 * after.hits * before.total <= before.hits * after.total }
  claim if result is :rarer {
    2 * after.hits * before.total <= before.hits * after.total
      or is_partial_loss(before.hits, before.total, after.hits, after.total)
  }

  // **Partial losses.** None is passed over.
  claim if is_partial_loss(before.hits, before.total, after.hits, after.total) {
    result is :gone | :rarer
  }

  // Caution doesn't hide a plain case: a field that every record had, and that none has now.
  claim if before.total >= 100
      and after.total >= 100
      and before.hits == before.total
      and after.hits == 0 {
    result is :gone
  }

  found = trend(before, after)
  if before.total < min_records or after.total < min_records {
    return if found is :gone | :unsure { :unsure } else { :kept }
  }

  if found is not :gone and is_partly_lost(before, after) { :rarer } else { found }
}

// A field that nearly every record had needn't fall by half to break a report.
fn is_partly_lost(before: Share, after: Share) -> Bool {
  100 * before.hits >= 98 * before.total and 100 * after.hits <= 80 * after.total
}

// Both releases have 100 records. At most 2% of the old ones lack the field, and at least 20% of
// the new ones do.
pub spec fn is_partial_loss(old_hits: Int, old_total: Int, new_hits: Int, new_total: Int) -> Bool {
  old_total >= 100
    and new_total >= 100
    and 50 * (old_total - old_hits) <= old_total
    and 5 * (new_total - new_hits) >= new_total
}

// Both releases have 100 records, the field was seen at least 17 times, and at its old rate it
// would have been in at least 12 of the new records.
pub spec fn is_large_sample(old_records: Int, sightings: Int, new_records: Int) -> Bool {
  old_records >= 100
    and new_records >= 100
    and sightings >= 17
    and sightings * new_records >= 12 * old_records
}

// Whether a large sample shows a fall by half or more, or a partial loss.
pub spec fn shows_fall(old_hits: Int, old_total: Int, new_hits: Int, new_total: Int) -> Bool {
  is_large_sample(old_total, old_hits, new_total)
    and (2 * new_hits * old_total <= old_hits * new_total
      or is_partial_loss(old_hits, old_total, new_hits, new_total))
}
