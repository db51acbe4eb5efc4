// Decides whether something has really become rarer, or whether that could be chance.

// No field is declared missing or rarer on a small sample. Both releases need `min_records`. The
// old one has to have sent the field `min_sightings` times, and at that rate it has to be due
// `min_times_due` times in the new one.
pub const min_records = 100
const min_sightings = 17
const min_times_due = 12

// A halving is beyond chance under the first of these odds, and is suspected under the second.
const beyond_chance_odds = 1e-6
const suspected_odds = 1e-4

// Something happened `hits` times in `total` tries.
pub data Share { hits: Size, total: Size } where hits <= total

pub type Trend =
  | kept    // Nothing shows that it's become much rarer.
  | unsure  // It looks gone or much rarer, but there are too few tries to tell.
  | rarer   // It's at most half as common as it was, or it's a field that's been partly lost.
  | gone    // It's at most a twentieth as common, so that a few stragglers don't hide the change.

// Returns whether this rate is at most one `parts`-th of the other.
pub fn Share.is_within(self, parts: u8, of: Share) -> Bool {
  i128(@hits) * parts * of.total <= i128(of.hits) * @total
}

pub fn Share.is_negligible_beside(self, other: Share) -> Bool { @is_within(20, other) }

pub fn Share.is_comparable_to(self, other: Share) -> Bool {
  not @is_within(3, other) and not other.is_within(3, self)
}

// This says nothing of chance, so it also holds of something that was seen just once.
pub fn looks_gone(before: Share, after: Share) -> Bool {
  before.hits > 0 and after.is_negligible_beside(before)
}

// ## The rule for a fall

// The trend of a field, from the share of each release's records that have it. The first records
// of a release may all be from one visitor or one page, so this waits for a large sample.
pub fn presence_trend(before: Share, after: Share) -> Trend {
  // **Small samples.** Nothing is declared on a small sample, or of a field that could easily have
  // been missed in a sample of this size.
  claim if result is :gone | :rarer { is_large_sample(before.total, before.hits, after.total) }

  // A field that's still in use isn't called gone.
  claim if result is :gone { 20 * after.hits * before.total <= before.hits * after.total }
  claim if result is :rarer {
    2 * after.hits * before.total <= before.hits * after.total
      or is_partial_loss(before.hits, before.total, after.hits, after.total)
  }

  // **Partial losses.** None is passed over.
  claim if is_partial_loss(before.hits, before.total, after.hits, after.total) {
    result is :gone | :rarer
  }

  // Caution doesn't hide a plain case: a field that every record had, and that none has now.
  claim if before.total >= 100
      and after.total >= 100
      and before.hits == before.total
      and after.hits == 0 {
    result is :gone
  }

  if before.total < min_records or after.total < min_records {
    return if looks_gone(before, after) { :unsure } else { :kept }
  }

  halved = halving(before, after)
  if halved is :beyond_chance and is_often_due(before, after.total) {
    return if looks_gone(before, after) { :gone } else { :rarer }
  }

  if is_partly_lost(before, after) { return :rarer }
  if halved is :beyond_chance | :suspected or looks_gone(before, after) { :unsure } else { :kept }
}

// Returns whether a field was seen often enough, and is due often enough in this many new records.
fn is_often_due(before: Share, records: Size) -> Bool {
  before.hits >= min_sightings and i128(before.hits) * records >= i128(before.total) * min_times_due
}

// A field that nearly every record had needn't fall by half to break a report.
fn is_partly_lost(before: Share, after: Share) -> Bool {
  100 * before.hits >= 98 * before.total and 100 * after.hits <= 80 * after.total
}

// Of a fall that `presence_trend` has declared, returns whether only its odds showed it.
pub fn rests_on_odds_alone(before: Share, after: Share) -> Bool {
  not outlasts_margins(before, after) and not is_partly_lost(before, after)
}

// ## Whether a halving could be chance

// How well the counts show that a rate has fallen by half or more.
pub type Halving = unseen | suspected | beyond_chance

// Either of two tests puts a halving beyond chance: its margins, or its odds. The margins aren't
// just a shortcut, since a few halvings outlast them whose odds are over `beyond_chance_odds`.
pub fn halving(before: Share, after: Share) -> Halving {
  if before.hits == 0 or not after.is_within(2, before) { return :unseen }
  if outlasts_margins(before, after) { return :beyond_chance }

  odds = odds_of_split(before, after)
  if odds < beyond_chance_odds { return :beyond_chance }
  if odds < suspected_odds { :suspected } else { :unseen }
}

// Returns whether the rate fell even if `before` was lucky and `after` unlucky, each by its margin.
fn outlasts_margins(before: Share, after: Share) -> Bool {
  least_before = before.hits - margin(before.hits)
  most_after = after.hits + margin(after.hits) + extra_new_margin
  least_before > 0 and i128(most_after) * before.total <= i128(least_before) * after.total
}

// A count varies by about its square root, and this allows four times that.
fn margin(count: Size) -> Int { (16 * count).isqrt() }

// A new count near 0 has next to no margin, so it gets this much more. Something that's due 12
// times fails to appear about once in 160,000 tries.
const extra_new_margin = 12

// Returns the chance that `after` would get this few of the hits, if all of the tries were shuffled
// together. That's Fisher's exact test. The rate has to have halved, so each term is under half of
// the last, and few are needed.
fn odds_of_split(before: Share, after: Share) -> F64 {
  hits = before.hits + after.hits
  ln_splits = ln_choices(before.total + after.total, hits)
  var chance = 0.0
  for later in reverse max(hits - before.total, 0)..=after.hits {
    ln_ways = ln_choices(before.total, hits - later) + ln_choices(after.total, later)
    term = (ln_ways - ln_splits).exp()
    chance += term
    if term <= chance * F64.epsilon() { break }
  }

  chance
}

// The logarithm of the number of ways to choose some of `count` things.
fn ln_choices(count: Int, chosen: Int) -> F64 {
  F64(count + 1).ln_gamma() - F64(chosen + 1).ln_gamma() - F64(count - chosen + 1).ln_gamma()
}

// ## What the claims mean

// Both releases have 100 records. At most 2% of the old ones lack the field, and at least 20% of
// the new ones do.
pub spec fn is_partial_loss(old_hits: Int, old_total: Int, new_hits: Int, new_total: Int) -> Bool {
  old_total >= 100
    and new_total >= 100
    and 50 * (old_total - old_hits) <= old_total
    and 5 * (new_total - new_hits) >= new_total
}

// Both releases have 100 records, the field was seen at least 17 times, and at its old rate it
// would have been in at least 12 of the new records.
pub spec fn is_large_sample(old_records: Int, sightings: Int, new_records: Int) -> Bool {
  old_records >= 100
    and new_records >= 100
    and sightings >= 17
    and sightings * new_records >= 12 * old_records
}

// Whether a large sample shows a fall by half or more, or a partial loss.
pub spec fn shows_fall(old_hits: Int, old_total: Int, new_hits: Int, new_total: Int) -> Bool {
  is_large_sample(old_total, old_hits, new_total)
    and (2 * new_hits * old_total <= old_hits * new_total
      or is_partial_loss(old_hits, old_total, new_hits, new_total))
}
