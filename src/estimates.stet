// Decides whether something has become rarer, when part of its count is only known from a sample.
import ./evidence { Share, Trend }

// Of `total` tries, `certain` are known to be hits. `pool` more may be, and `sample` was drawn from
// those at random. The rest are known not to be.
pub data Estimate { total: Size, certain: Size, pool: Size, sample: Share }
  where certain + pool <= total

pub fn Estimate.is_exact(self) -> Bool { @sample.total == @pool }

// Returns the share of hits, moved up or down by this many of the sample's standard errors.
pub fn Estimate.share(self, errors: F64 = 0.0) -> Share {
  claim result.total == @total and @certain <= result.hits <= @certain + @pool
  claim if @sample.total == @pool { result.hits == @certain + @sample.hits }

  if @is_exact() {
    return Share { hits: @certain + @sample.hits, total: @total }
  }

  // The less of the pool that was left out, the less the sample can be off by.
  left_out = F64(@pool - @sample.total) / F64(@pool)
  rate = moved_rate(@sample, errors * left_out.sqrt())
  hits = (rate * F64(@pool)).round().to_int(0, @pool) else panic("a rate is from 0 to 1")
  Share { hits: @certain + hits, total: @total }
}

// Upward this is Wilson's bound, since a sample with no hits can come from a pool with some.
// Downward it's the normal one, by which a few hits count for nothing, and a sample with no misses
// is taken at its word. Otherwise no sample could show a share of 98%.
fn moved_rate(sample: Share, errors: F64) -> F64 {
  (hits, size) = (F64(sample.hits), F64(sample.total))
  variance = hits * (size - hits) / size
  if errors <= 0.0 { return max(hits + errors * variance.sqrt(), 0.0) / size }

  square = errors * errors
  (hits + square / 2.0 + errors * (variance + square / 4.0).sqrt()) / (size + square)
}

// Three standard errors in all, whether they're in the old sample, in both or in the new one.
const bad_luck: [(F64, F64); 3] = [(3.0, 0.0), (2.1, 2.1), (0.0, 3.0)]

// This is `evidence.presence_trend` of the likeliest counts, with an allowance for the samples'
// luck. A fall is only declared if it still would be with each sort of `bad_luck`. Any other fall
// is `unsure` if it's worth a doubt, and `kept` if it isn't.
pub fn trend(before: Estimate, after: Estimate) -> Trend {
  // **Small samples.** A fall is only declared if the counts leave room for one.
  claim if result is :gone | :rarer {
    evidence.shows_fall(before.certain + before.pool, before.total, after.certain, after.total)
  }

  // Where nothing is estimated, nothing changes.
  claim if before.sample.total == before.pool and after.sample.total == after.pool {
    result == evidence.presence_trend(before.share(), after.share())
  }

  likely = evidence.presence_trend(before.share(), after.share())
  if likely is :kept { return :kept }

  unlucky = bad_luck.map(((old_errors, new_errors)) => {
    evidence.presence_trend(before.share(-old_errors), after.share(new_errors))
  })

  if likely is :gone | :rarer and unlucky.all(each => each is :gone | :rarer) { return likely }
  if is_worth_a_doubt(before, after, likely, unlucky) { :unsure } else { :kept }
}

fn is_worth_a_doubt(before: Estimate, after: Estimate, likely: Trend, unlucky: [Trend]) -> Bool {
  // What looks gone is always doubted, as it is where the counts are exact.
  if evidence.looks_gone(before.share(), after.share()) { return true }

  // A fall that would only be a doubt if the estimates were counts has to stay one if they're off.
  if likely is :unsure { return not unlucky.has(:kept) }

  // One that would be declared may still be two samples of something rare, which often differ by
  // half.
  do_samples_differ(before, after)
}

// Two samples differ if the old one is still the higher when each is moved this many standard
// errors toward the other. A fall's odds take the estimates for counts, so one that rests on its
// odds alone needs the wide gap.
const usual_gap = 2.0
const wide_gap = 3.0

fn do_samples_differ(before: Estimate, after: Estimate) -> Bool {
  needs_wide_gap = evidence.rests_on_odds_alone(before.share(), after.share())
  errors = if needs_wide_gap { wide_gap } else { usual_gap }
  not before.share(-errors).is_within(1, after.share(errors))
}
