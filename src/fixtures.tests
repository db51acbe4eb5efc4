// What the tests share: made-up records, the profiles that they give, and exact odds.
import random
import ./event_comparisons { EventComparison }
import ./fields { SampledProfile }
import ./labels { ProfileKey }
import ./records
import ./reports { Report }
import ./state { State }

// ## Records and profiles

// Returns the JSON object with these members, which are written with ' for each ".
pub fn object(members: Str) -> Text { "\{{members.replace("'", "\"")}}" }

// Returns the members sku0, sku1 and so on. A profile has room for 500.
pub fn many_members(count: Int, first: Int = 0) -> Text {
  List.filled_by(count, i => "'sku{first + i}':1").join(",")
}

// `members` is given each record's position and a source of randomness, and returns the members of
// its `object`.
pub fn release(
  count: Int,
  members: fn(Int, edit random.Rng) -> Text,
  seed: Int = 1,
) -> SampledProfile {
  key = ProfileKey { source: "shop", release: "v", event: "buy" }
  var state = State(), rng = random.new(seed)
  for i in 0..count {
    text = object(members(i, edit rng))
    record = records.parse(key, text) catch _ { panic("not a record: {text}") }
    _ = state.collect(record, Int.max_value(), Moment.epoch())
  }

  state.sampled_profile(key) else panic("a release has at least one record")
}

// A release whose records are all the same.
pub fn uniform(count: Int, members: Str) -> SampledProfile { release(count, (_, _) => members) }

// Returns a release of 100 records or fewer, so that its sample has all of these prices.
pub fn priced(amounts: [F64]) -> SampledProfile {
  release(amounts.size, (i, _) => "'price':{amounts[i]}")
}

pub type Sales = Int where 30 <= it <= 100  // enough to judge a unit by, and all of them sampled

// ## Comparisons

pub fn compared(
  before: SampledProfile?,
  after: SampledProfile?,
  reports: [Report] = [],
) -> EventComparison {
  event_comparisons.compare("buy", before, after, reports) else panic("a release has records")
}

// Returns the heading's summary, and then each finding's word and summary.
pub fn summaries_of(before: SampledProfile, after: SampledProfile) -> List<Text> {
  found = compared(before, after)
  [found.heading.summary] + found.explanations.map(line => "{line.finding}: {line.summary}")
}

// ## Odds

// Returns the chance of each number of hits in this many tries.
pub fn binomial_odds(total: Size, rate: F64) -> List<F64> {
  var odds = List<F64>(), log_odds = F64(total) * (1.0 - rate).ln()
  for hits in 0..=total {
    odds.push(log_odds.exp())
    log_odds += (F64(total - hits) / F64(hits + 1) * rate / (1.0 - rate)).ln()
  }

  odds
}

// Deals some hits out one at a time among both releases' records. Returns the chance that the new
// release gets at most each number of them.
pub fn shuffle_odds(hits: Size, old_total: Size, new_total: Size) -> List<F64> {
  var odds: List<F64> = [1.0]
  for dealt in 0..hits {
    var next = List.filled(dealt + 2, 0.0)
    for new_hits, chance in odds {
      to_new = F64(new_total - new_hits) / F64(old_total + new_total - dealt)
      next[new_hits] += chance * (1.0 - to_new)
      next[new_hits + 1] += chance * to_new
    }

    odds = next
  }

  List.filled_by(odds.size, most => odds[..most + 1].sum())
}
