// Builds profiles for tests, by collecting made-up records.
import random
import ./fields { SampledProfile }
import ./labels { ProfileKey }
import ./records
import ./state { State }

// `members` is given each record's position and a source of randomness, and returns the members of
// its object, with ' for each ".
pub fn release(
  count: Int,
  members: fn(Int, edit random.Rng) -> Text,
  seed: Int = 1,
) -> SampledProfile {
  key = ProfileKey { source: "shop", release: "v", event: "buy" }
  var state = State(), rng = random.new(seed)
  for i in 0..count {
    text = "\{{members(i, edit rng).replace("'", "\"")}}"
    record = records.parse(key, text) catch _ { panic("not a record: {text}") }
    _ = state.collect(record, Int.max_value(), Moment.epoch())
  }

  state.sampled_profile(key) else panic("a release has at least one record")
}

// A release whose records are all the same.
pub fn uniform(count: Int, members: Str) -> SampledProfile { release(count, (_, _) => members) }

// Returns the chance of each number of hits in this many tries.
pub fn binomial_odds(total: Size, rate: F64) -> List<F64> {
  var odds = List<F64>(), log_odds = F64(total) * (1.0 - rate).ln()
  for hits in 0..=total {
    odds.push(log_odds.exp())
    log_odds += (F64(total - hits) / F64(hits + 1) * rate / (1.0 - rate)).ln()
  }

  odds
}
