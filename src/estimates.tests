import ./fixtures { binomial_odds }

// All of the tries are in the pool, and `hits` of 100 sampled ones were hits.
fn sampled(hits: Size, total: Size = 3_000) -> Estimate {
  Estimate { total, certain: 0, pool: total, sample: Share { hits, total: 100 } }
}

fn counted(hits: Size, total: Size) -> Estimate {
  Estimate { total, certain: hits, pool: 0, sample: Share { hits: 0, total: 0 } }
}

test "a sample of the whole pool is as good as a count" {
  expect trend(sampled(98, 100), sampled(80, 100)) == :rarer
  expect trend(sampled(97, 100), sampled(80, 100)) == :kept
  expect trend(sampled(98, 100), sampled(81, 100)) == :kept
  expect trend(counted(100, 10_000), counted(0, 1_474)) == :unsure
  expect trend(counted(100, 10_000), counted(0, each(1_475, 2_000))) == :gone
}

test "a fall is declared if the samples' luck can't explain it, and is otherwise a doubt" {
  expect trend(sampled(100), sampled(68)) == :rarer
  expect trend(sampled(100), sampled(69)) == :unsure
  expect trend(sampled(100), sampled(80)) == :unsure
  expect trend(sampled(100), sampled(81)) == :kept
  expect trend(sampled(99), sampled(60)) == :unsure
  expect trend(sampled(99), sampled(30)) == :rarer
  expect trend(sampled(17), sampled(0)) == :gone
  expect trend(sampled(15), sampled(0)) == :unsure
  expect trend(sampled(6), sampled(2)) == :kept
}

test "in a release of a few hundred, a fall by half gets the same allowance" {
  expect trend(sampled(97, 300), sampled(30, 300)) == :rarer
  expect trend(sampled(70, 300), sampled(34, 300)) == :unsure
  expect trend(sampled(45, 300), sampled(20, 300)) == :unsure
  expect trend(sampled(30, 300), sampled(15, 300)) == :kept
  expect trend(counted(90, 300), counted(45, 300)) == :unsure
}

// `hits` of 100 sampled ones were hits, in a pool of this many among 10,000 tries.
fn optional(hits: Size, pool: Size) -> Estimate {
  Estimate { total: 10_000, certain: 0, pool, sample: Share { hits, total: 100 } }
}

test "an optional text has to fall by half, even allowing for how often it's now sent" {
  expect trend(optional(100, 5_000), optional(51, 5_000)) == :kept
  expect trend(optional(100, 5_000), optional(each(50, 36), 5_000)) == :unsure
  expect trend(optional(100, 5_000), optional(35, 5_000)) == :rarer
  expect trend(optional(100, 1_000), optional(0, 1_000)) == :gone
  expect trend(optional(100, 1_000), optional(0, 10_000)) == :unsure
}

type Hits = Int where 0 <= it <= 100
type Pool = Int where 100 <= it <= 1_000_000_000_000

test "allowing for luck moves a share just the way that's asked" (hits: Hits, pool: Pool) {
  shares = [-3.0, -2.0, 0.0, 2.0, 3.0].map(errors => sampled(hits, pool).share(errors).hits)
  expect shares.is_sorted()
  expect (100 * shares[2] - hits * pool).abs() <= 50
}

// Adds up the odds of every pair of samples from large pools with these true rates.
fn odds_of_declaring(old_rate: F64, new_rate: F64, total: Size) -> F64 {
  new_odds = binomial_odds(100, new_rate)
  var odds = 0.0
  for old_hits, old_chance in binomial_odds(100, old_rate) {
    for new_hits, new_chance in new_odds {
      if trend(sampled(old_hits, total), sampled(new_hits, total)) is :gone | :rarer {
        odds += old_chance * new_chance
      }
    }
  }

  odds
}

const nearly_all = 0.999_999

test "a rate that hasn't changed is declared to have fallen under once in 100,000 times" {
  total = each(200, 1_000, 3_000, 1_000_000_000)
  rate = each(0.000_1, 0.003, 0.03, 0.06, 0.08, 0.1, 0.15, 0.3, 0.5, 0.8, 0.85, 0.9, 0.97)
  expect odds_of_declaring(rate, rate, total) < 1e-5

  // One release may have an exact count, if it didn't send its misses as texts.
  exact = counted((rate * F64(total)).to_int() else panic("it's small"), total)
  var odds = 0.0
  for hits, chance in binomial_odds(100, rate) {
    if trend(exact, sampled(hits, total)) is :gone | :rarer { odds += chance }
    if trend(sampled(hits, total), exact) is :gone | :rarer { odds += chance }
  }

  expect odds < 1e-5
}

// A rarer text can look gone, which is always a doubt.
test "a rate of 10% or more that hasn't changed is doubted under once in 250 times" {
  old_total = each(100, 200, 300, 1_000, 10_000)
  new_total = each(100, 200, 300, 1_000, 10_000)
  odds_of = binomial_odds(100, each(0.1, 0.2, 0.3))
  var odds = 0.0
  for old_hits, old_chance in odds_of {
    for new_hits, new_chance in odds_of {
      if trend(sampled(old_hits, old_total), sampled(new_hits, new_total)) is not :kept {
        odds += old_chance * new_chance
      }
    }
  }

  expect odds < 0.004
}

test "a fall that's just too small is seldom declared, and a large one nearly always is" {
  for (old_rate, new_rate) in [(nearly_all, 0.81), (0.93, 0.6), (0.8, 0.41), (0.3, 0.16)] {
    expect odds_of_declaring(old_rate, new_rate, 1_000_000) < 0.003
  }

  for (old_rate, new_rate) in [(nearly_all, 0.6), (0.95, 0.25), (0.3, 0.000_001)] {
    expect odds_of_declaring(old_rate, new_rate, 1_000_000) > 0.95
  }
}
