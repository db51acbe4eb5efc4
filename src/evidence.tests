import ./fixtures { binomial_odds, shuffle_odds }

fn presence(old_hits: Size, old_total: Size, new_hits: Size, new_total: Size) -> Trend {
  presence_trend(
    Share { hits: old_hits, total: old_total },
    Share { hits: new_hits, total: new_total },
  )
}

test "a field that was always there is gone once both releases have 100 records" {
  expect presence(100, 100, 0, 100) == :gone
  expect presence(100, 100, 0, 99) == :unsure
  expect presence(99, 99, 0, 100) == :unsure
  expect presence(100, 100, 0, 0) == :unsure
}

test "the rarer a field is, the more records it takes" {
  expect presence(100, 10_000, 0, 1_000) == :unsure
  expect presence(100, 10_000, 0, 2_000) == :gone
  expect presence(16, 10_000, 0, 1_000_000_000) == :unsure
}

test "stragglers don't hide a change, and a partial one is told apart" {
  expect presence(1000, 1000, 50, 1000) == :gone
  expect presence(100, 100, 10_000, 1_000_000) == :gone
  expect presence(1000, 1000, 51, 1000) == :rarer
  expect presence(1000, 1000, 500, 1000) == :rarer
  expect presence(900, 1000, 450, 1000) == :rarer
  expect presence(900, 1000, 451, 1000) == :kept
  expect presence(6, 1000, 2, 1000) == :kept
  expect presence(0, 1000, 0, 1000) == :kept
}

test "a field that nearly every record had is rarer once a fifth of them lack it" {
  expect presence(1000, 1000, 501, 1000) == :rarer
  expect presence(980, 1000, 800, 1000) == :rarer
  expect presence(979, 1000, 800, 1000) == :kept
  expect presence(980, 1000, 801, 1000) == :kept
  expect presence(99, 99, 60, 100) == :kept
}

test "a fall by half is declared or doubted whenever its chance is small enough" {
  old_total = each(100, 150, 1_000, 1_000_000_000)
  new_total = each(100, 150, 1_000, 1_000_000_000)
  for hits in 1..=min(200, old_total + new_total) {
    for new_hits, chance in shuffle_odds(hits, old_total, new_total) {
      old_hits = hits - new_hits
      if old_hits > old_total or 2 * new_hits * old_total > old_hits * new_total { continue }

      found = presence(old_hits, old_total, new_hits, new_total)
      is_small = old_hits < 17 or old_hits * new_total < 12 * old_total
      if chance < 1e-6 and not is_small { expect found is :gone | :rarer }
      if chance < 1e-4 { expect found is not :kept }
      if is_small { expect found is :kept | :unsure }
    }
  }
}

// This adds up the exact odds of every pair of counts, so it shares nothing with the margins above.
test "a field whose rate hasn't changed is declared missing or rarer under once in 100,000 times" {
  old_total = each(100, 1_000, 20_000)
  new_total = each(100, 1_000, 20_000)
  rate = each(0.0005, 0.002, 0.01, 0.05, 0.12, 0.2, 0.5, 0.8, 0.85, 0.9, 0.92, 0.95, 0.98)
  new_odds = binomial_odds(new_total, rate)
  var false_alarms = 0.0, false_doubts = 0.0
  for old_hits, old_chance in binomial_odds(old_total, rate) {
    if old_chance < 1e-15 { continue }
    for new_hits, new_chance in new_odds {
      if new_chance < 1e-15 { continue }
      found = presence(old_hits, old_total, new_hits, new_total)
      looks_gone = 20 * new_hits * old_total <= old_hits * new_total
      if found is :gone | :rarer { false_alarms += old_chance * new_chance }
      if found is :unsure and not looks_gone { false_doubts += old_chance * new_chance }
    }
  }

  expect false_alarms < 1e-5
  expect false_doubts < 1e-4
}
