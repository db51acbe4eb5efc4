// Puts each finding into a sentence or two for an analyst.
import ./comparison { Doubt, Finding }
import ./fields { SampledProfile }
import ./names
import ./summaries
import ./units { Switch }

pub fn summary(finding: Finding, before: SampledProfile, after: SampledProfile) -> Text {
  claim if finding.change is :undecided(_) { is_doubt(result) }

  Finding { path, new_path, change } = finding
  match change {
    :renamed(grounds) => "{path} was probably renamed to {new_path}: {grounds.names.description}, and {grounds.values.description}."
    :missing => "{path} has gone missing. It's in {counts(before, after, path)}."
    :rarer => "{path} is sent much less often. It's in {counts(before, after, path)}."
    :blanked =>
      "{path} has turned blank. It has a real value in {real_counts(before, after, path)}."
    :added => "{path} is new. It's in {counts(before, after, path)}."
    :type_changed => "{path} was {kinds(before, path)}, and is now {kinds(after, new_path)}."
    :unit_changed(switch, _) => describe_switch(path, switch)
    :undecided(doubt) => describe_doubt(path, doubt, before, after)
  }
}

fn describe_doubt(path: Str, doubt: Doubt, before: SampledProfile, after: SampledProfile) -> Text {
  claim is_doubt(result)

  match doubt {
    :presence => "{path} is in {counts(before, after, path)}, which is too few to judge by."
    :blanks => "{path} may have turned blank. It has a real value in {real_counts(before, after, path)}, but too few values are known to tell."
    :kind => "{path} may have changed type, but has too few values to tell."
    :unit(:few_amounts, _) => "{path} may have changed unit, but has too few amounts to tell."
    :unit(:mixed_units, _) =>
      "{path} may have changed unit. Some of its amounts fit a new one, but too few to tell."
    :unit(:leap(direction), _) => "{path} may have changed unit. Many of its amounts are over {units.leap_factor} times {direction} than the usual old ones, but there's too little to tell."
    :uncounted => "The new release has too many fields to count {path}."
  }
}

// ## Counts

fn counts(before: SampledProfile, after: SampledProfile, path: Str) -> Text {
  "{sightings(before, path)} old records and {sightings(after, path)} new ones"
}

fn sightings(release: SampledProfile, path: Str) -> Text {
  share = release.profile.presence(path) else return "an unknown number of"
  "{share.hits} of {share.total}"
}

fn real_counts(before: SampledProfile, after: SampledProfile, path: Str) -> Text {
  "{real_sightings(before, path)} old records and {real_sightings(after, path)} new ones"
}

fn real_sightings(release: SampledProfile, path: Str) -> Text {
  real = release.real_values(path)
  "{if real.is_exact() { "" } else { "about " }}{real.share().hits} of {real.total}"
}

// Returns "number", or for a mix "number (60) or text (40)".
fn kinds(release: SampledProfile, path: Str) -> Text {
  found = summaries.kind_counts(release.fields[path].tally)
  found.map((kind, count) => if found.size == 1 { kind } else { "{kind} ({count})" }).join(" or ")
}

// ## Ratios

fn describe_switch(path: Str, switch: Switch) -> Text {
  Switch { shift, true_move } = switch

  // An outlier can pull the mean either way, so the direction is the ratio's own.
  if true_move is some(moved) {
    times = to_two_digits(moved.abs())
    way = if moved > 0.0 { "larger" } else { "smaller" }
    return "{path} is now about {times} times {way}, but the unit is uncertain."
  }

  direction = if shift > 0 { "larger" } else { "smaller" }
  guess = match (names.is_money(names.words_of(path)), shift) {
    (true, 2) => ", as if it switched from dollars to cents"
    (true, -2) => ", as if it switched from cents to dollars"
    else => ""
  }

  "{path} is now about {Int(10).pow(shift.abs()).with_commas()} times {direction}{guess}."
}

// Writes 10 to this power to two significant digits, as in "3.5", "3,600" or "3.6e+30".
fn to_two_digits(power: F64) -> Text {
  exponent = (power.floor().to_int() else panic("an amount's logarithm is small")) - 1
  digits = F64(10).pow(power - F64(exponent)).round().to_int() else panic("it's from 10 to 100")
  rounded = F64.from_decimal(digits, exponent)
  if rounded < 10.0 { return rounded.to_fixed(1) }
  rounded.to_int()?.with_commas() else "{rounded}"
}

// ## What the claims mean

pub spec fn is_doubt(summary: Str) -> Bool {
  summary.ends_with(" to tell.")
    or summary.ends_with(" too few to judge by.")
    or summary.starts_with("The new release has too many fields ")
}
