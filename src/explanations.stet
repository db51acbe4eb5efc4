// How a comparison is shown to an analyst.
import json { Json }
import ./comparison { Change, Finding }
import ./fields { Example, Field, SampledProfile, Wanted }
import ./names
import ./profiles { Profile }
import ./renames { Confidence }
import ./reports { covering_paths, Reading, Report }
import ./summaries
import ./units { Switch }
import ./values { Kind }

// Comes before an event's findings. An event that one release hasn't sent has no findings.
pub data Heading is Json {
  event: Text,
  old_records: Int,
  new_records: Int,
  summary: Text,
  reports: List<Text>,          // All that read the event.
  unmatched: List<Unmatched>?,  // This is none if there are none, or they can't be known.
}

// A report's path that covers no field of either release, as it was declared.
pub data Unmatched { report: Text, path: Text }

pub data Explanation {
  event: Text,
  finding: Text,
  field: Text,
  new_field: Text?,
  confidence: Confidence?,
  factor: F64?,  // The known unit's factor that the amounts fit best.
  summary: Text,
  reports: List<Text>,  // Those that depend on the field, by its old name or its new one.
  before: Side,
  after: Side,
}

pub Explanation is Json {
  before as "old"
  after as "new"
}

// A field as one release sends it.
pub data Side {
  present: Int?,  // This is none if the field wasn't counted.
  kinds: Map<Text, Int>,
  examples: List<ShownExample>,
  absent_from: Int?,  // The latest record that didn't have the field.
}

pub data ShownExample { record: Int, kind: Kind, value: Text }

pub data EventComparison {
  heading: Heading,
  explanations: List<Explanation>,
  has_uncounted_fields: Bool,  // In either release.
}

// Returns none if neither release has sent the event.
pub fn compare(
  event: Str,
  before: SampledProfile?,
  after: SampledProfile?,
  reports: [Report],
) -> EventComparison? {
  claim is_account_of(result, before, after)

  has_uncounted_fields =
    before?.profile.has_uncounted_fields == true or after?.profile.has_uncounted_fields == true
  readings = reports.filter_map(report => report.reading(event))
  (summary, explanations) = match (before, after) {
    (none, none) => return none
    (some(_), none) => ("The new release hasn't sent this event.", List<Explanation>())
    (none, some(_)) => ("The old release hasn't sent this event.", List<Explanation>())
    (some(earlier), some(later)) => {
      explained = explain_all(event, earlier, later, readings)
      (overview(explained.size, earlier, later), explained)
    }
  }

  heading = Heading {
    event,
    old_records: before?.profile.records else 0,
    new_records: after?.profile.records else 0,
    summary,
    reports: readings.map(reading => reading.report),
    unmatched: if has_uncounted_fields { none } else { unmatched(event, before, after, reports) },
  }

  EventComparison { heading, explanations, has_uncounted_fields }
}

fn unmatched(
  event: Str,
  before: SampledProfile?,
  after: SampledProfile?,
  reports: [Report],
) -> List<Unmatched>? {
  paths = (before?.fields.keys() else []) + (after?.fields.keys() else [])
  covering = Set.of(paths.flat_map(path => covering_paths(path)))
  found = reports.flat_map(report => {
    report.unmatched(event, covering).map(path => Unmatched { report: report.name, path })
  })

  if found.is_empty() { none } else { found }
}

fn overview(findings: Size, before: SampledProfile, after: SampledProfile) -> Text {
  var text = "{findings.with_noun("finding", "findings")}."
  if before.profile.has_uncounted_fields or after.profile.has_uncounted_fields {
    text.add(" The event has too many fields, so some weren't compared.")
  }

  text
}

fn explain_all(
  event: Str,
  before: SampledProfile,
  after: SampledProfile,
  readings: [Reading],
) -> List<Explanation> {
  claim every line in result { line.is_supported(before.profile, after.profile) }
  claim every line in result { line.shows(before, after) }
  claim has_one_verdict_each(result)
  claim leaves_nothing_out(result, before, after)

  findings = comparison.compare(before, after)
  lines = findings.map(finding => explain(event, finding, before, after, readings))
  prove every path: Text {
    lines.count(line => line.tells_fate_of(path))
      <= findings.count(finding => finding.tells_fate_of(path))
  }

  prove every path: Text {
    lines.count(line => line.tells_origin_of(path))
      <= findings.count(finding => finding.tells_origin_of(path))
  }

  lines
}

fn explain(
  event: Str,
  finding: Finding,
  before: SampledProfile,
  after: SampledProfile,
  readings: [Reading],
) -> Explanation {
  // **The words.** Each finding is called what it is, and one that's undecided is worded as a
  // doubt.
  claim result.finding == word_for(finding.change)
  claim result.field == finding.path and result.later_field() == finding.new_path
  claim if finding.change is :undecided(_) { is_doubt(result.summary) }
  claim result.shows(before, after)

  Finding { path, new_path, change } = finding
  counts = "{sightings(before, path)} old records and {sightings(after, path)} new ones"
  (name, summary) = match change {
    :renamed(grounds) => (
      "renamed",
      "{path} was probably renamed to {new_path}: {grounds.names.description}, and {grounds.values.description}.",
    )
    :missing => ("missing", "{path} has gone missing. It's in {counts}.")
    :rarer => ("rarer", "{path} is sent much less often. It's in {counts}.")
    :blanked => (
      "blanked",
      "{path} has turned blank. It has a real value in {real_counts(before, after, path)}.",
    )
    :added => ("added", "{path} is new. It's in {counts}.")
    :type_changed =>
      ("type_changed", "{path} was {kinds(before, path)}, and is now {kinds(after, new_path)}.")
    :unit_changed(switch, _) => ("unit_changed", describe_switch(path, switch))
    :undecided(:unit(:few_amounts, _)) =>
      ("undecided", "{path} may have changed unit, but has too few amounts to tell.")
    :undecided(:unit(:mixed_units, _)) => (
      "undecided",
      "{path} may have changed unit. Some of its amounts fit a new one, but too few to tell.",
    )
    :undecided(:unit(:leap(direction), _)) => (
      "undecided",
      "{path} may have changed unit. Many of its amounts are over {units.leap_factor} times {direction} than the usual old ones, but there's too little to tell.",
    )
    :undecided(:kind) =>
      ("undecided", "{path} may have changed type, but has too few values to tell.")
    :undecided(:presence) => ("undecided", "{path} is in {counts}, which is too few to judge by.")
    :undecided(:blanks) => (
      "undecided",
      "{path} may have turned blank. It has a real value in {real_counts(before, after, path)}, but too few values are known to tell.",
    )
    :undecided(:uncounted) => ("undecided", "The new release has too many fields to count {path}.")
  }

  covering = covering_paths(path) + covering_paths(new_path)
  (old_wanted, new_wanted) = wanted_examples(change)

  Explanation {
    event,
    finding: name,
    field: path,
    new_field: if new_path == path { none } else { new_path },
    confidence: if change is :renamed(grounds) { grounds.confidence } else { none },
    factor: if change is :unit_changed(switch, _) { F64(10).powi(switch.shift) } else { none },
    summary,
    reports: readings.filter_map(each => if each.has_any(covering) { each.report } else { none }),
    before: side(before, path, old_wanted),
    after: side(after, new_path, new_wanted),
  }
}

// Returns what the old examples and the new ones have to include, for a finding to be believed.
fn wanted_examples(change: Change) -> (List<Wanted>, List<Wanted>) {
  match change {
    :blanked | :undecided(:blanks) => ([:real], [:blank])
    :unit_changed(_, moved) | :undecided(:unit(_, moved)) =>
      ([], [:amounts(moved.switched), :amounts(moved.leapt)])
    else => ([], [])
  }
}

fn describe_switch(path: Str, switch: Switch) -> Text {
  Switch { shift, true_move } = switch

  // An outlier can pull the mean either way, so the direction is the ratio's own.
  if true_move is some(moved) {
    times = to_two_digits(moved.abs())
    way = if moved > 0.0 { "larger" } else { "smaller" }
    return "{path} is now about {times} times {way}, but the unit is uncertain."
  }

  direction = if shift > 0 { "larger" } else { "smaller" }
  guess = match (names.is_money(names.words_of(path)), shift) {
    (true, 2) => ", as if it switched from dollars to cents"
    (true, -2) => ", as if it switched from cents to dollars"
    else => ""
  }

  "{path} is now about {Int(10).pow(shift.abs()).with_commas()} times {direction}{guess}."
}

// Writes 10 to this power to two significant digits, as in "3.5", "3,600" or "3.6e+30".
fn to_two_digits(power: F64) -> Text {
  exponent = (power.floor().to_int() else panic("an amount's logarithm is small")) - 1
  digits = F64(10).pow(power - F64(exponent)).round().to_int() else panic("it's from 10 to 100")
  rounded = F64.from_decimal(digits, exponent)
  if rounded < 10.0 { return rounded.to_fixed(1) }
  rounded.to_int()?.with_commas() else "{rounded}"
}

fn sightings(release: SampledProfile, path: Str) -> Text {
  share = release.profile.presence(path) else return "an unknown number of"
  "{share.hits} of {share.total}"
}

fn real_counts(before: SampledProfile, after: SampledProfile, path: Str) -> Text {
  "{real_sightings(before, path)} old records and {real_sightings(after, path)} new ones"
}

fn real_sightings(release: SampledProfile, path: Str) -> Text {
  real = release.real_values(path)
  "{if real.is_exact() { "" } else { "about " }}{real.share().hits} of {real.total}"
}

// Returns "number", or for a mix "number (60) or text (40)".
fn kinds(release: SampledProfile, path: Str) -> Text {
  counts = summaries.kind_counts(release.fields[path].tally)
  counts.map((kind, count) => if counts.size == 1 { kind } else { "{kind} ({count})" }).join(" or ")
}

// The examples include one of each `wanted` sort, if the sample has any.
fn side(release: SampledProfile, path: Str, wanted: [Wanted]) -> Side {
  claim result.shows(release, path)

  field = release.fields.get(path)
  Side {
    present: release.profile.presence(path)?.hits,
    kinds: field.map(found => summaries.kind_counts(found.tally)) else Map(),
    examples: field.map(found => examples(found, wanted)) else [],
    absent_from: release.profile.latest_without(path),
  }
}

fn examples(field: Field, wanted: [Wanted]) -> List<ShownExample> {
  claim every shown in result { shown.is_in(field.sample) }
  claim result.is_empty() == field.sample.is_empty()

  field.examples(wanted).map(example => ShownExample {
    record: example.record,
    kind: example.value.form.kind,
    value: example.value.text,
  })
}

// ## What the claims mean

// Whether these are the lines that an analyst should read about two profiles.
pub spec fn is_account_of(
  account: EventComparison?,
  before: SampledProfile?,
  after: SampledProfile?,
) -> Bool {
  EventComparison { heading, explanations, has_uncounted_fields } =
    account else return before is none and after is none
  heading.old_records == (before?.profile.records else 0)
    and heading.new_records == (after?.profile.records else 0)
    and has_uncounted_fields
      == ((before?.profile.has_uncounted_fields else false)
        or (after?.profile.has_uncounted_fields else false))
    and match (before, after) {
      (none, none) => false
      (some(_), none) | (none, some(_)) => explanations.is_empty()
      (some(earlier), some(later)) => has_one_verdict_each(explanations)
        and leaves_nothing_out(explanations, earlier, later)
        and every line in explanations {
          line.is_supported(earlier.profile, later.profile) and line.shows(earlier, later)
        }
    }
}

spec fn word_for(change: Change) -> Str {
  match change {
    :renamed(_) => "renamed"
    :missing => "missing"
    :rarer => "rarer"
    :blanked => "blanked"
    :added => "added"
    :type_changed => "type_changed"
    :unit_changed(_, _) => "unit_changed"
    :undecided(_) => "undecided"
  }
}

spec fn is_doubt(summary: Str) -> Bool {
  summary.ends_with(" to tell.")
    or summary.ends_with(" too few to judge by.")
    or summary.starts_with("The new release has too many fields ")
}

spec fn Explanation.later_field(self) -> Str { @new_field else @field }

// **Small samples,** in the analyst's words.
spec fn Explanation.is_supported(self, before: Profile, after: Profile) -> Bool {
  match @finding[..] {
    "missing" => comparison.has_fallen(before, after, @field, 20)
    "rarer" => comparison.has_become_rarer(before, after, @field)
    "blanked" => comparison.has_lost_real_values(before, after, @field)
    "renamed" => comparison.has_fallen(before, after, @field, 20)
      and comparison.has_arrived(before, after, @later_field())
    "added" => comparison.has_arrived(before, after, @later_field())
    "type_changed" | "unit_changed" => true
    "undecided" => is_doubt(@summary)
    else => false
  }
}

// **One replacement.** Each field has at most one verdict, and only a rename pairs two fields.
spec fn has_one_verdict_each(lines: [Explanation]) -> Bool {
  (every path: Text { lines.count(line => line.tells_fate_of(path)) <= 1 })
    and (every path: Text { lines.count(line => line.tells_origin_of(path)) <= 1 })
    and every line in lines {
      line.later_field() == line.field or any other in lines {
        other.finding == "renamed"
          and other.field == line.field
          and other.later_field() == line.later_field()
      }
    }
}

spec fn Explanation.tells_fate_of(self, path: Str) -> Bool {
  @field == path
    and (@finding == "renamed"
      or @finding == "missing"
      or @finding == "rarer"
      or @finding == "blanked")
}

spec fn Explanation.tells_origin_of(self, path: Str) -> Bool {
  @later_field() == path and (@finding == "renamed" or @finding == "added")
}

spec fn leaves_nothing_out(
  lines: [Explanation],
  before: SampledProfile,
  after: SampledProfile,
) -> Bool {
  (every path, _ in before.fields {
    if comparison.is_plainly_gone(before.profile, after.profile, path) {
      any line in lines {
        line.field == path and (line.finding == "missing" or line.finding == "renamed")
      }
    }
  })
    and (every path, _ in before.fields {
      if comparison.has_lost_part(before.profile, after.profile, path) {
        any line in lines { line.tells_fate_of(path) and line.finding != "blanked" }
      }
    })
    and every path, _ in after.fields {
      if comparison.has_arrived(before.profile, after.profile, path) {
        any line in lines { line.tells_origin_of(path) }
      }
    }
}

// **Real examples.** Each side has its own release's count of the field, and examples from its
// sample.
spec fn Explanation.shows(self, before: SampledProfile, after: SampledProfile) -> Bool {
  @before.shows(before, @field) and @after.shows(after, @later_field())
}

spec fn Side.shows(self, release: SampledProfile, path: Str) -> Bool {
  (@present is not none) == release.profile.is_counted(path)
    and (if @present is some(count) { count == release.profile.sightings(path) })
    and @examples.is_empty() == (release.fields.get(path)?.sample.is_empty() else true)
    and every shown in @examples {
      release.fields.get(path) is some(field) and shown.is_in(field.sample)
    }
}

spec fn ShownExample.is_in(self, sample: [Example]) -> Bool {
  any example in sample {
    example.record == @record and example.value.text == @value and example.value.form.kind == @kind
  }
}
