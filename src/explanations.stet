// How a comparison is shown to an analyst.
import json { Json }
import ./comparison { Finding }
import ./fields { Field, SampledProfile }
import ./names
import ./renames { Confidence }
import ./reports { Report }
import ./summaries
import ./units { Shift }
import ./values { Kind }

// Comes before an event's findings. An event that one release hasn't sent has no findings.
pub data Heading is Json {
  event: Text,
  old_records: Int,
  new_records: Int,
  summary: Text,
  reports: List<Text>,  // All that read the event.
}

pub data Explanation {
  event: Text,
  finding: Text,
  field: Text,
  new_field: Text?,
  confidence: Confidence?,
  factor: F64?,  // What the amounts were multiplied by.
  summary: Text,
  reports: List<Text>,  // Those that depend on the field, by its old name or its new one.
  before: Side,
  after: Side,
}

pub Explanation is Json {
  before as "old"
  after as "new"
}

// A field as one release sends it.
pub data Side {
  present: Int?,  // This is none if the field wasn't counted.
  kinds: Map<Text, Int>,
  examples: List<ShownExample>,
  absent_from: Int?,  // The latest record that didn't have the field.
}

pub data ShownExample { record: Int, kind: Kind, value: Text }

pub data EventComparison { heading: Heading, explanations: List<Explanation> }

// Returns none if neither release has sent the event.
pub fn compare(
  event: Str,
  before: SampledProfile?,
  after: SampledProfile?,
  reports: [Report],
) -> EventComparison? {
  (summary, explanations) = match (before, after) {
    (none, none) => return none
    (some(_), none) => ("The new release hasn't sent this event.", List<Explanation>())
    (none, some(_)) => ("The old release hasn't sent this event.", List<Explanation>())
    (some(earlier), some(later)) => {
      findings = comparison.compare(earlier, later)
      explained = findings.map(finding => explain(event, finding, earlier, later, reports))
      (overview(findings, earlier, later), explained)
    }
  }

  heading = Heading {
    event,
    old_records: before?.profile.records else 0,
    new_records: after?.profile.records else 0,
    summary,
    reports: reports.filter(report => report.reads.has(event)).map(report => report.name),
  }

  EventComparison { heading, explanations }
}

fn overview(findings: [Finding], before: SampledProfile, after: SampledProfile) -> Text {
  var text = "{findings.size.with_noun("finding", "findings")}."
  if before.profile.has_uncounted_fields or after.profile.has_uncounted_fields {
    text.add(" The event has too many fields, so some weren't compared.")
  }

  text
}

fn explain(
  event: Str,
  finding: Finding,
  before: SampledProfile,
  after: SampledProfile,
  reports: [Report],
) -> Explanation {
  Finding { path, new_path, change } = finding
  counts = "{sightings(before, path)} old records and {sightings(after, path)} new ones"
  (name, summary) = match change {
    :renamed(grounds) => (
      "renamed",
      "{path} was probably renamed to {new_path}: {grounds.names.description}, and {grounds.values.description}.",
    )
    :missing => ("missing", "{path} has gone missing. It's in {counts}.")
    :rarer => ("rarer", "{path} is sent much less often. It's in {counts}.")
    :added => ("added", "{path} is new. It's in {counts}.")
    :type_changed =>
      ("type_changed", "{path} was {kinds(before, path)}, and is now {kinds(after, new_path)}.")
    :unit_changed(shift) => ("unit_changed", describe_shift(path, shift))
    :undecided(:unit) =>
      ("undecided", "{path} may have changed unit, but has too few amounts to tell.")
    :undecided(:kind) =>
      ("undecided", "{path} may have changed type, but has too few values to tell.")
    :undecided(:presence) => ("undecided", "{path} is in {counts}, which is too few to judge by.")
    :undecided(:uncounted) => ("undecided", "The new release has too many fields to count {path}.")
  }

  Explanation {
    event,
    finding: name,
    field: path,
    new_field: if new_path == path { none } else { new_path },
    confidence: if change is :renamed(grounds) { grounds.confidence } else { none },
    factor: if change is :unit_changed(shift) { F64(10).powi(shift) } else { none },
    summary,
    reports: reports.filter_map(report => {
      if report.depends_on(event, path) or report.depends_on(event, new_path) {
        report.name
      } else {
        none
      }
    }),
    before: side(before, path),
    after: side(after, new_path),
  }
}

fn describe_shift(path: Str, shift: Shift) -> Text {
  direction = if shift > 0 { "larger" } else { "smaller" }
  guess = match (names.is_money(names.words_of(path)), shift) {
    (true, 2) => ", as if it switched from dollars to cents"
    (true, -2) => ", as if it switched from cents to dollars"
    else => ""
  }

  "{path} is now about {Int(10).pow(shift.abs()).with_commas()} times {direction}{guess}."
}

fn sightings(release: SampledProfile, path: Str) -> Text {
  share = release.profile.presence(path) else return "an unknown number of"
  "{share.hits} of {share.total}"
}

// Returns "number", or for a mix "number (60) or text (40)".
fn kinds(release: SampledProfile, path: Str) -> Text {
  counts = summaries.kind_counts(release.fields[path].tally)
  counts.map((kind, count) => if counts.size == 1 { kind } else { "{kind} ({count})" }).join(" or ")
}

fn side(release: SampledProfile, path: Str) -> Side {
  field = release.fields.get(path)
  Side {
    present: release.profile.presence(path)?.hits,
    kinds: field.map(found => summaries.kind_counts(found.tally)) else Map(),
    examples: field.map(found => examples(found)) else [],
    absent_from: release.profile.latest_without(path),
  }
}

fn examples(field: Field) -> List<ShownExample> {
  field.typical_examples().map(example => ShownExample {
    record: example.record,
    kind: example.value.form.kind,
    value: example.value.text,
  })
}
