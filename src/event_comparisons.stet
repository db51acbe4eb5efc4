// All that COMPARE says about one event: a heading, and then a line for each finding.
import json { Json }
import ./explanations { Explanation }
import ./fields { SampledProfile }
import ./reports { find_unmatched, Report, Unmatched }

// Comes before an event's findings. An event that one release hasn't sent has no findings.
pub data Heading is Json {
  event: Text,
  old_records: Int,
  new_records: Int,
  summary: Text,
  reports: List<Text>,          // All that read the event.
  unmatched: List<Unmatched>?,  // This is none if there are none, or they can't be known.
}

pub data EventComparison {
  heading: Heading,
  explanations: List<Explanation>,
  has_uncounted_fields: Bool,  // In either release.
}

// Returns none if neither release has sent the event.
pub fn compare(
  event: Str,
  before: SampledProfile?,
  after: SampledProfile?,
  reports: [Report],
) -> EventComparison? {
  claim is_account_of(result, before, after)

  has_uncounted_fields =
    before?.profile.has_uncounted_fields == true or after?.profile.has_uncounted_fields == true
  readings = reports.filter_map(report => report.reading(event))
  (summary, lines) = match (before, after) {
    (none, none) => return none
    (some(_), none) => ("The new release hasn't sent this event.", List<Explanation>())
    (none, some(_)) => ("The old release hasn't sent this event.", List<Explanation>())
    (some(earlier), some(later)) => {
      explained = explanations.explain_all(event, earlier, later, readings)
      (overview(explained.size, has_uncounted_fields), explained)
    }
  }

  // A path can't be called unmatched if it may be a field that wasn't counted.
  unmatched: List<Unmatched> = if has_uncounted_fields {
    []
  } else {
    find_unmatched(reports, event, (before?.fields.keys() else []) + (after?.fields.keys() else []))
  }

  heading = Heading {
    event,
    old_records: before?.profile.records else 0,
    new_records: after?.profile.records else 0,
    summary,
    reports: readings.map(reading => reading.report),
    unmatched: if unmatched.is_empty() { none } else { unmatched },
  }

  EventComparison { heading, explanations: lines, has_uncounted_fields }
}

fn overview(findings: Size, has_uncounted_fields: Bool) -> Text {
  var text = "{findings.with_noun("finding", "findings")}."
  if has_uncounted_fields {
    text.add(" The event has too many fields, so some weren't compared.")
  }

  text
}

// ## What the claims mean

// Whether these are the lines that an analyst should read about two profiles.
pub spec fn is_account_of(
  account: EventComparison?,
  before: SampledProfile?,
  after: SampledProfile?,
) -> Bool {
  EventComparison { heading, explanations: lines, has_uncounted_fields } =
    account else return before is none and after is none
  heading.old_records == (before?.profile.records else 0)
    and heading.new_records == (after?.profile.records else 0)
    and has_uncounted_fields
      == ((before?.profile.has_uncounted_fields else false)
        or (after?.profile.has_uncounted_fields else false))
    and match (before, after) {
      (none, none) => false
      (some(_), none) | (none, some(_)) => lines.is_empty()
      (some(earlier), some(later)) => explanations.has_one_verdict_each(lines)
        and explanations.leaves_nothing_out(lines, earlier, later)
        and every line in lines {
          line.is_supported(earlier.profile, later.profile) and line.shows(earlier, later)
        }
    }
}
