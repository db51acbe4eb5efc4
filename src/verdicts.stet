// Says whether each report can still be trusted, from the comparisons of the events that it reads.
import json { Json }
import ./evidence { min_records, Share }
import ./event_comparisons { EventComparison, Heading }
import ./explanations { FindingName }
import ./labels { Label }
import ./reports { Report }

pub type Status = broken | unsure | ok  // Verdicts are given in this order.

// Why a report is in question, and the status that it has at best. JSON has the case's name.
pub table Why   | status: Status {
  event_missing | :broken
  too_few       | :unsure
  uncounted     | :unsure
  renamed       | :broken
  missing       | :broken
  rarer         | :broken
  blanked       | :broken
  type_changed  | :broken
  unit_changed  | :broken
  undecided     | :unsure
  unmatched     | :unsure
}

// Returns none for a finding that doesn't count against the reports that it names.
table why_of(finding: FindingName) -> Why? {
  :added        => none
  :renamed      => :renamed
  :missing      => :missing
  :rarer        => :rarer
  :blanked      => :blanked
  :type_changed => :type_changed
  :unit_changed => :unit_changed
  :undecided    => :undecided
}

pub data Reason {
  event: Text,
  why: Why,
  field: Text? = none,
  new_field: Text? = none,
  summary: Text,
}

// Reasons are shared, since a thousand reports may each have the same thousands.
pub type Reasons = List<Frozen<Reason>>

pub data Verdict is Json { report: Text, status: Status, reasons: Reasons }

// Each release's records of all the events that the old release has sent.
pub data Traffic { before: Size, after: Size }

// Each Map has a release's number of records of each event that it has sent.
pub fn Traffic.new(before: Map<Label, Size>, after: Map<Label, Size>) -> Traffic {
  Traffic {
    before: before.values().sum(),
    after: before.keys().sum(event => after.get(event) else 0),
  }
}

// What one event has against the reports that read it.
pub data Objections { to_all: Reasons, by_report: Map<Text, Reasons> }

pub fn objections(compared: EventComparison, traffic: Traffic) -> Objections {
  // **Enough to go on.** Each report has a reason unless both releases have 100 records and no
  // uncounted fields.
  claim result.to_all.is_empty()
    == (compared.heading.old_records >= 100
      and compared.heading.new_records >= 100
      and not compared.has_uncounted_fields)

  // **Small samples.** An event is only called missing where a field could be.
  claim every reason in result.to_all {
    if reason.why is :event_missing { has_stopped(compared.heading, traffic) }
  }

  // **Nothing left out.** A report has a reason of its own if COMPARE shows anything against it.
  claim every line in compared.explanations {
    if line.finding is not :added {
      every report in line.reports { has_reason(result.by_report, report) }
    }
  }

  claim if compared.heading.unmatched is some(paths) {
    every each in paths { has_reason(result.by_report, each.report) }
  }

  event = compared.heading.event
  var to_all = Reasons(), by_report = Map<Text, Reasons>()
  if shortage(compared.heading, traffic) is some(reason) { to_all.push(Frozen.of(reason)) }
  if compared.has_uncounted_fields {
    summary = "{event} has too many fields, so some weren't compared."
    to_all.push(Frozen.of(Reason { event, why: :uncounted, summary }))
  }

  for line in compared.explanations {
    why = why_of(line.finding) else continue
    reason = Frozen.of(Reason {
      event,
      why,
      field: line.field,
      new_field: line.new_field,
      summary: line.summary,
    })

    for report in line.reports { by_report.get_or_insert(report, []).push(reason) }
  }

  for each in compared.heading.unmatched else [] {
    summary = "{each.path} matches no field that either release has sent."
    reason = Reason { event, why: :unmatched, field: each.path, summary }
    by_report.get_or_insert(each.report, []).push(Frozen.of(reason))
  }

  Objections { to_all, by_report }
}

// Returns none if both releases have enough records of the event.
fn shortage(heading: Heading, traffic: Traffic) -> Reason? {
  Heading { event, old_records, new_records, .. } = heading
  old_share = Share { hits: old_records, total: traffic.before }
  if new_records == 0
      and evidence.presence_trend(old_share, Share { hits: 0, total: traffic.after }) is :gone {
    return Reason {
      event,
      why: :event_missing,
      summary: "{event} is no longer sent. It was {old_records} of the old release's {traffic.before} records, and the new one has sent {traffic.after} records of the same events.",
    }
  }

  if min(old_records, new_records) < min_records {
    too_few(event, old_records, new_records)
  } else {
    none
  }
}

fn too_few(event: Str, old_records: Int, new_records: Int) -> Reason {
  Reason {
    event,
    why: :too_few,
    summary: "{event} has {old_records} old records and {new_records} new ones, and each release needs {min_records}.",
  }
}

// `events` has each event that a report reads, unless neither release has sent it.
pub fn judge_all(reports: [Report], events: Map<Text, Objections>) -> List<Verdict> {
  // **Trust.** Each report gets a verdict, which is `ok` just if each event that it reads has been
  // compared, and has nothing against it.
  claim result.size == reports.size
  claim every verdict in result {
    any report in reports {
      verdict.report == report.name and (verdict.status is :ok) == is_clear(report, events)
    }
  }

  claim every report in reports {
    any verdict in result { verdict.report == report.name }
  }

  reports
    .map(report => judge(report, events))
    .sorted_by(verdict => (Int(verdict.status), verdict.report[..]))
}

fn judge(report: Report, events: Map<Text, Objections>) -> Verdict {
  claim result.report == report.name and (result.status is :ok) == is_clear(report, events)

  names = report.reads.keys().sorted()
  var reasons = Reasons()
  for at, event in names {
    invariant reasons.is_empty()
      == every each in names[..at] { is_clear_in(each, report.name, events) }

    if events.get(event) is some(found) {
      reasons.extend(found.to_all)
      if found.by_report.get(report.name) is some(own) { reasons.extend(own) }
    } else {
      reasons.push(Frozen.of(too_few(event, 0, 0)))
    }
  }

  Verdict { report: report.name, status: status_of(reasons), reasons }
}

fn status_of(reasons: [Frozen<Reason>]) -> Status {
  if reasons.is_empty() { return :ok }
  if reasons.any(reason => reason.why.status is :broken) { :broken } else { :unsure }
}

// ## What the claims mean

spec fn has_stopped(heading: Heading, traffic: Traffic) -> Bool {
  heading.new_records == 0
    and evidence.is_large_sample(traffic.before, heading.old_records, traffic.after)
}

spec fn has_reason(by_report: Map<Text, Reasons>, report: Str) -> Bool {
  by_report.get(report) is some(own) and not own.is_empty()
}

spec fn is_clear(report: Report, events: Map<Text, Objections>) -> Bool {
  every event, _ in report.reads { is_clear_in(event, report.name, events) }
}

spec fn is_clear_in(event: Str, report: Str, events: Map<Text, Objections>) -> Bool {
  events.get(event) is some(found)
    and found.to_all.is_empty()
    and not has_reason(found.by_report, report)
}
