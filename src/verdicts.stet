// Says whether each report can still be trusted, from the comparisons of the events that it reads.
import json { Json }
import ./evidence { min_records, Share }
import ./explanations { EventComparison, Heading }
import ./labels { Label }
import ./reports { Report }

pub type Status = broken | unsure | ok  // Verdicts are given in this order.

pub data Reason {
  event: Text,
  why: Text,
  field: Text? = none,
  new_field: Text? = none,
  summary: Text,
}

// Reasons are shared, since a thousand reports may each have the same thousands.
pub type Reasons = List<Frozen<Reason>>

pub data Verdict is Json { report: Text, status: Status, reasons: Reasons }

// Each release's records of all the events that the old release has sent.
pub data Traffic { before: Size, after: Size }

// Each Map has a release's number of records of each event that it has sent.
pub fn Traffic.new(before: Map<Label, Size>, after: Map<Label, Size>) -> Traffic {
  Traffic {
    before: before.values().sum(),
    after: before.keys().sum(event => after.get(event) else 0),
  }
}

// What one event has against the reports that read it.
pub data Objections { to_all: Reasons, by_report: Map<Text, Reasons> }

pub fn objections(compared: EventComparison, traffic: Traffic) -> Objections {
  event = compared.heading.event
  var to_all = Reasons(), by_report = Map<Text, Reasons>()
  if shortage(compared.heading, traffic) is some(reason) { to_all.push(Frozen.of(reason)) }
  if compared.has_uncounted_fields {
    summary = "{event} has too many fields, so some weren't compared."
    to_all.push(Frozen.of(Reason { event, why: "uncounted", summary }))
  }

  for line in compared.explanations {
    if line.finding == "added" { continue }
    reason = Frozen.of(Reason {
      event,
      why: line.finding,
      field: line.field,
      new_field: line.new_field,
      summary: line.summary,
    })

    for report in line.reports { by_report.get_or_insert(report, []).push(reason) }
  }

  for each in compared.heading.unmatched else [] {
    summary = "{each.path} matches no field that either release has sent."
    reason = Reason { event, why: "unmatched", field: each.path, summary }
    by_report.get_or_insert(each.report, []).push(Frozen.of(reason))
  }

  Objections { to_all, by_report }
}

// Returns none if both releases have enough records of the event.
fn shortage(heading: Heading, traffic: Traffic) -> Reason? {
  Heading { event, old_records, new_records, .. } = heading
  old_share = Share { hits: old_records, total: traffic.before }
  if new_records == 0
      and evidence.presence_trend(old_share, Share { hits: 0, total: traffic.after }) is :gone {
    return Reason {
      event,
      why: "event_missing",
      summary: "{event} is no longer sent. It was {old_records} of the old release's {traffic.before} records, and the new one has sent {traffic.after} records of the same events.",
    }
  }

  if min(old_records, new_records) < min_records {
    too_few(event, old_records, new_records)
  } else {
    none
  }
}

fn too_few(event: Str, old_records: Int, new_records: Int) -> Reason {
  Reason {
    event,
    why: "too_few",
    summary: "{event} has {old_records} old records and {new_records} new ones, and each release needs {min_records}.",
  }
}

// `events` has each event that a report reads, unless neither release has sent it.
pub fn judge_all(reports: [Report], events: Map<Text, Objections>) -> List<Verdict> {
  reports
    .map(report => judge(report, events))
    .sorted_by(verdict => (Int(verdict.status), verdict.report[..]))
}

fn judge(report: Report, events: Map<Text, Objections>) -> Verdict {
  var reasons = Reasons()
  for event in report.reads.keys().sorted() {
    if events.get(event) is some(found) {
      reasons.extend(found.to_all)
      if found.by_report.get(report.name) is some(own) { reasons.extend(own) }
    } else {
      reasons.push(Frozen.of(too_few(event, 0, 0)))
    }
  }

  Verdict { report: report.name, status: status_of(reasons), reasons }
}

fn status_of(reasons: [Frozen<Reason>]) -> Status {
  if reasons.is_empty() { return :ok }
  if reasons.all(reason => reason.is_doubt()) { :unsure } else { :broken }
}

fn Reason.is_doubt(self) -> Bool {
  @why[..] is "too_few" | "uncounted" | "undecided" | "unmatched"
}
