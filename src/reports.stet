// The agency's reports, as analysts declare them.
import json
import ./labels { Label }
import ./rejection { Rejection }

// `reads` has the paths that the report reads in each event. They may be none, if it only counts.
pub data Report { name: Label, reads: Map<Text, List<Text>> }

pub Report is json.Json

pub fn parse(name: Label, body: [u8]) -> Report {
  reads = json.decode_strict<Map<Text, List<Text>>>(body) catch _ { fail Rejection.report }
  if reads.is_empty() or reads.any((event, _) => Label.of(event) is none) { fail Rejection.report }
  Report { name, reads }
}

// What a report reads in one event, with each path spelled as a field's would be.
pub data Reading { report: Label, paths: List<Text> }

// Returns none if the report doesn't read the event.
pub fn Report.reading(self, event: Str) -> Reading? {
  declared = try @reads.get(event)
  Reading { report: @name, paths: declared.map(path => without_indexes(path)) }
}

pub fn Reading.has_any(self, paths: [Str]) -> Bool { @paths.any(path => paths.has(path)) }

// Returns the paths by which a report can depend on a field: its own, and that of each object or
// list that it's inside.
pub fn covering_paths(field: Str) -> List<Str> { step_ends(field).map(end => field[..end]) }

// A report's path that covers no field of either release, as it was declared.
pub data Unmatched { report: Text, path: Text }

// Returns the paths that these reports declare for an event, and that cover none of its fields.
// Each report's are in the order that it declared them, without repeats.
pub fn find_unmatched(reports: [Report], event: Str, fields: [Text]) -> List<Unmatched> {
  covering = Set.of(fields.flat_map(field => covering_paths(field)))
  reports.flat_map(report => {
    report.unmatched(event, covering).map(path => Unmatched { report: report.name, path })
  })
}

fn Report.unmatched(self, event: Str, covering: Set<Str>) -> List<Text> {
  declared = @reads.get(event) else return []
  Set.of(declared).keys().filter(path => not covering.has(without_indexes(path)))
}

// All of a list's items are one field, so `items[0]` and `items[*]` mean `items[]`.
fn without_indexes(path: Str) -> Text {
  var plain = "", start = 0
  for end in step_ends(path) {
    plain.add(if is_index(path[start..end]) { "[]" } else { path[start..end] })
    start = end
  }

  plain
}

fn is_index(step: Str) -> Bool {
  step.strip_prefix("[")?.strip_suffix("]") is some(inside)
    and (inside == "*" or inside.bytes.all(byte => byte.is_digit()))
}

// A step of a path ends at the next `.` or `[` that isn't escaped, or with the path.
fn step_ends(path: Str) -> List<Int> {
  var ends = List<Int>(), is_escaped = false
  for at, byte in path.bytes {
    if not is_escaped and byte is '.' | '[' { ends.push(at) }
    is_escaped = not is_escaped and byte == '\\'
  }

  ends.push(path.size)
  ends
}
