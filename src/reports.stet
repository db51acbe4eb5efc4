// The agency's reports, as analysts declare them.
import json
import ./labels { Label }
import ./rejection { Rejection }

// `reads` has the paths that the report reads in each event. They may be none, if it only counts.
pub data Report { name: Label, reads: Map<Text, List<Text>> }

pub Report is json.Json

pub fn parse(name: Label, body: [u8]) -> Report {
  reads = json.decode_strict<Map<Text, List<Text>>>(body) catch _ { fail Rejection.report }
  if reads.is_empty() or reads.any((event, _) => Label.of(event) is none) { fail Rejection.report }
  Report { name, reads }
}

// A report that reads an object or a list depends on every field inside it.
pub fn Report.depends_on(self, event: Str, field: Str) -> Bool {
  paths = @reads.get(event) else return false
  paths.any(path => {
    field.strip_prefix(path) is some(rest)
      and (rest.is_empty() or rest.starts_with(".") or rest.starts_with("[]"))
  })
}
