// A record as it arrives: its labels, and a JSON object of named fields.
import json
import ./labels { ProfileKey }
import ./rejection { Rejection }

pub type Record { pub readonly key: ProfileKey, pub readonly original: Text }

pub fn parse(key: ProfileKey, text: Str) -> Record {
  claim if succeeds { result.key == key and result.original == text }

  document = json.parse_with(text, json.Options { from_request: true }) catch _ {
    fail Rejection.record
  }

  if document.root().value() is not :object(_) { fail Rejection.record }
  Record { key, original: text }
}
