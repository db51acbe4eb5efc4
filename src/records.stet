// A record as it arrives: its labels, and a JSON object of named fields.
import json
import ./labels { ProfileKey }
import ./rejection { Rejection }
import ./values { Value }

pub const max_path_size = 256

// What a site calls one of its records, so that it can send it again. Saved data may have ids such
// as "undefined", so this type has to allow them, though no record has one now.
pub type Id = Text where 1 <= it.size <= 100

// A field is named by its path, such as `cart.total` or `items[].price`. It has several values if
// it's in a list. A null, an empty list and an empty object hold no value, so they make no field.
pub type Record {
  pub readonly key: ProfileKey,
  pub readonly original: Text,
  pub readonly id: Id?,
  pub readonly fields: Map<Text, List<Value>>,
}
  // What a site sends for a value that it has lost never makes two records the same one.
  claim if @id is some(id) {
    id != "undefined" and id != "null" and id != "NaN" and id != "[object Object]"
  }

pub fn parse(key: ProfileKey, text: Str) -> Record {
  claim if succeeds { result.key == key and result.original == text }

  document = json.parse_with(text, json.Options { from_request: true }) catch _ {
    fail Rejection.record
  }

  :object(members) = document.root().value() else fail Rejection.record
  var fields = Map<Text, List<Value>>()
  for member in members { add_fields(edit fields, escape(member.name), member.value) }

  Record { key, original: text, id: id_of(document.root()), fields }
}

// This doesn't go by the record's fields, whose long values are cut.
fn id_of(record: json.Node) -> Id? {
  text = try record.get("event_id")?.as_text()
  if values.is_placeholder(text) { none } else { Id.of(text) }
}

// allow(may-not-terminate): each level makes the path longer, and its size is limited.
fn add_fields(edit fields: Map<Text, List<Value>>, path: Str, node: json.Node) {
  if path.size > max_path_size { fail Rejection.path }
  match node.value() {
    :number(written) => fields.get_or_insert(path, []).push(values.of_number(written))
    :text(text) => fields.get_or_insert(path, []).push(values.of_text(text))
    :bool(flag) => fields.get_or_insert(path, []).push(values.of_boolean(flag))
    :list(items) => {
      item_path = "{path}[]"
      for item in items { add_fields(edit fields, item_path, item) }
    }
    :object(members) => for member in members {
      add_fields(edit fields, "{path}.{escape(member.name)}", member.value)
    }
    :null => {}
    :missing | :raw => panic("the whole record was parsed")
  }
}

const path_syntax = ascii_set(`\.[`)

// Without this, {"a.b": 1} and {"a": {"b": 1}} would have the same path, though a report that reads
// one can't read the other.
fn escape(name: Str) -> Text {
  if name.find_in(path_syntax) is none { return name }
  name.replace(`\`, `\\`).replace(".", `\.`).replace("[", `\[`)
}
