const key = ProfileKey { source: "shop", release: "v1", event: "buy" }

fn paths_of(text: Str) -> List<Text> { parse(key, text).fields.keys() }

fn forms_of(value: Str) -> List<values.Form> {
  (parse(key, "\{\"a\":[{value}]}").fields.get("a[]") else []).map(each => each.form)
}

test "nested objects and lists give paths" {
  expect paths_of(`{"id":1,"cart":{"total":2,"items":[{"sku":"a"},{"sku":"b","tags":[["x"]]}]}}`)
    == ["id", "cart.total", "cart.items[].sku", "cart.items[].tags[][]"]
}

expect paths_of(`{"a":null,"b":[],"c":{},"d":[null]}`).is_empty()

test "a name that looks like a path is a different field" {
  expect paths_of(`{"a.b":1,"a":{"b":1},"c[]":1,"c":[1],"a\\":{"b":1}}`)
    == [`a\.b`, "a.b", `c\[]`, "c[]", `a\\.b`]
}

test "any two names give two fields" (first: Text, second: Text) {
  expect (escape(first) == escape(second)) == (first == second)
}

test "each value has a form" {
  expect forms_of("19.99, -3, 1e999") == [:number, :number, :number]
  expect forms_of("0, -0.00") == [:zero, :zero]
  expect forms_of(`"19.99", "0", "", "nan", true`) == [:numeral, :text, :text, :text, :boolean]
}

test "a long value is cut between two characters" {
  record = parse(key, "\{\"a\":\"{"☕".repeat(50)}\"}")
  expect record.fields.get("a") == [Value { form: :text, text: "{"☕".repeat(33)}…" }]
}

test "a path has a longest size" {
  expect paths_of("\{\"{"a".repeat(256)}\":1}").size == 1
  expect paths_of("\{\"{"a".repeat(255)}\":[1]}") fails Rejection.path
  expect paths_of("\{\"a\":{"[".repeat(9000)}{"]".repeat(9000)}}") fails Rejection.record
}

fn id_in(value: Str) -> Id? { parse(key, "\{\"event_id\":{value}}").id }

test "an id is a top-level event_id that's a text, which is still a field" {
  expect id_in(`"a1"`) == "a1" and id_in(`"7"`) == "7" and id_in(`" "`) == " "
  expect id_in(each("7", "true", "null", `["a1"]`, `{"event_id":"a1"}`)) is none
  expect parse(key, each(`{}`, `{"Event_id":"a1"}`, `{"meta":{"event_id":"a1"}}`)).id is none
  expect paths_of(`{"event_id":"a1"}`) == ["event_id"]
}

test "a text for a lost value is no id, but only if it's spelled exactly" {
  lost = each("undefined", "null", "NaN", "[object Object]")
  expect id_in("\"{lost}\"") is none
  for other in [lost.upper_ascii(), "{lost} ", "a-{lost}", "0"] {
    expect id_in("\"{other}\"") == other
  }

  expect id_in(`"\u006eull"`) is none
}

test "an id has 1 to 100 bytes, once its escapes are decoded" {
  expect id_in(`""`) is none
  for (written, decoded) in [("x", "x"), ("é", "é"), (`\u00e9`, "é")] {
    longest = 100 / decoded.size
    expect id_in("\"{written.repeat(longest)}\"") == decoded.repeat(longest)
    expect id_in("\"{written.repeat(longest)}x\"") is none
  }

  expect parse(key, `{"event\u005fid":"\u00611"}`).id == "a1"
}

test "any JSON is kept as it was written, or rejected" (sample: json.Sample) {
  text = "\{\"a\": {json.encode(sample.tree())}}"
  record = parse(key, text) catch _ { return }
  expect record.original == text
  expect record.fields.all((_, found) => not found.is_empty())
}

// A small JSON value. A member's name is its position in `member_names`.
type Shape = null | amount(u8) | word | flag | list(List<Shape>) | object(List<Shape>)

// Each with its path.
const member_names: List<(Text, Text)> = [("a", "a"), ("", ""), ("b.c[", `b\.c\[`)]

// Returns the value as JSON, and adds the path and the text of each value in it to `leaves`.
fn Shape.write(self, path: Str?, edit leaves: List<(Text, Text)>) -> Text {
  here = path else ""
  match self {
    :null => "null"
    :amount(n) => {
      leaves.push((here, "{n}"))
      "{n}"
    }
    :word => {
      leaves.push((here, "tea"))
      `"tea"`
    }
    :flag => {
      leaves.push((here, "false"))
      "false"
    }
    :list(items) => "[{items.map(item => item.write("{here}[]", edit leaves)).join(",")}]"
    :object(members) => {
      written = List.filled_by(min(members.size, member_names.size), i => {
        (name, escaped) = member_names[i]
        inner = if path is none { escaped } else { "{here}.{escaped}" }
        "\"{name}\":{members[i].write(inner, edit leaves)}"
      })

      "\{{written.join(",")}}"
    }
  }
}

test "a record's fields are just the values that were written in it" (members: List<Shape>) {
  var leaves = List<(Text, Text)>()
  text = Shape.object(members).write(none, edit leaves)
  fields = parse(key, text).fields
  expect Set.of(fields.keys()) == Set.of(leaves.map(leaf => leaf.0))
  for path, found in fields {
    expect found.map(value => value.text)
      == leaves.filter(leaf => leaf.0 == path).map(leaf => leaf.1)
  }
}
