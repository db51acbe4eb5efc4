import ./event_comparisons
import ./fixtures { many_members, object }
import ./records

fn key_of(release: Label) -> ProfileKey { ProfileKey { source: "shop", release, event: "buy" } }

fn State.send(edit self, release: Label, text: Str) {
  _ = @collect(records.parse(key_of(release), text), Int.max_value(), Moment.epoch())
}

// Returns whether the rules allow this edit, starting from a State with a record in each release.
fn is_allowed<E>(make_edit: fn(edit State) fails E) -> Bool {
  var before = State()
  for release in ["v1", "v2"] { before.send(release, `{"a":1,"event_id":"a"}`) }

  var after = copy before, tx = saved_state.fake_tx("", Moment.epoch())
  make_edit(edit after)
  saved_state.run_rules(before, after, edit tx)
  tx.broken_rule is none
}

test "an original can be added, but not rewritten or removed" {
  expect is_allowed(state => state.send("v1", `{"a":2}`))
  expect not is_allowed(state => state.originals.put((key_of("v1"), 1), Original { text: "\{}" }))
  expect not is_allowed(state => state.originals.remove((key_of("v1"), 1)))
}

test "an id can be added with its record, but not moved, forgotten or left with no record" {
  expect is_allowed(state => state.send("v1", `{"event_id":"b"}`))
  expect not is_allowed(state => state.ids.remove((key_of("v1"), "a")))
  expect not is_allowed(state => state.ids.put((key_of("v1"), "b"), Identified { record: 2 }))
  expect not is_allowed(state => {
    state.send("v1", `{}`)
    state.ids.put((key_of("v1"), "a"), Identified { record: 2 })
  })
}

test "a profile can't count another release's record" {
  expect not is_allowed(state => {
    state.send("v1", `{"a":2}`)
    _ = state.profiles.update(key_of("v2").parts(), profile => profile.add(Map()))
  })
}

test "a sample can't take a value from another release's record" {
  expect not is_allowed(state => {
    state.send("v1", `{"a":2}`)
    state.samples.put((key_of("v2"), "a", "number", 1), Sampled { record: 2, text: "2" })
  })
}

test "each example is a value of the record that it names, however releases are interleaved" {
  var state = State()
  for i in 0..600 {
    state.send(if i % 3 == 0 { "v1" } else { "v2" }, "\{\"id\":{i},\"tags\":[\"a{i}\",{i % 2}]}")
  }

  for release in ["v1", "v2"] {
    key = key_of(release)
    sampled = state.sampled_profile(key) else panic("it has records")
    expect sampled.fields["id"].sample.size >= sampling.sample_size
    for path, field in sampled.fields {
      for example in field.sample {
        original = state.original(key, example.record) else panic("there's no such record")
        expect records.parse(key, original).fields[path].has(example.value)
      }
    }
  }
}

// Earlier builds counted and sampled a price such as "$19.99" as a plain text.
fn State.send_as_plain_text(edit self, release: Label, price: Str) {
  key = key_of(release)
  var profile = @profile(key) else Profile(Moment.epoch())
  profile.add(Map.of_pairs([("price", Value { form: :text, text: price })]))
  if sampling.slot_for(profile.records) is some(slot) {
    @samples.put((key, "price", "text", slot), Sampled { record: profile.records, text: price })
  }

  @originals.insert((key, profile.records), Original { text: "\{\"price\":\"{price}\"}" })
  @profiles.put(key.parts(), profile)
}

test "prices that an earlier build saved as plain texts are amounts, alone or beside later ones" {
  saved_earlier = each(100, 40)
  pattern = each("$N.99", "N,99 €")
  var state = State()
  for n in 1..=100 {
    price = pattern.replace("N", "{n}")
    if n <= saved_earlier {
      state.send_as_plain_text("v1", price)
    } else {
      state.send("v1", "\{\"price\":\"{price}\"}")
    }

    state.send("v2", "\{\"price\":\"{n}99\"}")
  }

  before = state.sampled_profile(key_of("v1"))
  expect before?.fields["price"].amounts().size == 100
  compared = event_comparisons.compare("buy", before, state.sampled_profile(key_of("v2")), [])
    else panic("both releases have records")
  expect compared.explanations.map(line => (line.finding, line.factor))
    == [(:unit_changed, some(100.0))]
}

// The proofs take the store's word that a walk under "a" doesn't stray into "ab".
test "labels and paths that begin alike have separate samples" {
  releases: List<Label> = ["v1", "v10", "v1.0"]
  var state = State()
  for release in releases {
    state.send(
      release,
      `{"a":"R a","ab":"R ab","a\u0000":"R a\u0000","":"R "}`.replace("R", release),
    )
  }

  for release in releases {
    sampled = state.sampled_profile(key_of(release)) else panic("it has a record")
    expect sampled.fields.size == 4
    for path, field in sampled.fields {
      expect field.sample.map(example => example.value.text) == ["{release} {path}"]
    }
  }
}

test "a record that's refused partway through a batch takes no number and none of the quota" {
  batch =
    [`{"a":1}`, `{"too_large":2}`, `{"b":3}`, `{}`].map(text => records.parse(key_of("v1"), text))
  var state = State()
  new_profile = 16 + "shopv1buy".size
  with_new_field = `shopv1buy{"a":1}`.size + 32 * (16 + "a".size) + 16 + "shopv1buya1".size
  expect state.collect_batch(batch, new_profile + 2 * with_new_field, Moment.epoch())
    == [:saved(1), :over_quota, :saved(2), :over_quota]
  expect state.original(key_of("v1"), 2) == `{"b":3}`
  expect state.profile(key_of("v1"))?.fields.keys() == ["a", "b"]
}

// `count` records of one event, whose `fields` fields are all inside one name. Each record's values
// are a byte longer than the last one's if `grows`.
data Burst { event: NameSize, name: NameSize, fields: FieldCount, count: RecordCount, grows: Bool }
type NameSize = Int where it is 1 | 2 | 100
type FieldCount = Int where it is 0 | 1 | 8
type RecordCount = Int where it is 1 | 3 | 160
type Bursts = List<Burst> where it.size <= 3

fn Burst.records(self) -> List<Record> {
  key = ProfileKey { source: "shop", release: "v1", event: "e".repeat(@event) }
  List.filled_by(@count, i => {
    value = if @grows { "\"{"x".repeat(i)}\"" } else { "1" }
    members = List.filled_by(@fields, field => "\"k{field}\":{value}").join(",")
    records.parse(key, "\{\"{"n".repeat(@name)}\":\{{members}}}")
  })
}

fn labels_size(key: ProfileKey) -> Int { key.source.size + key.release.size + key.event.size }

// The bytes of all the labels, records, paths and values in the tables.
fn State.stored_bytes(self) -> Int {
  @originals.all().to_list().sum((((key, _), row)) => labels_size(key) + row.text.size)
    + @samples.all().to_list().sum(((at, row)) => labels_size(at.0) + at.1.size + row.text.size)
    + @profiles.all().to_list().sum(((parts, row)) => {
      labels_size(ProfileKey.of_parts(parts)) + row.fields.keys().sum(path => path.size)
    })
}

test "whatever their shape, a source's records never store more than its quota" (bursts: Bursts) {
  quota = each(5_000, 100_000)
  var state = State()
  for burst in bursts {
    _ = state.collect_batch(burst.records(), quota, Moment.epoch())
    expect state.stored_bytes() <= (state.usage.get("shop")?.bytes else 0) <= quota
  }
}

// README.md's rule, worked out from the rows that one record has added or replaced.
fn plain_charge(record: Record, before: State, after: State) -> Int {
  labels = labels_size(record.key)
  old_paths = before.profile(record.key)?.fields.keys()
  var charge = max(16, labels + record.original.size)
    + if old_paths is none { 16 + labels } else { 0 }
  for at in after.ids.all().keys() {
    if not before.ids.has(at) { charge += 16 + labels + at.1.size }
  }

  for path in after.profile(record.key)?.fields.keys() else [] {
    if not (old_paths?.has(path) else false) { charge += 32 * (16 + path.size) }
  }

  for (at, row) in after.samples.all().to_list() {
    if before.samples.get(at) != row { charge += row.text.size }
    if not before.samples.has(at) { charge += 16 + labels + at.1.size }
  }

  charge
}

fn State.expect_plain_charge(edit self, text: Str) {
  before = copy self
  @send("v1", text)
  expect @usage.get("shop")?.bytes
    == (before.usage.get("shop")?.bytes else 0)
      + plain_charge(records.parse(key_of("v1"), text), before, self)
}

test "a record is charged for what it adds, before its samples are full and after" {
  var state = State()
  for text in [`{}`, `{"a":null}`] { state.expect_plain_charge(text) }
  for i in 0..250 {
    mixed = ["0", "true", `"x"`, `"1.5"`][i % 4]
    state.expect_plain_charge(
      `{"id":"I","tags":[7,"long"],"mixed":M}`.replace("I", "i".repeat(i)).replace("M", mixed)
    )
  }
}

test "an id is charged by its bytes, even where event_id goes uncounted" {
  var state = State()
  if each(false, true) { state.expect_plain_charge(object(many_members(501))) }

  for value in [`"a"`, `"\u00e9"`, `"X"`, `"Xx"`, `""`, "7"] {
    state.expect_plain_charge(`{"event_id":V}`.replace("V", value.replace("X", "x".repeat(100))))
  }

  expect state.ids.size() == 3
}

test "a resend is free when the quota is used up, and a refused record leaves no id" {
  key = ProfileKey { source: "shop", release: "v1", event: "purchase" }
  [first, second] = [`{"event_id":"a1"}`, `{"event_id":"a2"}`].map(text => records.parse(key, text))
    else panic("there are two")
  var state = State()
  expect state.collect_batch([first, first], 900, Moment.epoch()) == [:over_quota, :over_quota]
  expect state.collect_batch([first, second, first], 901, Moment.epoch())
    == [:saved(1), :over_quota, :resent(1)]
  expect state.collect(first, 0, Moment.epoch()) == :resent(1)
  expect state.usage.get("shop")?.bytes == 901
  expect state.collect(second, 2_000, Moment.epoch()) == :saved(2)
}

test "a record that an earlier build saved has no id" {
  var state = State()
  state.send("v1", `{"event_id":"a1"}`)
  state.ids.clear()  // Earlier builds had every table but this one.

  batch =
    ["a1", "a1", "a2"].map(id => records.parse(key_of("v1"), `{"event_id":"I"}`.replace("I", id)))
  expect state.collect_batch(batch, Int.max_value(), Moment.epoch())
    == [:saved(2), :resent(2), :saved(3)]
}

test "a text for a lost value is no id, even where an earlier build saved it as one" {
  (lost, real) = (`{"event_id":"undefined","price":9.99}`, `{"event_id":"a1","price":9.99}`)
  var state = State()
  for text in [lost, real] { state.send("v1", text) }

  state.ids.put((key_of("v1"), "undefined"), Identified { record: 1 })

  twice = ["null", "NULL", "0"].flat_map(id => List.filled(2, `{"event_id":"I"}`.replace("I", id)))
  batch = [lost, lost, real, `{"event_id":"a1","price":5}`].map(text => "{text}") + twice
  outcomes = state.collect_batch(
    batch.map(text => records.parse(key_of("v1"), text)),
    Int.max_value(),
    Moment.epoch(),
  )
  expect outcomes[..4] == [:saved(3), :saved(4), :resent(2), :conflict]
  expect outcomes[4..] == [:saved(5), :saved(6), :saved(7), :resent(7), :saved(8), :resent(8)]
}

table LostId | sent: Str {
  undefined  | "undefined"
  null       | "null"
  nan        | "NaN"
  object     | "[object Object]"
}

test "records whose ids were lost are saved, numbered and charged like any without an id" (
  purchases: List<(LostId, Bool)>,
) {
  var lost = State(), plain = State()
  for i, (id, is_dear) in purchases {
    text = "\{\"event_id\":\"{id.sent}\",\"price\":{if is_dear { 20 } else { 5 }}}"
    lost.send("v1", text)
    plain.send("v1", text.replace("event_id", "event_no"))
    expect lost.original(key_of("v1"), i + 1) == text
    expect lost.usage.get("shop") == plain.usage.get("shop")
  }
}

test "a field that a full profile has no room for costs only its share of the record" {
  var state = State()
  for first in [0, 200, 400] { state.expect_plain_charge(object(many_members(400, first))) }
}

test "what a source was charged under the earlier rule stands" {
  var state = State()
  state.send("v1", `{"a":1}`)
  state.usage.put("shop", Usage { bytes: `shopv1buy{"a":1}`.size })

  batch = [`{}`, `{}`].map(text => records.parse(key_of("v1"), text))
  expect state.collect_batch(batch, `shopv1buy{"a":1}`.size + 16, Moment.epoch())
    == [:saved(2), :over_quota]
}

test "a source that has all the reports it may have can still change them" {
  var state = State()
  for i in 0..1000 {
    state.declare_report("shop", reports.parse("r{i}", `{"buy":[]}`))
  }

  extra = reports.parse("extra", `{"buy":[]}`)
  expect state.declare_report("shop", extra) fails Rejection.quota
  state.declare_report("other", extra)
  state.declare_report("shop", reports.parse("r0", `{"view":[]}`))
}
