import ./records

fn key_of(release: Label) -> ProfileKey { ProfileKey { source: "shop", release, event: "buy" } }

fn State.send(edit self, release: Label, text: Str) {
  _ = @collect(records.parse(key_of(release), text), Moment.epoch())
}

// Returns whether the rules allow this edit, starting from a State with a record in each release.
fn is_allowed<E>(make_edit: fn(edit State) fails E) -> Bool {
  var before = State()
  for release in ["v1", "v2"] { before.send(release, `{"a":1}`) }

  var after = copy before, tx = saved_state.fake_tx("", Moment.epoch())
  make_edit(edit after)
  saved_state.run_rules(before, after, edit tx)
  tx.broken_rule is none
}

test "an original can be added, but not rewritten or removed" {
  expect is_allowed(state => state.send("v1", `{"a":2}`))
  expect not is_allowed(state => state.originals.put((key_of("v1"), 1), Original { text: "\{}" }))
  expect not is_allowed(state => state.originals.remove((key_of("v1"), 1)))
}

test "a profile can't count another release's record" {
  expect not is_allowed(state => {
    state.send("v1", `{"a":2}`)
    _ = state.profiles.update(key_of("v2").parts(), profile => profile.add(Map(), Moment.epoch()))
  })
}

test "a sample can't take a value from another release's record" {
  expect not is_allowed(state => {
    state.send("v1", `{"a":2}`)
    state.samples.put((key_of("v2"), "a", "number", 1), Sampled { record: 2, text: "2" })
  })
}

test "each example is a value of the record that it names, however releases are interleaved" {
  var state = State()
  for i in 0..600 {
    state.send(if i % 3 == 0 { "v1" } else { "v2" }, "\{\"id\":{i},\"tags\":[\"a{i}\",{i % 2}]}")
  }

  for release in ["v1", "v2"] {
    key = key_of(release)
    sampled = state.sampled_profile(key) else panic("it has records")
    expect sampled.fields["id"].sample.size >= sampling.sample_size
    for path, field in sampled.fields {
      for example in field.sample {
        original = state.original(key, example.record) else panic("there's no such record")
        expect records.parse(key, original).fields[path].has(example.value)
      }
    }
  }
}

// The proofs take the store's word that a walk under "a" doesn't stray into "ab".
test "labels and paths that begin alike have separate samples" {
  releases: List<Label> = ["v1", "v10", "v1.0"]
  var state = State()
  for release in releases {
    state.send(
      release,
      `{"a":"R a","ab":"R ab","a\u0000":"R a\u0000","":"R "}`.replace("R", release),
    )
  }

  for release in releases {
    sampled = state.sampled_profile(key_of(release)) else panic("it has a record")
    expect sampled.fields.size == 4
    for path, field in sampled.fields {
      expect field.sample.map(example => example.value.text) == ["{release} {path}"]
    }
  }
}

test "a record that's refused partway through a batch takes no number and none of the quota" {
  batch =
    [`{"a":1}`, `{"too_large":2}`, `{"b":3}`, `{}`].map(text => records.parse(key_of("v1"), text))
  var state = State()
  expect state.collect_batch(batch, 2 * `shopv1buy{"a":1}`.size, Moment.epoch())
    == [1, none, 2, none]
  expect state.original(key_of("v1"), 2) == `{"b":3}`
  expect state.profile(key_of("v1"))?.fields.keys() == ["a", "b"]
}

test "a source that has all the reports it may have can still change them" {
  var state = State()
  for i in 0..1000 {
    state.declare_report("shop", reports.parse("r{i}", `{"buy":[]}`))
  }

  extra = reports.parse("extra", `{"buy":[]}`)
  expect state.declare_report("shop", extra) fails Rejection.quota
  state.declare_report("other", extra)
  state.declare_report("shop", reports.parse("r0", `{"view":[]}`))
}
