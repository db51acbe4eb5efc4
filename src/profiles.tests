type Name = a | b | c

fn Profile.add_forms(edit self, forms: [(Text, Form)]) {
  @add(Map.of(forms, ((path, form)) => (path, Value { form, text: "" })))
}

test "a profile counts the records that had each field" (sent: List<Map<Name, Form>>, name: Name) {
  var profile = Profile(Moment.epoch())
  for forms in sent {
    profile.add_forms(forms.map((each, form) => ("{each}", form)))
  }

  expect profile.records == sent.size
  expect profile.presence(name.name)?.hits == sent.count(forms => forms.has(name))
  if not sent.is_empty() {
    expect profile.latest_without(name.name)
      == sent.find_last_where(forms => not forms.has(name)).map(at => at + 1)
  }

  tally = profile.fields.get(name.name) else Tally {}
  for kind in Kind.all {
    expect tally.of_kind(kind) == sent.count(forms => forms.get(name)?.kind == kind)
  }
}

test "a field that a full profile has no room for isn't taken to be absent" {
  var profile = Profile(Moment.epoch())
  for i in 0..500 { profile.add_forms([("id{i}", :text)]) }
  expect profile.presence("late")?.hits == 0

  profile.add_forms([("late", :text), ("id0", :text)])
  expect profile.presence("late") is none
  expect profile.presence("id0")?.hits == 2
}

test "a profile that a build with a lower limit filled doesn't start a count partway through" {
  var profile = Profile { ..Profile(Moment.epoch()), records: 200, has_uncounted_fields: true }
  profile.add_forms([("price", :number)])
  expect profile.presence("price") is none
  expect profile.latest_without("price") is none
}
