// The stored data, and the rules that every change to it has to follow.
part batches, privacy, resends

import server/saved_state
import server/store
import ./charges { Addition }
import ./fields { Example, Field, SampledProfile }
import ./labels { KeyParts, Label, ProfileKey, Scope }
import ./profiles { Profile }
import ./records { Id, Record }
import ./rejection { Rejection }
import ./reports { Report }
import ./sampling
import ./values { Form, Value }

const max_reports_per_source = 1_000

data Original { text: Text }
data Usage { bytes: Int }
data Identified { record: Int }  // The number of the record that was saved with an id.

// A sample has a row for each value, so that a record only writes the few that it replaces.
type SampleKey = (ProfileKey, Text, Text, Int)  // The field's path, the form's name and the slot.
data Sampled { record: Int, text: Text }

pub type State {
  profiles: store.Table<KeyParts, Profile, store.OnDisk> = store.Table(),
  // Each profile's records are numbered from 1, in the order that they arrived.
  originals: store.Table<(ProfileKey, Int), Original, store.OnDisk> = store.Table(),
  ids: store.Table<(ProfileKey, Id), Identified, store.OnDisk> = store.Table(),
  samples: store.Table<SampleKey, Sampled, store.OnDisk> = store.Table(),
  usage: store.Table<Label, Usage> = store.Table(),                            // by source
  reports: store.Table<(Label, Label), Report, store.OnDisk> = store.Table(),  // by source and name
}

pub State is store.Tables

pub fn State.new() -> State { State {} }

pub const database = saved_state.Database<State>.new()

pub State is saved_state.Stored {
  // This runs after every change, and nothing is saved if a rule is broken.
  fn rules(before: State, after: State, edit tx: saved_state.Tx) {
    originals_are_fixed = after.originals.all_old_rows(before.originals, _ => false)
    kept_originals_are_fixed =
      tx.keeps_rule("an original record is never rewritten or removed", originals_are_fixed)
    proved require kept_originals_are_fixed

    ids_are_fixed = after.ids.all_changes(before.ids, ((key, _), earlier, row) => {
      earlier is none and row is some(named) and after.originals.has((key, named.record))
    })

    kept_ids_are_fixed =
      tx.keeps_rule("an id names a record of its own profile, for good", ids_are_fixed)
    proved require kept_ids_are_fixed

    counts_match = after.profiles.all_changes(before.profiles, (parts, _, profile) => {
      profile?.records == after.originals.count_under(ProfileKey.of_parts(parts))
    })

    tx.guard_rule("a profile counts just the records that carry its labels", counts_match)

    samples_are_own = after.samples.all_changes(before.samples, ((key, _, _, _), _, row) => {
      row is some(sampled) and after.originals.has((key, sampled.record))
    })

    kept_samples_are_own =
      tx.keeps_rule("a sampled value names a record of its own profile", samples_are_own)
    proved require kept_samples_are_own
  }
}

// ## Records and profiles

// What became of a record. Only `saved` changes anything.
pub type Outcome =
  | saved(Int)   // It's new, and has this number.
  | resent(Int)  // It was already saved, with this number.
  | conflict     // Its id is saved with another text.
  | over_quota

// Saves a record and adds it to the profile for its labels, unless its id is already saved there or
// its source's quota has no room for it.
pub fn State.collect(edit self, record: Record, quota: Int, now: Moment) -> Outcome {
  spec added = charges.addition((old self).counts(record.key), record)
  spec known = (old self).number_of(record.key, record.id)

  // **Resends.** A record whose id is saved isn't saved again, whatever the quota.
  claim match known {
    some(number) => is_answer(result, record, number, (old self).text_of(record.key, number))
    none => result is :saved(_) | :over_quota
  }

  // An id is remembered just if its record is saved.
  claim every key: ProfileKey {
    every id: Id? {
      @number_of(key, id)
        == if result is :saved(number) and has_id(record, key, id) {
          some(number)
        } else {
          (old self).number_of(key, id)
        }
    }
  }

  // **Quota.** Any other is refused just if its charge doesn't fit.
  claim (result is :over_quota)
    == (known is none and (old self).used(record.key.source) + added.charge > quota)
  claim if result is not :saved(_) { identical(self, old self) }
  claim every source: Label {
    @used(source)
      == (old self).used(source)
        + if result is :saved(_) and source == record.key.source { added.charge } else { 0 }
  }

  // **Separate releases.** A record is counted in its own profile, and changes no other.
  claim if result is :saved(number) {
    @profiles.row(record.key.parts())?.records == some(number)
      and number == ((old @profiles).row(record.key.parts())?.records else 0) + 1
      and identical(@counts(record.key), added.counts.undated())
  }

  claim @profiles.differs_only_at(old @profiles, record.key.parts())
  claim every key: SampleKey {
    if key.0 != record.key { @samples.row(key) == (old @samples).row(key) }
  }

  // **Exact counts.** It adds one to the count of each field that it has, and to no other.
  claim if result is :saved(_) {
    @profiles.row(record.key.parts()) is some(profile)
      and profile.adds((old @profiles).row(record.key.parts()) else Profile(now), [record.fields])
  }

  // **Real examples.** A sample only gains a value that this record has for that field.
  claim if result is :saved(number) {
    every key: SampleKey {
      @samples.row(key) == (old @samples).row(key)
        or (@samples.row(key) is some(sampled) and is_taken_from(key, sampled, record, number))
    }
  }

  // **Originals.** It's saved as it was sent, under a number that no other record had.
  claim if result is :saved(number) {
    @originals.row((record.key, number))?.text == some(record.original)
      and (old @originals).row((record.key, number)) is none
      and @originals.differs_only_at(old @originals, (record.key, number))
  }

  if record.id is some(id) and @ids.get((record.key, id)) is some(named) {
    text = @original(record.key, named.record) else panic("an id names a saved record")

    // To confirm a different text would be to lose it.
    return if text == record.original { :resent(named.record) } else { :conflict }
  }

  earlier = @profile(record.key) else Profile(now)
  first_seen = earlier.first_seen
  Addition { counts, chosen, charge } = charges.addition(earlier.undated(), record)
  used = @usage.get(record.key.source)?.bytes else 0
  if charge > quota - used { return :over_quota }
  @usage.put(record.key.source, Usage { bytes: used + charge })

  number = counts.records
  for path, value in chosen {
    tally = counts.fields.get(path) else continue  // The profile had no room for this field.
    slot = sampling.slot_for(tally.of_form(value.form)) else continue
    @samples.put((record.key, path, value.form.name, slot), Sampled {
      record: number,
      text: value.text,
    })
  }

  @profiles.put(record.key.parts(), counts.dated(first_seen, now))
  @originals.insert((record.key, number), Original { text: record.original })
  if record.id is some(id) { @ids.insert((record.key, id), Identified { record: number }) }
  :saved(number)
}

spec fn State.number_of(self, key: ProfileKey, id: Id?) -> Int? { @ids.row((key, try id))?.record }

spec fn State.text_of(self, key: ProfileKey, number: Int) -> Text? {
  // A spec's numbers have no limit, but a table's keys do.
  if Int.min_value() <= number <= Int.max_value() {
    @originals.row((key, number))?.text
  } else {
    none
  }
}

spec fn has_id(record: Record, key: ProfileKey, id: Id?) -> Bool {
  record.key == key and record.id == id and id is not none
}

// Whether this is the answer to a record whose id is saved with this number and text.
spec fn is_answer(outcome: Outcome, record: Record, number: Int, text: Text?) -> Bool {
  if text == some(record.original) {
    outcome is :resent(n) and n == number
  } else {
    outcome is :conflict
  }
}

spec fn is_taken_from(key: SampleKey, sampled: Sampled, record: Record, number: Int) -> Bool {
  (profile_key, path, form_name, _) = key
  profile_key == record.key
    and sampled.record == number
    and record.fields.get(path) is some(found)
    and any value in found { value.form.name == form_name and value.text == sampled.text }
}

pub fn State.original(self, key: ProfileKey, number: Int) -> Text? {
  claim result == @originals.row((key, number))?.text

  @originals.get((key, number))?.text
}

pub fn State.profile(self, key: ProfileKey) -> Profile? { @profiles.get(key.parts()) }

pub fn State.sampled_profile(self, key: ProfileKey) -> SampledProfile? {
  // **Separate releases.** It has this profile's counts and all of its samples, and no other's.
  claim @is_saved_under(key, result)

  profile = try @profile(key)
  var fields = Map<Text, Field>()
  for path, tally in profile.fields {
    fields[path] = Field { path, tally, sample: @sample(key, path) }
  }

  SampledProfile { profile, fields }
}

// Whether `found` is just what the tables hold under these labels.
pub spec fn State.is_saved_under(self, key: ProfileKey, found: SampledProfile?) -> Bool {
  sampled = found else return @profiles.row(key.parts()) is none
  identical(@profiles.row(key.parts()), some(sampled.profile))
    and (every path: Text { sampled.fields.has(path) == sampled.profile.fields.has(path) })
    and every path, field in sampled.fields {
      field.path == path
        and sampled.profile.fields.get(path) == some(field.tally)
        and @is_sample_of(key, path, field.sample)
    }
}

spec fn State.is_sample_of(self, key: ProfileKey, path: Text, sample: [Example]) -> Bool {
  (every example in sample {
    any slot: Int {
      @has_example((key, path, example.value.form.name, slot), example)
    }
  })
    and every at: SampleKey {
      if at.0 == key and at.1 == path and @samples.row(at) is not none {
        any example in sample { @has_example(at, example) }
      }
    }
}

spec fn State.has_example(self, at: SampleKey, example: Example) -> Bool {
  @samples.row(at) is some(sampled)
    and sampled.record == example.record
    and sampled.text == example.value.text
    and at.2 == example.value.form.name
}

fn State.sample(self, key: ProfileKey, path: Str) -> List<Example> {
  claim @is_sample_of(key, path, result)

  rows = @samples.all().under((key, path)).to_list()
  examples = rows.map(((at, sampled)) => {
    form = Form.from_name(at.2) else panic("`collect` saved a form's name")
    Example { record: sampled.record, value: Value { form, text: sampled.text } }
  })

  prove every row in rows { row.0.0 == key and row.0.1 == path }
  prove every i, row in rows { @has_example(row.0, examples[i]) }

  examples
}

// Returns the profile that follows `previous`, among those whose keys begin with these labels.
pub fn State.next_profile(self, scope: Scope, previous: ProfileKey?) -> (ProfileKey, Profile)? {
  claim if result is some((key, profile)) { identical(@profiles.row(key.parts()), some(profile)) }

  walk = match scope {
    :everything => @profiles.all()
    :source(source) => @profiles.all().under(source)
    :release(source, release) => @profiles.all().under((source, release))
  }

  rest = if previous is some(key) { walk.after(key.parts()) } else { walk }
  (parts, profile) = try rest.limit(1).to_list().first()
  (ProfileKey.of_parts(parts), profile)
}

// ## Reports

// This replaces the source's report of the same name.
pub fn State.declare_report(edit self, source: Label, report: Report) {
  key = (source, report.name)
  if not @reports.has(key) and @reports.count_under(source) >= max_reports_per_source {
    fail Rejection.quota
  }

  @reports.put(key, report)
}

pub fn State.retire_report(edit self, source: Label, name: Label) {
  if not @reports.has((source, name)) { fail Rejection.missing }
  @reports.remove((source, name))
}

pub fn State.report(self, source: Label, name: Label) -> Report? { @reports.get((source, name)) }

pub fn State.reports_of(self, source: Label) -> List<Report> {
  @reports.all().under(source).values()
}
