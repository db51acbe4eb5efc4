// What has been learned about one kind of event in one release: which fields its records have, how
// often, and in which forms.
import bytes { Bytes }
import ./evidence { Share }
import ./values { Form, Kind, Value }

// An event whose names are data, such as product ids, would otherwise grow without end.
pub const max_fields = 500

// How many records had a field, in each form.
pub data Tally {
  numbers: Size = 0,
  zeros: Size = 0,
  numerals: Size = 0,
  texts: Size = 0,
  booleans: Size = 0,
  run_start: Size = 0,  // The latest unbroken run of records with the field, by their numbers.
  run_end: Size = 0,
}

pub fn Tally.total(self) -> Size { @numbers + @zeros + @numerals + @texts + @booleans }

pub fn Tally.of_form(self, form: Form) -> Size {
  match form {
    :number => @numbers
    :zero => @zeros
    :numeral => @numerals
    :text => @texts
    :boolean => @booleans
  }
}

pub fn Tally.of_kind(self, kind: Kind) -> Size {
  Form.all.sum(form => if form.kind == kind { @of_form(form) } else { 0 })
}

pub fn Tally.share_of(self, kind: Kind) -> Share { Share { hits: @of_kind(kind), total: @total() } }

pub fn Tally.main_kind(self) -> Kind {
  Kind.all.max_by(kind => @of_kind(kind)) else panic("there are three kinds")
}

fn Tally.add(edit self, form: Form, record: Size) {
  if @run_end == 0 or @run_end < record - 1 { @run_start = record }
  @run_end = record
  match form {
    :number => @numbers += 1
    :zero => @zeros += 1
    :numeral => @numerals += 1
    :text => @texts += 1
    :boolean => @booleans += 1
  }
}

pub type Profile {
  pub readonly records: Size = 0,
  pub readonly first_seen: Moment,
  pub readonly last_seen: Moment,
  pub readonly fields: Map<Text, Tally> = Map(),
  pub readonly has_uncounted_fields: Bool = false,  // A field came after there were `max_fields`.
}

pub Profile is Bytes, Equal

pub fn Profile.new(now: Moment) -> Profile { Profile { first_seen: now, last_seen: now } }

pub spec fn Profile.sightings(self, path: Str) -> Int {
  tally = @fields.get(path) else return 0
  tally.numbers + tally.zeros + tally.numerals + tally.texts + tally.booleans
}

// Returns the share of records that had a field, or none if it may be one that wasn't counted.
pub fn Profile.presence(self, path: Str) -> Share? {
  if @fields.get(path) is some(tally) { return Share { hits: tally.total(), total: @records } }
  if @has_uncounted_fields { none } else { Share { hits: 0, total: @records } }
}

// Returns the number of the latest record that didn't have a field, if one is known.
pub fn Profile.latest_without(self, path: Str) -> Int? {
  tally = @fields.get(path) else return if @has_uncounted_fields { none } else { @records }
  if tally.run_end < @records { return @records }
  if tally.run_start > 1 { tally.run_start - 1 } else { none }
}

// Counts one record, given one value for each of its fields.
pub fn Profile.add(edit self, chosen: Map<Text, Value>, now: Moment) {
  claim @records == old @records + 1

  @records += 1
  @last_seen = now
  for path, value in chosen { @count_field(path, value.form) }
}

fn Profile.count_field(edit self, path: Str, form: Form) {
  if @fields.size >= max_fields and not @fields.has(path) {
    @has_uncounted_fields = true
    return
  }

  @fields.get_or_insert(path, Tally {}).add(form, @records)
}
