// What has been learned about one kind of event in one release: which fields its records have, how
// often, and in which forms.
import bytes { Bytes }
import ./evidence { Share }
import ./values { Form, Kind, Value }

// An event whose names are data, such as product ids, would otherwise grow without end.
pub const max_fields = 500

// How many records had a field, in each form.
pub data Tally {
  numbers: Size = 0,
  zeros: Size = 0,
  numerals: Size = 0,
  texts: Size = 0,
  booleans: Size = 0,
  run_start: Size = 0,  // The latest unbroken run of records with the field, by their numbers.
  run_end: Size = 0,
}

pub fn Tally.total(self) -> Size { @numbers + @zeros + @numerals + @texts + @booleans }

pub fn Tally.of_form(self, form: Form) -> Size {
  match form {
    :number => @numbers
    :zero => @zeros
    :numeral => @numerals
    :text => @texts
    :boolean => @booleans
  }
}

pub fn Tally.of_kind(self, kind: Kind) -> Size {
  Form.all.sum(form => if form.kind == kind { @of_form(form) } else { 0 })
}

pub fn Tally.share_of(self, kind: Kind) -> Share { Share { hits: @of_kind(kind), total: @total() } }

pub fn Tally.main_kind(self) -> Kind {
  Kind.all.max_by(kind => @of_kind(kind)) else panic("there are three kinds")
}

fn Tally.add(edit self, form: Form, record: Size) {
  if @run_end == 0 or @run_end < record - 1 { @run_start = record }
  @run_end = record
  match form {
    :number => @numbers += 1
    :zero => @zeros += 1
    :numeral => @numerals += 1
    :text => @texts += 1
    :boolean => @booleans += 1
  }
}

pub type Profile {
  pub readonly records: Size = 0,
  pub readonly first_seen: Moment,
  pub readonly last_seen: Moment,
  pub readonly fields: Map<Text, Tally> = Map(),
  pub readonly has_uncounted_fields: Bool = false,  // A field came after there were `max_fields`.
}

pub Profile is Bytes, Equal

pub fn Profile.new(now: Moment) -> Profile { Profile { first_seen: now, last_seen: now } }

pub fn Profile.dated(take self, first_seen: Moment, last_seen: Moment) -> Profile {
  Profile { ..self, first_seen, last_seen }
}

// Just the counts. Unlike the times, they can't be affected by another source's traffic.
pub fn Profile.undated(take self) -> Profile { @dated(Moment.epoch(), Moment.epoch()) }

pub spec fn Profile.sightings(self, path: Str) -> Int {
  tally = @fields.get(path) else return 0
  tally.numbers + tally.zeros + tally.numerals + tally.texts + tally.booleans
}

// Whether the profile knows how many records had this field, even if that's none.
pub spec fn Profile.is_counted(self, path: Str) -> Bool {
  @fields.has(path) or not @has_uncounted_fields
}

// Whether this is `before` with some more records, each given by its fields. If `before` is a new
// profile, that makes each known count the true one.
pub spec fn Profile.adds<V>(self, before: Profile, added: [Map<Text, V>]) -> Bool {
  @records == before.records + added.size and @has_grown_from(before) and every path: Text {
    if @is_counted(path) {
      @sightings(path) == before.sightings(path) + added.count(fields => fields.has(path))
    }
  }
}

// No count has been dropped or begun late, and a field has only been passed over for want of room.
pub spec fn Profile.has_grown_from(self, before: Profile) -> Bool {
  @fields.size >= before.fields.size
    and (if @has_uncounted_fields { before.has_uncounted_fields or @fields.size >= 500 })
    and (if before.has_uncounted_fields { @has_uncounted_fields })
    and every path: Text {
      if before.fields.has(path) {
        @fields.has(path)
      } else {
        before.is_counted(path) or not @is_counted(path)
      }
    }
}

// Returns the share of records that had a field, or none if it may be one that wasn't counted.
pub fn Profile.presence(self, path: Str) -> Share? {
  claim (result is not none) == @is_counted(path)
  claim if result is some(share) { share.hits == @sightings(path) and share.total == @records }

  if @fields.get(path) is some(tally) { return Share { hits: tally.total(), total: @records } }
  if @has_uncounted_fields { none } else { Share { hits: 0, total: @records } }
}

// Returns the number of the latest record that didn't have a field, if one is known.
pub fn Profile.latest_without(self, path: Str) -> Int? {
  tally = @fields.get(path) else return if @has_uncounted_fields { none } else { @records }
  if tally.run_end < @records { return @records }
  if tally.run_start > 1 { tally.run_start - 1 } else { none }
}

// Counts one record, given one value for each of its fields.
pub fn Profile.add(edit self, chosen: Map<Text, Value>) {
  // **Exact counts.**
  claim @adds(old self, [chosen])

  // Each value is counted under its own form.
  claim every path: Text {
    every form: Form {
      if @is_counted(path) {
        @sightings_as(path, form)
          == (old self).sightings_as(path, form) + one_if(chosen.get(path)?.form == form)
      }
    }
  }

  @records += 1
  for path, value in chosen {
    invariant @has_grown_from(old self)
    invariant every each: Text {
      if @is_counted(each) {
        @sightings(each)
          == (old self).sightings(each) + one_if(chosen.has(each) and not _rest.has(each))
      }
    }

    invariant every each: Text {
      every form: Form {
        if @is_counted(each) {
          @sightings_as(each, form)
            == (old self).sightings_as(each, form)
              + one_if(chosen.get(each)?.form == form and not _rest.has(each))
        }
      }
    }

    @count_field(path, value.form)
  }
}

spec fn one_if(condition: Bool) -> Int {
  if condition { 1 } else { 0 }
}

spec fn Profile.sightings_as(self, path: Str, form: Form) -> Int {
  @fields.get(path)?.of_form(form) else 0
}

fn Profile.count_field(edit self, path: Str, form: Form) {
  // Once a field has been passed over, no new one is counted, even if `max_fields` has been raised.
  // Its count would lack the earlier records, and it could be called missing.
  if (@has_uncounted_fields or @fields.size >= max_fields) and not @fields.has(path) {
    @has_uncounted_fields = true
    return
  }

  @fields.get_or_insert(path, Tally {}).add(form, @records)
}
