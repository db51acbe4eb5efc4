// How a profile is shown to an analyst.
import json { Json }
import ./labels { ProfileKey }
import ./profiles { Profile, Tally }
import ./values { Kind }

pub data ProfileSummary is Json {
  source: Text,
  release: Text,
  event: Text,
  records: Int,
  fields: Int,
  has_uncounted_fields: Bool,
  first_seen: Moment,
  last_seen: Moment,
}

pub fn of_profile(key: ProfileKey, profile: Profile) -> ProfileSummary {
  ProfileSummary {
    source: key.source,
    release: key.release,
    event: key.event,
    records: profile.records,
    fields: profile.fields.size,
    has_uncounted_fields: profile.has_uncounted_fields,
    first_seen: profile.first_seen,
    last_seen: profile.last_seen,
  }
}

pub data FieldSummary is Json { field: Text, present: Int, kinds: Map<Text, Int> }

pub fn of_field(path: Str, tally: Tally) -> FieldSummary {
  var kinds = Map<Text, Int>()
  for kind in Kind.all {
    if tally.of_kind(kind) > 0 { kinds[kind.name] = tally.of_kind(kind) }
  }

  FieldSummary { field: path, present: tally.total(), kinds }
}
