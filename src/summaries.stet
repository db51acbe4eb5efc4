// How a profile is shown to an analyst.
import json { Json }
import ./fields { Field, percentile }
import ./labels { ProfileKey }
import ./profiles { Profile, Tally }
import ./values { Kind }

pub data ProfileSummary is Json {
  source: Text,
  release: Text,
  event: Text,
  records: Int,
  fields: Int,
  has_uncounted_fields: Bool,
  first_seen: Moment,
  last_seen: Moment,
}

pub fn of_profile(key: ProfileKey, profile: Profile) -> ProfileSummary {
  ProfileSummary {
    source: key.source,
    release: key.release,
    event: key.event,
    records: profile.records,
    fields: profile.fields.size,
    has_uncounted_fields: profile.has_uncounted_fields,
    first_seen: profile.first_seen,
    last_seen: profile.last_seen,
  }
}

pub data FieldSummary is Json {
  field: Text,
  present: Int,
  kinds: Map<Text, Int>,
  common: List<CommonValue>,
  amounts: Amounts?,
}

pub data CommonValue { value: Text, percent: F64 }

// Eight in ten of the amounts other than 0 are from `low` to `high`.
pub data Amounts { low: F64, median: F64, high: F64 }

const max_common_values = 5

pub fn of_field(field: Field) -> FieldSummary {
  FieldSummary {
    field: field.path,
    present: field.tally.total(),
    kinds: kind_counts(field.tally),
    common: common_values(field),
    amounts: usual_amounts(field.amounts()),
  }
}

pub fn kind_counts(tally: Tally) -> Map<Text, Int> {
  var counts = Map<Text, Int>()
  for kind in Kind.all {
    if tally.of_kind(kind) > 0 { counts[kind.name] = tally.of_kind(kind) }
  }

  counts
}

// A value that was sampled just once, as each id is, isn't known to be common.
fn common_values(field: Field) -> List<CommonValue> {
  field.shares()
    .filter((text, _) => field.sample.count(example => example.value.text == text) > 1)
    .map((value, share) => CommonValue { value, percent: (share * 100.0).round() })
    .sorted_by(common => (-common.percent, common.value[..]))
    .first_items(max_common_values)
}

fn usual_amounts(amounts: [F64]) -> Amounts? {
  if amounts.is_empty() { return none }
  Amounts {
    low: percentile(amounts, 10),
    median: percentile(amounts, 50),
    high: percentile(amounts, 90),
  }
}
