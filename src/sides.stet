// The two sides of a finding: its field's counts and examples in each release.
import ./comparison { Change, Finding }
import ./fields { Example, Field, SampledProfile, Wanted }
import ./summaries
import ./values { Kind }

// A field as one release sends it.
pub data Side {
  present: Int?,  // This is none if the field wasn't counted.
  kinds: Map<Text, Int>,
  examples: List<ShownExample>,
  absent_from: Int?,  // The latest record that didn't have the field.
}

pub data ShownExample { record: Int, kind: Kind, value: Text }

// Returns the old side and the new one.
pub fn of_finding(finding: Finding, before: SampledProfile, after: SampledProfile) -> (Side, Side) {
  claim result.0.shows(before, finding.path) and result.1.shows(after, finding.new_path)

  (old_wanted, new_wanted) = wanted_examples(finding.change)
  (side(before, finding.path, old_wanted), side(after, finding.new_path, new_wanted))
}

// Returns what the old examples and the new ones have to include, for a finding to be believed.
fn wanted_examples(change: Change) -> (List<Wanted>, List<Wanted>) {
  match change {
    :blanked | :undecided(:blanks) => ([:real], [:blank])
    :unit_changed(_, moved) | :undecided(:unit(_, moved)) =>
      ([], [:amounts(moved.switched), :amounts(moved.leapt)])
    else => ([], [])
  }
}

// The examples include one of each `wanted` sort, if the sample has any.
fn side(release: SampledProfile, path: Str, wanted: [Wanted]) -> Side {
  claim result.shows(release, path)

  field = release.fields.get(path)
  Side {
    present: release.profile.presence(path)?.hits,
    kinds: field.map(found => summaries.kind_counts(found.tally)) else Map(),
    examples: field.map(found => examples(found, wanted)) else [],
    absent_from: release.profile.latest_without(path),
  }
}

fn examples(field: Field, wanted: [Wanted]) -> List<ShownExample> {
  claim every shown in result { shown.is_in(field.sample) }
  claim result.is_empty() == field.sample.is_empty()

  field.examples(wanted).map(example => ShownExample {
    record: example.record,
    kind: example.value.form.kind,
    value: example.value.text,
  })
}

// ## What the claims mean

pub spec fn Side.shows(self, release: SampledProfile, path: Str) -> Bool {
  (@present is not none) == release.profile.is_counted(path)
    and (if @present is some(count) { count == release.profile.sightings(path) })
    and @examples.is_empty() == (release.fields.get(path)?.sample.is_empty() else true)
    and every shown in @examples {
      release.fields.get(path) is some(field) and shown.is_in(field.sample)
    }
}

spec fn ShownExample.is_in(self, sample: [Example]) -> Bool {
  any example in sample {
    example.record == @record and example.value.text == @value and example.value.form.kind == @kind
  }
}
