// What a record adds to its profile, and what that takes from its source's quota. README.md gives
// the rule.
import ./profiles { Profile }
import ./records { Record }
import ./sampling
import ./values { Value }

// About what the store needs for an entry, besides its texts.
const entry_size = 16

// Each record rewrites its whole profile, however small the record is, and the store keeps the old
// copies for a while. With a lower weight, empty records for many large profiles swell the folder.
const field_weight = 32

// `counts` is the profile with the record counted, by its `chosen` value for each field.
pub data Addition { counts: Profile, chosen: Map<Text, Value>, charge: Int }

pub fn addition(take counts: Profile, record: Record) -> Addition {
  // No record is free, and none earns its source any room back.
  claim result.charge > record.original.size

  chosen = sampling.one_of_each(record.fields, counts.records + 1)
  counts.add(chosen)
  charge = charge_for(record, chosen, counts)
  Addition { counts, chosen, charge }
}

fn charge_for(record: Record, chosen: Map<Text, Value>, counts: Profile) -> Int {
  labels = record.key.source.size + record.key.release.size + record.key.event.size
  var charge = max(labels + record.original.size, entry_size)
  if counts.records == 1 { charge += entry_size + labels }
  if record.id is some(id) { charge += entry_size + labels + id.size }
  for path, value in chosen {
    tally = counts.fields.get(path) else continue
    if tally.total() == 1 { charge += field_weight * (entry_size + path.size) }

    nth = tally.of_form(value.form)
    if sampling.slot_for(nth) is not none { charge += value.text.size }
    if nth <= sampling.sample_size { charge += entry_size + labels + path.size }
  }

  charge
}
