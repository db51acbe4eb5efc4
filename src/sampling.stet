// Chooses which values a profile learns from. The choices are random, but seeded by the counts, so
// the same records always give the same profile.
import random
import ./values { Value }

// A record counts once for each field, so that one huge cart doesn't outweigh many small ones.
// Returns the value that stands for each field of the record with this number.
pub fn one_of_each(fields: Map<Text, List<Value>>, record: Int) -> Map<Text, Value> {
  claim every path: Text { result.has(path) == fields.has(path) }
  claim every path, value in result { fields.get(path) is some(found) and found.has(value) }

  var rng = random.new(record), chosen = Map<Text, Value>()
  for path, found in fields { chosen[path] = found[rng.below(found.size)] }

  chosen
}

pub const sample_size = 100

// Returns the slot of the sample that the nth value goes in, or none if it's passed over. This is
// reservoir sampling: every value so far is equally likely to be in the sample, and few cost a
// write.
pub fn slot_for(nth: Int) -> Int? {
  require nth >= 1
  claim if nth <= sample_size { result == nth - 1 }
  claim if result is some(slot) { 0 <= slot < sample_size }

  if nth <= sample_size { return nth - 1 }
  var rng = random.new(-nth)  // These are other seeds than those of `one_of_each`.
  slot = rng.below(nth)
  if slot < sample_size { slot } else { none }
}
