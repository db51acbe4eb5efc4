// Chooses which values a profile learns from. The choices are random, but seeded by the counts, so
// the same records always give the same profile.
import random
import ./values { Value }

// A record counts once for each field, so that one huge cart doesn't outweigh many small ones.
// Returns the value that stands for each field of the record with this number.
pub fn one_of_each(fields: Map<Text, List<Value>>, record: Int) -> Map<Text, Value> {
  var rng = random.new(record), chosen = Map<Text, Value>()
  for path, found in fields { chosen[path] = found[rng.below(found.size)] }

  chosen
}
