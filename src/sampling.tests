test "a sample is spread over the whole release, even if its traffic has a rhythm" {
  var sample = List.filled(sample_size, 0)
  for nth in 1..=100_000 {
    if slot_for(nth) is some(slot) { sample[slot] = nth }
  }

  for quarter in 0..4 {
    expect 12 <= sample.count(nth => (nth - 1) / 25_000 == quarter) <= 38
    expect 12 <= sample.count(nth => nth % 4 == quarter) <= 38
  }
}

test "each item of a list gets its turn to stand for the field" {
  fields: Map<Text, List<Value>> =
    Map.of_pairs([("tags[]", ["a", "b", "c"].map(tag => values.of_text(tag)))])
  chosen = List.filled_by(300, record => one_of_each(fields, record)["tags[]"].text)
  for tag in ["a", "b", "c"] { expect 70 <= chosen.count(each => each == tag) <= 130 }
}
