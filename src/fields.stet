// One field of one profile, with a sample from which to tell its usual values.
import ./profiles { Profile, Tally }
import ./values { Form, Value }

// A value, and the number of the record that it's from.
pub data Example { record: Int, value: Value }

pub data Field { path: Text, tally: Tally, sample: List<Example> }

// A profile, with a Field for each of its paths.
pub data SampledProfile { profile: Profile, fields: Map<Text, Field> }

// Estimates the share of the field's values that each sampled text makes up. They add up to 1.
pub fn Field.shares(self) -> Map<Text, F64> {
  var shares = Map<Text, F64>()
  for form in Form.all {
    sampled = @sample.filter(example => example.value.form == form)
    for example in sampled {
      weight = F64(@tally.of_form(form)) / F64(@tally.total()) / F64(sampled.size)
      shares.get_or_insert(example.value.text, 0.0) += weight
    }
  }

  shares
}

// Amounts may be written as numbers or as texts. The commoner form stands for the field.
pub fn Field.amount_form(self) -> Form {
  if @tally.numerals > @tally.numbers { :numeral } else { :number }
}

// Returns the sampled amounts other than 0, in order. A number is left out if it's too large for an
// F64, or so long that it was cut.
pub fn Field.amounts(self) -> List<F64> {
  form = @amount_form()
  @sample
    .filter(example => example.value.form == form)
    .filter_map(example => example.value.text.to_float())
    .sorted_by(amount => amount)
}

// Returns a low, a middle and a high value of each form, without repeats.
pub fn Field.typical_examples(self) -> List<Example> {
  claim every example in result { @sample.has(example) }
  claim result.is_empty() == @sample.is_empty()

  var typical = List<Example>()
  for at, form in Form.all {
    invariant every example in @sample {
      if Int(example.value.form) < at { not typical.is_empty() }
    }

    sorted = @sample
      .filter(example => example.value.form == form)
      .sorted_by(example => (example.value.text.to_float() else 0.0, example.value.text[..]))
    if sorted.is_empty() { continue }
    for percent in [10, 50, 90] { typical.push(percentile(sorted, percent)) }
  }

  typical.dedup_by(example => example.value)
  typical
}

// Returns the item that has about this percentage of a sorted list before it.
pub fn percentile<T: Copy>(sorted: [T], percent: Int) -> T {
  require not sorted.is_empty(), 0 <= percent < 100

  sorted[sorted.size * percent / 100]
}
