// One field of one profile, with a sample from which to tell its usual values.
import ./estimates { Estimate }
import ./evidence { Share }
import ./profiles { Profile, Tally }
import ./sampling
import ./values { Form, Value }

// A value, and the number of the record that it's from.
pub data Example { record: Int, value: Value }

pub data Field { path: Text, tally: Tally, sample: List<Example> }

// A profile, with a Field for each of its paths.
pub data SampledProfile { profile: Profile, fields: Map<Text, Field> }

// How many records had a real value in this field. Only plain texts can be either real or blank, so
// only their share goes by the sample.
pub fn SampledProfile.real_values(self, path: Str) -> Estimate {
  tally = @profile.fields[path]
  texts = @fields[path].sample.filter(example => example.value.form is :text)
  Estimate {
    total: @profile.records,
    certain: tally.numbers + tally.numerals + tally.booleans,
    pool: tally.texts,
    sample: Share { hits: texts.count(example => not example.value.is_blank()), total: texts.size },
  }
}

// Estimates the share of the field's values that each sampled text makes up. They add up to 1.
pub fn Field.shares(self) -> Map<Text, F64> {
  var shares = Map<Text, F64>()
  for form in Form.all {
    sampled = @sample.filter(example => example.value.form == form)
    for example in sampled {
      weight = F64(@tally.of_form(form)) / F64(@tally.total()) / F64(sampled.size)
      shares.get_or_insert(example.value.text, 0.0) += weight
    }
  }

  shares
}

// Returns a fair sample of the amounts other than 0, in order, however they were written. A rarer
// form is sampled more densely than the commonest, so its amounts are thinned to match.
pub fn Field.amounts(self) -> List<F64> {
  forms = Form.all.filter(form => not @amounts_as(form).is_empty())
  most = forms.map(form => @sample_weight(form)).max() else return []
  forms
    .flat_map(form => {
      sorted = @amounts_as(form)
      kept =
        sorted.size.mul_div(@sample_weight(form), most, :half_even) else panic("it's no larger")
      List.filled_by(kept, i => sorted[(2 * i + 1) * sorted.size / (2 * kept)])
    })
    .sorted_by(amount => amount)
}

fn Field.amounts_as(self, form: Form) -> List<F64> {
  @sample
    .filter_map(example => if example.value.form == form { example.value.amount() } else { none })
    .sorted_by(amount => amount)
}

// This is in proportion to how many values each sampled one of the form stands for.
fn Field.sample_weight(self, form: Form) -> Int { max(@tally.of_form(form), sampling.sample_size) }

// The sort of value that shows what a finding is about.
pub type Wanted = real | blank | amounts(List<F64>)

// Returns the typical examples, with one more for each `wanted` sort that none of them is.
pub fn Field.examples(self, wanted: [Wanted]) -> List<Example> {
  claim every example in result { @sample.has(example) }
  claim result.is_empty() == @sample.is_empty()

  var examples = @typical_examples()
  for sort in wanted {
    if not examples.any(example => example.is_wanted(sort))
        and @sample.first_where(example => example.is_wanted(sort)) is some(found) {
      examples.push(found)
    }
  }

  examples
}

fn Example.is_wanted(self, wanted: Wanted) -> Bool {
  match wanted {
    :real => not @value.is_blank()
    :blank => @value.is_blank()
    :amounts(amounts) => @value.amount() is some(amount) and amounts.has(amount)
  }
}

// Returns a low, a middle and a high value of each form, without repeats.
fn Field.typical_examples(self) -> List<Example> {
  claim every example in result { @sample.has(example) }
  claim result.is_empty() == @sample.is_empty()

  var typical = List<Example>()
  for at, form in Form.all {
    invariant every example in @sample {
      if Int(example.value.form) < at { not typical.is_empty() }
    }

    sorted = @sample
      .filter(example => example.value.form == form)
      .sorted_by(example => (example.value.amount() else 0.0, example.value.text[..]))
    if sorted.is_empty() { continue }
    for percent in [10, 50, 90] { typical.push(percentile(sorted, percent)) }
  }

  typical.dedup_by(example => example.value)
  typical
}

// Returns the item that has about this percentage of a sorted list before it.
pub fn percentile<T: Copy>(sorted: [T], percent: Int) -> T {
  require not sorted.is_empty(), 0 <= percent < 100

  sorted[sorted.size * percent / 100]
}
