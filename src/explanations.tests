import ./fixtures { compared, object, priced, release, Sales, summaries_of }
import ./labels { ProfileKey }
import ./records
import ./units { Shift }

type Price = Int where 100 <= it <= 999
type Prices = List<Price> where 1 <= it.size <= 12
type Percent = Int where 25 <= it <= 50

// Every third sale may be a refund, and the pages that switched may write their amounts as texts.
data PartSwitch {
  prices: Prices,
  percent: Percent,
  shift: Shift,
  has_refunds: Bool,
  is_quoted: Bool,
}

fn PartSwitch.member(self, i: Int, has_switched: Bool) -> Text {
  amount = "{if @has_refunds and i % 3 == 0 { "-" } else { "" }}{@prices[i % @prices.size]}"
  if not has_switched { return "'price':{amount}" }
  if @is_quoted { "'price':'{amount}e{@shift}'" } else { "'price':{amount}e{@shift}" }
}

test "a unit that a quarter or more of the amounts switched to is doubted, truly and with an example" (
  switch: PartSwitch,
  sales: Sales,
) {
  before = release(sales, (i, _) => switch.member(i, false))
  after = release(sales, (i, _) => switch.member(i, 100 * i < switch.percent * sales))
  lines = compared(before, after).explanations.filter(line => line.summary.contains(" unit"))
  expect lines.map(line => line.finding) == [:undecided]
  expect not lines[0].summary.contains("Most")
  expect lines[0].after.examples.any(example => example.value.contains("e"))
}

type Amount = Int where -1_000_000 <= it <= 1_000_000 and it != 0
type Amounts = List<Amount> where 1 <= it.size <= 8
type MovedPercent = Int where 25 <= it <= 100

// Some of the new amounts are just over 10 times beyond the old ones, times any of the `factors`.
// The rest can be anything.
data Leap { earlier: Amounts, factors: Amounts, rest: Amounts, percent: MovedPercent, is_up: Bool }

test "amounts that moved over tenfold are never passed over, and get a true line with an example" (
  leap: Leap,
  old_sales: Sales,
  new_sales: Sales,
) {
  before = List.filled_by(old_sales, i => F64(leap.earlier[i % leap.earlier.size]))
  sizes = before.map(amount => amount.abs()).sorted_by(size => size)
  (low, high) = (sizes[0] / 10.0, sizes[sizes.size - 1] * 10.0)
  after = List.filled_by(new_sales, i => {
    if 100 * i >= leap.percent * new_sales { return F64(leap.rest[i % leap.rest.size]) }
    factor = 1.001 * F64(leap.factors[i % leap.factors.size])
    if leap.is_up { high * factor } else { low / factor }
  })

  lines = compared(priced(before), priced(after)).explanations
  expect lines.size == 1 and lines[0].finding is :unit_changed | :undecided

  shown = lines[0].after.examples.filter_map(example => example.value.to_float())
  expect shown.any(amount => not (low <= amount.abs() <= high))

  summary = lines[0].summary
  larger = after.count(amount => amount.abs() > high)
  smaller = after.count(amount => amount.abs() < low)
  expect not summary.contains("too few amounts")
  if summary.contains("over 10 times larger") { expect 5 * larger > new_sales }
  if summary.contains("over 10 times smaller") { expect 5 * smaller > new_sales }
  if summary.contains("Some of its amounts") { expect max(larger, smaller) < new_sales }
}

type Member = price | price_cents | cost | id
type Written = dollars | cents | numeral | word | flag | zero | empty | patchy | huge | list

// One record in `period` has the member.
data Habit { written: Written, period: Period }
type Period = Int where it is 1 | 2 | 50
type Length = Int where it is 1 | 99 | 100 | 130
data Site { habits: Map<Member, Habit>, records: Length }

fn Site.members(self, i: Int) -> Text {
  @habits
    .filter((_, habit) => i % habit.period == 0)
    .map(
      (member, habit) => "'{member}':" + match habit.written {
        :dollars => "{i + 5}.99"
        :cents => "{i + 5}99"
        :numeral => "'{i + 5}.99'"
        :word => "'w{i}'"
        :flag => "true"
        :zero => "0"
        :empty => "''"
        :patchy => if i % 3 == 0 { "'null'" } else { "'w{i}'" }
        :huge => "1e{300 + i}"
        :list => "[{i},'x']"
      }
    )
    .join(",")
}

// The proofs say nothing of a call that panics, or of the record that's said to lack a field.
test "any two releases can be compared, and what's shown is true of their records" (
  earlier: Site,
  later: Site,
) {
  set_time_limit(120s)
  before = release(earlier.records, (i, _) => earlier.members(i))
  after = release(later.records, (i, _) => later.members(i))
  expect summaries_of(before, before) == ["0 findings."]

  for line in compared(before, after).explanations {
    expect_true_of(earlier, line.field, line.before)
    expect_true_of(later, line.new_field else line.field, line.after)
    if line.summary.contains(" turned blank") {
      blanks = ["0", "", "null"]
      expect line.before.examples.any(example => not blanks.has(example.value))
      expect line.after.examples.any(example => blanks.has(example.value))
    }
  }
}

fn expect_true_of(site: Site, path: Str, shown: Side) {
  key = ProfileKey { source: "shop", release: "v", event: "buy" }
  sent = List.filled_by(site.records, i => {
    records.parse(key, object(site.members(i))).fields.get(path) else List()
  })

  expect shown.present == sent.count(found => not found.is_empty())
  expect shown.absent_from == sent.find_last_where(found => found.is_empty()).map(at => at + 1)
  for example in shown.examples {
    expect sent[example.record - 1].any(value => value.text == example.value)
  }
}
