import ./fixtures { many_members, object, release, uniform }
import ./labels { ProfileKey }
import ./records
import ./reports
import ./units { Shift }

// Returns the heading's summary, and then each finding's word and summary.
fn wording(before: SampledProfile, after: SampledProfile) -> List<Text> {
  compared = compare("buy", before, after, []) else panic("both releases have records")
  [compared.heading.summary] + compared.explanations.map(line => "{line.finding}: {line.summary}")
}

test "each verdict on a field is worded with its evidence" {
  before = uniform(200, "'coupon':'X','cur':'USD','note':true")
  after =
    release(200, (i, _) => "'currency':'USD','step':3{if i < 50 { ",'note':true" } else { "" }}")
  expect wording(before, after) == [
    "4 findings.",
    "missing: coupon has gone missing. It's in 200 of 200 old records and 0 of 200 new ones.",
    "renamed: cur was probably renamed to currency: the names are close, and the values match.",
    "rarer: note is sent much less often. It's in 200 of 200 old records and 50 of 200 new ones.",
    "added: step is new. It's in 0 of 200 old records and 200 of 200 new ones.",
  ]
}

test "on a small sample, each change is worded as a doubt" {
  expect wording(uniform(100, "'coupon':'X','id':7,'price':5"), uniform(3, "'id':'7','price':500"))
    == [
      "3 findings.",
      "undecided: coupon is in 100 of 100 old records and 0 of 3 new ones, which is too few to judge by.",
      "undecided: id may have changed type, but has too few values to tell.",
      "undecided: price may have changed unit, but has too few amounts to tell.",
    ]
}

test "a field that wasn't counted is shown with no count, and no record that's said to lack it" {
  before = uniform(101, "'price':1")
  after = release(101, (i, _) => if i == 0 { many_members(500) } else { "'price':1" })
  expect wording(before, after)[..2] == [
    "501 findings. The event has too many fields, so some weren't compared.",
    "undecided: The new release has too many fields to count price.",
  ]

  expect wording(after, before)[0].ends_with("so some weren't compared.")

  shown = side(after, "price", [])
  expect shown.present is none and shown.absent_from is none
}

test "blanks are worded with their counts, which say if they're estimated" {
  expect wording(uniform(200, "'price':5,'user':'ann'"), uniform(100, "'price':0,'user':''"))[1..]
    == [
      "blanked: price has turned blank. It has a real value in 200 of 200 old records and 0 of 100 new ones.",
      "blanked: user has turned blank. It has a real value in about 200 of 200 old records and 0 of 100 new ones.",
    ]
  expect wording(uniform(100, "'price':5"), uniform(9, "'price':0"))[1..] == [
    "undecided: price may have turned blank. It has a real value in 100 of 100 old records and 0 of 9 new ones, but too few values are known to tell.",
  ]
}

test "a line about blanks shows a real old value and a new blank, even if they aren't typical" {
  seldom_real = release(100, (i, _) => if i == 0 { "'a':'x'" } else { "'a':''" })
  doubted = compare("buy", seldom_real, uniform(100, "'a':''"), [])?.explanations[0]
  expect doubted?.finding == "undecided"
  expect doubted?.before.examples.map(example => example.value) == ["", "x"]

  seldom_blank =
    release(100, (i, _) => if i == 0 { "'a':'null'" } else if i <= 80 { "'a':'x'" } else { "" })
  blanked = compare("buy", uniform(100, "'a':'x'"), seldom_blank, [])?.explanations[0]
  expect blanked?.finding == "blanked"
  expect blanked?.after.examples.map(example => example.value) == ["x", "null"]
}

test "a switch back from cents is called that" {
  expect wording(uniform(30, "'price':500"), uniform(30, "'price':5"))[1..] == [
    "unit_changed: price is now about 100 times smaller, as if it switched from cents to dollars.",
  ]
}

test "a switch that most records made, but not all, is worded as a doubt" {
  after = release(100, (i, _) => if i % 5 == 0 { "'price':5" } else { "'price':500" })
  expect wording(uniform(100, "'price':5"), after) == [
    "1 finding.",
    "undecided: price may have changed unit. Some of its amounts fit a new one, but too few to tell.",
  ]
}

test "amounts that leapt are worded as a doubt, which doesn't say that they fit a unit" {
  (dollars, cents) = (uniform(100, "'price':29.99"), uniform(100, "'price':1949"))
  expect wording(dollars, cents)[1..] == [
    "undecided: price may have changed unit. Many of its amounts are over 10 times larger than the usual old ones, but there's too little to tell.",
  ]
  expect wording(cents, dollars)[1].contains(" over 10 times smaller than ")
}

type Price = Int where 100 <= it <= 999
type Prices = List<Price> where 1 <= it.size <= 12
type Percent = Int where 25 <= it <= 50
type Sales = Int where 30 <= it <= 100

// Every third sale may be a refund, and the pages that switched may write their amounts as texts.
data PartSwitch {
  prices: Prices,
  percent: Percent,
  shift: Shift,
  has_refunds: Bool,
  is_quoted: Bool,
}

fn PartSwitch.member(self, i: Int, has_switched: Bool) -> Text {
  amount = "{if @has_refunds and i % 3 == 0 { "-" } else { "" }}{@prices[i % @prices.size]}"
  if not has_switched { return "'price':{amount}" }
  if @is_quoted { "'price':'{amount}e{@shift}'" } else { "'price':{amount}e{@shift}" }
}

test "a unit that a quarter or more of the amounts switched to is doubted, truly and with an example" (
  switch: PartSwitch,
  sales: Sales,
) {
  before = release(sales, (i, _) => switch.member(i, false))
  after = release(sales, (i, _) => switch.member(i, 100 * i < switch.percent * sales))
  compared = compare("buy", before, after, []) else panic("both releases have records")
  lines = compared.explanations.filter(line => line.summary.contains(" unit"))
  expect lines.map(line => line.finding) == ["undecided"]
  expect not lines[0].summary.contains("Most")
  expect lines[0].after.examples.any(example => example.value.contains("e"))
}

// Returns a release of 100 records or fewer, so that its sample has all of these prices.
fn priced(amounts: [F64]) -> SampledProfile {
  release(amounts.size, (i, _) => "'price':{amounts[i]}")
}

// Returns the factor and the summary for prices of i to this power, once they're multiplied.
fn scaled(power: Int, by: F64) -> Text {
  before = List.filled_by(100, i => F64((i + 1).pow(power)))
  after = before.map(price => price * by)
  lines = compare("buy", priced(before), priced(after), [])?.explanations else []
  [line] = lines else panic("there should be one finding")
  "{line.finding} {line.factor else 0.0}: {line.summary}"
}

test "a switch that's far from its factor is given its own ratio, and no unit" {
  expect scaled(1, 60.0)
    == "unit_changed 100: price is now about 60 times larger, but the unit is uncertain."
  expect scaled(2, 35.0)
    == "unit_changed 100: price is now about 35 times larger, but the unit is uncertain."
  expect scaled(2, 3_600.0)
    == "unit_changed 1000: price is now about 3,600 times larger, but the unit is uncertain."
  expect scaled(1, 1.0 / 60.0)
    == "unit_changed 0.01: price is now about 60 times smaller, but the unit is uncertain."
  expect scaled(2, each(100.0 / 1.5, 120.0, 150.0))
    == "unit_changed 100: price is now about 100 times larger, as if it switched from dollars to cents."
}

test "a ratio of any size is written to two significant digits" {
  ratios = [1.0, 3.46, 9.96, 34.9, 99.6, 3_649.0, 2.5e18, 3.6e30]
  expect ratios.map(ratio => to_two_digits(ratio.log10()))
    == ["1.0", "3.5", "10", "35", "100", "3,600", "2,500,000,000,000,000,000", "3.6e+30"]
}

type Power = Int where 1 <= it <= 3
type Drift = Int where 30 <= it <= 400  // The percentage of a known factor that the prices move by.
type Exponent = Int where -300 <= it <= 300

// One new price is also moved by 10 to the power `outlier`.
data Rescaling { power: Power, shift: Shift, drift: Drift, outlier: Exponent, has_refunds: Bool }

test "the ratio that a summary states is how far the amounts really moved" (
  rescaling: Rescaling,
  sales: Sales,
) {
  Rescaling { power, shift, drift, outlier, has_refunds } = rescaling
  factor = F64(10).powi(shift) * F64(drift) / 100.0
  before = List.filled_by(sales, i => F64((i + 1).pow(power)))
  after = List.filled_by(sales, i => {
    sign = if has_refunds and i % 3 == 0 { -1.0 } else { 1.0 }
    sign * before[i] * factor * if i == 0 { F64(10).powi(outlier) } else { 1.0 }
  })

  ratio = factor * F64(10).pow(F64(outlier) / F64(sales))

  for line in compare("buy", priced(before), priced(after), [])?.explanations else [] {
    known = line.factor else continue
    words = line.summary.words().list()
    times = words[4].replace(",", "").to_float() else panic("it's a number")
    stated = if words[6].starts_with("larger") { times } else { 1.0 / times }
    if max(ratio / known, known / ratio) > 1.500_001 {
      expect stated.is_near(ratio, 0.053 * ratio)
      expect (times.decimal_digits()?.0 else 100) < 100
      expect line.summary.contains("uncertain") and not line.summary.contains("cents")
    } else if max(ratio / known, known / ratio) < 1.499_999 {
      expect stated.is_near(known, 1e-9 * known) and not line.summary.contains("uncertain")
    }
  }
}

type Amount = Int where -1_000_000 <= it <= 1_000_000 and it != 0
type Amounts = List<Amount> where 1 <= it.size <= 8
type MovedPercent = Int where 25 <= it <= 100

// Some of the new amounts are just over 10 times beyond the old ones, times any of the `factors`.
// The rest can be anything.
data Leap { earlier: Amounts, factors: Amounts, rest: Amounts, percent: MovedPercent, is_up: Bool }

test "amounts that moved over tenfold are never passed over, and get a true line with an example" (
  leap: Leap,
  old_sales: Sales,
  new_sales: Sales,
) {
  before = List.filled_by(old_sales, i => F64(leap.earlier[i % leap.earlier.size]))
  sizes = before.map(amount => amount.abs()).sorted_by(size => size)
  (low, high) = (sizes[0] / 10.0, sizes[sizes.size - 1] * 10.0)
  after = List.filled_by(new_sales, i => {
    if 100 * i >= leap.percent * new_sales { return F64(leap.rest[i % leap.rest.size]) }
    factor = 1.001 * F64(leap.factors[i % leap.factors.size])
    if leap.is_up { high * factor } else { low / factor }
  })

  lines = compare("buy", priced(before), priced(after), [])?.explanations else []
  expect lines.size == 1 and lines[0].finding[..] is "unit_changed" | "undecided"

  shown = lines[0].after.examples.filter_map(example => example.value.to_float())
  expect shown.any(amount => not (low <= amount.abs() <= high))

  summary = lines[0].summary
  larger = after.count(amount => amount.abs() > high)
  smaller = after.count(amount => amount.abs() < low)
  expect not summary.contains("too few amounts")
  if summary.contains("over 10 times larger") { expect 5 * larger > new_sales }
  if summary.contains("over 10 times smaller") { expect 5 * smaller > new_sales }
  if summary.contains("Some of its amounts") { expect max(larger, smaller) < new_sales }
}

test "a renamed field's new type is that of its replacement" {
  expect wording(uniform(100, "'userId':7"), uniform(100, "'user_id':'ann'"))[1..] == [
    "renamed: userId was probably renamed to user_id: the names have the same words, and the values differ.",
    "type_changed: userId was number, and is now text.",
  ]
}

// Names that look like each other, or like a path. Each has its spelling in JSON and in a path.
table Key | in_json: Str | in_path: Str {
  plain   | "a"          | "a"
  longer  | "ab"         | "ab"
  dotted  | "a.a"        | `a\.a`
  indexed | "a[0]"       | `a\[0]`
  listed  | "a[]"        | `a\[]`
  slashed | `a\\`        | `a\\`
}

type Index = blank | first | later | star
type Step = member(Key) | item(Index)
type Steps = List<Step> where it.size <= 3
data Route { top: Key, steps: Steps }

fn Route.path(self) -> Text {
  @top.in_path
    + @steps
      .map(step => match step {
        :member(key) => ".{key.in_path}"
        :item(index) => "[{["", "0", "12", "*"][Int(index)]}]"
      })
      .join("")
}

// Returns a record's one member, which has a value at the end of this route.
fn Route.member(self) -> Text {
  var value = "1"
  for step in @steps.reversed() {
    value = if step is :member(key) { "\{'{key.in_json}':{value}}" } else { "[{value}]" }
  }

  "'{@top.in_json}':{value}"
}

fn Route.leads_to(self, field: Route) -> Bool {
  if @top != field.top or @steps.size > field.steps.size { return false }
  for i, step in @steps {
    if step != field.steps[i] and not (step is :item(_) and field.steps[i] is :item(_)) {
      return false
    }
  }

  true
}

// Each report is named for its position.
fn reports_on(paths: [Text]) -> List<Report> {
  List.filled_by(paths.size, i => Report {
    name: "r{i}",
    reads: Map.of_pairs([("buy", [paths[i]])]),
  })
}

// Returns the reports that are named when this member goes missing.
fn named_for(member: Str, paths: [Text]) -> List<Text> {
  compared = compare("buy", uniform(1, member), uniform(1, ""), reports_on(paths))
    else panic("both releases have records")
  compared.explanations[0].reports
}

test "a finding names every report that reads its field, and no other" (
  field: Route,
  other: Route,
) {
  var routes: List<Route> = [
    other,
    Route { ..field, top: other.top },
    Route { ..other, top: field.top },
  ]
  for size in 0..=field.steps.size { routes.push(Route { ..field, steps: field.steps[..size] }) }

  named = named_for(field.member(), routes.map(route => route.path()))
  for i, route in routes { expect named.has("r{i}") == route.leads_to(field) }
}

test "a path that's cut off or has any other index reads nothing" {
  expect named_for("'a':[1]", ["a[", "a[0", "a[-1]", "a[**]", "a[1*]", "a[ 0]", "a[i]", `a[0\]`])
    .is_empty()
  for member in ["'a.b':1", "'a[]':1"] { expect named_for(member, [`a\`]).is_empty() }
}

fn unmatched_in(before: SampledProfile?, after: SampledProfile?, reports: [Report]) -> List<Text>? {
  heading = compare("buy", before, after, reports)?.heading else panic("one release has records")
  heading.unmatched?.map(each => "{each.report} {each.path}")
}

test "a path is unmatched just if it leads to no field of either release" (
  earlier: Route,
  later: Route,
  other: Route,
) {
  routes: List<Route> = [earlier, later, other, Route { ..other, top: later.top }]
  var expected = List<Text>()
  for i, route in routes {
    if not route.leads_to(earlier) and not route.leads_to(later) {
      expected.push("r{i} {route.path()}")
    }
  }

  reports = reports_on(routes.map(route => route.path()))
  found = unmatched_in(uniform(1, earlier.member()), uniform(1, later.member()), reports)
  expect found == if expected.is_empty() { none } else { some(expected) }
}

test "unmatched paths are listed once, as declared, even if one release hasn't sent the event" {
  declared = [
    reports.parse("a", `{"buy":["z","id","b[0]","z","b[1]"],"view":["y"]}`),
    reports.parse("b", `{"buy":["z"]}`),
    reports.parse("c", `{"view":["x"]}`),
  ]
  sent = uniform(1, "'id':1")
  expected: List<Text> = ["a z", "a b[0]", "a b[1]", "b z"]
  expect unmatched_in(sent, sent, declared) == expected
  expect unmatched_in(sent, none, declared) == expected
  expect unmatched_in(none, sent, declared) == expected
}

test "no path is called unmatched if it may be a field that wasn't counted" {
  crowded = uniform(1, many_members(501))
  plain = uniform(1, "'id':1")
  expect unmatched_in(crowded, plain, reports_on(["typo"])) is none
  expect unmatched_in(plain, crowded, reports_on(["typo"])) is none
}

type Member = price | price_cents | cost | id
type Written = dollars | cents | numeral | word | flag | zero | empty | patchy | huge | list

// One record in `period` has the member.
data Habit { written: Written, period: Period }
type Period = Int where it is 1 | 2 | 50
type Length = Int where it is 1 | 99 | 100 | 130
data Site { habits: Map<Member, Habit>, records: Length }

fn Site.members(self, i: Int) -> Text {
  @habits
    .filter((_, habit) => i % habit.period == 0)
    .map(
      (member, habit) => "'{member}':" + match habit.written {
        :dollars => "{i + 5}.99"
        :cents => "{i + 5}99"
        :numeral => "'{i + 5}.99'"
        :word => "'w{i}'"
        :flag => "true"
        :zero => "0"
        :empty => "''"
        :patchy => if i % 3 == 0 { "'null'" } else { "'w{i}'" }
        :huge => "1e{300 + i}"
        :list => "[{i},'x']"
      }
    )
    .join(",")
}

// The proofs say nothing of a call that panics, or of the record that's said to lack a field.
test "any two releases can be compared, and what's shown is true of their records" (
  earlier: Site,
  later: Site,
) {
  set_time_limit(120s)
  before = release(earlier.records, (i, _) => earlier.members(i))
  after = release(later.records, (i, _) => later.members(i))
  expect wording(before, before) == ["0 findings."]

  compared = compare("buy", before, after, []) else panic("both releases have records")
  for line in compared.explanations {
    expect_true_of(earlier, line.field, line.before)
    expect_true_of(later, line.new_field else line.field, line.after)
    if line.summary.contains(" turned blank") {
      blanks = ["0", "", "null"]
      expect line.before.examples.any(example => not blanks.has(example.value))
      expect line.after.examples.any(example => blanks.has(example.value))
    }
  }
}

fn expect_true_of(site: Site, path: Str, shown: Side) {
  key = ProfileKey { source: "shop", release: "v", event: "buy" }
  sent = List.filled_by(site.records, i => {
    records.parse(key, object(site.members(i))).fields.get(path) else List()
  })

  expect shown.present == sent.count(found => not found.is_empty())
  expect shown.absent_from == sent.find_last_where(found => found.is_empty()).map(at => at + 1)
  for example in shown.examples {
    expect sent[example.record - 1].any(value => value.text == example.value)
  }
}
