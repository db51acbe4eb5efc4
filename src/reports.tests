import ./fields { SampledProfile }
import ./fixtures { compared, many_members, uniform }

fn Report.depends_on(self, event: Str, field: Str) -> Bool {
  @reading(event)?.has_any(covering_paths(field)) else false
}

test "a report depends on the fields that it names, and on those inside them" {
  report = parse("sales", `{"buy":["price","items","user"],"view":[]}`)
  for field in ["price", "items[]", "items[].sku", "user.address.city"] {
    expect report.depends_on("buy", field)
  }

  for field in ["price_cents", "cart.price", "item", `user\.name`] {
    expect not report.depends_on("buy", field)
  }

  expect not report.depends_on("view", "price")
  expect not report.depends_on("refund", "price")
}

test "a report lists paths under the names of events" {
  body = each("", `{}`, `["price"]`, `{"buy":"price"}`, `{"add to cart":[]}`)
  expect parse("sales", body) fails Rejection.report
}

// ## The reports that a comparison names, and the paths that it calls unmatched

// Names that look like each other, or like a path. Each has its spelling in JSON and in a path.
table Key | in_json: Str | in_path: Str {
  plain   | "a"          | "a"
  longer  | "ab"         | "ab"
  dotted  | "a.a"        | `a\.a`
  indexed | "a[0]"       | `a\[0]`
  listed  | "a[]"        | `a\[]`
  slashed | `a\\`        | `a\\`
}

type Index = blank | first | later | star
type Step = member(Key) | item(Index)
type Steps = List<Step> where it.size <= 3
data Route { top: Key, steps: Steps }

fn Route.path(self) -> Text {
  @top.in_path
    + @steps
      .map(step => match step {
        :member(key) => ".{key.in_path}"
        :item(index) => "[{["", "0", "12", "*"][Int(index)]}]"
      })
      .join("")
}

// Returns a record's one member, which has a value at the end of this route.
fn Route.member(self) -> Text {
  var value = "1"
  for step in @steps.reversed() {
    value = if step is :member(key) { "\{'{key.in_json}':{value}}" } else { "[{value}]" }
  }

  "'{@top.in_json}':{value}"
}

fn Route.leads_to(self, field: Route) -> Bool {
  if @top != field.top or @steps.size > field.steps.size { return false }
  for i, step in @steps {
    if step != field.steps[i] and not (step is :item(_) and field.steps[i] is :item(_)) {
      return false
    }
  }

  true
}

// Each report is named for its position.
fn reports_on(paths: [Text]) -> List<Report> {
  List.filled_by(paths.size, i => Report {
    name: "r{i}",
    reads: Map.of_pairs([("buy", [paths[i]])]),
  })
}

// Returns the reports that are named when this member goes missing.
fn named_for(member: Str, paths: [Text]) -> List<Text> {
  compared(uniform(1, member), uniform(1, ""), reports_on(paths)).explanations[0].reports
}

test "a finding names every report that reads its field, and no other" (
  field: Route,
  other: Route,
) {
  var routes: List<Route> = [
    other,
    Route { ..field, top: other.top },
    Route { ..other, top: field.top },
  ]
  for size in 0..=field.steps.size { routes.push(Route { ..field, steps: field.steps[..size] }) }

  named = named_for(field.member(), routes.map(route => route.path()))
  for i, route in routes { expect named.has("r{i}") == route.leads_to(field) }
}

test "a path that's cut off or has any other index reads nothing" {
  expect named_for("'a':[1]", ["a[", "a[0", "a[-1]", "a[**]", "a[1*]", "a[ 0]", "a[i]", `a[0\]`])
    .is_empty()
  for member in ["'a.b':1", "'a[]':1"] { expect named_for(member, [`a\`]).is_empty() }
}

fn unmatched_in(before: SampledProfile?, after: SampledProfile?, reports: [Report]) -> List<Text>? {
  compared(before, after, reports).heading.unmatched?.map(each => "{each.report} {each.path}")
}

test "a path is unmatched just if it leads to no field of either release" (
  earlier: Route,
  later: Route,
  other: Route,
) {
  routes: List<Route> = [earlier, later, other, Route { ..other, top: later.top }]
  var expected = List<Text>()
  for i, route in routes {
    if not route.leads_to(earlier) and not route.leads_to(later) {
      expected.push("r{i} {route.path()}")
    }
  }

  reports = reports_on(routes.map(route => route.path()))
  found = unmatched_in(uniform(1, earlier.member()), uniform(1, later.member()), reports)
  expect found == if expected.is_empty() { none } else { some(expected) }
}

test "unmatched paths are listed once, as declared, even if one release hasn't sent the event" {
  declared = [
    parse("a", `{"buy":["z","id","b[0]","z","b[1]"],"view":["y"]}`),
    parse("b", `{"buy":["z"]}`),
    parse("c", `{"view":["x"]}`),
  ]
  sent = uniform(1, "'id':1")
  expected: List<Text> = ["a z", "a b[0]", "a b[1]", "b z"]
  expect unmatched_in(sent, sent, declared) == expected
  expect unmatched_in(sent, none, declared) == expected
  expect unmatched_in(none, sent, declared) == expected
}

test "no path is called unmatched if it may be a field that wasn't counted" {
  crowded = uniform(1, many_members(501))
  plain = uniform(1, "'id':1")
  expect unmatched_in(crowded, plain, reports_on(["typo"])) is none
  expect unmatched_in(plain, crowded, reports_on(["typo"])) is none
}
