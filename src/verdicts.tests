import ./fields { SampledProfile }
import ./fixtures { many_members, object, release, uniform }
import ./reports

// Returns the verdict on a report that reads these paths of one event.
fn verdict_on(
  paths: Str,
  before: SampledProfile?,
  after: SampledProfile?,
  traffic: Traffic = Traffic { before: 1_000, after: 1_000 },
) -> Verdict {
  declared = [reports.parse("sales", object("'buy':[{paths}]"))]
  var events = Map<Text, Objections>()
  if event_comparisons.compare("buy", before, after, declared) is some(compared) {
    events["buy"] = objections(compared, traffic)
  }

  judge(declared[0], events)
}

fn Verdict.brief(self) -> Text {
  "{@status}:"
    + @reasons.map(reason => " {reason.why}{reason.field.map(path => "({path})") else ""}").join("")
}

test "a report is broken by each finding about a field that it reads, but not by a doubt or a new field" {
  before = release(200, (i, _) => {
    "'blank':1,'cur':'USD','gone':true,'id':7,'less':1,'price':5{if i == 0 { ",'rare':'x'" } else { "" }}"
  })

  after = release(200, (i, _) => {
    "'blank':0,'currency':'USD','id':'7','new':'x','price':500{if i < 120 { ",'less':1" } else { "" }}"
  })

  for (paths, expected) in [
    ("'blank'", "broken: blanked(blank)"),
    ("'currency'", "broken: renamed(cur)"),
    ("'gone'", "broken: missing(gone)"),
    ("'id'", "broken: type_changed(id)"),
    ("'less'", "broken: rarer(less)"),
    ("'price'", "broken: unit_changed(price)"),
    ("'rare'", "unsure: undecided(rare)"),
    ("'new'", "ok:"),
    ("", "ok:"),
    (
      "'z[0]','rare','y','id','z[0]'",
      "broken: type_changed(id) undecided(rare) unmatched(z[0]) unmatched(y)",
    ),
  ] {
    expect verdict_on(paths, before, after).brief() == expected
  }
}

test "a report is unsure until both releases have 100 records of its event" {
  (few, enough) = (uniform(99, "'id':7"), uniform(100, "'id':7"))
  expect verdict_on("'id'", enough, enough).brief() == "ok:"
  expect verdict_on("'id'", few, enough).brief() == "unsure: too_few"
  expect verdict_on("'id'", enough, few).brief() == "unsure: too_few"
  expect verdict_on("'id','typo'", none, enough).brief() == "unsure: too_few unmatched(typo)"
  expect verdict_on("'id'", none, none).brief() == "unsure: too_few"
  expect verdict_on("'id'", few, uniform(99, "'id':'7'")).brief()
    == "broken: too_few type_changed(id)"
}

test "an event is only missing if it would have been seen among the new release's records" {
  for (records, before, after, expected) in [
    (100, 1_000, 200, "broken: event_missing"),
    (100, 1_000, 141, "broken: event_missing"),
    (100, 1_000, 140, "unsure: too_few"),
    (100, 100, 0, "unsure: too_few"),
    (50, 100, 100, "broken: event_missing"),
    (50, 99, 1_000_000, "unsure: too_few"),
    (16, 100, 1_000_000, "unsure: too_few"),
  ] {
    expect verdict_on("", uniform(records, ""), none, Traffic { before, after }).brief() == expected
  }
}

test "events that only the new release has sent aren't part of its traffic" {
  before = Map.of_pairs<Label, Size>([("buy", 100), ("view", 900)])
  after = Map.of_pairs<Label, Size>([("scroll", 5_000), ("view", 199)])
  expect Traffic(before, after) == Traffic { before: 1_000, after: 199 }
}

test "uncounted fields in either release make a report unsure" {
  crowded = uniform(100, many_members(501))
  plain = uniform(100, "'sku0':1")
  expect verdict_on("'sku0'", crowded, plain).brief() == "unsure: uncounted"
  expect verdict_on("'sku0'", plain, crowded).brief() == "unsure: uncounted"
  expect verdict_on("'sku0'", none, crowded).brief() == "unsure: too_few uncounted"
  expect verdict_on("'sku0'", crowded, none).brief() == "broken: event_missing uncounted"
}

test "each reason is worded with its evidence" {
  expect verdict_on("'typo'", uniform(100, ""), none).reasons.map(reason => reason.summary) == [
    "buy is no longer sent. It was 100 of the old release's 1000 records, and the new one has sent 1000 records of the same events.",
    "typo matches no field that either release has sent.",
  ]
  expect verdict_on("", uniform(20, ""), uniform(30, "")).reasons[0].summary
    == "buy has 20 old records and 30 new ones, and each release needs 100."
}
