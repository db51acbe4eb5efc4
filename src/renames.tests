import random
import ./fixtures { release }

// Fields that hold the same sort of values, so that only their names tell them apart. Each has its
// old name and its new one.
const families: List<List<(Text, Text)>> = [
  [("billing.city", "Billing.city"), ("shipping.city", "Shipping.city")],
  [("billing.city", "billing_address.city"), ("shipping.city", "shipping_address.city")],
  [
    ("customer_home_address.city", "buyer_home_address.city"),
    ("customer_work_address.city", "buyer_work_address.city"),
  ],
  [("source", "utm_source"), ("first_source", "utm_first_source")],
  [("dim1", "dimension1"), ("dim2", "dimension2"), ("dim12", "dimension12")],
]

type Sort = choice(among: Int) | count(below: Int) | flag

fn Sort.draw(self, edit rng: random.Rng) -> Text {
  match self {
    :choice(among) => "'c{rng.below(among)}'"
    :count(below) => "{rng.below(below)}"
    :flag => "{rng.below(2) == 0}"
  }
}

fn member(path: Str, value: Str) -> Text {
  (name, rest) = path.cut('.')
  if rest is some(inner) { "'{name}':\{{member(inner, value)}}" } else { "'{name}':{value}" }
}

fn release_of(paths: [Text], sort: Sort, seed: Int) -> SampledProfile {
  release(100, (_, rng) => paths.map(path => member(path, sort.draw(edit rng))).join(","), seed)
}

test "where the values only differ by chance, each field is paired with its own new name" {
  family = each(families)
  sort = each(Sort.choice(3), Sort.choice(55), Sort.choice(1_000_000), Sort.count(55), Sort.flag)
  old_names = family.map(names => names.0)
  new_names = family.map(names => names.1)
  for seed in 0..10 {
    before = release_of(old_names, sort, seed)
    after = release_of(new_names, sort, seed + 100)
    found = find(before, old_names, after, new_names).map(rename => (rename.from, rename.to))
    expect found.sorted() == family.sorted()
  }
}

test "a field that kept its values beats a nearer name that didn't" {
  before = release(100, (i, _) => "'user_id':'u{i % 40}'")
  after = release(100, (i, _) => "'uid':'u{i % 40 + 10}','user_id_hash':'h{i % 40}'")
  expect find(before, ["user_id"], after, ["uid", "user_id_hash"]).map(rename => rename.to)
    == ["uid"]
}

test "where the names don't decide, amounts in the same unit beat those in another" {
  for seed in 0..10 {
    before =
      release(100, (_, rng) => "'cost':{1 + rng.below(99)},'fee':{1 + rng.below(99)}00", seed)
    after = release(
      100,
      (_, rng) => "'price':{1 + rng.below(99)},'tax':{1 + rng.below(99)}00",
      seed + 100,
    )
    found = find(before, ["cost", "fee"], after, ["price", "tax"])
    expect found.map(rename => "{rename.from} {rename.to}").sorted() == ["cost price", "fee tax"]
  }
}
