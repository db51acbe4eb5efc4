import random
import ./fixtures { release }

type Sort =
  | country
  | device
  | email
  | uuid
  | dollars
  | dollars_as_text
  | cents
  | millis
  | flag
  | count

fn value_of(sort: Sort, edit rng: random.Rng) -> Text {
  cents = 500 + rng.below(9_000)
  match sort {
    :country => "'{["US", "US", "DE", "FR"][rng.below(4)]}'"
    :device => "'{["phone", "desktop"][rng.below(2)]}'"
    :email => "'user{rng.below(1_000_000)}@mail.com'"
    :uuid => "'{rng.below(1 << 32).hex(8)}-{rng.below(1 << 16).hex(4)}'"
    :dollars => (F64(cents) / 100.0).to_fixed(2)
    :dollars_as_text => "'{(F64(cents) / 100.0).to_fixed(2)}'"
    :cents => "{cents}"
    :millis => "{1_800_000_000_000 + cents}"
    :flag => "{cents % 2 == 0}"
    :count => "{1 + cents % 4}"
  }
}

fn match_of(first: Sort, second: Sort) -> ValueMatch {
  before = release(100, (_, rng) => "'a':{value_of(first, edit rng)}")
  after = release(100, (_, rng) => "'a':{value_of(second, edit rng)}", seed: 2)
  Likeness(before.fields["a"]).compare(Likeness(after.fields["a"])).0
}

test "telling values match" {
  expect match_of(:country, :country) == :same
  expect match_of(:dollars, :dollars) == :same
  expect match_of(:dollars, :dollars_as_text) == :same
}

test "flags, small counts, ids and rescaled amounts are only similar" {
  for sort in [Sort.flag, Sort.count, Sort.email, Sort.uuid] {
    expect match_of(sort, sort) == :similar
  }

  expect match_of(:dollars, :cents) == :similar
}

test "other things differ" {
  expect match_of(:country, :device) == :unlike
  expect match_of(:email, :uuid) == :unlike
  expect match_of(:cents, :millis) == :unlike
  expect match_of(:flag, :count) == :unlike
}
