// Finds likely renames among the fields that vanished and those that appeared.
import ./evidence { Share }
import ./fields { SampledProfile }
import ./likeness { Likeness, ValueMatch }
import ./names { Name, NameMatch }
import ./pairing { Candidate }

pub type Confidence = high | medium

pub data Grounds { names: NameMatch, values: ValueMatch, confidence: Confidence }

pub data Rename { from: Text, to: Text, grounds: Grounds }

// Returns none if that's too little to suggest a rename.
table confidence(names: NameMatch, values: ValueMatch) -> Confidence? {
  :same or :close     | :same    => :high
  :same               | :similar => :high
  :same               | :unlike  => :medium
  :close or :related  | :similar => :medium
  :related or :unlike | :same    => :medium
  _                   | _        => none
}

data Traits { presence: Share, name: Name, values: Likeness }

// Each path has to be one of its release's fields.
pub fn find(
  before: SampledProfile,
  vanished: [Text],
  after: SampledProfile,
  appeared: [Text],
) -> List<Rename> {
  // **One replacement.** A vanished field gets at most one replacement, and no field replaces two.
  claim every i in 0..result.size {
    every j in 0..i {
      result[i].from != result[j].from and result[i].to != result[j].to
    }
  }

  claim every rename in result { vanished.has(rename.from) and appeared.has(rename.to) }

  old_traits = Map.of(vanished, path => (path, traits_of(before, path)))
  new_traits = Map.of(appeared, path => (path, traits_of(after, path)))
  var candidates = List<Candidate>()
  for from in vanished {
    for to in appeared {
      (_, score) = assess(old_traits[from], new_traits[to]) else continue
      candidates.push(Candidate { vanished: from, replacement: to, score })
    }
  }

  pairing.choose(candidates).map(pair => {
    (grounds, _) = assess(old_traits[pair.vanished], new_traits[pair.replacement])
      else panic("it was a candidate")
    Rename { from: pair.vanished, to: pair.replacement, grounds }
  })
}

fn traits_of(release: SampledProfile, path: Str) -> Traits {
  Traits {
    presence: release.profile.presence(path) else panic("a sampled field has been counted"),
    name: Name(path),
    values: Likeness(release.fields[path]),
  }
}

// Returns the grounds for a rename and a score to rank it by, or none if it's unlikely.
fn assess(before: Traits, after: Traits) -> (Grounds, Int)? {
  if not before.presence.is_comparable_to(after.presence) { return none }
  names = before.name.compare(after.name)
  (values, shared_values) = before.values.compare(after.values)
  grounds = Grounds { names, values, confidence: try confidence(names, values) }

  // This is worth at most 100, so it only ranks pairs that have the same points.
  detail = (50.0 * (before.name.shared_words(after.name) + shared_values)).to_int()
    else panic("shares are from 0 to 1")
  (grounds, 100 * (names.points + values.points) + detail)
}
