// Finds likely renames among the fields that vanished and those that appeared.
import ./evidence { Share }
import ./fields { SampledProfile }
import ./likeness { Likeness, ValueMatch }
import ./names { Name, NameMatch }
import ./pairing { Candidate }

pub type Confidence = high | medium

pub data Grounds { names: NameMatch, values: ValueMatch, confidence: Confidence }

pub data Rename { from: Text, to: Text, grounds: Grounds }

// Returns none if that's too little to suggest a rename.
table confidence(names: NameMatch, values: ValueMatch) -> Confidence? {
  :same or :but_for_unit or :close    | :same    => :high
  :same                               | :similar => :high
  :same                               | :unlike  => :medium
  :but_for_unit or :close or :related | :similar => :medium
  :related or :unlike                 | :same    => :medium
  _                                   | _        => none
}

data Traits { presence: Share, name: Name, values: Likeness }

pub spec fn are_one_to_one(renames: [Rename]) -> Bool {
  every i in 0..renames.size {
    every j in 0..i {
      renames[i].from != renames[j].from and renames[i].to != renames[j].to
    }
  }
}

// Each path has to be one of its release's fields.
pub fn find(
  before: SampledProfile,
  vanished: [Text],
  after: SampledProfile,
  appeared: [Text],
) -> List<Rename> {
  // **One replacement.** A vanished field gets at most one replacement, and no field replaces two.
  claim are_one_to_one(result)
  claim every rename in result { vanished.has(rename.from) and appeared.has(rename.to) }

  // A likely pair is only left out if one of its fields has been paired with another.
  claim every from in vanished {
    every to in appeared {
      if is_likely(before, from, after, to) {
        any rename in result { rename.from == from or rename.to == to }
      }
    }
  }

  old_traits = Map.of(vanished, path => (path, traits_of(before, path)))
  new_traits = Map.of(appeared, path => (path, traits_of(after, path)))
  var candidates = List<Candidate>()
  prove every path in vanished {
    identical(old_traits.get(path), some(traits_of(before, path)))
  }

  prove every path in appeared {
    identical(new_traits.get(path), some(traits_of(after, path)))
  }

  for i, from in vanished {
    for j, to in appeared {
      invariant every a in vanished[..i] {
        every b in appeared {
          if is_likely(before, a, after, b) {
            any c in candidates { c.vanished == a and c.replacement == b }
          }
        }
      }

      invariant every b in appeared[..j] {
        if is_likely(before, from, after, b) {
          any c in candidates { c.vanished == from and c.replacement == b }
        }
      }

      (_, score) = assess(old_traits[from], new_traits[to]) else continue
      candidates.push(Candidate { vanished: from, replacement: to, score })
    }
  }

  pairing.choose(candidates).map(pair => {
    (grounds, _) = assess(old_traits[pair.vanished], new_traits[pair.replacement])
      else panic("it was a candidate")
    Rename { from: pair.vanished, to: pair.replacement, grounds }
  })
}

// For claims: whether `find` takes this pair as a candidate.
pub fn is_likely(before: SampledProfile, from: Str, after: SampledProfile, to: Str) -> Bool {
  assess(traits_of(before, from), traits_of(after, to)) is not none
}

fn traits_of(release: SampledProfile, path: Str) -> Traits {
  Traits {
    presence: release.profile.presence(path) else panic("a sampled field has been counted"),
    name: Name(path),
    values: Likeness(release.fields[path]),
  }
}

// Returns the grounds for a rename and a score to rank it by, or none if it's unlikely.
fn assess(before: Traits, after: Traits) -> (Grounds, Int)? {
  if not before.presence.is_comparable_to(after.presence) { return none }
  names = before.name.compare(after.name)
  (values, shared_values) = before.values.compare(after.values)
  grounds = Grounds { names, values, confidence: try confidence(names, values) }

  // Two samples of one field overlap by a tenth more or less by chance. So the overlap earns its
  // points gradually, and a tenth is worth less than one word of the name.
  distance = if names is :same | :but_for_unit { 0 } else { before.name.distance(after.name) }
  points = names.points - 6 * distance + if values is :unlike { 0 } else { 30 }
  overlap = (100.0 * shared_values).to_int() else panic("shares are from 0 to 1")
  (grounds, 100 * points + 30 * overlap)
}
