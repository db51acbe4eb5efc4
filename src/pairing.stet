// Chooses which new field replaced which vanished one.

// The paths are borrowed, since 500 fields on each side can make 250,000 candidates.
pub data Candidate { vanished: Str, replacement: Str, score: Int }

pub spec fn competes(a: Candidate, b: Candidate) -> Bool {
  a.vanished == b.vanished or a.replacement == b.replacement
}

// Takes the best candidates first. Ties go by the paths, so the order of arrival doesn't matter.
pub fn choose(candidates: [Candidate]) -> List<Candidate> {
  // **One replacement.** A vanished field gets at most one replacement, and no field replaces two.
  claim every i in 0..result.size {
    every j in 0..i { not competes(result[i], result[j]) }
  }

  // Nothing is made up, and a candidate only loses to a rival that's at least as good.
  claim every pair in result { candidates.has(pair) }
  claim every candidate in candidates {
    any pair in result { competes(pair, candidate) and pair.score >= candidate.score }
  }

  ranked = candidates
    .sorted_by(each => (each.vanished[..], each.replacement[..]))
    .sorted_by(each => -each.score)
  var pairs = List<Candidate>(), paired = Set<Text>(), used = Set<Text>()
  for at, candidate in ranked {
    invariant every path: Text {
      paired.has(path) == any pair in pairs { pair.vanished == path }
    }

    invariant every path: Text {
      used.has(path) == any pair in pairs { pair.replacement == path }
    }

    invariant every pair in pairs {
      every later in ranked[at..] { pair.score >= later.score }
    }

    invariant every earlier in ranked[..at] {
      any pair in pairs { competes(pair, earlier) and pair.score >= earlier.score }
    }

    if paired.has(candidate.vanished) or used.has(candidate.replacement) { continue }
    paired.add(candidate.vanished)
    used.add(candidate.replacement)
    pairs.push(candidate)
  }

  pairs
}
