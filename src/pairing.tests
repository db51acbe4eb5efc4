fn candidates_of(rows: [(Text, Text, Int)]) -> List<Candidate> {
  rows.map(((vanished, replacement, score)) => Candidate { vanished, replacement, score })
}

test "the best pair is taken first, and the loser takes its second choice" {
  chosen = choose(candidates_of([("a", "x", 8), ("a", "y", 5), ("b", "x", 9), ("b", "y", 7)]))
  expect chosen == candidates_of([("b", "x", 9), ("a", "y", 5)])
}

type Few = Int where 0 <= it <= 2

test "ties are broken the same way in any order" (rows: List<(Few, Few, Few)>) {
  candidates = candidates_of(rows.map(((from, to, score)) => ("old{from}", "new{to}", Int(score))))
  expect choose(candidates) == choose(candidates.reversed())
}
