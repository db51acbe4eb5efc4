import ./fixtures { compared, many_members, release, uniform }

test "a field that wasn't counted is shown with no count, and no record that's said to lack it" {
  crowded = release(101, (i, _) => if i == 0 { many_members(500) } else { "'price':1" })
  shown = side(crowded, "price", [])
  expect shown.present is none and shown.absent_from is none
}

test "a line about blanks shows a real old value and a new blank, even if they aren't typical" {
  seldom_real = release(100, (i, _) => if i == 0 { "'a':'x'" } else { "'a':''" })
  doubted = compared(seldom_real, uniform(100, "'a':''")).explanations[0]
  expect doubted.finding is :undecided
  expect doubted.before.examples.map(example => example.value) == ["", "x"]

  seldom_blank =
    release(100, (i, _) => if i == 0 { "'a':'null'" } else if i <= 80 { "'a':'x'" } else { "" })
  blanked = compared(uniform(100, "'a':'x'"), seldom_blank).explanations[0]
  expect blanked.finding is :blanked
  expect blanked.after.examples.map(example => example.value) == ["x", "null"]
}
