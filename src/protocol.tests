test "a command with too few or too many arguments is refused" {
  line = each(
    "EVENT",
    "RECORD a b c",
    "RECORD a b c 1 2",
    "RECORD a b c -1",
    "RECORD a b c 9223372036854775808",
    "PROFILES a b c",
    "PROFILE a b",
    "PROFILE a b c d",
    "COMPARE a b",
    "COMPARE a b c d e",
    "CHECK a b",
    "CHECK a b c d e",
    "REPORT a",
    "RETIRE a",
    "RETIRE a b c",
    "REPORTS",
    "REPORTS a b",
  )
  expect parse(line) fails Rejection.usage
}

// Mending the bytes would rewrite the original, or merge two releases.
test "a label or a record that isn't UTF-8 is refused" {
  expect parse(concat(["EVENT shop v", [0xff], " buy \{}"])) fails Rejection.label
  expect parse(concat([`EVENT shop v1 buy {"a":"`, [0xff], `"}`])) fails Rejection.record
}
