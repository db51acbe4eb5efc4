// Parses a line into a request. README.md lists the commands.
import ./labels { Label, ProfileKey }
import ./records { Record }
import ./rejection { Rejection }

pub const max_line_size = 65_536

pub type Request = event(Record) | query(Query)

pub type Query = record(key: ProfileKey, number: Int)

pub fn parse(line: [u8]) -> Request {
  (command, arguments) = line.cut(' ')
  rest = arguments else []
  match command.utf8_lossy()[..] {
    "EVENT" => {
      (key, body) = parse_key(rest)
      :event(records.parse(key, body.utf8() else fail Rejection.record))
    }
    "RECORD" => {
      (key, number) = parse_key(rest)
      :query(:record(key, number.parse_digits(10) else fail Rejection.usage))
    }
    else => fail Rejection.unknown
  }
}

// Returns the three labels at the start of `words`, and what follows them.
fn parse_key(words: [u8]) -> (ProfileKey, [u8]) {
  (source, after_source) = parse_label(words)
  (release, after_release) = parse_label(after_source)
  (event, rest) = parse_label(after_release)
  (ProfileKey { source, release, event }, rest)
}

// Returns the label at the start of `words`, and what follows it.
fn parse_label(words: [u8]) -> (Label, [u8]) {
  if words.is_empty() { fail Rejection.usage }
  (word, rest) = words.cut(' ')
  text = word.utf8() else fail Rejection.label
  label = Label.of(text) else fail Rejection.label
  (label, rest else [])
}
