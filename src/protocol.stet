// Parses a line into a request. README.md lists the commands.
import ./labels { Label, ProfileKey, Scope }
import ./records { Record }
import ./rejection { Rejection }
import ./reports { Report }

pub const max_line_size = 65_536

pub type Request =
  | event(Record)
  | declare_report(source: Label, report: Report)
  | retire_report(source: Label, name: Label)
  | query(Query)

pub type Query =
  | record(key: ProfileKey, number: Int)
  | profiles(Scope)
  | profile(ProfileKey)
  | compare(releases: Releases, event: Label?)
  | check(releases: Releases, report: Label?)
  | reports(source: Label)

pub data Releases { source: Label, before: Label, after: Label }

pub fn parse(line: [u8]) -> Request {
  // A record's labels and text are just those of its line, in that order.
  claim if succeeds and result is :event(record) { line == "EVENT ".bytes + spelling(record) }

  (command, rest) = line.cut(' ')
  arguments = rest else []
  match command.utf8_lossy()[..] {
    "EVENT" => :event(parse_event(arguments))
    "RECORD" => match arguments.words().list() {
      [source, release, event, number] => :query(
        :record(
          parse_key(source, release, event),
          number.parse_digits(10) else fail Rejection.usage,
        )
      )
      else => fail Rejection.usage
    }
    "PROFILES" => match arguments.words().map(word => parse_label(word)) {
      [] => :query(:profiles(:everything))
      [source] => :query(:profiles(:source(source)))
      [source, release] => :query(:profiles(:release(source, release)))
      else => fail Rejection.usage
    }
    "PROFILE" => match arguments.words().list() {
      [source, release, event] => :query(:profile(parse_key(source, release, event)))
      else => fail Rejection.usage
    }
    "COMPARE" => match arguments.words().map(word => parse_label(word)) {
      [source, before, after] => :query(:compare(Releases { source, before, after }, none))
      [source, before, after, event] => :query(:compare(Releases { source, before, after }, event))
      else => fail Rejection.usage
    }
    "CHECK" => match arguments.words().map(word => parse_label(word)) {
      [source, before, after] => :query(:check(Releases { source, before, after }, none))
      [source, before, after, report] => :query(:check(Releases { source, before, after }, report))
      else => fail Rejection.usage
    }
    "REPORT" => {
      (source, after_source) = first_word(arguments)
      (name, body) = first_word(after_source)
      :declare_report(parse_label(source), reports.parse(parse_label(name), body))
    }
    "RETIRE" => match arguments.words().map(word => parse_label(word)) {
      [source, name] => :retire_report(source, name)
      else => fail Rejection.usage
    }
    "REPORTS" => match arguments.words().map(word => parse_label(word)) {
      [source] => :query(:reports(source))
      else => fail Rejection.usage
    }
    else => fail Rejection.unknown
  }
}

spec fn spelling(record: Record) -> [u8] {
  ProfileKey { source, release, event } = record.key
  source.bytes + [' '] + release.bytes + [' '] + event.bytes + [' '] + record.original.bytes
}

fn parse_event(arguments: [u8]) -> Record {
  claim if succeeds { arguments == spelling(result) }

  (source, after_source) = first_word(arguments)
  (release, after_release) = first_word(after_source)
  (event, body) = first_word(after_release)
  records.parse(parse_key(source, release, event), body.utf8() else fail Rejection.record)
}

// Returns the first word, and all that follows the space after it.
fn first_word(arguments: [u8]) -> ([u8], [u8]) {
  if arguments.is_empty() { fail Rejection.usage }
  (word, rest) = arguments.cut(' ')
  (word, rest else [])
}

fn parse_key(source: [u8], release: [u8], event: [u8]) -> ProfileKey {
  ProfileKey {
    source: parse_label(source),
    release: parse_label(release),
    event: parse_label(event),
  }
}

fn parse_label(word: [u8]) -> Label {
  text = word.utf8() else fail Rejection.label
  Label.of(text) else fail Rejection.label
}
