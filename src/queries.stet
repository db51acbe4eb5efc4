// The commands that read. Each sends its lines of JSON, and leaves the closing OK to its caller.
import json { Json }
import server/listener
import server/store
import ./event_comparisons { EventComparison }
import ./fields { SampledProfile }
import ./labels { Label, ProfileKey, Scope }
import ./profiles { Profile }
import ./protocol { Query, Releases }
import ./rejection { Rejection }
import ./reports { Report }
import ./state { database, State }
import ./summaries
import ./verdicts { Objections, Traffic, Verdict }

pub fn run(edit connection: listener.Connection, query: Query) {
  match query {
    :record(key, number) => {
      original = look_up(state => state.original(key, number)) else fail Rejection.missing
      connection.send("{original}\n")
    }
    :profiles(scope) => each_profile(scope, (key, profile) => {
      send_json(edit connection, summaries.of_profile(key, profile))
    })
    :profile(key) => {
      sampled = look_up(state => state.sampled_profile(key)) else fail Rejection.missing
      send_json(edit connection, summaries.of_profile(key, sampled.profile))
      for path in sampled.fields.keys().sorted() {
        send_json(edit connection, summaries.of_field(sampled.fields[path]))
      }
    }
    :compare(releases, event) => {
      for release in [releases.before, releases.after] {
        scope = Scope.release(releases.source, release)
        if look_up(state => state.next_profile(scope, none)) is none { fail Rejection.missing }
      }

      if event is some(name) { return send_comparison(edit connection, releases, name) }
      compare_all_events(edit connection, releases)
    }
    :check(releases, report) => for verdict in check(releases, report) {
      send_json(edit connection, verdict)
    }
    :reports(source) => for report in look_up(state => state.reports_of(source)) {
      send_json(edit connection, report)
    }
  }
}

// The old release's events come first, and then those that only the new one has sent.
fn compare_all_events(edit connection: listener.Connection, releases: Releases) {
  var compared = Set<Text>()
  for release in [releases.before, releases.after] {
    each_profile(:release(releases.source, release), (key, _) => {
      if compared.add(key.event) { send_comparison(edit connection, releases, key.event) }
    })
  }
}

fn send_comparison(edit connection: listener.Connection, releases: Releases, event: Label) {
  compared = look_up(
    state => compare_event(state, releases, event, state.reports_of(releases.source))
  ) else fail Rejection.missing
  send_json(edit connection, compared.heading)
  for explanation in compared.explanations { send_json(edit connection, explanation) }
}

fn compare_event(
  state: State,
  releases: Releases,
  event: Label,
  reports: [Report],
) -> EventComparison? {
  // **Separate releases.** The old side is what's saved for the old release, and the new side is
  // what's saved for the new one.
  claim any before: SampledProfile? {
    any after: SampledProfile? {
      state.is_saved_under(
        ProfileKey { source: releases.source, release: releases.before, event },
        before,
      )
        and state.is_saved_under(
          ProfileKey { source: releases.source, release: releases.after, event },
          after,
        )
        and event_comparisons.is_account_of(result, before, after)
    }
  }

  old_key = ProfileKey { source: releases.source, release: releases.before, event }
  new_key = ProfileKey { source: releases.source, release: releases.after, event }
  event_comparisons.compare(
    event,
    state.sampled_profile(old_key),
    state.sampled_profile(new_key),
    reports,
  )
}

// Every read is of one snapshot, so that the counts add up while more records arrive. Each event is
// compared just once, however many reports read it.
fn check(releases: Releases, name: Label?) -> List<Verdict> {
  snapshot = database.state()
  before = records_by_event(snapshot, releases.source, releases.before)
  after = records_by_event(snapshot, releases.source, releases.after)
  if before.is_empty() or after.is_empty() { fail Rejection.missing }

  reports: List<Report> = if name is some(wanted) {
    [
      look_up_in(snapshot, state => state.report(releases.source, wanted))
        else fail Rejection.missing,
    ]
  } else {
    look_up_in(snapshot, state => state.reports_of(releases.source))
  }

  traffic = Traffic(before, after)
  var events = Map<Text, Objections>()
  for event in before.keys() + after.keys() {
    if events.has(event) or not reports.any(report => report.reads.has(event)) { continue }
    compared = look_up_in(snapshot, state => compare_event(state, releases, event, reports))
      else panic("one of the releases has sent it")
    events[event] = verdicts.objections(compared, traffic)
  }

  verdicts.judge_all(reports, events)
}

fn records_by_event(snapshot: Frozen<State>, source: Label, release: Label) -> Map<Label, Size> {
  scope = Scope.release(source, release)
  var counts = Map<Label, Size>(), previous: ProfileKey? = none
  while look_up_in(snapshot, state => state.next_profile(scope, previous)) is some((key, profile)) {
    counts[key.event] = profile.records
    previous = key
  }

  counts
}

// Reads the profiles one at a time, so that a listing of any length takes little memory.
fn each_profile<E>(scope: Scope, visit: fn(ProfileKey, Profile) fails E) {
  var previous: ProfileKey? = none
  while look_up(state => state.next_profile(scope, previous)) is some((key, profile)) {
    visit(key, profile)
    previous = key
  }
}

fn send_json<T: Json>(edit connection: listener.Connection, line: T) {
  connection.send("{json.encode(line)}\n")
}

// Reads what has been saved, while other connections carry on.
fn look_up<T: Copy + Owned>(find: fn(State) -> T) -> T { look_up_in(database.state(), find) }

fn look_up_in<T: Copy + Owned>(snapshot: Frozen<State>, find: fn(State) -> T) -> T {
  store.read_state(snapshot, state => find(state))
}
