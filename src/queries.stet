// The commands that read. Each sends its lines of JSON, and leaves the closing OK to its caller.
import json { Json }
import server/listener
import server/store
import ./explanations { EventComparison }
import ./fields { SampledProfile }
import ./labels { Label, ProfileKey, Scope }
import ./profiles { Profile }
import ./protocol { Query, Releases }
import ./rejection { Rejection }
import ./state { database, State }
import ./summaries

pub fn run(edit connection: listener.Connection, query: Query) {
  match query {
    :record(key, number) => {
      original = look_up(state => state.original(key, number)) else fail Rejection.missing
      connection.send("{original}\n")
    }
    :profiles(scope) => each_profile(scope, (key, profile) => {
      send_json(edit connection, summaries.of_profile(key, profile))
    })
    :profile(key) => {
      sampled = look_up(state => state.sampled_profile(key)) else fail Rejection.missing
      send_json(edit connection, summaries.of_profile(key, sampled.profile))
      for path in sampled.fields.keys().sorted() {
        send_json(edit connection, summaries.of_field(sampled.fields[path]))
      }
    }
    :compare(releases, event) => {
      for release in [releases.before, releases.after] {
        scope = Scope.release(releases.source, release)
        if look_up(state => state.next_profile(scope, none)) is none { fail Rejection.missing }
      }

      if event is some(name) { return send_comparison(edit connection, releases, name) }
      compare_all_events(edit connection, releases)
    }
    :reports(source) => for report in look_up(state => state.reports_of(source)) {
      send_json(edit connection, report)
    }
  }
}

// The old release's events come first, and then those that only the new one has sent.
fn compare_all_events(edit connection: listener.Connection, releases: Releases) {
  var compared = Set<Text>()
  for release in [releases.before, releases.after] {
    each_profile(:release(releases.source, release), (key, _) => {
      if compared.add(key.event) { send_comparison(edit connection, releases, key.event) }
    })
  }
}

fn send_comparison(edit connection: listener.Connection, releases: Releases, event: Label) {
  compared = look_up(state => compare_event(state, releases, event)) else fail Rejection.missing
  send_json(edit connection, compared.heading)
  for explanation in compared.explanations { send_json(edit connection, explanation) }
}

fn compare_event(state: State, releases: Releases, event: Label) -> EventComparison? {
  // **Separate releases.** The old side is what's saved for the old release, and the new side is
  // what's saved for the new one.
  claim any before: SampledProfile? {
    any after: SampledProfile? {
      state.is_saved_under(
        ProfileKey { source: releases.source, release: releases.before, event },
        before,
      )
        and state.is_saved_under(
          ProfileKey { source: releases.source, release: releases.after, event },
          after,
        )
        and explanations.is_account_of(result, before, after)
    }
  }

  old_key = ProfileKey { source: releases.source, release: releases.before, event }
  new_key = ProfileKey { source: releases.source, release: releases.after, event }
  explanations.compare(
    event,
    state.sampled_profile(old_key),
    state.sampled_profile(new_key),
    state.reports_of(releases.source),
  )
}

// Reads the profiles one at a time, so that a listing of any length takes little memory.
fn each_profile<E>(scope: Scope, visit: fn(ProfileKey, Profile) fails E) {
  var previous: ProfileKey? = none
  while look_up(state => state.next_profile(scope, previous)) is some((key, profile)) {
    visit(key, profile)
    previous = key
  }
}

fn send_json<T: Json>(edit connection: listener.Connection, line: T) {
  connection.send("{json.encode(line)}\n")
}

// Reads what has been saved, while other connections carry on.
fn look_up<T: Copy + Owned>(find: fn(State) -> T) -> T {
  store.read_state(database.state(), state => find(state))
}
