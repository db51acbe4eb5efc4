// The commands that read. Each sends its lines of JSON, and leaves the closing OK to its caller.
import json { Json }
import server/listener
import server/store
import ./labels { ProfileKey, Scope }
import ./profiles { Profile }
import ./protocol { Query }
import ./rejection { Rejection }
import ./state { database, State }
import ./summaries

pub fn run(edit connection: listener.Connection, query: Query) {
  match query {
    :record(key, number) => {
      original = look_up(state => state.original(key, number)) else fail Rejection.missing
      connection.send("{original}\n")
    }
    :profiles(scope) => each_profile(scope, (key, profile) => {
      send_json(edit connection, summaries.of_profile(key, profile))
    })
    :profile(key) => {
      sampled = look_up(state => state.sampled_profile(key)) else fail Rejection.missing
      send_json(edit connection, summaries.of_profile(key, sampled.profile))
      for path in sampled.fields.keys().sorted() {
        send_json(edit connection, summaries.of_field(sampled.fields[path]))
      }
    }
  }
}

// Reads the profiles one at a time, so that a listing of any length takes little memory.
fn each_profile<E>(scope: Scope, visit: fn(ProfileKey, Profile) fails E) {
  var previous: ProfileKey? = none
  while look_up(state => state.next_profile(scope, previous)) is some((key, profile)) {
    visit(key, profile)
    previous = key
  }
}

fn send_json<T: Json>(edit connection: listener.Connection, line: T) {
  connection.send("{json.encode(line)}\n")
}

// Reads what has been saved, while other connections carry on.
fn look_up<T: Copy + Owned>(find: fn(State) -> T) -> T {
  store.read_state(database.state(), state => find(state))
}
