// The commands that read. Each sends its lines of JSON, and leaves the closing OK to its caller.
import server/listener
import server/store
import ./protocol { Query }
import ./rejection { Rejection }
import ./state { database, State }

pub fn run(edit connection: listener.Connection, query: Query) {
  match query {
    :record(key, number) => {
      original = look_up(state => state.original(key, number)) else fail Rejection.missing
      connection.send("{original}\n")
    }
  }
}

// Reads what has been saved, while other connections carry on.
fn look_up<T: Copy + Owned>(find: fn(State) -> T) -> T {
  store.read_state(database.state(), state => find(state))
}
