// Handles one connection. A write gets its reply only once it's on disk.
import error
import net
import server/listener
import server/rules
import ./protocol
import ./queries
import ./rejection { Rejection }
import ./state { database }

pub const options: listener.Options = listener.Options {
  idle_timeout: 5m,
  request_read_timeout: 30s,
  shutdown_timeout: 4s,
  files_per_connection: 0,
  memory_per_connection: 16 * protocol.max_line_size,
}

pub fn handle_connection(edit connection: listener.Connection) {
  loop {
    connection.mark_idle()  // A shutdown doesn't wait for a connection that is between requests.
    serve_request(edit connection) catch e {
      match e {
        Rejection(reason) => {
          connection.send("ERR {reason.name} {reason.message}\n")
          if reason.ends_connection { return }
        }
        error.Error(failure) => {
          Log.line("the store failed: {failure}")
          return connection.send("ERR down the store failed, and a write may have been saved\n")
        }
        listener.EndReason(reason) => fail reason
      }
    }
  }
}

fn serve_request(edit connection: listener.Connection) {
  line = connection.read_line(protocol.max_line_size) catch :too_long {
    connection.skip_line()
    fail Rejection.too_long
  }

  match protocol.parse(line) {
    :event(record) => {
      number = database.change(rules.no_caller(), (state, tx) => state.collect(record, tx.now))
      connection.send("OK {number}\n")
    }
    :declare_report(source, report) => {
      database.change(rules.no_caller(), (state, _) => state.declare_report(source, report))
      connection.send("OK\n")
    }
    :retire_report(source, name) => {
      database.change(rules.no_caller(), (state, _) => state.retire_report(source, name))
      connection.send("OK\n")
    }
    :query(query) => {
      queries.run(edit connection, query)
      connection.send("OK\n")
    }
  }
}

pub fn send_goodbye(socket: net.Conn, reason: listener.EndReason) {
  match reason {
    :full => _ = Net.write(socket, "ERR busy the server has no room for this connection\n")
    :draining | :idle | :too_long | :stopped(_) | :closed | :aborted => {}
  }
}
