// Handles one connection. A write gets its reply only once it's on disk.
import error
import net
import server/auth_throttle
import server/config
import server/listener
import server/rules
import server/saved_state
import ./access { Caller }
import ./labels { Label }
import ./protocol { Request }
import ./queries
import ./records { Record }
import ./rejection { Rejection }
import ./reports { Report }
import ./state { database, Outcome, State }

pub const options: listener.Options = listener.Options {
  idle_timeout: 5m,
  request_read_timeout: 30s,
  shutdown_timeout: 4s,
  files_per_connection: 0,
  memory_per_connection: 16 * protocol.max_line_size,
}

const max_sign_in_size = 1_024
const max_batch_size = 100  // Other writers wait while a batch is counted.

pub fn handle_connection(edit connection: listener.Connection, tokens: config.Tokens, quota: Int) {
  // **Separate clients.** Only an analyst's connection reads the store or changes a report.
  claim before saved_state.Database.state(_) { last sign_in returned :analyst }
  claim before declare_report(_, _) { last sign_in returned :analyst }
  claim before retire_report(_, _) { last sign_in returned :analyst }

  // A record is only saved for the source that signed in.
  claim before save_records(batch, _) {
    last sign_in returned :source(own) and every record in batch { record.key.source == own }
  }

  // **Short turns.** Other writers wait while a batch is saved, so its size is limited.
  claim before save_records(batch, _) { batch.sum(record => record.original.size) <= 65_536 }

  // There's no other way to make those changes.
  claim never uses saved_state.Database.change except [save_records, declare_report, retire_report]
  claim never uses State.collect except [save_records]
  claim never uses State.declare_report except [declare_report]
  claim never uses State.retire_report except [retire_report]

  connection.mark_idle()  // A shutdown doesn't wait for a connection that is between requests.
  caller = sign_in(edit connection, tokens) catch Rejection(reason) {
    return connection.send(reason.reply())
  }

  connection.send("OK\n")
  loop {
    connection.mark_idle()
    serve_request(edit connection, caller, quota) catch e {
      match e {
        Rejection(reason) => {
          connection.send(reason.reply())
          if reason.ends_connection { return }
        }
        error.Error(failure) => {
          Log.line("the store failed: {failure}")
          return connection.send("ERR down the store failed, and a write may have been saved\n")
        }
        listener.EndReason(reason) => fail reason
      }
    }
  }
}

fn sign_in(edit connection: listener.Connection, tokens: config.Tokens) -> Caller {
  claim if succeeds {
    last auth_throttle.verify_token_text returned :valid(name)
      and access.caller_named(name) == some(result)
  }

  line = connection.read_line(max_sign_in_size) catch :too_long { fail Rejection.auth }
  token = line.utf8()?.strip_prefix("AUTH ") else fail Rejection.auth
  match auth_throttle.verify_token_text(connection.socket, token, tokens) {
    :valid(name) => access.caller_named(name) else panic("the names were checked at startup")
    :invalid => fail Rejection.auth
    :try_later => fail Rejection.busy
  }
}

fn serve_request(edit connection: listener.Connection, caller: Caller, quota: Int) {
  line = connection.read_line(protocol.max_line_size) catch :too_long {
    connection.skip_line()
    fail Rejection.too_long
  }

  match allowed_request(caller, line) {
    :event(first) => {
      batch = gather_batch(edit connection, caller, first)
      for outcome in save_records(batch, quota) { connection.send(reply_to(outcome)) }
    }
    :declare_report(source, report) => {
      declare_report(source, report)
      connection.send("OK\n")
    }
    :retire_report(source, name) => {
      retire_report(source, name)
      connection.send("OK\n")
    }
    :query(query) => {
      queries.run(edit connection, query)
      connection.send("OK\n")
    }
  }
}

fn reply_to(outcome: Outcome) -> Text {
  match outcome {
    :saved(number) | :resent(number) => "OK {number}\n"
    :conflict => Rejection.conflict.reply()
    :over_quota => Rejection.quota.reply()
  }
}

fn save_records(batch: [Record], quota: Int) -> List<Outcome> {
  claim before State.collect_batch(_, given, _, _) { identical(given, batch) }
  claim never uses State.collect except [State.collect_batch]
  claim if succeeds {
    any State.collect_batch(_, _, _, _) returned outcomes { outcomes == result }
  }

  database.change(rules.no_caller(), (state, tx) => state.collect_batch(batch, quota, tx.now))
}

fn declare_report(source: Label, report: Report) {
  database.change(rules.no_caller(), (state, _) => state.declare_report(source, report))
}

fn retire_report(source: Label, name: Label) {
  database.change(rules.no_caller(), (state, _) => state.retire_report(source, name))
}

// Takes the records that have already arrived behind `first`, so that one sync saves them all. It
// never waits, and leaves any other line for `serve_request` to answer in its turn.
fn gather_batch(
  edit connection: listener.Connection,
  caller: Caller,
  take first: Record,
) -> List<Record> {
  claim result.sum(record => record.original.size) <= max(first.original.size, 65_536)

  var bytes = first.original.size, batch: List<Record> = [first]
  while batch.size < max_batch_size and connection.buffered().find('\n') is some(end) {
    invariant batch.sum(record => record.original.size)
      <= bytes
      <= max(old first.original.size, 65_536)

    bytes += end
    if bytes > protocol.max_line_size { break }
    line = connection.buffered()[..end]
    :event(record) =
      (allowed_request(caller, line.strip_suffix("\r") else line) catch _ { break }) else break
    batch.push(record)
    connection.skip(end + 1)
  }

  batch
}

fn allowed_request(caller: Caller, line: [u8]) -> Request {
  request = protocol.parse(line)
  access.check(caller, request)
  request
}

pub fn send_goodbye(socket: net.Conn, reason: listener.EndReason) {
  match reason {
    :full => _ = Net.write(socket, "ERR busy the server has no room for this connection\n")
    :draining | :idle | :too_long | :stopped(_) | :closed | :aborted => {}
  }
}
