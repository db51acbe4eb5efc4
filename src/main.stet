// TOKENS=source.LABEL:TOKEN,analyst.NAME:TOKEN collector --listen HOST:PORT
//   [--data DIR] [--quota-mb N]
//
// Collects tracking events, and reports how their fields changed between two releases. README.md
// lists the commands.
import cli
import net
import system
import tasks
import server/config
import server/listener
import server/saved_state
import server/saved_state_disk
import ./access
import ./state { database }
import ./talk

// Only a connection's handler reads or changes what's saved, so its claims cover every request.
claim never uses saved_state.Database.state except [talk.handle_connection]
claim never uses saved_state.Database.change except [talk.handle_connection]

type Megabytes = Int where 1 <= it <= 1_000_000_000

data Options is cli.Cli {
  listen: net.Address,           // where clients connect
  data: cli.File?,               // the folder that holds the records (data by default)
  quota_mb: Megabytes = 50_000,  // how many megabytes each source may be charged in all
}

fn run_listener(options: Options, tokens: config.Tokens) {
  address = options.listen
  has_listened = listener.serve(
    address.host,
    address.port,
    talk.options,
    port => Console.line("listening on {address.line_with_port(port)}"),
    connection => talk.handle_connection(edit connection, tokens, options.quota_mb * 1_000_000),
    talk.send_goodbye,
  )
  if not has_listened { tasks.quit(1) }
}

// The exit code is 2 for a bad setting, 3 if the data is in use, 4 if it's damaged, and 1 for any
// other failure.
fn main() {
  system.private_file_modes()  // so that this machine's other users can't read the records
  options = cli.read<Options>("collector")
  tokens = access.read_tokens()
  data: Path = options.data?.path() else "data"
  with saved_state.Store = saved_state_disk.open_in(database, data) {
    database.upkeep().run(() => run_listener(options, tokens))
  }
}
