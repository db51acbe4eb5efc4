import server/scenarios { write_bytes_until }

const record_count = 200

fn large_line() -> Text { "EVENT shop v1 buy \{{" ".repeat(29_998)}}\n" }

// Replies with the size of each batch. How much has already arrived is usually up to the network,
// so this first waits until more records have than a batch may hold.
fn send_batch_sizes(edit connection: listener.Connection) {
  var left = record_count
  while left > 0 {
    _ = connection.peek(min(left, 4) * large_line().size)
    line = connection.read_line(protocol.max_line_size)
    :event(first) = (protocol.parse(line) catch _ { return }) else return
    batch = gather_batch(edit connection, :source("shop"), first)
    left -= batch.size
    connection.send("{batch.size}")
  }

  connection.send("\n")
}

fn serve_batch_sizes() -> u8 {
  _ = listener.serve(
    "127.0.0.1",
    8090,
    options,
    _ => {},
    connection => send_batch_sizes(edit connection),
    send_goodbye,
  )
  0
}

test "records of 30,000 bytes are saved two at a time, however many have arrived" with scenarios {
  scenarios.run(serve_batch_sizes, () => {
    reply = write_bytes_until(
      "shop",
      large_line().repeat(record_count),
      1m,
      so_far => so_far.bytes().has('\n'),
    )
    expect reply.bytes() == "{"2".repeat(record_count / 2)}\n"
  })
}
