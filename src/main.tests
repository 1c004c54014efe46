// These tests run the real main on a simulated network, disk and clock.
import server/scenarios { power_loss, start, write_bytes }

with scenarios

fn with_server(scenario: fn()) {
  scenarios.run(main, settings: ["--listen", "127.0.0.1:8090"], scenario)
}

// Sends a request on the named connection, which stays open. Returns the reply, which is empty if
// there wasn't one.
fn send(connection: Str, request: Str) -> Text {
  write_bytes(connection, "{request}\n", 10s).bytes().utf8_lossy().trim_end()
}

test "confirmed writes survive a power failure" {
  with_server(() => {
    expect send("before", "PRECINCT north/1 500") == "OK"

    power_loss()
    start([])
    expect send("after", "PRECINCTS") == "OK 1\nnorth/1 registered=500"
  })
}

test "a line that's too long closes the connection" {
  with_server(() => {
    reply = write_bytes("client", "PRECINCT {"x".repeat(5_000)}\n", 1s)
    expect reply.bytes() == "ERR too_long a line is at most 4096 bytes\n"
    expect reply.is_closed()
  })
}
