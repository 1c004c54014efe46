// These tests run the real main on a simulated network, disk and clock.
import server/scenarios { checkpoint, close, power_loss, send_sigterm, start, wait, write_bytes }

with scenarios

fn token(name: Str) -> Text { "{name}-0123456789abcdef" }

fn with_server(scenario: fn()) {
  scenarios.run(
    main,
    settings: [
      "--listen",
      "127.0.0.1:8090",
      "EDITOR_TOKENS=eve:{token("eve")},ed:{token("ed")}",
      "SOURCE_TOKENS=county:{token("county")},wire:{token("wire")}",
    ],
    scenario,
  )
}

// Opens a new connection, which is named after its client.
fn sign_in(name: Str) {
  role = if name is "eve" | "ed" { "editor" } else { "source" }
  expect send(name, "AUTH {token(name)}") == "OK {role} {name}"
}

// Sends a request on the named connection, which stays open. Returns the reply, which is empty if
// there wasn't one.
fn send(connection: Str, request: Str) -> Text {
  write_bytes(connection, "{request}\n", 10s).bytes().utf8_lossy().trim_end()
}

test "confirmed writes survive a power failure" {
  with_server(() => {
    sign_in("eve")
    expect send("eve", "PRECINCT north/1 500") == "OK"

    close("eve")
    power_loss()
    start([])
    sign_in("eve")
    expect send("eve", "PRECINCTS")
      == "OK 1\nnorth/1 registered=500 counted=0 outstanding=500 dispute=none source=none"
  })
}

test "a line that's too long closes the connection" {
  with_server(() => {
    reply = write_bytes("client", "PRECINCT {"x".repeat(5_000)}\n", 1s)
    expect reply.bytes() == "ERR too_long a line is at most 4096 bytes\n"
    expect reply.is_closed()
  })
}

test "a client that doesn't begin with a valid token is cut off before its next line" {
  with_server(() => {
    first_line = each("PRECINCTS", "AUTH", "AUTH {token("mallory")}", "")
    reply = write_bytes("stranger", "{first_line}\nAUTH {token("eve")}\nPRECINCTS\n", 1s)
    expect reply.bytes() == "ERR auth begin with AUTH and a valid token\n"
    expect reply.is_closed()
  })
}

test "a source can't run the desk or read it, and an editor can't report" {
  with_server(() => {
    sign_in("eve")
    expect send("eve", "REPORT north/1 ann=1 bob=2").starts_with("ERR denied ")
    sign_in("wire")
    for request in ["PRECINCT north/1 500", "PRECINCTS"] {
      expect send("wire", request).starts_with("ERR denied ")
    }
  })
}

test "a client that has signed in may mistype, and may be silent for hours" {
  with_server(() => {
    sign_in("eve")
    expect send("eve", "PRECINTS") == "ERR unknown there's no such command"
    wait(3h)
    expect send("eve", "PRECINCTS\r") == "OK 0"
  })
}

test "the server doesn't start with a token of both kinds, or a name that it can't print" {
  with_server(() => {
    send_sigterm()
    since = checkpoint()
    start([each("SOURCE_TOKENS=wire:{token("eve")}", "SOURCE_TOKENS=The Wire:{token("wire")}")])
    expect since.exit_codes() == [2]
  })
}
