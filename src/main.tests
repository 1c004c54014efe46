// These tests run the real main on a simulated network, disk and clock.
import tasks
import server/scenarios {
  set_disk_fault, checkpoint, close, kill, power_loss, send_sigterm, start, wait, write_bytes,
}
import ./desk { Desk }

with scenarios

fn token(name: Str) -> Text { "{name}-0123456789abcdef" }

fn with_server(scenario: fn()) {
  scenarios.run(
    main,
    settings: [
      "--listen",
      "127.0.0.1:8090",
      "EDITOR_TOKENS=eve:{token("eve")},ed:{token("ed")}",
      "SOURCE_TOKENS=county:{token("county")},wire:{token("wire")},rita:{token("rita")}",
    ],
    scenario,
  )
}

// Opens a new connection, which is named after its client unless it's given another name.
fn sign_in(name: Str, connection: Str? = none) {
  role = if name is "eve" | "ed" { "editor" } else { "source" }
  expect send(connection else name, "AUTH {token(name)}") == "OK {role} {name}"
}

// Sends a request on the named connection, which stays open. Returns the reply, which is empty if
// there wasn't one.
fn send(connection: Str, request: Str) -> Text {
  write_bytes(connection, "{request}\n", 10s).bytes().utf8_lossy().trim_end()
}

// Sends Eve's commands, which all have to succeed.
fn run_commands(lines: [Str]) {
  for line in lines { expect send("eve", line) == "OK" }
}

const opening: List<Text> = ["PRECINCT north/1 500", "RANK county 1", "RANK wire 2", "OPEN ann bob"]

// Opens the count, with the editor Eve and both sources signed in.
fn open_desk() {
  for name in ["eve", "county", "wire"] { sign_in(name) }

  run_commands(opening)
}

// Kills the server that `open_desk` set up, and starts it again with the same clients.
fn kill_and_sign_in_again() {
  for name in ["eve", "county", "wire"] { close(name) }

  kill()
  start([])
  for name in ["eve", "county", "wire"] { sign_in(name) }
}

// The same, but with room for 1,000 voters, and with a typo from Rita as the first report.
fn open_desk_with_typo() {
  open_desk()
  sign_in("rita")
  run_commands(["PRECINCT north/1 1000", "RANK rita 3"])
  expect send("rita", "REPORT north/1 ann=100 bob=600") == "OK 1 accepted"
}

// Returns the votes in the election's total, as a second editor sees them.
fn read_votes() -> Text {
  sign_in("ed")
  reply = send("ed", "TOTAL")
  close("ed")
  reply.cut_text(" votes ").1 else panic("there's no total")
}

// Once the county has filed report 1, these all succeed in this order, and each changes something.
// OPEN can only do that before the first report.
const every_command: List<Text> = [
  "PRECINCT south/1 70",
  "PRECINCT north/1 400",
  "RANK rita 3",
  "TRUST rita",
  "UNTRUST rita",
  "UNRANK wire",
  "FINAL north/1 1",
  "REOPEN north/1",
  "REJECT north/1 1",
  "ACCEPT north/1 1",
  "REJECT north/1 1",
  "DROP north/1",
  "OPEN bob ann cy",
]

const every_query: List<Text> = [
  "TOTAL",
  "TOTAL north",
  "REGIONS",
  "REGIONS east",
  "PRECINCTS",
  "PRECINCTS east/1",
  "DISPUTES",
  "DISPUTES east/1",
  "SHOW north/1",
  "SOURCES",
]

// Returns all that a second editor can see. As in `Desk.ask`, a refusal has no explanation.
fn read_desk() -> Text {
  sign_in("ed")
  replies = every_query.map(query => {
    reply = send("ed", query)
    if reply.starts_with("ERR ") { reply.words().list()[..2].join(" ") } else { reply }
  })

  close("ed")
  replies.join("\n")
}

test "confirmed writes survive a power failure" {
  with_server(() => {
    open_desk()
    expect send("county", "REPORT north/1 ann=30 bob=20") == "OK 1 accepted"
    expect send("wire", "REPORT north/1 ann=60 bob=40") == "OK 2 accepted"
    expect send("county", "REPORT north/1 ann=600 bob=40") == "OK 3 held:over_registration"
    expect send("eve", "FINAL north/1 2") == "OK"

    power_loss()
    start([])
    sign_in("ed")
    expect send("ed", "SHOW north/1").lines() == [
      "OK 4",
      "north/1 registered=500 counted=100 outstanding=400 dispute=held "
        + "source=wire report=2 status=final votes ann=60 bob=40",
      "1 source=county rank=1 status=accepted votes ann=30 bob=20",
      "2 source=wire rank=2 status=final votes ann=60 bob=40",
      "3 source=county rank=1 status=held:over_registration votes ann=600 bob=40",
    ]
  })
}

test "each of an editor's commands survives a power failure that comes right after its reply" {
  with_server(() => {
    open_desk()
    expect send("county", "REPORT north/1 ann=30 bob=20") == "OK 1 accepted"
    command_count = each(1..=every_command.size)
    run_commands(every_command[..command_count - 1])
    before = read_desk()
    expect send("eve", every_command[command_count - 1]) == "OK"
    power_loss()
    start([])
    expect read_desk() != before

    // The same commands, with no power failure.
    var desk = Desk()
    desk.run(opening)
    _ = desk.report("county", 30, 20)
    desk.run(every_command[..command_count])
    expect read_desk() == every_query.map(query => desk.ask(query)).join("\n")
  })
}

test "a report isn't confirmed to a retry, or shown, while it's still on its way to the disk" {
  with_server(() => {
    open_desk()
    sign_in("county", connection: "retry")
    set_disk_fault(:slow(2s))
    for connection in ["county", "retry"] {
      expect write_bytes(connection, "REPORT north/1 ann=60 bob=40\n", 200ms).bytes() == ""
    }

    expect read_votes() == "ann=0 bob=0"
    for connection in ["county", "retry"] {
      expect write_bytes(connection, "", 10s).bytes() == "OK 1 accepted\n"
    }

    expect read_votes() == "ann=60 bob=40"
  })
}

test "a feed that sends a batch, and after a crash what wasn't confirmed, causes no dispute" {
  with_server(() => {
    open_desk()
    batch = [1, 2, 3, 4].map(n => "REPORT north/1 ann={30 * n} bob={20 * n}")
    set_disk_fault(:slow(2s))
    replies = write_bytes("county", batch.join("\n") + "\n", 5s).bytes().utf8_lossy().lines()
    power_loss()
    set_disk_fault(:ok)
    start([])

    sign_in("county", connection: "retry")
    for at in replies.size..batch.size { expect send("retry", batch[at]) == "OK {at + 1} accepted" }

    sign_in("ed")
    expect send("ed", "DISPUTES") == "OK 0"
  })
}

test "a feed that replays its night leaves no dispute, even after a power failure" {
  with_server(() => {
    open_desk()
    for (votes, reply) in [
      ("ann=60 bob=40", "OK 1 accepted"),
      ("ann=120 bob=90", "OK 2 accepted"),
      ("ann=300 bob=200", "OK 3 accepted"),
      ("ann=0 bob=0", "OK 4 held:decrease"),
      ("ann=60 bob=40", "OK 5 held:resent"),
      ("ann=120 bob=90", "OK 6 held:resent"),
      ("ann=300 bob=200", "OK 3 accepted"),
    ] {
      expect send("wire", "REPORT north/1 {votes}") == reply
    }

    expect send("eve", "DISPUTES") == "OK 0"
    power_loss()
    start([])
    sign_in("ed")
    expect send("ed", "DISPUTES") == "OK 0"
    expect send("ed", "ACCEPT north/1 6").starts_with("ERR gone ")

    expect send("ed", "FINAL north/1 3") == "OK"
    sign_in("wire", connection: "retry")
    expect send("retry", "REPORT north/1 ann=120 bob=90") == "OK 7 held:resent"
    expect send("retry", "REPORT north/1 ann=300 bob=200") == "OK 3 final"
    expect send("ed", "TOTAL").contains(" closed=1 disputed=0 ")
  })
}

test "a replay doesn't get a mended typo counted, even after a crash" {
  with_server(() => {
    open_desk()
    run_commands(["PRECINCT north/1 1400", "TRUST county"])
    expect send("county", "REPORT north/1 ann=100 bob=50") == "OK 1 accepted"
    expect send("county", "REPORT north/1 ann=520 bob=830") == "OK 2 held:swapped"
    expect send("county", "REPORT north/1 ann=520 bob=380") == "OK 3 accepted"

    if each(true, false) { kill() } else { power_loss() }
    start([])
    sign_in("ed")
    sign_in("county", connection: "retry")
    expect send("retry", "REPORT north/1 ann=100 bob=50") == "OK 4 held:resent"
    expect send("retry", "REPORT north/1 ann=520 bob=830") == "OK 5 held:resent"
    expect send("ed", "SHOW north/1").lines() == [
      "OK 3",
      "north/1 registered=1400 counted=900 outstanding=500 dispute=held "
        + "source=county report=3 status=accepted votes ann=520 bob=380",
      "3 source=county rank=1 status=accepted votes ann=520 bob=380",
      "5 source=county rank=1 status=held:resent votes ann=520 bob=830",
    ]

    expect send("retry", "REPORT north/1 ann=520 bob=380") == "OK 3 accepted"
    expect send("ed", "SHOW north/1").lines()[2..]
      == ["3 source=county rank=1 status=accepted votes ann=520 bob=380"]
    expect send("ed", "TOTAL").contains(
      " disputed=0 counted=900 outstanding=500 at_stake=0 leader=ann lead=140 verdict=in_reach "
    )
  })
}

test "a dropped precinct's rejections and ids survive a power failure" {
  with_server(() => {
    open_desk()
    expect send("wire", "REPORT north/1 ann=60 bob=40") == "OK 1 accepted"
    run_commands(["PRECINCT south/1 300", "REJECT north/1 1", "DROP north/1"])
    expect send("eve", "SHOW north/1").starts_with("ERR missing ")
    expect send("wire", "REPORT north/1 ann=60 bob=40").starts_with("ERR missing ")
    expect send("eve", "TOTAL")
      .contains(" precincts=1 reporting=0 closed=0 disputed=0 counted=0 outstanding=300 ")
    for name in ["eve", "county", "wire"] { close(name) }

    power_loss()
    start([])
    for name in ["eve", "county", "wire"] { sign_in(name) }

    expect send("eve", "PRECINCT north/1 900") == "OK"
    expect send("wire", "REPORT north/1 ann=60 bob=40") == "OK 1 rejected"
    expect send("county", "REPORT north/1 ann=70 bob=50") == "OK 2 accepted"
    expect send("eve", "TOTAL").contains(" counted=120 outstanding=1080 ")
  })
}

test "an old figure is remembered through DROP and a crash, and forgotten with the candidates" {
  with_server(() => {
    open_desk()
    run_commands(["PRECINCT north/1 1000", "TRUST county"])
    expect send("county", "CAST north/1 550") == "OK 1 accepted"
    expect send("county", "CAST north/1 600") == "OK 2 accepted"
    run_commands(["REJECT north/1 2", "DROP north/1"])

    kill_and_sign_in_again()
    run_commands(["PRECINCT north/1 1000"])
    expect send("county", "CAST north/1 550") == "OK 3 held:resent"
    run_commands(["REJECT north/1 3", "DROP north/1", "OPEN ann cy", "OPEN ann bob"])

    kill_and_sign_in_again()
    run_commands(["PRECINCT north/1 1000"])
    expect send("county", "CAST north/1 550") == "OK 4 accepted"
    expect send("eve", "SHOW north/1").lines()[2..]
      == ["4 source=county rank=1 status=accepted cast=550"]
  })
}

test "after a crash, the desk remembers just the counts since the candidates last changed" {
  with_server(() => {
    open_desk()
    run_commands(["PRECINCT north/1 1000", "TRUST county"])
    expect send("county", "REPORT north/1 ann=60 bob=40") == "OK 1 accepted"
    expect send("county", "REPORT north/1 ann=70 bob=45") == "OK 2 accepted"
    run_commands(["REJECT north/1 2", "DROP north/1", "OPEN ann cy", "OPEN ann bob"])
    run_commands(["PRECINCT north/1 1000"])
    expect send("county", "REPORT north/1 ann=100 bob=50") == "OK 3 accepted"
    expect send("county", "REPORT north/1 ann=200 bob=90") == "OK 4 accepted"

    kill_and_sign_in_again()
    expect send("county", "REPORT north/1 ann=100 bob=50") == "OK 5 held:resent"
    expect send("county", "REPORT north/1 ann=60 bob=40") == "OK 6 held:decrease"
  })
}

test "a call that rests on figures survives a crash" {
  with_server(() => {
    open_desk()
    run_commands(["PRECINCT north/1 1000", "PRECINCT south/1 300", "TRUST county"])
    expect send("wire", "TRUST wire").starts_with("ERR denied ")
    expect send("wire", "CAST north/1 600").starts_with("ERR untrusted ")
    expect send("county", "REPORT north/1 ann=400 bob=140") == "OK 1 accepted"
    expect send("county", "CAST north/1 550") == "OK 2 accepted"
    expect send("county", "CAST south/1 160") == "OK 1 accepted"
    before = read_desk()

    if each(true, false) { kill() } else { power_loss() }
    start([])
    expect read_desk() == before
    sign_in("ed")
    expect send("ed", "TOTAL").lines() == [
      "OK 1",
      "* precincts=2 reporting=1 closed=0 disputed=0 counted=540 outstanding=170 ruled_out=590 "
        + "at_stake=0 leader=ann lead=260 verdict=out_of_reach votes ann=400 bob=140",
    ]
    expect send("ed", "SOURCES").lines() == ["OK 2", "county rank=1 trusted", "wire rank=2"]
    expect send("ed", "SHOW north/1").lines() == [
      "OK 3",
      "north/1 registered=1000 cast=550 counted=540 outstanding=10 dispute=none "
        + "source=county report=1 status=accepted votes ann=400 bob=140",
      "1 source=county rank=1 status=accepted votes ann=400 bob=140",
      "2 source=county rank=1 status=accepted cast=550",
    ]
  })
}

test "a count that a second source confirmed survives a crash" {
  with_server(() => {
    open_desk_with_typo()
    expect send("wire", "REPORT north/1 ann=600 bob=100") == "OK 2 held:swapped"
    expect send("county", "REPORT north/1 ann=600 bob=100") == "OK 3 accepted"

    if each(true, false) { kill() } else { power_loss() }
    start([])
    sign_in("ed")
    expect send("ed", "SHOW north/1").lines() == [
      "OK 4",
      "north/1 registered=1000 counted=700 outstanding=300 dispute=held "
        + "source=county report=3 status=accepted votes ann=600 bob=100",
      "1 source=rita rank=3 status=accepted votes ann=100 bob=600",
      "2 source=wire rank=2 status=held:swapped votes ann=600 bob=100",
      "3 source=county rank=1 status=accepted votes ann=600 bob=100",
    ]
    expect send("ed", "TOTAL").contains(" at_stake=1400 leader=ann lead=500 verdict=disputed ")
    sign_in("wire", connection: "retry")
    expect send("retry", "REPORT north/1 ann=600 bob=100") == "OK 2 held:swapped"
  })
}

// This runs many times, each with a different fault inside `simulate`.
test "whatever fails, a confirmed report is kept, and a retry is counted once" {
  with_server(() => {
    open_desk()
    expect send("county", "REPORT north/1 ann=30 bob=20") == "OK 1 accepted"
    reply = simulate(() => send("county", "REPORT north/1 ann=60 bob=40"))

    votes = read_votes()
    expect votes == "ann=60 bob=40" or (votes == "ann=30 bob=20" and not reply.starts_with("OK"))

    sign_in("county", connection: "retry")
    expect send("retry", "REPORT north/1 ann=60 bob=40") == "OK 2 accepted"
    expect read_votes() == "ann=60 bob=40"
  })
}

test "whatever fails, a confirmed figure is kept, and a retry is filed once" {
  with_server(() => {
    open_desk()
    expect send("eve", "TRUST county") == "OK"
    expect send("county", "CAST north/1 300") == "OK 1 accepted"
    reply = simulate(() => send("county", "CAST north/1 350"))

    desk = read_desk()
    expect desk.contains(" outstanding=350 ")
      or (desk.contains(" outstanding=300 ") and not reply.starts_with("OK"))

    sign_in("county", connection: "retry")
    expect send("retry", "CAST north/1 350") == "OK 2 accepted"
    expect read_desk().contains(" outstanding=350 ")
  })
}

test "a report that can't be saved isn't counted" {
  with_server(() => {
    open_desk()
    set_disk_fault(:full)
    reply = write_bytes("county", "REPORT north/1 ann=60 bob=40\n", 10s)
    expect reply.bytes().starts_with("ERR down ") and reply.is_closed()
    expect read_votes() == "ann=0 bob=0"
  })
}

test "a report that's cut off in the middle of a number isn't counted" {
  with_server(() => {
    open_desk()
    expect write_bytes("county", "REPORT north/1 ann=60 bob=4", 1s).bytes() == ""
    close("county")
    expect read_votes() == "ann=0 bob=0"
  })
}

test "when two sources report at once, both are kept and only the better is counted" {
  with_server(() => {
    open_desk()
    (county, wire) = simulate(
      only: [],
      () => tasks.all(
        () => send("county", "REPORT north/1 ann=30 bob=20"),
        () => send("wire", "REPORT north/1 ann=60 bob=40"),
      ),
    )
    expect [county, wire].sorted() == ["OK 1 accepted", "OK 2 accepted"]
    expect read_votes() == "ann=30 bob=20"
  })
}

test "when two sources send a suspect count at once, the first is held and confirms the second" {
  with_server(() => {
    open_desk_with_typo()
    (county, wire) = simulate(
      only: [],
      () => tasks.all(
        () => send("county", "REPORT north/1 ann=600 bob=100"),
        () => send("wire", "REPORT north/1 ann=600 bob=100"),
      ),
    )
    expect [county, wire].sorted() == ["OK 2 held:swapped", "OK 3 accepted"]
    expect read_votes() == "ann=600 bob=100"
  })
}

test "a source can't confirm its own count by sending it on two connections at once" {
  with_server(() => {
    open_desk_with_typo()
    sign_in("wire", connection: "twin")
    (wire, twin) = simulate(
      only: [],
      () => tasks.all(
        () => send("wire", "REPORT north/1 ann=600 bob=100"),
        () => send("twin", "REPORT north/1 ann=600 bob=100"),
      ),
    )
    expect wire == "OK 2 held:swapped" and twin == wire
    expect read_votes() == "ann=100 bob=600"
  })
}

test "an editor who races a source never finalizes a report that they haven't seen" {
  with_server(() => {
    open_desk()
    expect send("county", "REPORT north/1 ann=30 bob=20") == "OK 1 accepted"
    (decision, report) = simulate(
      only: [],
      () => tasks.all(
        () => send("eve", "FINAL north/1 1"),
        () => send("county", "REPORT north/1 ann=60 bob=40"),
      ),
    )
    if decision == "OK" {
      expect report == "OK 2 held:after_final" and read_votes() == "ann=30 bob=20"
    } else {
      expect decision.starts_with("ERR gone ")
      expect report == "OK 2 accepted" and read_votes() == "ann=60 bob=40"
    }
  })
}

test "an editor who races a source never erases its newer count" {
  with_server(() => {
    open_desk()
    expect send("county", "REPORT north/1 ann=600 bob=500") == "OK 1 held:over_registration"
    expect send("eve", "PRECINCT north/1 2000") == "OK"
    (decision, report) = simulate(
      only: [],
      () => tasks.all(
        () => send("eve", "FINAL north/1 1"),
        () => send("county", "REPORT north/1 ann=700 bob=1000"),
      ),
    )
    if decision == "OK" {
      expect report == "OK 2 held:after_final" and read_votes() == "ann=600 bob=500"
    } else {
      expect decision.starts_with("ERR stale ")
      expect report == "OK 2 accepted" and read_votes() == "ann=700 bob=1000"
    }

    expect send("eve", "TOTAL").contains(" closed=0 disputed=1 ")
  })
}

test "when two editors finalize different reports at once, just one succeeds" {
  with_server(() => {
    open_desk()
    sign_in("ed")
    expect send("county", "REPORT north/1 ann=30 bob=20") == "OK 1 accepted"
    expect send("wire", "REPORT north/1 ann=60 bob=40") == "OK 2 accepted"
    (eve, ed) = simulate(
      only: [],
      () => tasks.all(() => send("eve", "FINAL north/1 1"), () => send("ed", "FINAL north/1 2")),
    )
    close("ed")
    if eve == "OK" {
      expect ed.starts_with("ERR final ") and read_votes() == "ann=30 bob=20"
    } else {
      expect eve.starts_with("ERR final ") and ed == "OK" and read_votes() == "ann=60 bob=40"
    }
  })
}

test "a held report isn't lost to a DROP at the same moment" {
  with_server(() => {
    open_desk()
    (decision, report) = simulate(
      only: [],
      () => tasks.all(
        () => send("eve", "DROP north/1"),
        () => send("county", "REPORT north/1 ann=600 bob=40"),
      ),
    )
    if decision == "OK" {
      expect report.starts_with("ERR missing ")
    } else {
      expect decision.starts_with("ERR in_use ") and report == "OK 1 held:over_registration"
      expect send("eve", "DISPUTES").contains(" dispute=held ")
    }
  })
}

test "an editor who races a DROP never finalizes a report that came after it" {
  with_server(() => {
    open_desk()
    sign_in("ed")
    expect send("wire", "REPORT north/1 ann=60 bob=40") == "OK 1 accepted"
    expect send("eve", "REJECT north/1 1") == "OK"
    (decision, report) = simulate(
      only: [],
      () => tasks.all(
        () => send("ed", "FINAL north/1 1"),
        () => {
          for command in ["DROP north/1", "PRECINCT north/1 500"] { _ = send("eve", command) }

          send("county", "REPORT north/1 ann=70 bob=50")
        },
      ),
    )
    close("ed")
    expect report.starts_with("OK 2 ")
    if decision == "OK" {
      expect read_votes() == "ann=60 bob=40"
    } else {
      expect decision.starts_with("ERR missing ") and read_votes() == "ann=70 bob=50"
    }
  })
}

test "a count is held if the registration drops below it at the same moment" {
  with_server(() => {
    open_desk()
    _ = simulate(
      only: [],
      () => tasks.all(
        () => send("eve", "PRECINCT north/1 99"),
        () => send("county", "REPORT north/1 ann=60 bob=40"),
      ),
    )
    expect read_votes() == "ann=0 bob=0"
    expect send("eve", "DISPUTES").contains(" dispute=held ")
  })
}

test "a count above a figure is disputed, whichever of the two arrives first" {
  with_server(() => {
    open_desk()
    expect send("eve", "TRUST county") == "OK"
    (county, wire) = simulate(
      only: [],
      () => tasks.all(
        () => send("county", "CAST north/1 99"),
        () => send("wire", "REPORT north/1 ann=60 bob=40"),
      ),
    )
    expect [county, wire].sorted() == ["OK 1 accepted", "OK 2 accepted"]
    expect send("eve", "DISPUTES").contains(" cast=99 counted=100 outstanding=400 dispute=cast ")
  })
}

test "a figure that races an UNTRUST rules nothing out" {
  with_server(() => {
    open_desk()
    expect send("eve", "TRUST county") == "OK"
    (decision, report) = simulate(
      only: [],
      () => tasks.all(
        () => send("eve", "UNTRUST county"),
        () => send("county", "CAST north/1 300"),
      ),
    )
    expect decision == "OK" and (report == "OK 1 accepted" or report.starts_with("ERR untrusted "))
    expect send("eve", "TOTAL").contains(" outstanding=500 at_stake=0 ")
  })
}

test "a source that loses its rank is refused on the connection that it has open" {
  with_server(() => {
    open_desk()
    expect send("eve", "UNRANK wire") == "OK"
    expect send("wire", "REPORT north/1 ann=60 bob=40").starts_with("ERR unranked ")
  })
}

test "a line that's too long closes the connection" {
  with_server(() => {
    reply = write_bytes("client", "PRECINCT {"x".repeat(5_000)}\n", 1s)
    expect reply.bytes() == "ERR too_long a line is at most 4096 bytes\n"
    expect reply.is_closed()
  })
}

test "a client that doesn't begin with a valid token is cut off before its next line" {
  with_server(() => {
    first_line = each("PRECINCTS", "AUTH", "AUTH {token("mallory")}", "")
    reply = write_bytes("stranger", "{first_line}\nAUTH {token("eve")}\nPRECINCTS\n", 1s)
    expect reply.bytes() == "ERR auth begin with AUTH and a valid token\n"
    expect reply.is_closed()
  })
}

test "a source can't run the desk or read it, and an editor can't report" {
  with_server(() => {
    open_desk()
    expect send("county", "REPORT north/1 ann=30 bob=20") == "OK 1 accepted"
    before = read_desk()

    for request in every_command + every_query {
      expect send("county", request) == "ERR denied that isn't for your kind of token"
    }

    expect send("eve", "REPORT north/1 ann=60 bob=40").starts_with("ERR denied ")
    expect send("eve", "CAST north/1 400").starts_with("ERR denied ")
    expect read_desk() == before
  })
}

test "a source can't become another client by signing in again" {
  with_server(() => {
    open_desk()
    expect send("wire", "AUTH {token(each("eve", "county"))}").starts_with("ERR unknown ")
    expect send("wire", "TOTAL").starts_with("ERR denied ")
    expect send("wire", "REPORT north/1 ann=60 bob=40") == "OK 1 accepted"
    expect send("eve", "PRECINCTS").contains(" source=wire ")
  })
}

test "no token is ever logged or sent back, even if it's mistyped or out of place" {
  with_server(() => {
    since = checkpoint()
    open_desk()
    replies = [
      send("stranger", "AUTH {token("eve")}x"),
      send("another", "AUTH {token("eve")} please"),
      send("eve", "AUTH {token("eve")}"),
      send("wire", token("wire")),
      read_desk(),
    ]
    expect not (replies + since.log_lines()).any(text => text.contains(token("")))
  })
}

test "each editor's command is logged, with their name" {
  with_server(() => {
    open_desk()
    sign_in("ed")
    expect send("county", "REPORT north/1 ann=30 bob=20") == "OK 1 accepted"
    for at, command in every_command {
      editor = if at % 2 == 0 { "eve" } else { "ed" }
      since = checkpoint()
      expect send(editor, command) == "OK"
      [line] = since.log_lines()[..] else panic("{command} should log one line")
      expect line.starts_with("editor {editor}: ")
      arguments = command.replace("/", " ").words().list()
      expect arguments[1..].all(argument => line.contains(argument))
    }
  })
}

test "a command is logged even if it's refused, or the server dies as it's saved" {
  with_server(() => {
    open_desk()
    since = checkpoint()
    expect send("eve", "FINAL north/1 7").starts_with("ERR gone ")
    expect since.log_lines() == [
      `editor eve: mark_final(("north", "1"), 7)`,
      `editor eve was refused with gone: mark_final(("north", "1"), 7)`,
    ]

    set_disk_fault(:slow(2s))
    expect write_bytes("eve", "UNRANK wire\n", 200ms).bytes() == ""
    power_loss()
    expect since.was_logged(`editor eve: unrank("wire")`)
  })
}

test "the longest list of candidates is logged in full" {
  with_server(() => {
    open_desk()
    since = checkpoint()
    candidates = List.filled_by(32, at => "c{at.zero_pad(31)}").join(" ")
    expect send("eve", "OPEN {candidates}") == "OK"
    expect since.log_lines() == ["editor eve: open {candidates}"]
  })
}

test "a client that has signed in may mistype, and may be silent for hours" {
  with_server(() => {
    sign_in("eve")
    expect send("eve", "PRECINTS") == "ERR unknown there's no such command"
    wait(3h)
    expect send("eve", "PRECINCTS\r") == "OK 0"
  })
}

test "a connection is closed after a minute's silence before sign-in, or 12 hours' after it" {
  with_server(() => {
    sign_in("eve")
    expect not write_bytes("stranger", "", 55s).is_closed()
    expect write_bytes("stranger", "", 10s).is_closed()
    wait(11h + 50m, jumps: 10)
    expect not write_bytes("eve", "", 1s).is_closed()
    expect write_bytes("eve", "", 10m).is_closed()
  })
}

test "a line has to be finished within 30 seconds" {
  with_server(() => {
    open_desk()
    expect not write_bytes("county", "REPORT north/1 ann=60 bob=4", 29s).is_closed()
    reply = write_bytes("county", "", 2s)
    expect reply.is_closed() and reply.bytes() == ""
    expect read_votes() == "ann=0 bob=0"
  })
}

test "the server doesn't start with a token of both kinds, or a name that it can't print" {
  with_server(() => {
    send_sigterm()
    since = checkpoint()
    start([each("SOURCE_TOKENS=wire:{token("eve")}", "SOURCE_TOKENS=The Wire:{token("wire")}")])
    expect since.exit_codes() == [2]
  })
}
