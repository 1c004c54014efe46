import ./desk { Desk }

test "a precinct's registration can be corrected, and two regions may use the same name" {
  var desk = Desk()
  desk.run(["PRECINCT south/1 70", "PRECINCT north/1 50", "PRECINCT north/1 500"])
  expect desk.ask("PRECINCTS").lines() == [
    "OK 2",
    "north/1 registered=500 counted=0 outstanding=500 dispute=none source=none",
    "south/1 registered=70 counted=0 outstanding=70 dispute=none source=none",
  ]
}

test "the desk has room for 50,000 precincts, which can still be corrected" {
  var state = State.new()
  for i in 0..50_000 { state.set_precinct(("north", "{i}"), 1) }

  expect state.set_precinct(("south", "1"), 1) fails :full
  state.set_precinct(("north", "1"), 2)
}

test "sources can be ranked, moved and removed, and may share a rank" {
  var desk = Desk()
  desk.run(["RANK wire 1", "RANK county 1", "RANK rita 10", "RANK blog 9", "RANK wire 10"])
  desk.run(["UNRANK blog"])
  expect desk.ask("SOURCES") == "OK 3\ncounty rank=1\nrita rank=10\nwire rank=10"
  expect desk.ask("UNRANK blog") == "ERR unranked"
  expect desk.ask("RANK blog 0") == "ERR bad_number"
}

test "only a ranked source can be trusted, and only a trusted one untrusted" {
  var desk = Desk()
  desk.run(["RANK county 1", "RANK wire 2", "TRUST county", "TRUST county"])
  expect desk.ask("TRUST rita") == "ERR unranked"
  expect desk.ask("UNTRUST {each("wire", "rita")}") == "ERR untrusted"
  expect desk.ask("SOURCES") == "OK 2\ncounty rank=1 trusted\nwire rank=2"
  desk.run(["UNTRUST county"])
  expect desk.ask("SOURCES") == "OK 2\ncounty rank=1\nwire rank=2"
}

test "a change of rank keeps trust, and UNRANK ends it" {
  var desk = Desk()
  desk.run(["RANK county 1", "TRUST county", "RANK county 3"])
  expect desk.ask("SOURCES") == "OK 1\ncounty rank=3 trusted"
  desk.run(["UNRANK county", "RANK county 3"])
  expect desk.ask("SOURCES") == "OK 1\ncounty rank=3"
}

test "the desk has room for 1,000 sources, which can still be moved" {
  var desk = Desk()
  for i in 0..1_000 { desk.run(["RANK source-{i} 1"]) }

  expect desk.ask("RANK another 1") == "ERR full"
  expect desk.ask("RANK source-7 2") == "OK"
}

test "reports wait for the count to open, and then fix the candidates" {
  var desk = Desk()
  desk.run(["PRECINCT north/1 1000", "RANK county 1"])
  expect desk.report("county", 1, 2) == "ERR not_open"
  for line in ["OPEN", "OPEN ann", "OPEN ann bob ann"] { expect desk.ask(line) == "ERR ballot" }

  expect desk.ask("OPEN {List.filled_by(33, i => "c{i}").join(" ")}") == "ERR ballot"
  desk.run(["OPEN ann bbo", "OPEN ann bob"])
  expect desk.report("county", 1, 2) == "OK 1 accepted"
  expect desk.ask("OPEN bob ann") == "ERR in_use"
  expect desk.ask("OPEN ann bob") == "OK"
}

test "a report names each candidate once, in any order" {
  var desk = Desk.usual()
  for votes in ["", "ann=1", "ann=1 ann=2", "ann=1 cy=2", "ann=1 bob=2 bob=2", "1 2"] {
    expect desk.ask("REPORT north/1 {votes}") == "ERR counts"
  }

  expect desk.ask("REPORT north/1 bob=2 ann=1") == "OK 1 accepted"
  expect desk.ask("SHOW north/1").lines()[2]
    == "1 source=county rank=1 status=accepted votes ann=1 bob=2"
}

test "a report needs a ranked source, a known precinct and counts in range" {
  var desk = Desk.usual()
  expect desk.report("blog", 1, 2) == "ERR unranked"
  expect desk.report("county", 1, 2, "north/2") == "ERR missing"
  expect desk.report("county", each(-1, 1_000_000_000_000), 2) == "ERR bad_number"
}

test "a figure needs a ranked and trusted source, an open count and a known precinct" {
  var desk = Desk()
  expect desk.cast("county", 550) == "ERR unranked"
  desk.run(["RANK county 1"])
  expect desk.cast("county", 550) == "ERR untrusted"
  desk.run(["TRUST county"])
  expect desk.cast("county", 550) == "ERR not_open"
  desk.run(["OPEN ann bob"])
  expect desk.cast("county", 550) == "ERR missing"
  desk.run(["PRECINCT north/1 1000"])
  expect desk.cast("county", 550) == "OK 1 accepted"
  desk.run(["UNTRUST county"])
  expect desk.cast("county", 550) == "ERR untrusted"
}

test "a precinct can be dropped once none of its reports could count" {
  var desk = Desk.usual()
  _ = desk.report("county", 60, 40)
  expect desk.ask("DROP north/1") == "ERR in_use"
  desk.run(["REJECT north/1 1", "DROP north/1"])
  expect desk.ask("PRECINCTS") == "OK 0"
  expect desk.ask(each("DROP north/1", "REOPEN north/1", "SHOW north/1")) == "ERR missing"
}

test "a precinct can't be dropped while a report there is held, final or from an unranked source" {
  var desk = Desk.usual()
  _ = desk.report("wire", 6, 4)
  desk.run(["REJECT north/1 1"])
  _ = desk.report("county", 60, 40)
  desk.run([each("PRECINCT north/1 99", "FINAL north/1 2", "UNRANK county")])
  expect desk.ask("DROP north/1") == "ERR in_use"
}

test "a count above registration can't be dropped before an editor has ruled on it" {
  var desk = Desk.usual()
  expect desk.report("county", 600, 401) == "OK 1 held:over_registration"
  expect desk.ask("DROP north/1") == "ERR in_use"
  expect desk.statuses() == "1 held:over_registration"
}

test "a precinct that's added again has its rejected reports back, and its ids go on" {
  var desk = Desk.usual(["PRECINCT south/1 300"])
  expect desk.report("wire", 60, 40) == "OK 1 accepted"
  desk.run(["REJECT north/1 1", "DROP north/1", "OPEN ann bob", "PRECINCT north/1 50"])
  expect desk.report("county", 7, 5) == "OK 2 accepted"
  expect desk.statuses() == "1 rejected, 2 accepted"
  expect desk.ask("FINAL north/1 1") == "ERR too_many"

  desk.run(["REJECT north/1 2", "DROP north/1", "PRECINCT north/1 1000", "ACCEPT north/1 1"])
  expect desk.statuses() == "1 accepted, 2 rejected"
}

test "changing the candidates forgets a dropped precinct's reports, but not its ids" {
  var desk = Desk.usual()
  expect desk.report("wire", 60, 40) == "OK 1 accepted"
  desk.run(["REJECT north/1 1", "DROP north/1", "OPEN ann cy", "PRECINCT north/1 1000"])
  expect desk.statuses() == ""
  expect desk.ask("REPORT north/1 ann=60 cy=40", "wire") == "OK 2 accepted"
  expect desk.ask("FINAL north/1 1") == "ERR gone"
}

test "forgotten reports stay forgotten if the candidates change back, and their ids stay used" {
  var desk = Desk.usual()
  _ = desk.report("wire", 60, 40)
  desk.run(["REJECT north/1 1", "DROP north/1", "OPEN bob ann", "OPEN ann bob"])
  desk.run(["PRECINCT north/1 1000", "DROP north/1", "PRECINCT north/1 1000"])
  expect desk.report("wire", 60, 40) == "OK 2 accepted"
}

test "a dropped precinct doesn't count towards the 50,000, and needs room to come back" {
  var state = State.new()
  for i in 0..50_000 { state.set_precinct(("north", "{i}"), 1) }

  state.drop_precinct(("north", "1"))
  state.set_precinct(("south", "1"), 1)
  expect state.set_precinct(("north", "1"), 1) fails :full
}

test "a figure keeps its precinct and the candidates in use, and its rejection outlasts a DROP" {
  var desk = Desk.usual(["TRUST county"])
  expect desk.cast("county", 550) == "OK 1 accepted"
  expect desk.ask(each("DROP north/1", "OPEN ann cy")) == "ERR in_use"
  desk.run(["REJECT north/1 1", "DROP north/1", "PRECINCT north/1 1000"])
  expect desk.cast("county", 550) == "OK 1 rejected"
  expect desk.report("county", 60, 40) == "OK 2 accepted"
  expect desk.line().contains(" registered=1000 counted=100 outstanding=900 dispute=none ")
}
