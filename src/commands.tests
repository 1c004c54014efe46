import ./desk { Desk }

test "a precinct's registration can be corrected, and two regions may use the same name" {
  var desk = Desk()
  desk.run(["PRECINCT south/1 70", "PRECINCT north/1 50", "PRECINCT north/1 500"])
  expect desk.ask("PRECINCTS") == "OK 2\nnorth/1 registered=500\nsouth/1 registered=70"
}

test "the desk has room for 50,000 precincts, which can still be corrected" {
  var state = State.new()
  for i in 0..50_000 { state.set_precinct(("north", "{i}"), 1) }

  expect state.set_precinct(("south", "1"), 1) fails :full
  state.set_precinct(("north", "1"), 2)
}

test "sources can be ranked, moved and removed, and may share a rank" {
  var desk = Desk()
  desk.run(["RANK wire 1", "RANK county 1", "RANK rita 10", "RANK blog 9", "RANK wire 10"])
  desk.run(["UNRANK blog"])
  expect desk.ask("SOURCES") == "OK 3\ncounty rank=1\nrita rank=10\nwire rank=10"
  expect desk.ask("UNRANK blog") == "ERR unranked"
  expect desk.ask("RANK blog 0") == "ERR bad_number"
}

test "the desk has room for 1,000 sources, which can still be moved" {
  var desk = Desk()
  for i in 0..1_000 { desk.run(["RANK source-{i} 1"]) }

  expect desk.ask("RANK another 1") == "ERR full"
  expect desk.ask("RANK source-7 2") == "OK"
}
