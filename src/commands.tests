import ./desk { Desk }

test "a precinct's registration can be corrected, and two regions may use the same name" {
  var desk = Desk()
  desk.run(["PRECINCT south/1 70", "PRECINCT north/1 50", "PRECINCT north/1 500"])
  expect desk.ask("PRECINCTS") == "OK 2\nnorth/1 registered=500\nsouth/1 registered=70"
}

test "the desk has room for 50,000 precincts, which can still be corrected" {
  var state = State.new()
  for i in 0..50_000 { state.set_precinct(("north", "{i}"), 1) }

  expect state.set_precinct(("south", "1"), 1) fails :full
  state.set_precinct(("north", "1"), 2)
}
