import ./desk { Desk }

fn Desk.verdict(edit self) -> Text { @field("TOTAL", "verdict") }

test "nobody leads before the first report, or in a tie with nothing left" {
  var desk = Desk.usual()
  expect desk.ask("TOTAL").contains(" leader=* lead=0 verdict=tied ")
  _ = desk.report("county", 500, 500)
  expect desk.ask("TOTAL").contains(" outstanding=0 at_stake=0 leader=* lead=0 verdict=tied ")
}

test "a lead that only equals the outstanding ballots is in reach" {
  var desk = Desk.usual()
  _ = desk.report("county", 200, 500)
  expect desk.ask("TOTAL")
    .contains(" outstanding=300 at_stake=0 leader=bob lead=300 verdict=in_reach ")
  _ = desk.report("county", 200, 501)
  expect desk.verdict() == "out_of_reach"
}

test "the lead is over the runner-up, wherever they are in the list" {
  var desk = Desk.usual(["OPEN {each("ann bob cy", "cy ann bob", "bob cy ann")}"])
  _ = desk.ask("REPORT north/1 ann=400 bob=1 cy=390")
  expect desk.ask("TOTAL").contains(" leader=ann lead=10 verdict=in_reach ")
}

test "a precinct that hasn't reported keeps the race open, but not another region's" {
  var desk = Desk.usual()
  _ = desk.report("county", 60, 40)
  desk.run(["FINAL north/1 1", "PRECINCT south/1 20"])
  expect desk.verdict() == "in_reach"
  expect desk.field("TOTAL north", "verdict") == "out_of_reach"
}

test "a lead that a disputed precinct could overturn isn't out of reach" {
  var desk = Desk.usual()
  _ = desk.report("county", 900, 100)
  _ = desk.report("wire", 100, 900)
  expect desk.verdict() == "disputed"
  desk.run(["REJECT north/1 2"])
  expect desk.verdict() == "out_of_reach"
}

test "a dispute that's too small to matter doesn't hold up the verdict" {
  var desk = Desk.usual(["PRECINCT south/1 100"])
  _ = desk.report("county", 60, 40, "south/1")
  _ = desk.report("wire", 40, 60, "south/1")
  _ = desk.report("county", 590, 409)
  expect desk.ask("TOTAL")
    .contains(" outstanding=1 at_stake=200 leader=ann lead=201 verdict=disputed ")
  _ = desk.report("county", 591, 409)
  expect desk.verdict() == "out_of_reach"
}

test "a count above registration may be right, so it can keep a lead from being out of reach" {
  var desk = Desk.usual()
  desk.run(["PRECINCT south/1 100"])  // The editor meant 1000.
  _ = desk.report("county", 600, 400)
  _ = desk.report("county", 100, 800, "south/1")
  expect desk.verdict() == "disputed"
  desk.run(["PRECINCT south/1 1000", "ACCEPT south/1 1"])
  expect desk.ask("TOTAL").contains(" leader=bob lead=500 verdict=out_of_reach ")
}

test "a slip in the registration doesn't hide a final report whose source has lost its rank" {
  var desk = Desk.usual(["PRECINCT south/1 1000"])
  _ = desk.report("county", 600, 400)
  _ = desk.report("wire", 100, 800, "south/1")
  desk.run(["FINAL south/1 1", "UNRANK wire"])
  _ = desk.ask("PRECINCT south/1 100")
  expect desk.ask("TOTAL").contains(" leader=bob lead=500 verdict=out_of_reach ")
}

test "figures of the ballots cast put a lead out of reach, for as long as they're trusted" {
  var desk = Desk.usual(["PRECINCT south/1 300", "TRUST county"])
  expect desk.report("county", 400, 140) == "OK 1 accepted"
  first = desk.ask("TOTAL")
  expect first.contains(" outstanding=760 at_stake=0 leader=ann lead=260 verdict=in_reach ")
  expect desk.cast("county", 550) == "OK 2 accepted"
  expect desk.cast("county", 160, "south/1") == "OK 1 accepted"
  expect desk.ask("TOTAL")
    .contains(" outstanding=170 ruled_out=590 at_stake=0 leader=ann lead=260 verdict=out_of_reach ")

  desk.run(["UNTRUST county"])
  expect desk.ask("TOTAL") == first
  desk.run(["TRUST county"])
  expect desk.verdict() == "out_of_reach"
}

test "a lead that only equals what the ceilings leave is in reach" {
  var desk = Desk.usual(["PRECINCT south/1 300", "TRUST county"])
  _ = desk.report("county", 400, 140)
  _ = desk.cast("county", 160, "south/1")
  _ = desk.cast("county", 639)
  expect desk.verdict() == "out_of_reach"
  _ = desk.cast("county", 640)
  expect desk.verdict() == "in_reach"
}
