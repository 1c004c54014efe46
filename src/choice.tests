import ./desk { Desk }

test "the best-ranked source is chosen, whichever came first or counted more" {
  var desk = Desk.usual()
  expect desk.chosen() == "none"
  _ = desk.report("wire", 60, 40)
  expect desk.chosen() == "wire"
  _ = desk.report("county", 30, 20)
  _ = desk.report("wire", 90, 60)
  expect desk.chosen() == "county"
}

test "within a rank, the fuller count is chosen, and then the earlier one" {
  var desk = Desk.usual()
  _ = desk.report("wire", 60, 40)
  _ = desk.report("rita", 61, 39)
  expect desk.chosen() == "wire"
  _ = desk.report("rita", 61, 40)
  expect desk.chosen() == "rita"
}

test "a feed's opening zeros don't hide a real count" {
  var desk = Desk.usual()
  _ = desk.report("county", 0, 0)
  expect desk.chosen() == "county"
  _ = desk.report("wire", 6, 4)
  expect desk.chosen() == "wire"
}

test "the ranking decides between two reports of all zeros" {
  var desk = Desk.usual()
  _ = desk.report("wire", 0, 0)
  _ = desk.report("county", 0, 0)
  expect desk.chosen() == "county"
}

test "a held report isn't chosen, even if it's the only one" {
  var desk = Desk.usual()
  _ = desk.report("county", 6_000, 40)
  expect desk.chosen() == "none"
}

test "a change of ranking applies to the reports that are already in" {
  var desk = Desk.usual()
  _ = desk.report("county", 30, 20)
  _ = desk.report("wire", 60, 40)
  desk.run(["RANK county 3"])
  expect desk.chosen() == "wire"
  desk.run(["UNRANK wire"])
  expect desk.chosen() == "county"
  desk.run(["UNRANK county"])
  expect desk.chosen() == "none"
  desk.run(["RANK wire 9"])
  expect desk.chosen() == "wire"
}
