import ./desk { Desk }

test "a count above registration is held, and the source's last good count stays" {
  var desk = Desk.opened()
  expect desk.report("county", 600, 400) == "OK 1 accepted"
  expect desk.report("county", 600, 401) == "OK 2 held:over_registration"
  expect desk.ask("SHOW north/1").lines() == [
    "OK 3",
    "north/1 registered=1000 source=county report=1 votes ann=600 bob=400",
    "1 source=county rank=1 status=accepted votes ann=600 bob=400",
    "2 source=county rank=1 status=held:over_registration votes ann=600 bob=401",
  ]
}

test "a source's correction replaces its held report, and nobody else's" {
  var desk = Desk.opened()
  expect desk.report("wire", 9_000, 40) == "OK 1 held:over_registration"
  expect desk.report("county", 999_999_999_999, 40) == "OK 2 held:over_registration"
  expect desk.report("county", 90, 40) == "OK 3 accepted"
  expect desk.statuses() == "1 held:over_registration, 3 accepted"
}

test "a repeat gets the same answer and changes nothing" {
  var desk = Desk.opened()
  for _ in 0..2 {
    expect desk.report("county", 60, 40) == "OK 1 accepted"
    expect desk.report("county", 6_000, 40) == "OK 2 held:over_registration"
  }
}

test "lowering the registration holds a count that no longer fits, and raising it frees none" {
  var desk = Desk.opened()
  expect desk.report("county", 60, 40) == "OK 1 accepted"
  desk.run(["PRECINCT north/1 100"])
  expect desk.report("county", 60, 40) == "OK 1 accepted"
  desk.run(["PRECINCT north/1 99", "PRECINCT north/1 1000"])
  expect desk.report("county", 60, 40) == "OK 1 held:over_registration"
}
