import ./desk { Desk }

// ## Replacing and withdrawing

test "a source's correction replaces its held report, and nobody else's" {
  var desk = Desk.usual()
  expect desk.report("rita", 60, 40) == "OK 1 accepted"
  expect desk.report("wire", 600, 40) == "OK 2 held:jump"
  expect desk.report("county", 900, 40) == "OK 3 held:jump"
  expect desk.report("county", 90, 40) == "OK 4 accepted"
  expect desk.statuses() == "1 accepted, 2 held:jump, 4 accepted"
}

test "a source's correction doesn't replace a count above registration" {
  var desk = Desk.usual()
  expect desk.report("wire", 9_000, 40) == "OK 1 held:over_registration"
  expect desk.report("county", 999_999_999_999, 40) == "OK 2 held:over_registration"
  expect desk.report("county", 90, 40) == "OK 3 accepted"
  expect desk.statuses() == "1 held:over_registration, 2 held:over_registration, 3 accepted"
}

test "a count above registration keeps the race disputed, whatever its source sends next" {
  var desk = Desk.usual(["PRECINCT south/1 300"])
  expect desk.report("county", 800, 100) == "OK 1 accepted"
  for (ann, bob, reply) in [
    (300, 1_100, "OK 2 held:over_registration"),
    (0, 0, "OK 3 accepted"),
    (790, 100, "OK 4 accepted"),
  ] {
    expect desk.report("wire", ann, bob) == reply
    expect desk.ask("TOTAL").contains(
      " disputed=1 counted=900 outstanding=400 at_stake=2200 leader=ann lead=700 verdict=disputed "
    )
  }

  desk.run(["REJECT north/1 2"])
  expect desk.ask("TOTAL").contains(
    " disputed=0 counted=900 outstanding=400 at_stake=0 leader=ann lead=700 verdict=out_of_reach "
  )
}

test "a restarted feed's zeros withdraw nothing, but its next count does" {
  var desk = Desk.usual()
  expect desk.report("county", 800, 100) == "OK 1 accepted"
  expect desk.report("wire", 100, 800) == "OK 2 held:swapped"
  expect desk.report("wire", 0, 0) == "OK 3 accepted"
  expect desk.statuses() == "1 accepted, 2 held:swapped, 3 accepted"
  expect desk.field("SHOW north/1", "dispute") == "held"
  expect desk.report("wire", 800, 100) == "OK 4 accepted"
  expect desk.statuses() == "1 accepted, 4 accepted"
  expect desk.field("SHOW north/1", "dispute") == "none"
}

test "zeros withdraw nothing when they're held themselves" {
  var desk = Desk.usual()
  expect desk.report("wire", 60, 40) == "OK 1 accepted"
  expect desk.report("wire", 600, 40) == "OK 2 held:jump"
  expect desk.report("wire", 0, 0) == "OK 3 held:decrease"
  expect desk.statuses() == "1 accepted, 2 held:jump, 3 held:decrease"
}

test "no source can replace a final report" {
  var desk = Desk.usual()
  _ = desk.report("wire", 60, 40)
  desk.run(["FINAL north/1 1"])
  expect desk.report("wire", 59, 40) == "OK 2 held:decrease"
  expect desk.report("wire", 61, 40) == "OK 3 held:after_final"
  expect desk.report("county", 61, 40) == "OK 4 held:after_final"
  expect desk.report("county", 30, 20) == "OK 5 accepted"
  expect desk.ask("ACCEPT north/1 3") == "ERR final"
  expect desk.field("SHOW north/1", "report") == "1"
}

// ## Repeats

test "a repeat gets the same answer, and isn't filed again" {
  var desk = Desk.usual()
  for _ in 0..2 {
    expect desk.report("county", 60, 40) == "OK 1 accepted"
    expect desk.report("county", 6_000, 40) == "OK 2 held:over_registration"
    expect desk.statuses() == "1 accepted, 2 held:over_registration"
  }
}

test "a late retry doesn't withdraw a hold that gives someone more votes" {
  var desk = Desk.usual()
  (ann, bob, reason) = each((600, 40, "jump"), (10, 41, "swapped"))
  expect desk.report("wire", 60, 40) == "OK 1 accepted"
  expect desk.report("wire", ann, bob) == "OK 2 held:{reason}"
  expect desk.report("wire", 60, 40) == "OK 1 accepted"
  expect desk.statuses() == "1 accepted, 2 held:{reason}"
}

test "a repeat withdraws neither another source's hold, nor one that was above registration" {
  var desk = Desk.usual()
  _ = desk.report("wire", 60, 40)
  desk.run(["PRECINCT north/1 99", "PRECINCT north/1 1000"])
  _ = desk.report("wire", 120, 90)
  _ = desk.report("county", 60, 40)
  _ = desk.report("county", 30, 20)
  expect desk.report("wire", 120, 90) == "OK 2 accepted"
  expect desk.statuses() == "1 held:over_registration, 2 accepted, 3 accepted, 4 held:decrease"
}

test "a repeat of a held or rejected report withdraws nothing" {
  var desk = Desk.usual()
  _ = desk.report("wire", 300, 200)
  _ = desk.report("wire", 120, 90)
  _ = desk.report("wire", 0, 0)
  expect desk.report("wire", 120, 90) == "OK 2 held:decrease"
  desk.run(["REJECT north/1 1"])
  expect desk.report("wire", 300, 200) == "OK 1 rejected"
  expect desk.statuses() == "1 rejected, 2 held:decrease, 3 held:decrease"
}

// ## Figures

test "a source's figures and counts never replace, withdraw or hold each other" {
  var desk = Desk.usual(["TRUST county"])
  expect desk.cast("county", 900) == "OK 1 accepted"
  expect desk.report("county", 60, 40) == "OK 2 accepted"
  expect desk.cast("county", 1_100) == "OK 3 held:over_registration"
  expect desk.report("county", 600, 600) == "OK 4 held:over_registration"
  expect desk.cast("county", 90) == "OK 5 held:decrease"
  expect desk.report("county", 50, 40) == "OK 6 held:decrease"
  expect desk.report("county", 60, 40) == "OK 2 accepted"
  expect desk.statuses()
    == "1 accepted, 2 accepted, 3 held:over_registration, "
      + "4 held:over_registration, 5 held:decrease"
}

test "a figure is listed, but is never chosen or final" {
  var desk = Desk.usual(["TRUST county"])
  _ = desk.cast("county", 550)
  _ = desk.cast("county", 1_100)
  expect desk.ask("FINAL north/1 {each(1, 2)}") == "ERR no_votes"
  expect desk.chosen() == "none"
  expect desk.ask("SHOW north/1").lines()[2..] == [
    "1 source=county rank=1 status=accepted cast=550",
    "2 source=county rank=1 status=held:over_registration cast=1100",
  ]
}

test "a source can withdraw a figure that's low or has fallen, and an editor can accept it" {
  var desk = Desk.usual(["TRUST county"])
  expect desk.cast("county", 100) == "OK 1 held:low"
  expect desk.line()
    == "north/1 registered=1000 counted=0 outstanding=1000 dispute=held source=none"
  expect desk.cast("county", 550) == "OK 2 accepted"
  expect desk.cast("county", 500) == "OK 3 held:decrease"
  expect desk.statuses() == "2 accepted, 3 held:decrease"
  expect desk.line().contains(" cast=550 counted=0 outstanding=1000 dispute=held ")
  expect desk.cast("county", 550) == "OK 2 accepted"
  expect desk.line().contains(" outstanding=550 dispute=none ")

  expect desk.cast("county", 500) == "OK 4 held:resent"
  desk.run(["ACCEPT north/1 4"])
  expect desk.statuses() == "4 accepted"
  expect desk.line().contains(" cast=500 counted=0 outstanding=500 ")
}

test "a new figure leaves a held count waiting, and a new count a held figure" {
  var desk = Desk.usual(["TRUST county"])
  expect desk.cast("county", 550) == "OK 1 accepted"
  expect desk.report("county", 400, 140) == "OK 2 accepted"
  expect desk.report("county", 140, 400) == "OK 3 held:swapped"
  expect desk.cast("county", 560) == "OK 4 accepted"
  expect desk.statuses() == "2 accepted, 3 held:swapped, 4 accepted"
  expect desk.line().contains(" cast=560 counted=540 outstanding=460 dispute=held ")

  expect desk.cast("county", 56) == "OK 5 held:decrease"
  expect desk.report("county", 410, 140) == "OK 6 accepted"
  expect desk.statuses() == "4 accepted, 5 held:decrease, 6 accepted"
  desk.run(["REJECT north/1 5"])
  expect desk.line().contains(" cast=560 counted=550 outstanding=10 dispute=none ")
}
