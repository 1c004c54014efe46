// typos.tests has the reasons that compare two counts, and resending.tests has `resent`.
import ./desk { Desk, sources }

// ## Reasons to hold

test "a count above registration is held, and the source's last good count stays" {
  var desk = Desk.usual()
  expect desk.report("county", 600, 400) == "OK 1 accepted"
  expect desk.report("county", 600, 401) == "OK 2 held:over_registration"
  expect desk.ask("SHOW north/1").lines() == [
    "OK 3",
    "north/1 registered=1000 counted=1000 outstanding=0 dispute=held "
      + "source=county report=1 status=accepted votes ann=600 bob=400",
    "1 source=county rank=1 status=accepted votes ann=600 bob=400",
    "2 source=county rank=1 status=held:over_registration votes ann=600 bob=401",
  ]
}

test "a figure is held if it's above registration, or a tenth of it or less" {
  var desk = Desk.usual(["TRUST county", "PRECINCT north/1 {each(1_000, 1_009)}"])
  (cast, status) = each(
    (1, "held:low"),
    (100, "held:low"),
    (101, "accepted"),
    (1_000, "accepted"),
    (1_010, "held:over_registration"),
  )
  expect desk.cast("county", cast) == "OK 1 {status}"
}

test "a figure is held for the first reason that applies" {
  var desk = Desk.usual(["TRUST county", "TRUST wire"])
  _ = desk.report("wire", 30, 20)
  _ = desk.cast("county", 550)
  desk.run(["FINAL north/1 1"])
  expect desk.cast("county", 1_001) == "OK 3 held:over_registration"
  expect desk.cast("county", 51) == "OK 4 held:after_final"
  expect desk.cast("county", 50) == "OK 5 held:decrease"
  expect desk.cast("wire", 50) == "OK 6 held:low"
}

test "an accepted figure lets a precinct close, but a new one above its final report is held" {
  var desk = Desk.usual(["PRECINCT south/1 300", "TRUST county"])
  expect desk.cast("county", 550) == "OK 1 accepted"
  expect desk.report("county", 400, 140) == "OK 2 accepted"
  desk.run(["FINAL north/1 2"])
  expect desk.ask("TOTAL").contains(" closed=1 disputed=0 counted=540 outstanding=300 at_stake=0 ")
  expect desk.cast("county", 550) == "OK 1 accepted"
  expect desk.cast("county", 700) == "OK 3 held:after_final"
  expect desk.ask("TOTAL")
    .contains(" closed=0 disputed=1 counted=540 outstanding=760 at_stake=1080 ")
  expect desk.ask("ACCEPT north/1 3") == "ERR final"
  desk.run(["REOPEN north/1", "ACCEPT north/1 3"])
  expect desk.line().contains(" cast=700 counted=540 outstanding=160 dispute=none ")
}

// ## Confirming

// A desk where Rita ranks last, and her typo has got the wire's true count held.
fn desk_defending_a_typo() -> Desk {
  var desk = Desk.usual(["RANK rita 3"])
  expect desk.report("rita", 100, 600) == "OK 1 accepted"
  expect desk.report("wire", 600, 100) == "OK 2 held:swapped"
  desk
}

test "a held count confirms another source's, and stays held" {
  var desk = desk_defending_a_typo()
  expect desk.report("county", 600, 100) == "OK 3 accepted"
  expect desk.ask("SHOW north/1").lines() == [
    "OK 4",
    "north/1 registered=1000 counted=700 outstanding=300 dispute=held "
      + "source=county report=3 status=accepted votes ann=600 bob=100",
    "1 source=rita rank=3 status=accepted votes ann=100 bob=600",
    "2 source=wire rank=2 status=held:swapped votes ann=600 bob=100",
    "3 source=county rank=1 status=accepted votes ann=600 bob=100",
  ]
  expect desk.ask("TOTAL").contains(" at_stake=1400 leader=ann lead=500 verdict=disputed ")
  expect desk.report("wire", 600, 100) == "OK 2 held:swapped"
  desk.run(["ACCEPT north/1 2", "REJECT north/1 1"])
  expect desk.line().contains(" dispute=none source=county report=3 ")
}

test "an accepted count confirms a correction, which replaces the typo" {
  var desk = Desk.usual(["RANK rita 3"])
  expect desk.report("wire", 520, 380) == "OK 1 accepted"
  expect desk.report("county", 520, 38) == "OK 2 accepted"
  expect desk.report("county", 520, 380) == "OK 3 accepted"
  expect desk.statuses() == "1 accepted, 3 accepted"
  expect desk.line().contains(" counted=900 outstanding=100 dispute=none source=county report=3 ")
}

test "only the very same votes confirm a count, which then withdraws its source's hold" {
  var desk = desk_defending_a_typo()
  expect desk.report("county", 600, 101) == "OK 3 held:swapped"
  expect desk.report("county", 600, 100) == "OK 4 accepted"
  expect desk.statuses() == "1 accepted, 2 held:swapped, 4 accepted"
}

test "the ranking decides whether a confirmed count is chosen" {
  var desk = Desk.usual(["RANK rita 3"])
  expect desk.report("county", 100, 600) == "OK 1 accepted"
  expect desk.report("wire", 600, 100) == "OK 2 held:swapped"
  expect desk.report("rita", 600, 100) == "OK 3 accepted"
  expect desk.line()
    .ends_with(" dispute=held source=county report=1 status=accepted votes ann=100 bob=600")
}

test "a rejected count confirms nothing" {
  var desk = desk_defending_a_typo()
  desk.run(["REJECT north/1 2"])
  expect desk.report("county", 600, 100) == "OK 3 held:swapped"
}

test "a count that was withdrawn or replaced confirms nothing" {
  var desk = desk_defending_a_typo()
  if each(true, false) { desk.run(["ACCEPT north/1 2"]) }
  _ = desk.report("wire", 610, 100)
  desk.run(["RANK rita 1"])
  expect desk.report("county", 600, 100) == "OK 4 held:swapped"
}

test "an unranked source confirms nothing, and ranking it again doesn't free the hold" {
  var desk = desk_defending_a_typo()
  desk.run(["UNRANK wire"])
  expect desk.report("county", 600, 100) == "OK 3 held:swapped"
  desk.run(["RANK wire 2"])
  expect desk.report("county", 600, 100) == "OK 3 held:swapped"
}

test "a source can't confirm its own count, by repeating it or by coming back to it" {
  var desk = desk_defending_a_typo()
  expect desk.report("wire", 600, 100) == "OK 2 held:swapped"
  expect desk.report("wire", 0, 0) == "OK 3 accepted"
  expect desk.report("wire", 600, 100) == "OK 2 held:swapped"
  expect desk.report("wire", 601, 100) == "OK 4 held:swapped"
  expect desk.report("wire", 600, 100) == "OK 5 held:resent"
}

test "nothing is confirmed in a precinct that has a final report" {
  var desk = Desk.usual(["RANK rita 3"])
  expect desk.report("rita", 100, 600) == "OK 1 accepted"
  desk.run(["FINAL north/1 1"])
  expect desk.report("wire", 600, 100) == "OK 2 held:after_final"
  expect desk.report("county", 600, 100) == "OK 3 held:after_final"

  // This one is within the final report.
  expect desk.report("wire", 90, 10) == "OK 4 held:swapped"
  expect desk.report("county", 90, 10) == "OK 5 held:swapped"
}

test "zeros are never confirmed" {
  var desk = Desk.usual()
  expect desk.report("wire", 0, 0) == "OK 1 accepted"
  expect desk.report("county", 60, 40) == "OK 2 accepted"
  expect desk.report("county", 0, 0) == "OK 3 held:decrease"
}

test "figures don't confirm each other" {
  var desk = Desk.usual(["RANK rita 3", "TRUST county", "TRUST wire"])
  expect desk.cast("wire", 90) == "OK 1 held:low"
  expect desk.cast("county", 90) == "OK 2 held:low"
}

test "a count above registration is held, however many sources send it" {
  var desk = Desk.usual(["RANK rita 3"])
  expect desk.report("rita", 100, 600) == "OK 1 accepted"
  expect desk.report("wire", 900, 101) == "OK 2 held:over_registration"
  expect desk.report("county", 900, 101) == "OK 3 held:over_registration"

  // Once it fits, it's confirmed like any other.
  desk.run(["PRECINCT north/1 1001"])
  expect desk.report("rita", 900, 101) == "OK 4 accepted"
  expect desk.statuses() == "2 held:over_registration, 3 held:over_registration, 4 accepted"
}

test "a count that falls for one candidate is confirmed if it rises for another" {
  var desk = Desk.usual()
  expect desk.report("county", 830, 100) == "OK 1 accepted"
  expect desk.report("wire", 380, 101) == "OK 2 accepted"
  expect desk.report("county", 380, 102) == "OK 3 held:decrease"
  expect desk.report("county", 380, 101) == "OK 4 accepted"
  expect desk.statuses() == "2 accepted, 4 accepted"
}

test "a count that only lowers its source's isn't confirmed, even if the desk never got it" {
  var desk = Desk.usual(["RANK rita 3"])
  _ = desk.report("rita", 20, 20)
  expect desk.report("wire", 150, 90) == "OK 2 accepted"
  expect desk.report("wire", 20, 20) == "OK 3 held:decrease"
  expect desk.report("wire", 150, 90) == "OK 2 accepted"
  expect desk.ask("DISPUTES") == "OK 0"
}

test "two feeds in step don't confirm each other's older counts, which the desk never got" {
  var desk = Desk.usual()
  for source in sources[..2] { _ = desk.report(source, 300, 200) }

  for (ann, bob) in [(0, 0), (60, 40), (120, 90)] {
    for source in sources[..2] {
      expect desk.report(source, ann, bob).ends_with(" held:decrease")
    }
  }
}

test "a resent count confirms nothing, and an editor can accept it" {
  var desk = Desk.usual(["TRUST county"])
  expect desk.report("county", 100, 600) == "OK 1 accepted"
  expect desk.report("county", 600, 100) == "OK 2 held:swapped"
  desk.run(["ACCEPT north/1 2"])
  expect desk.report("county", 100, 600) == "OK 3 held:resent"
  expect desk.report("wire", 100, 600) == "OK 4 held:swapped"
  desk.run(["ACCEPT north/1 3"])
  expect desk.statuses() == "3 accepted, 4 held:swapped"
  expect desk.line().ends_with(" source=county report=3 status=accepted votes ann=100 bob=600")
  expect desk.report("county", 100, 600) == "OK 3 accepted"
}

test "a count that was resent above registration confirms another source's once that's raised" {
  var desk = Desk.usual(["TRUST county"])
  expect desk.report("county", 100, 600) == "OK 1 accepted"
  expect desk.report("wire", 900, 200) == "OK 2 held:over_registration"
  expect desk.report("wire", 950, 200) == "OK 3 held:over_registration"
  expect desk.report("wire", 900, 200) == "OK 4 held:over_registration"
  desk.run(["PRECINCT north/1 2000"])
  expect desk.report("county", 900, 200) == "OK 5 accepted"
  expect desk.statuses() == "4 held:over_registration, 5 accepted"
  expect desk.line().contains(" counted=1100 outstanding=900 dispute=held source=county report=5 ")
}
