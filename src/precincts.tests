import ./desk { Desk, sources }

test "a count above registration is held, and the source's last good count stays" {
  var desk = Desk.usual()
  expect desk.report("county", 600, 400) == "OK 1 accepted"
  expect desk.report("county", 600, 401) == "OK 2 held:over_registration"
  expect desk.ask("SHOW north/1").lines() == [
    "OK 3",
    "north/1 registered=1000 counted=1000 outstanding=0 dispute=held "
      + "source=county report=1 status=accepted votes ann=600 bob=400",
    "1 source=county rank=1 status=accepted votes ann=600 bob=400",
    "2 source=county rank=1 status=held:over_registration votes ann=600 bob=401",
  ]
}

test "a source's correction replaces its held report, and nobody else's" {
  var desk = Desk.usual()
  expect desk.report("rita", 60, 40) == "OK 1 accepted"
  expect desk.report("wire", 600, 40) == "OK 2 held:jump"
  expect desk.report("county", 900, 40) == "OK 3 held:jump"
  expect desk.report("county", 90, 40) == "OK 4 accepted"
  expect desk.statuses() == "1 accepted, 2 held:jump, 4 accepted"
}

test "a source's correction doesn't replace a count above registration" {
  var desk = Desk.usual()
  expect desk.report("wire", 9_000, 40) == "OK 1 held:over_registration"
  expect desk.report("county", 999_999_999_999, 40) == "OK 2 held:over_registration"
  expect desk.report("county", 90, 40) == "OK 3 accepted"
  expect desk.statuses() == "1 held:over_registration, 2 held:over_registration, 3 accepted"
}

test "a count above registration keeps the race disputed, whatever its source sends next" {
  var desk = Desk.usual(["PRECINCT south/1 300"])
  expect desk.report("county", 800, 100) == "OK 1 accepted"
  for (ann, bob, reply) in [
    (300, 1_100, "OK 2 held:over_registration"),
    (0, 0, "OK 3 accepted"),
    (790, 100, "OK 4 accepted"),
  ] {
    expect desk.report("wire", ann, bob) == reply
    expect desk.ask("TOTAL").contains(
      " disputed=1 counted=900 outstanding=400 at_stake=2200 leader=ann lead=700 verdict=disputed "
    )
  }

  desk.run(["REJECT north/1 2"])
  expect desk.ask("TOTAL").contains(
    " disputed=0 counted=900 outstanding=400 at_stake=0 leader=ann lead=700 verdict=out_of_reach "
  )
}

test "a count above registration gives way only to another, even once the registration is raised" {
  var desk = Desk.usual()
  expect desk.report("wire", 600, 500) == "OK 1 held:over_registration"
  expect desk.report("wire", 700, 600) == "OK 2 held:over_registration"
  expect desk.statuses() == "2 held:over_registration"
  desk.run(["PRECINCT north/1 2000"])
  expect desk.report("wire", 750, 650) == "OK 3 accepted"
  expect desk.statuses() == "2 held:over_registration, 3 accepted"
  expect desk.field("SHOW north/1", "report") == "3"
  expect desk.field("SHOW north/1", "dispute") == "held"
}

test "a count that was held by a slip in the registration waits for an editor" {
  var desk = Desk.usual()
  expect desk.report("county", 520, 180) == "OK 1 accepted"
  desk.run(["PRECINCT north/1 100", "PRECINCT north/1 1000"])
  expect desk.report("county", 180, 520) == "OK 2 accepted"
  expect desk.statuses() == "1 held:over_registration, 2 accepted"
  expect desk.ask("DISPUTES").starts_with("OK 1\nnorth/1 ")
  expect desk.ask("ACCEPT north/1 1") == "ERR stale"
  desk.run(["REJECT north/1 2", "ACCEPT north/1 1"])
  expect desk.statuses() == "1 accepted, 2 rejected"
  expect desk.field("SHOW north/1", "dispute") == "none"
}

test "a hold of another kind can't be withdrawn while a lowered registration is below it" {
  var desk = Desk.usual()
  expect desk.report("wire", 60, 40) == "OK 1 accepted"
  expect desk.report("wire", 600, 40) == "OK 2 held:jump"
  desk.run(["PRECINCT north/1 639"])
  expect desk.report("wire", 61, 40) == "OK 3 accepted"
  expect desk.statuses() == "2 held:jump, 3 accepted"
  desk.run(["PRECINCT north/1 640"])
  expect desk.report("wire", 62, 40) == "OK 4 accepted"
  expect desk.statuses() == "4 accepted"
}

test "a restarted feed's zeros withdraw nothing, but its next count does" {
  var desk = Desk.usual()
  expect desk.report("county", 800, 100) == "OK 1 accepted"
  expect desk.report("wire", 100, 800) == "OK 2 held:swapped"
  expect desk.report("wire", 0, 0) == "OK 3 accepted"
  expect desk.statuses() == "1 accepted, 2 held:swapped, 3 accepted"
  expect desk.field("SHOW north/1", "dispute") == "held"
  expect desk.report("wire", 800, 100) == "OK 4 accepted"
  expect desk.statuses() == "1 accepted, 4 accepted"
  expect desk.field("SHOW north/1", "dispute") == "none"
}

test "zeros withdraw nothing when they're held themselves" {
  var desk = Desk.usual()
  expect desk.report("wire", 60, 40) == "OK 1 accepted"
  expect desk.report("wire", 600, 40) == "OK 2 held:jump"
  expect desk.report("wire", 0, 0) == "OK 3 held:decrease"
  expect desk.statuses() == "1 accepted, 2 held:jump, 3 held:decrease"
}

test "a repeat gets the same answer, and isn't filed again" {
  var desk = Desk.usual()
  for _ in 0..2 {
    expect desk.report("county", 60, 40) == "OK 1 accepted"
    expect desk.report("county", 6_000, 40) == "OK 2 held:over_registration"
    expect desk.statuses() == "1 accepted, 2 held:over_registration"
  }
}

test "a late retry doesn't withdraw a hold that gives someone more votes" {
  var desk = Desk.usual()
  (ann, bob, reason) = each((600, 40, "jump"), (10, 41, "swapped"))
  expect desk.report("wire", 60, 40) == "OK 1 accepted"
  expect desk.report("wire", ann, bob) == "OK 2 held:{reason}"
  expect desk.report("wire", 60, 40) == "OK 1 accepted"
  expect desk.statuses() == "1 accepted, 2 held:{reason}"
}

test "a repeat withdraws neither another source's hold, nor one that was above registration" {
  var desk = Desk.usual()
  _ = desk.report("wire", 60, 40)
  desk.run(["PRECINCT north/1 99", "PRECINCT north/1 1000"])
  _ = desk.report("wire", 120, 90)
  _ = desk.report("county", 60, 40)
  _ = desk.report("county", 30, 20)
  expect desk.report("wire", 120, 90) == "OK 2 accepted"
  expect desk.statuses() == "1 held:over_registration, 2 accepted, 3 accepted, 4 held:decrease"
}

test "a repeat of a held or rejected report withdraws nothing" {
  var desk = Desk.usual()
  _ = desk.report("wire", 300, 200)
  _ = desk.report("wire", 120, 90)
  _ = desk.report("wire", 0, 0)
  expect desk.report("wire", 120, 90) == "OK 2 held:decrease"
  desk.run(["REJECT north/1 1"])
  expect desk.report("wire", 300, 200) == "OK 1 rejected"
  expect desk.statuses() == "1 rejected, 2 held:decrease, 3 held:decrease"
}

test "lowering the registration holds a count that no longer fits, and raising it frees none" {
  var desk = Desk.usual()
  expect desk.report("county", 60, 40) == "OK 1 accepted"
  desk.run(["PRECINCT north/1 100"])
  expect desk.report("county", 60, 40) == "OK 1 accepted"
  desk.run(["PRECINCT north/1 99", "PRECINCT north/1 1000"])
  expect desk.report("county", 60, 40) == "OK 1 held:over_registration"
}

test "an accepted report replaces its source's earlier one" {
  var desk = Desk.usual()
  _ = desk.report("wire", 6, 4)
  _ = desk.report("county", 60, 40)
  _ = desk.report("county", 40, 60)
  desk.run(["ACCEPT north/1 3", "ACCEPT north/1 3"])
  expect desk.statuses() == "1 accepted, 3 accepted"
  expect desk.field("SHOW north/1", "report") == "3"
}

test "a count above registration can be accepted only once the registration is raised" {
  var desk = Desk.usual()
  _ = desk.report("county", 600, 401)
  decision = each("ACCEPT north/1 1", "FINAL north/1 1")
  expect desk.ask(decision) == "ERR too_many"
  desk.run(["PRECINCT north/1 1001", decision])
  expect desk.chosen() == "county"
}

test "a decision about a report that has been replaced is refused" {
  var desk = Desk.usual()
  _ = desk.report("county", 60, 40)
  _ = desk.report("county", 70, 50)
  expect desk.ask("{each("ACCEPT", "REJECT", "FINAL")} north/1 1") == "ERR gone"
}

test "a rejected report gives way to the next source, and stays rejected until an editor relents" {
  var desk = Desk.usual()
  _ = desk.report("wire", 60, 40)
  _ = desk.report("county", 160, 40)
  desk.run(["REJECT north/1 2"])
  expect desk.chosen() == "wire"
  expect desk.report("county", 61, 40) == "OK 3 accepted"
  expect desk.report("county", 160, 40) == "OK 2 rejected"
  expect desk.ask("ACCEPT north/1 2") == "ERR stale"
  desk.run(["REJECT north/1 3", "ACCEPT north/1 2"])
  expect desk.statuses() == "1 accepted, 2 accepted, 3 rejected"
}

test "a final report overrules the ranking until the precinct is reopened" {
  var desk = Desk.usual()
  _ = desk.report("county", 30, 20)
  _ = desk.report("wire", 60, 40)
  desk.run(["FINAL north/1 2", "FINAL north/1 2", "ACCEPT north/1 2", "UNRANK wire"])
  expect desk.chosen() == "wire"
  expect desk.ask("FINAL north/1 1") == "ERR final"
  desk.run(["REOPEN north/1"])
  expect desk.chosen() == "county"
}

test "no source can replace a final report" {
  var desk = Desk.usual()
  _ = desk.report("wire", 60, 40)
  desk.run(["FINAL north/1 1"])
  expect desk.report("wire", 59, 40) == "OK 2 held:decrease"
  expect desk.report("wire", 61, 40) == "OK 3 held:after_final"
  expect desk.report("county", 61, 40) == "OK 4 held:after_final"
  expect desk.report("county", 30, 20) == "OK 5 accepted"
  expect desk.ask("ACCEPT north/1 3") == "ERR final"
  expect desk.field("SHOW north/1", "report") == "1"
}

test "a slip in the registration doesn't let a source replace a final report" {
  var desk = Desk.usual()
  _ = desk.report("wire", 100, 800)
  desk.run(["FINAL north/1 1"])
  _ = desk.ask("PRECINCT north/1 100")
  desk.run(["PRECINCT north/1 1000"])
  expect desk.report("wire", 800, 100) == "OK 2 held:after_final"
}

test "the registration can go below a final report only once the precinct is reopened" {
  var desk = Desk.usual()
  _ = desk.report("wire", 60, 40)
  desk.run(["FINAL north/1 1", "PRECINCT north/1 100"])
  expect desk.ask("PRECINCT north/1 99") == "ERR final"
  desk.run(["REOPEN north/1", "PRECINCT north/1 99"])
  expect desk.statuses() == "1 held:over_registration"
}

// ## Confirming

// A desk where Rita ranks last, and her typo has got the wire's true count held.
fn desk_defending_a_typo() -> Desk {
  var desk = Desk.usual(["RANK rita 3"])
  expect desk.report("rita", 100, 600) == "OK 1 accepted"
  expect desk.report("wire", 600, 100) == "OK 2 held:swapped"
  desk
}

test "a held count confirms another source's, and stays held" {
  var desk = desk_defending_a_typo()
  expect desk.report("county", 600, 100) == "OK 3 accepted"
  expect desk.ask("SHOW north/1").lines() == [
    "OK 4",
    "north/1 registered=1000 counted=700 outstanding=300 dispute=held "
      + "source=county report=3 status=accepted votes ann=600 bob=100",
    "1 source=rita rank=3 status=accepted votes ann=100 bob=600",
    "2 source=wire rank=2 status=held:swapped votes ann=600 bob=100",
    "3 source=county rank=1 status=accepted votes ann=600 bob=100",
  ]
  expect desk.ask("TOTAL").contains(" at_stake=1400 leader=ann lead=500 verdict=disputed ")
  expect desk.report("wire", 600, 100) == "OK 2 held:swapped"
  desk.run(["ACCEPT north/1 2", "REJECT north/1 1"])
  expect desk.line().contains(" dispute=none source=county report=3 ")
}

test "an accepted count confirms a correction, which replaces the typo" {
  var desk = Desk.usual(["RANK rita 3"])
  expect desk.report("wire", 520, 380) == "OK 1 accepted"
  expect desk.report("county", 520, 38) == "OK 2 accepted"
  expect desk.report("county", 520, 380) == "OK 3 accepted"
  expect desk.statuses() == "1 accepted, 3 accepted"
  expect desk.line().contains(" counted=900 outstanding=100 dispute=none source=county report=3 ")
}

test "only the very same votes confirm a count, which then withdraws its source's hold" {
  var desk = desk_defending_a_typo()
  expect desk.report("county", 600, 101) == "OK 3 held:swapped"
  expect desk.report("county", 600, 100) == "OK 4 accepted"
  expect desk.statuses() == "1 accepted, 2 held:swapped, 4 accepted"
}

test "the ranking decides whether a confirmed count is chosen" {
  var desk = Desk.usual(["RANK rita 3"])
  expect desk.report("county", 100, 600) == "OK 1 accepted"
  expect desk.report("wire", 600, 100) == "OK 2 held:swapped"
  expect desk.report("rita", 600, 100) == "OK 3 accepted"
  expect desk.line()
    .ends_with(" dispute=held source=county report=1 status=accepted votes ann=100 bob=600")
}

test "a rejected count confirms nothing" {
  var desk = desk_defending_a_typo()
  desk.run(["REJECT north/1 2"])
  expect desk.report("county", 600, 100) == "OK 3 held:swapped"
}

test "a count that was withdrawn or replaced confirms nothing" {
  var desk = desk_defending_a_typo()
  if each(true, false) { desk.run(["ACCEPT north/1 2"]) }
  _ = desk.report("wire", 610, 100)
  desk.run(["RANK rita 1"])
  expect desk.report("county", 600, 100) == "OK 4 held:swapped"
}

test "an unranked source confirms nothing, and ranking it again doesn't free the hold" {
  var desk = desk_defending_a_typo()
  desk.run(["UNRANK wire"])
  expect desk.report("county", 600, 100) == "OK 3 held:swapped"
  desk.run(["RANK wire 2"])
  expect desk.report("county", 600, 100) == "OK 3 held:swapped"
}

test "a source can't confirm its own count, by repeating it or by coming back to it" {
  var desk = desk_defending_a_typo()
  expect desk.report("wire", 600, 100) == "OK 2 held:swapped"
  expect desk.report("wire", 0, 0) == "OK 3 accepted"
  expect desk.report("wire", 600, 100) == "OK 2 held:swapped"
  expect desk.report("wire", 601, 100) == "OK 4 held:swapped"
  expect desk.report("wire", 600, 100) == "OK 5 held:resent"
}

test "nothing is confirmed in a precinct that has a final report" {
  var desk = Desk.usual(["RANK rita 3"])
  expect desk.report("rita", 100, 600) == "OK 1 accepted"
  desk.run(["FINAL north/1 1"])
  expect desk.report("wire", 600, 100) == "OK 2 held:after_final"
  expect desk.report("county", 600, 100) == "OK 3 held:after_final"

  // This one is within the final report.
  expect desk.report("wire", 90, 10) == "OK 4 held:swapped"
  expect desk.report("county", 90, 10) == "OK 5 held:swapped"
}

test "zeros are never confirmed" {
  var desk = Desk.usual()
  expect desk.report("wire", 0, 0) == "OK 1 accepted"
  expect desk.report("county", 60, 40) == "OK 2 accepted"
  expect desk.report("county", 0, 0) == "OK 3 held:decrease"
}

test "figures don't confirm each other" {
  var desk = Desk.usual(["RANK rita 3", "TRUST county", "TRUST wire"])
  expect desk.cast("wire", 90) == "OK 1 held:low"
  expect desk.cast("county", 90) == "OK 2 held:low"
}

test "a count above registration is held, however many sources send it" {
  var desk = Desk.usual(["RANK rita 3"])
  expect desk.report("rita", 100, 600) == "OK 1 accepted"
  expect desk.report("wire", 900, 101) == "OK 2 held:over_registration"
  expect desk.report("county", 900, 101) == "OK 3 held:over_registration"

  // Once it fits, it's confirmed like any other.
  desk.run(["PRECINCT north/1 1001"])
  expect desk.report("rita", 900, 101) == "OK 4 accepted"
  expect desk.statuses() == "2 held:over_registration, 3 held:over_registration, 4 accepted"
}

test "a count that falls for one candidate is confirmed if it rises for another" {
  var desk = Desk.usual()
  expect desk.report("county", 830, 100) == "OK 1 accepted"
  expect desk.report("wire", 380, 101) == "OK 2 accepted"
  expect desk.report("county", 380, 102) == "OK 3 held:decrease"
  expect desk.report("county", 380, 101) == "OK 4 accepted"
  expect desk.statuses() == "2 accepted, 4 accepted"
}

test "a replayed count is resent even if a source that's behind has it, and leaves no dispute" {
  var desk = Desk.usual(["RANK rita 3"])
  _ = desk.report("rita", 20, 20)
  for (ann, bob) in [(20, 20), (60, 30), (150, 35)] { _ = desk.report("wire", ann, bob) }

  // Had the first been accepted, the second would be a jump.
  expect desk.report("wire", 20, 20) == "OK 5 held:resent"
  expect desk.report("wire", 150, 35) == "OK 4 accepted"
  expect desk.statuses() == "1 accepted, 4 accepted"
  expect desk.ask("DISPUTES") == "OK 0"
}

test "a replay of one small step leaves no dispute, even if the choice changes meanwhile" {
  var desk = Desk.usual(["RANK rita 3"])
  _ = desk.report("rita", 590, 100)
  for ann in [590, 600] { _ = desk.report("wire", ann, 100) }

  expect desk.report("wire", 590, 100) == "OK 4 held:resent"
  expect desk.report("county", 100, 90) == "OK 5 accepted"
  expect desk.report("wire", 600, 100) == "OK 3 accepted"
  expect desk.ask("DISPUTES") == "OK 0"
}

test "a count that only lowers its source's isn't confirmed, even if the desk never got it" {
  var desk = Desk.usual(["RANK rita 3"])
  _ = desk.report("rita", 20, 20)
  expect desk.report("wire", 150, 90) == "OK 2 accepted"
  expect desk.report("wire", 20, 20) == "OK 3 held:decrease"
  expect desk.report("wire", 150, 90) == "OK 2 accepted"
  expect desk.ask("DISPUTES") == "OK 0"
}

test "two feeds in step don't confirm each other's older counts, which the desk never got" {
  var desk = Desk.usual()
  for source in sources[..2] { _ = desk.report(source, 300, 200) }

  for (ann, bob) in [(0, 0), (60, 40), (120, 90)] {
    for source in sources[..2] {
      expect desk.report(source, ann, bob).ends_with(" held:decrease")
    }
  }
}

test "two feeds that replay their nights in step are left with just their latest counts" {
  var desk = Desk.usual()
  for _ in 0..2 {
    for (ann, bob) in [(0, 0), (60, 40), (120, 90), (300, 200)] {
      _ = desk.report("wire", ann, bob)
      _ = desk.report("county", ann, bob)
    }

    expect desk.statuses() == "7 accepted, 8 accepted"
  }
}

// ## Figures

test "a figure is held if it's above registration, or a tenth of it or less" {
  var desk = Desk.usual(["TRUST county", "PRECINCT north/1 {each(1_000, 1_009)}"])
  (cast, status) = each(
    (1, "held:low"),
    (100, "held:low"),
    (101, "accepted"),
    (1_000, "accepted"),
    (1_010, "held:over_registration"),
  )
  expect desk.cast("county", cast) == "OK 1 {status}"
}

test "a figure is held for the first reason that applies" {
  var desk = Desk.usual(["TRUST county", "TRUST wire"])
  _ = desk.report("wire", 30, 20)
  _ = desk.cast("county", 550)
  desk.run(["FINAL north/1 1"])
  expect desk.cast("county", 1_001) == "OK 3 held:over_registration"
  expect desk.cast("county", 51) == "OK 4 held:after_final"
  expect desk.cast("county", 50) == "OK 5 held:decrease"
  expect desk.cast("wire", 50) == "OK 6 held:low"
}

test "a source's figures and counts never replace, withdraw or hold each other" {
  var desk = Desk.usual(["TRUST county"])
  expect desk.cast("county", 900) == "OK 1 accepted"
  expect desk.report("county", 60, 40) == "OK 2 accepted"
  expect desk.cast("county", 1_100) == "OK 3 held:over_registration"
  expect desk.report("county", 600, 600) == "OK 4 held:over_registration"
  expect desk.cast("county", 90) == "OK 5 held:decrease"
  expect desk.report("county", 50, 40) == "OK 6 held:decrease"
  expect desk.report("county", 60, 40) == "OK 2 accepted"
  expect desk.statuses()
    == "1 accepted, 2 accepted, 3 held:over_registration, "
      + "4 held:over_registration, 5 held:decrease"
}

test "an editor who picks a figure or a count leaves the source's other kind alone" {
  var desk = Desk.usual(["TRUST county"])
  _ = desk.cast("county", 550)
  _ = desk.report("county", 400, 140)
  _ = desk.cast("county", 540)
  desk.run(["ACCEPT north/1 3", "FINAL north/1 2"])
  expect desk.statuses() == "2 final, 3 accepted"
}

test "a figure is listed, but is never chosen or final" {
  var desk = Desk.usual(["TRUST county"])
  _ = desk.cast("county", 550)
  _ = desk.cast("county", 1_100)
  expect desk.ask("FINAL north/1 {each(1, 2)}") == "ERR no_votes"
  expect desk.chosen() == "none"
  expect desk.ask("SHOW north/1").lines()[2..] == [
    "1 source=county rank=1 status=accepted cast=550",
    "2 source=county rank=1 status=held:over_registration cast=1100",
  ]
}

test "a source can withdraw a figure that's low or has fallen, and an editor can accept it" {
  var desk = Desk.usual(["TRUST county"])
  expect desk.cast("county", 100) == "OK 1 held:low"
  expect desk.line()
    == "north/1 registered=1000 counted=0 outstanding=1000 dispute=held source=none"
  expect desk.cast("county", 550) == "OK 2 accepted"
  expect desk.cast("county", 500) == "OK 3 held:decrease"
  expect desk.statuses() == "2 accepted, 3 held:decrease"
  expect desk.line().contains(" cast=550 counted=0 outstanding=1000 dispute=held ")
  expect desk.cast("county", 550) == "OK 2 accepted"
  expect desk.line().contains(" outstanding=550 dispute=none ")

  expect desk.cast("county", 500) == "OK 4 held:resent"
  desk.run(["ACCEPT north/1 4"])
  expect desk.statuses() == "4 accepted"
  expect desk.line().contains(" cast=500 counted=0 outstanding=500 ")
}

test "a figure waits for an editor if it's above registration, even a lowered one" {
  var desk = Desk.usual(["PRECINCT south/1 300", "TRUST county"])
  expect desk.report("county", 400, 140) == "OK 1 accepted"
  expect desk.cast("county", 1_100) == "OK 2 held:over_registration"
  expect desk.cast("county", 550) == "OK 3 accepted"
  expect desk.ask("TOTAL").contains(" disputed=1 counted=540 outstanding=760 at_stake=1180 ")
  expect desk.ask("ACCEPT north/1 2") == "ERR too_many"
  desk.run(["REJECT north/1 2"])
  expect desk.cast("county", 1_100) == "OK 2 rejected"
  expect desk.ask("TOTAL").contains(" outstanding=310 ruled_out=450 at_stake=0 ")

  desk.run(["PRECINCT north/1 545"])
  expect desk.statuses() == "1 accepted, 2 rejected, 3 held:over_registration"
  expect desk.line().contains(" registered=545 counted=540 outstanding=5 dispute=held ")
}

test "an accepted figure lets a precinct close, but a new one above its final report is held" {
  var desk = Desk.usual(["PRECINCT south/1 300", "TRUST county"])
  expect desk.cast("county", 550) == "OK 1 accepted"
  expect desk.report("county", 400, 140) == "OK 2 accepted"
  desk.run(["FINAL north/1 2"])
  expect desk.ask("TOTAL").contains(" closed=1 disputed=0 counted=540 outstanding=300 at_stake=0 ")
  expect desk.cast("county", 550) == "OK 1 accepted"
  expect desk.cast("county", 700) == "OK 3 held:after_final"
  expect desk.ask("TOTAL")
    .contains(" closed=0 disputed=1 counted=540 outstanding=760 at_stake=1080 ")
  expect desk.ask("ACCEPT north/1 3") == "ERR final"
  desk.run(["REOPEN north/1", "ACCEPT north/1 3"])
  expect desk.line().contains(" cast=700 counted=540 outstanding=160 dispute=none ")
}

test "a new figure leaves a held count waiting, and a new count a held figure" {
  var desk = Desk.usual(["TRUST county"])
  expect desk.cast("county", 550) == "OK 1 accepted"
  expect desk.report("county", 400, 140) == "OK 2 accepted"
  expect desk.report("county", 140, 400) == "OK 3 held:swapped"
  expect desk.cast("county", 560) == "OK 4 accepted"
  expect desk.statuses() == "2 accepted, 3 held:swapped, 4 accepted"
  expect desk.line().contains(" cast=560 counted=540 outstanding=460 dispute=held ")

  expect desk.cast("county", 56) == "OK 5 held:decrease"
  expect desk.report("county", 410, 140) == "OK 6 accepted"
  expect desk.statuses() == "4 accepted, 5 held:decrease, 6 accepted"
  desk.run(["REJECT north/1 5"])
  expect desk.line().contains(" cast=560 counted=550 outstanding=10 dispute=none ")
}

// ## Old reports

test "a late retry doesn't undo an editor's decision, even if another source agrees with it" {
  var desk = Desk.usual(["TRUST county"])
  expect desk.report("county", 100, 600) == "OK 1 accepted"
  expect desk.report("wire", 100, 600) == "OK 2 accepted"
  expect desk.report("county", 600, 100) == "OK 3 held:swapped"
  desk.run(["ACCEPT north/1 3"])
  expect desk.report("county", 100, 600) == "OK 4 held:resent"
  expect desk.statuses() == "2 accepted, 3 accepted, 4 held:resent"
  expect desk.line().contains(" dispute=held source=county report=3 ")
}

test "a resent count confirms nothing, and an editor can accept it" {
  var desk = Desk.usual(["TRUST county"])
  expect desk.report("county", 100, 600) == "OK 1 accepted"
  expect desk.report("county", 600, 100) == "OK 2 held:swapped"
  desk.run(["ACCEPT north/1 2"])
  expect desk.report("county", 100, 600) == "OK 3 held:resent"
  expect desk.report("wire", 100, 600) == "OK 4 held:swapped"
  desk.run(["ACCEPT north/1 3"])
  expect desk.statuses() == "3 accepted, 4 held:swapped"
  expect desk.line().ends_with(" source=county report=3 status=accepted votes ann=100 bob=600")
  expect desk.report("county", 100, 600) == "OK 3 accepted"
}

test "a replay doesn't bring back a figure that was mended" {
  var desk = Desk.usual(["TRUST county"])
  expect desk.cast("county", 550) == "OK 1 accepted"
  expect desk.cast("county", 990) == "OK 2 accepted"
  expect desk.cast("county", 560) == "OK 3 held:decrease"
  desk.run(["ACCEPT north/1 3"])
  expect desk.cast("county", 550) == "OK 4 held:resent"
  expect desk.cast("county", 990) == "OK 5 held:resent"
  expect desk.statuses() == "3 accepted, 5 held:resent"
  expect desk.line().contains(" cast=560 counted=0 outstanding=1000 dispute=held ")
  expect desk.cast("county", 560) == "OK 3 accepted"
  expect desk.statuses() == "3 accepted"
  expect desk.line().contains(" outstanding=560 dispute=none ")
}

test "a resent count is held as above registration first, and for no other reason" {
  var desk = Desk.usual()
  _ = desk.report("county", 600, 500)
  _ = desk.report("county", 700, 600)
  _ = desk.report("county", 60, 40)
  desk.run(["FINAL north/1 3"])
  expect desk.report("county", 90, 40) == "OK 4 held:after_final"
  expect desk.report("county", 600, 500) == "OK 5 held:over_registration"
  expect desk.statuses() == "3 final, 5 held:over_registration"
  expect desk.report("county", 90, 40) == "OK 6 held:resent"
}

test "a resent count is an ordinary hold, which can be repeated, withdrawn or rejected" {
  var desk = Desk.usual()
  _ = desk.report("county", 60, 40)
  _ = desk.report("county", 90, 60)
  for _ in 0..2 { expect desk.report("county", 60, 40) == "OK 3 held:resent" }

  expect desk.report("county", 120, 80) == "OK 4 accepted"
  expect desk.statuses() == "4 accepted"
  expect desk.report("county", 60, 40) == "OK 5 held:resent"
  desk.run(["REJECT north/1 5"])
  expect desk.report("county", 60, 40) == "OK 5 rejected"
}

test "zeros don't withdraw a resent count, whether they're resent or repeated" {
  var desk = Desk.usual()
  for ann in [0, 60, 90] { _ = desk.report("county", ann, 0) }

  expect desk.report("county", 60, 0) == "OK 4 held:resent"
  expect desk.report("county", 0, 0) == "OK 5 held:resent"
  desk.run(["ACCEPT north/1 5"])
  expect desk.report("county", 0, 0) == "OK 5 accepted"
  expect desk.statuses() == "4 held:resent, 5 accepted"
}

test "a resent count can't be withdrawn while a lowered registration is below it" {
  var desk = Desk.usual()
  for (ann, bob) in [(60, 40), (600, 40), (61, 40)] { _ = desk.report("county", ann, bob) }

  expect desk.report("county", 600, 40) == "OK 4 held:resent"
  desk.run(["PRECINCT north/1 639"])
  expect desk.report("county", 60, 40) == "OK 5 held:resent"
  expect desk.report("county", 61, 40) == "OK 3 accepted"
  expect desk.statuses() == "3 accepted, 4 held:resent"
}

test "a replay doesn't withdraw a newer hold" {
  var desk = Desk.usual(["TRUST county"])
  expect desk.report("county", 100, 20) == "OK 1 accepted"
  expect desk.report("county", 300, 100) == "OK 2 accepted"
  desk.run(["FINAL north/1 2"])
  expect desk.report("county", 300, 650) == "OK 3 held:after_final"
  expect desk.report("county", 100, 20) == "OK 4 held:resent"
  expect desk.report("county", 300, 100) == "OK 2 final"
  expect desk.statuses() == "2 final, 3 held:after_final"
  expect desk.ask("TOTAL").contains(
    " closed=0 disputed=1 counted=400 outstanding=600 at_stake=800 leader=ann lead=200 "
      + "verdict=in_reach "
  )
}

test "a decision on an older count doesn't erase a newer one, until that's rejected" {
  var desk = Desk.usual(["TRUST county"])
  expect desk.report("county", 600, 500) == "OK 1 held:over_registration"
  desk.run(["PRECINCT north/1 2000"])
  expect desk.report("county", 700, 1_000) == "OK 2 accepted"
  for decision in ["FINAL", "ACCEPT"] { expect desk.ask("{decision} north/1 1") == "ERR stale" }

  expect desk.statuses() == "1 held:over_registration, 2 accepted"
  expect desk.line().contains(" dispute=held source=county report=2 ")
  desk.run(["REJECT north/1 2", "FINAL north/1 1"])
  expect desk.ask("TOTAL").contains(" closed=1 disputed=0 counted=1100 outstanding=0 ")
}

test "accepting an older figure doesn't erase a newer one, whether it's held or rejected" {
  var desk = Desk.usual(["TRUST county"])
  expect desk.cast("county", 1_100) == "OK 1 held:over_registration"
  desk.run(["PRECINCT north/1 2000"])
  expect desk.cast("county", 1_900) == "OK 2 accepted"
  expect desk.report("county", 600, 400) == "OK 3 accepted"
  expect desk.ask("ACCEPT north/1 1") == "ERR stale"
  desk.run(["REJECT north/1 1"])
  expect desk.ask("ACCEPT north/1 1") == "ERR stale"
  expect desk.ask("TOTAL")
    .contains(" outstanding=900 ruled_out=100 at_stake=0 leader=ann lead=200 verdict=in_reach ")
}

test "a decision is only refused as stale if there's no other reason" {
  var desk = Desk.usual(["TRUST county"])
  _ = desk.cast("county", 1_100)
  _ = desk.report("county", 600, 500)
  _ = desk.cast("county", 900)
  _ = desk.report("county", 500, 400)
  expect desk.ask("FINAL north/1 1") == "ERR no_votes"
  decision = each("ACCEPT north/1 1", "ACCEPT north/1 2", "FINAL north/1 2")
  expect desk.ask(decision) == "ERR too_many"
  desk.run(["PRECINCT north/1 2000", "FINAL north/1 4"])
  expect desk.ask(decision) == "ERR final"
  desk.run(["REOPEN north/1"])
  expect desk.ask(decision) == "ERR stale"
}

test "raising the registration holds a figure that has become low, until an editor accepts it" {
  var desk = Desk.usual(["TRUST county", "PRECINCT north/1 200"])
  expect desk.cast("county", 190) == "OK 1 accepted"
  expect desk.report("county", 120, 60) == "OK 2 accepted"
  desk.run(["PRECINCT north/1 1899"])
  expect desk.line().contains(" cast=190 counted=180 outstanding=10 dispute=none ")

  desk.run(["PRECINCT north/1 1900"])
  expect desk.statuses() == "1 held:low, 2 accepted"
  expect desk.ask("TOTAL").contains(
    " disputed=1 counted=180 outstanding=1720 at_stake=360 leader=ann lead=60 verdict=in_reach "
  )

  desk.run(["ACCEPT north/1 1", "PRECINCT north/1 2000"])
  expect desk.line().contains(" cast=190 counted=180 outstanding=10 dispute=none ")
}

test "a raised registration holds a low figure even if it's untrusted, or there's a final report" {
  var desk = Desk.usual(["TRUST county"])
  _ = desk.cast("county", 190)
  _ = desk.report("county", 120, 60)
  desk.run(["UNTRUST county", "FINAL north/1 2", "PRECINCT north/1 1900", "PRECINCT north/1 1000"])
  expect desk.statuses() == "1 held:low, 2 final"
}

test "a count that a rejected one replaced is held if it's sent again, and can be accepted" {
  var desk = Desk.usual(["TRUST county"])
  expect desk.report("county", 100, 50) == "OK 1 accepted"
  expect desk.report("county", 200, 90) == "OK 2 accepted"
  desk.run(["REJECT north/1 2"])
  expect desk.line()
    == "north/1 registered=1000 counted=0 outstanding=1000 dispute=none source=none"
  expect desk.report("county", 100, 50) == "OK 3 held:resent"
  desk.run(["ACCEPT north/1 3"])
  expect desk.line().contains(" counted=150 outstanding=850 dispute=none source=county report=3 ")
}

test "a count that an editor's decision replaced is held if it's sent again, and can be final" {
  var desk = Desk.usual(["TRUST county"])
  expect desk.report("county", 100, 50) == "OK 1 accepted"
  expect desk.report("county", 200, 90) == "OK 2 accepted"
  expect desk.report("county", 100, 50) == "OK 3 held:resent"
  desk.run(["ACCEPT north/1 3"])
  expect desk.report("county", 200, 90) == "OK 4 held:resent"
  desk.run(["FINAL north/1 4"])
  expect desk.statuses() == "4 final"
  expect desk.ask("TOTAL").contains(
    " closed=1 disputed=0 counted=290 outstanding=0 at_stake=0 leader=ann lead=110 "
      + "verdict=out_of_reach "
  )
}

test "a count that was resent above registration confirms another source's once that's raised" {
  var desk = Desk.usual(["TRUST county"])
  expect desk.report("county", 100, 600) == "OK 1 accepted"
  expect desk.report("wire", 900, 200) == "OK 2 held:over_registration"
  expect desk.report("wire", 950, 200) == "OK 3 held:over_registration"
  expect desk.report("wire", 900, 200) == "OK 4 held:over_registration"
  desk.run(["PRECINCT north/1 2000"])
  expect desk.report("county", 900, 200) == "OK 5 accepted"
  expect desk.statuses() == "4 held:over_registration, 5 accepted"
  expect desk.line().contains(" counted=1100 outstanding=900 dispute=held source=county report=5 ")
}

test "a resent figure is held as that under a final report, and a new figure withdraws it" {
  var desk = Desk.usual(["TRUST county"])
  expect desk.cast("county", 90) == "OK 1 held:low"
  expect desk.cast("county", 550) == "OK 2 accepted"
  expect desk.report("county", 300, 200) == "OK 3 accepted"
  desk.run(["FINAL north/1 3"])
  expect desk.cast("county", 90) == "OK 4 held:resent"
  expect desk.cast("county", 600) == "OK 5 held:after_final"
  expect desk.cast("county", 550) == "OK 2 accepted"
  expect desk.statuses() == "2 accepted, 3 final, 5 held:after_final"
  expect desk.line().contains(" cast=550 counted=500 outstanding=500 dispute=held ")
}

test "a figure that a raised registration held isn't freed by lowering it, or by resending" {
  var desk = Desk.usual(["TRUST county"])
  expect desk.cast("county", 550) == "OK 1 accepted"
  expect desk.cast("county", 150) == "OK 2 held:decrease"
  desk.run(["ACCEPT north/1 2", "PRECINCT north/1 1500", "PRECINCT north/1 1000"])
  expect desk.cast("county", 150) == "OK 2 held:low"
  expect desk.cast("county", 550) == "OK 3 held:resent"
  expect desk.statuses() == "2 held:low, 3 held:resent"
  expect desk.line()
    == "north/1 registered=1000 counted=0 outstanding=1000 dispute=held source=none"
}
