import ./desk { Desk }

// ## ACCEPT, REJECT and FINAL

test "an accepted report replaces its source's earlier one" {
  var desk = Desk.usual()
  _ = desk.report("wire", 6, 4)
  _ = desk.report("county", 60, 40)
  _ = desk.report("county", 40, 60)
  desk.run(["ACCEPT north/1 3", "ACCEPT north/1 3"])
  expect desk.statuses() == "1 accepted, 3 accepted"
  expect desk.field("SHOW north/1", "report") == "3"
}

test "a decision about a report that has been replaced is refused" {
  var desk = Desk.usual()
  _ = desk.report("county", 60, 40)
  _ = desk.report("county", 70, 50)
  expect desk.ask("{each("ACCEPT", "REJECT", "FINAL")} north/1 1") == "ERR gone"
}

test "a rejected report gives way to the next source, and stays rejected until an editor relents" {
  var desk = Desk.usual()
  _ = desk.report("wire", 60, 40)
  _ = desk.report("county", 160, 40)
  desk.run(["REJECT north/1 2"])
  expect desk.chosen() == "wire"
  expect desk.report("county", 61, 40) == "OK 3 accepted"
  expect desk.report("county", 160, 40) == "OK 2 rejected"
  expect desk.ask("ACCEPT north/1 2") == "ERR stale"
  desk.run(["REJECT north/1 3", "ACCEPT north/1 2"])
  expect desk.statuses() == "1 accepted, 2 accepted, 3 rejected"
}

test "a final report overrules the ranking until the precinct is reopened" {
  var desk = Desk.usual()
  _ = desk.report("county", 30, 20)
  _ = desk.report("wire", 60, 40)
  desk.run(["FINAL north/1 2", "FINAL north/1 2", "ACCEPT north/1 2", "UNRANK wire"])
  expect desk.chosen() == "wire"
  expect desk.ask("FINAL north/1 1") == "ERR final"
  desk.run(["REOPEN north/1"])
  expect desk.chosen() == "county"
}

test "an editor who picks a figure or a count leaves the source's other kind alone" {
  var desk = Desk.usual(["TRUST county"])
  _ = desk.cast("county", 550)
  _ = desk.report("county", 400, 140)
  _ = desk.cast("county", 540)
  desk.run(["ACCEPT north/1 3", "FINAL north/1 2"])
  expect desk.statuses() == "2 final, 3 accepted"
}

// ## Stale decisions

test "a decision on an older count doesn't erase a newer one, until that's rejected" {
  var desk = Desk.usual(["TRUST county"])
  expect desk.report("county", 600, 500) == "OK 1 held:over_registration"
  desk.run(["PRECINCT north/1 2000"])
  expect desk.report("county", 700, 1_000) == "OK 2 accepted"
  for decision in ["FINAL", "ACCEPT"] { expect desk.ask("{decision} north/1 1") == "ERR stale" }

  expect desk.statuses() == "1 held:over_registration, 2 accepted"
  expect desk.line().contains(" dispute=held source=county report=2 ")
  desk.run(["REJECT north/1 2", "FINAL north/1 1"])
  expect desk.ask("TOTAL").contains(" closed=1 disputed=0 counted=1100 outstanding=0 ")
}

test "accepting an older figure doesn't erase a newer one, whether it's held or rejected" {
  var desk = Desk.usual(["TRUST county"])
  expect desk.cast("county", 1_100) == "OK 1 held:over_registration"
  desk.run(["PRECINCT north/1 2000"])
  expect desk.cast("county", 1_900) == "OK 2 accepted"
  expect desk.report("county", 600, 400) == "OK 3 accepted"
  expect desk.ask("ACCEPT north/1 1") == "ERR stale"
  desk.run(["REJECT north/1 1"])
  expect desk.ask("ACCEPT north/1 1") == "ERR stale"
  expect desk.ask("TOTAL")
    .contains(" outstanding=900 ruled_out=100 at_stake=0 leader=ann lead=200 verdict=in_reach ")
}

test "a decision is only refused as stale if there's no other reason" {
  var desk = Desk.usual(["TRUST county"])
  _ = desk.cast("county", 1_100)
  _ = desk.report("county", 600, 500)
  _ = desk.cast("county", 900)
  _ = desk.report("county", 500, 400)
  expect desk.ask("FINAL north/1 1") == "ERR no_votes"
  decision = each("ACCEPT north/1 1", "ACCEPT north/1 2", "FINAL north/1 2")
  expect desk.ask(decision) == "ERR too_many"
  desk.run(["PRECINCT north/1 2000", "FINAL north/1 4"])
  expect desk.ask(decision) == "ERR final"
  desk.run(["REOPEN north/1"])
  expect desk.ask(decision) == "ERR stale"
}

// ## Changing the registration

test "lowering the registration holds a count that no longer fits, and raising it frees none" {
  var desk = Desk.usual()
  expect desk.report("county", 60, 40) == "OK 1 accepted"
  desk.run(["PRECINCT north/1 100"])
  expect desk.report("county", 60, 40) == "OK 1 accepted"
  desk.run(["PRECINCT north/1 99", "PRECINCT north/1 1000"])
  expect desk.report("county", 60, 40) == "OK 1 held:over_registration"
}

test "a count that was held by a slip in the registration waits for an editor" {
  var desk = Desk.usual()
  expect desk.report("county", 520, 180) == "OK 1 accepted"
  desk.run(["PRECINCT north/1 100", "PRECINCT north/1 1000"])
  expect desk.report("county", 180, 520) == "OK 2 accepted"
  expect desk.statuses() == "1 held:over_registration, 2 accepted"
  expect desk.ask("DISPUTES").starts_with("OK 1\nnorth/1 ")
  expect desk.ask("ACCEPT north/1 1") == "ERR stale"
  desk.run(["REJECT north/1 2", "ACCEPT north/1 1"])
  expect desk.statuses() == "1 accepted, 2 rejected"
  expect desk.field("SHOW north/1", "dispute") == "none"
}

test "a count above registration can be accepted only once the registration is raised" {
  var desk = Desk.usual()
  _ = desk.report("county", 600, 401)
  decision = each("ACCEPT north/1 1", "FINAL north/1 1")
  expect desk.ask(decision) == "ERR too_many"
  desk.run(["PRECINCT north/1 1001", decision])
  expect desk.chosen() == "county"
}

test "a count above registration gives way only to another, even once the registration is raised" {
  var desk = Desk.usual()
  expect desk.report("wire", 600, 500) == "OK 1 held:over_registration"
  expect desk.report("wire", 700, 600) == "OK 2 held:over_registration"
  expect desk.statuses() == "2 held:over_registration"
  desk.run(["PRECINCT north/1 2000"])
  expect desk.report("wire", 750, 650) == "OK 3 accepted"
  expect desk.statuses() == "2 held:over_registration, 3 accepted"
  expect desk.field("SHOW north/1", "report") == "3"
  expect desk.field("SHOW north/1", "dispute") == "held"
}

test "a hold of another kind can't be withdrawn while a lowered registration is below it" {
  var desk = Desk.usual()
  expect desk.report("wire", 60, 40) == "OK 1 accepted"
  expect desk.report("wire", 600, 40) == "OK 2 held:jump"
  desk.run(["PRECINCT north/1 639"])
  expect desk.report("wire", 61, 40) == "OK 3 accepted"
  expect desk.statuses() == "2 held:jump, 3 accepted"
  desk.run(["PRECINCT north/1 640"])
  expect desk.report("wire", 62, 40) == "OK 4 accepted"
  expect desk.statuses() == "4 accepted"
}

test "a resent count can't be withdrawn while a lowered registration is below it" {
  var desk = Desk.usual()
  for (ann, bob) in [(60, 40), (600, 40), (61, 40)] { _ = desk.report("county", ann, bob) }

  expect desk.report("county", 600, 40) == "OK 4 held:resent"
  desk.run(["PRECINCT north/1 639"])
  expect desk.report("county", 60, 40) == "OK 5 held:resent"
  expect desk.report("county", 61, 40) == "OK 3 accepted"
  expect desk.statuses() == "3 accepted, 4 held:resent"
}

test "a figure waits for an editor if it's above registration, even a lowered one" {
  var desk = Desk.usual(["PRECINCT south/1 300", "TRUST county"])
  expect desk.report("county", 400, 140) == "OK 1 accepted"
  expect desk.cast("county", 1_100) == "OK 2 held:over_registration"
  expect desk.cast("county", 550) == "OK 3 accepted"
  expect desk.ask("TOTAL").contains(" disputed=1 counted=540 outstanding=760 at_stake=1180 ")
  expect desk.ask("ACCEPT north/1 2") == "ERR too_many"
  desk.run(["REJECT north/1 2"])
  expect desk.cast("county", 1_100) == "OK 2 rejected"
  expect desk.ask("TOTAL").contains(" outstanding=310 ruled_out=450 at_stake=0 ")

  desk.run(["PRECINCT north/1 545"])
  expect desk.statuses() == "1 accepted, 2 rejected, 3 held:over_registration"
  expect desk.line().contains(" registered=545 counted=540 outstanding=5 dispute=held ")
}

test "a slip in the registration doesn't let a source replace a final report" {
  var desk = Desk.usual()
  _ = desk.report("wire", 100, 800)
  desk.run(["FINAL north/1 1"])
  _ = desk.ask("PRECINCT north/1 100")
  desk.run(["PRECINCT north/1 1000"])
  expect desk.report("wire", 800, 100) == "OK 2 held:after_final"
}

test "the registration can go below a final report only once the precinct is reopened" {
  var desk = Desk.usual()
  _ = desk.report("wire", 60, 40)
  desk.run(["FINAL north/1 1", "PRECINCT north/1 100"])
  expect desk.ask("PRECINCT north/1 99") == "ERR final"
  desk.run(["REOPEN north/1", "PRECINCT north/1 99"])
  expect desk.statuses() == "1 held:over_registration"
}

test "raising the registration holds a figure that has become low, until an editor accepts it" {
  var desk = Desk.usual(["TRUST county", "PRECINCT north/1 200"])
  expect desk.cast("county", 190) == "OK 1 accepted"
  expect desk.report("county", 120, 60) == "OK 2 accepted"
  desk.run(["PRECINCT north/1 1899"])
  expect desk.line().contains(" cast=190 counted=180 outstanding=10 dispute=none ")

  desk.run(["PRECINCT north/1 1900"])
  expect desk.statuses() == "1 held:low, 2 accepted"
  expect desk.ask("TOTAL").contains(
    " disputed=1 counted=180 outstanding=1720 at_stake=360 leader=ann lead=60 verdict=in_reach "
  )

  desk.run(["ACCEPT north/1 1", "PRECINCT north/1 2000"])
  expect desk.line().contains(" cast=190 counted=180 outstanding=10 dispute=none ")
}

test "a raised registration holds a low figure even if it's untrusted, or there's a final report" {
  var desk = Desk.usual(["TRUST county"])
  _ = desk.cast("county", 190)
  _ = desk.report("county", 120, 60)
  desk.run(["UNTRUST county", "FINAL north/1 2", "PRECINCT north/1 1900", "PRECINCT north/1 1000"])
  expect desk.statuses() == "1 held:low, 2 final"
}

test "a figure that a raised registration held isn't freed by lowering it, or by resending" {
  var desk = Desk.usual(["TRUST county"])
  expect desk.cast("county", 550) == "OK 1 accepted"
  expect desk.cast("county", 150) == "OK 2 held:decrease"
  desk.run(["ACCEPT north/1 2", "PRECINCT north/1 1500", "PRECINCT north/1 1000"])
  expect desk.cast("county", 150) == "OK 2 held:low"
  expect desk.cast("county", 550) == "OK 3 held:resent"
  expect desk.statuses() == "2 held:low, 3 held:resent"
  expect desk.line()
    == "north/1 registered=1000 counted=0 outstanding=1000 dispute=held source=none"
}
