import ./desk { Desk }

fn Desk.dispute(edit self) -> Text { @field("SHOW north/1", "dispute") }

fn Desk.outstanding(edit self) -> Text { @field("SHOW north/1", "outstanding") }

test "every registered voter is outstanding until counted, or until an editor closes the precinct" {
  var desk = Desk.usual()
  expect desk.outstanding() == "1000"
  _ = desk.report("county", 60, 40)
  expect desk.outstanding() == "900"
  desk.run(["FINAL north/1 1"])
  expect desk.outstanding() == "0"
  desk.run(["REOPEN north/1"])
  expect desk.outstanding() == "900"
}

test "sources that are only ahead of or behind the chosen one don't dispute it" {
  var desk = Desk.usual()
  _ = desk.report("county", 60, 40)
  _ = desk.report("wire", 90, 40)
  _ = desk.report("rita", 30, 20)
  expect desk.ask("DISPUTES") == "OK 0"
}

test "counts that can't both be true are disputed, until a source catches up or is ruled out" {
  var desk = Desk.usual(["PRECINCT north/2 10"])
  _ = desk.report("county", 60, 40)
  expect desk.report("wire", 59, 45) == "OK 2 accepted"
  expect desk.ask("DISPUTES").lines() == [
    "OK 1",
    "north/1 registered=1000 counted=100 outstanding=900 dispute=conflict "
      + "source=county report=1 status=accepted votes ann=60 bob=40",
  ]

  _ = desk.ask(each("REPORT north/1 ann=70 bob=45", "REJECT north/1 2", "UNRANK wire"))
  expect desk.ask("DISPUTES") == "OK 0"
}

test "a held report is a dispute, even with nothing to compare it with" {
  var desk = Desk.usual()
  _ = desk.report("wire", 6_000, 40)
  expect desk.dispute() == "held"
  desk.run([each("REJECT north/1 1", "UNRANK wire")])
  expect desk.dispute() == "none"
}

test "more ballots than the final report has make the rest outstanding again, in either order" {
  var desk = Desk.usual()
  _ = desk.report("county", 60, 40)
  if each(true, false) {
    desk.run(["FINAL north/1 1"])
    _ = desk.report("wire", 70, 40)
    expect desk.dispute() == "held"
  } else {
    _ = desk.report("wire", 70, 40)
    desk.run(["FINAL north/1 1"])
    expect desk.dispute() == "conflict"
  }

  expect desk.outstanding() == "900"
  desk.run(["REJECT north/1 2"])
  expect desk.outstanding() == "0"
}

test "a conflict is found between any two candidates, and puts the precinct's votes at stake" {
  at = each(0..32)
  other = (at + each(1, 16, 31)) % 32
  var desk = Desk.with_32_candidates()
  expect desk.report_32("county", [(at, 700), (other, 100)]) == "OK 1 accepted"
  expect desk.field("TOTAL", "verdict") == "out_of_reach"
  expect desk.report_32("wire", [(at, 699), (other, 105)]) == "OK 2 accepted"
  expect desk.dispute() == "conflict"
  expect desk.ask("TOTAL").contains(" at_stake=1660 leader=c{at} lead=600 verdict=disputed ")
}

test "a vote that the final report lacks is a conflict, whichever candidate has it" {
  var desk = Desk.with_32_candidates()
  _ = desk.report_32("county", [])
  _ = desk.report_32("wire", [(each(0..32), 2)])
  desk.run(["FINAL north/1 1"])
  expect desk.dispute() == "conflict"
}

test "a held figure disputes its precinct for as long as its source is trusted" {
  var desk = Desk.usual(["TRUST county"])
  _ = desk.report("county", 400, 140)
  _ = desk.cast("county", 1_100)
  expect desk.dispute() == "held" and desk.field("TOTAL", "at_stake") == "1180"
  desk.run(["UNTRUST county"])
  expect desk.dispute() == "none"
  expect desk.report("county", 140, 400) == "OK 3 held:swapped"
  expect desk.field("TOTAL", "at_stake") == "1080"
  desk.run(["TRUST county"])
  expect desk.field("TOTAL", "at_stake") == "1180"
}

test "the ceiling is the largest figure from a trusted source, whatever its rank" {
  var desk = Desk.usual(["TRUST county"])
  expect desk.cast("wire", 600) == "ERR untrusted"
  expect desk.ask("TRUST blog") == "ERR unranked"
  expect desk.cast("county", 0) == "ERR bad_number"
  expect desk.cast("county", 5, "east/1") == "ERR missing"
  expect desk.cast("county", 550) == "OK 1 accepted"
  desk.run(["TRUST wire"])
  expect desk.cast("wire", 600) == "OK 2 accepted"
  expect desk.line()
    == "north/1 registered=1000 cast=600 counted=0 outstanding=600 dispute=none source=none"
  expect desk.ask("FINAL north/1 2") == "ERR no_votes"

  desk.run(["UNRANK wire", "RANK wire 2"])
  expect desk.cast("wire", 600) == "ERR untrusted"
  expect desk.line().contains(" cast=550 counted=0 outstanding=550 ")
}

test "a count above the ceiling is a dispute, even if it isn't chosen, until a figure covers it" {
  var desk = Desk.usual(["PRECINCT south/1 300", "TRUST county"])
  expect desk.cast("county", 550) == "OK 1 accepted"
  expect desk.report("county", 300, 200) == "OK 2 accepted"
  expect desk.report("wire", 340, 220) == "OK 3 accepted"
  expect desk.ask("DISPUTES")
    .starts_with("OK 1\nnorth/1 registered=1000 cast=550 counted=500 outstanding=500 dispute=cast ")
  expect desk.ask("TOTAL").contains(" disputed=1 counted=500 outstanding=800 at_stake=1000 ")
  expect desk.cast("county", 570) == "OK 4 accepted"
  expect desk.line().contains(" cast=570 counted=500 outstanding=70 dispute=none ")
}

test "a hold or a conflict comes ahead of a count above the ceiling" {
  var desk = Desk.usual(["TRUST county"])
  _ = desk.cast("county", 550)
  _ = desk.report("county", 350, 200)
  expect desk.dispute() == "none"
  _ = desk.report("county", 351, 200)
  expect desk.dispute() == "cast"
  _ = desk.report("wire", 300, 201)
  expect desk.dispute() == "conflict"
  _ = desk.cast("county", 549)
  expect desk.dispute() == "held"
}

test "a final report overrules a ceiling that's below it, until the precinct is reopened" {
  var desk = Desk.usual(["TRUST county"])
  _ = desk.cast("county", 500)
  _ = desk.report("county", 400, 140)
  _ = desk.report("wire", 390, 140)
  desk.run(["FINAL north/1 2"])
  expect desk.line().contains(" cast=500 counted=540 outstanding=0 dispute=none ")
  desk.run(["REOPEN north/1"])
  expect desk.line().contains(" cast=500 counted=540 outstanding=460 dispute=cast ")
}
