import ./desk { Desk }

// Returns the status that the county's count gets. Bob always has 1,000 votes.
fn status_of(edit desk: Desk, ann: Int, place: Str = "north/1") -> Text {
  desk.report("county", ann, 1_000, place).cut_last(' ').1 else panic("there's no status")
}

// A desk where the county has sent 1,000 votes for Ann, 1,001, and so on.
fn desk_after(report_count: Int) -> Desk {
  var desk = Desk.usual(["TRUST county", "PRECINCT north/1 5000"])
  for ann in 1_000..1_000 + report_count { expect status_of(edit desk, ann) == "accepted" }

  desk
}

test "a source's last 100 discarded counts are remembered, and an older one is judged as new" {
  var desk = desk_after(102)
  (ann, status) = each((1_000, "held:decrease"), (1_001, "held:resent"), (1_100, "held:resent"))
  expect status_of(edit desk, ann) == status
}

test "a night of 100 counts can be replayed again and again" {
  var desk = desk_after(100)
  for _ in 0..3 {
    for ann in 1_000..1_099 { expect status_of(edit desk, ann) == "held:resent" }

    expect desk.report("county", 1_099, 1_000) == "OK 100 accepted"
    expect desk.statuses() == "100 accepted"
  }
}

test "numbers that are resent over and over push no others out" {
  var desk = desk_after(4)
  for round in 0..200 {
    expect status_of(edit desk, 1_001 + round % 2) == "held:resent"
  }

  expect status_of(edit desk, 1_000) == "held:resent"
}

test "it's the oldest report that's forgotten, and not the first to be discarded" {
  var desk = desk_after(1)
  for ann in 800..900 { expect status_of(edit desk, ann) == "held:decrease" }

  expect status_of(edit desk, 1_001) == "accepted"
  expect status_of(edit desk, 800) == "held:resent"
}

test "figures, other sources and other precincts push none of a source's counts out" {
  var desk = desk_after(2)
  desk.run(["PRECINCT south/1 5000"])
  for n in 2_000..2_110 {
    expect desk.cast("county", 1_000 + n).ends_with(" accepted")
    expect desk.report("wire", n, 1_000).ends_with(" accepted")
    expect status_of(edit desk, n, "south/1") == "accepted"
  }

  expect status_of(edit desk, 1_000) == "held:resent"
  expect status_of(edit desk, 2_108) == "accepted"
}

test "an old count is remembered through UNRANK and DROP, until the candidates change" {
  var desk = desk_after(2)
  desk.run(["UNRANK county", "RANK county 1", "REJECT north/1 2", "DROP north/1"])
  (candidates, status) = each(("ann bob", "held:resent"), ("ann cy", "accepted"))
  desk.run(["OPEN {candidates}", "OPEN ann bob", "PRECINCT north/1 5000"])
  expect status_of(edit desk, 1_000) == status
}
