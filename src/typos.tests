import ./desk { Desk }

// Returns the status of a source's second report.
fn status_after(earlier: (Int, Int), later: (Int, Int), source: values.Name = "county") -> Text {
  var desk = Desk.usual()
  expect desk.report("county", earlier.0, earlier.1) == "OK 1 accepted"
  desk.report(source, later.0, later.1).trim_prefix("OK 2 ")
}

test "ordinary progress is accepted, even if the lead changes hands" {
  expect status_after((60, 40), (600, 400)) == "accepted"
  expect status_after((60, 40), (150, 170)) == "accepted"
  expect status_after((0, 0), (10, 700)) == "accepted"
}

test "swapped candidates are held, from the same source or another" {
  source: values.Name = each("county", "wire")
  expect status_after((60, 40), (40, 60), source) == "held:swapped"
  expect status_after((60, 40), (45, 70), source) == "held:swapped"
  expect status_after((101, 100), (100, 101), source) == "held:swapped"
}

test "a swap that hides in a large batch is held" {
  expect status_after((30, 20), (200, 300)) == "held:swapped"
  expect status_after((20, 30), (300, 200)) == "held:swapped"
  expect status_after((30, 20), (201, 300)) == "accepted"
  expect status_after((30, 21), (200, 300)) == "accepted"
  expect status_after((30, 19), (200, 300)) == "accepted"
}

expect looks_swapped([9, 50, 30, 7], [7, 50, 30, 9])
expect not looks_swapped([9, 50, 30, 7], [7, 50, 31, 8])

test "a source's count can't fall, but another source may be behind" {
  expect status_after((60, 40), (59, 45)) == "held:decrease"
  expect status_after((60, 40), (30, 20)) == "held:decrease"
  expect status_after((60, 40), (30, 20), "wire") == "accepted"
}

test "an extra digit is held, even within registration" {
  expect status_after((60, 40), (650, 44), each("county", "wire")) == "held:jump"
  expect status_after((20, 10), (100, 19)) == "held:jump"
  expect status_after((20, 10), (99, 19)) == "accepted"
  expect status_after((20, 10), (100, 20)) == "accepted"
  expect status_after((19, 10), (100, 19)) == "accepted"
}

test "an extra digit is held even if nobody else has a vote" {
  expect status_after((60, 0), (600, 0), each("county", "wire")) == "held:jump"
  expect status_after((60, 0), (299, 0)) == "accepted"
  expect status_after((60, 0), (600, 1)) == "accepted"
}

test "the best source's first report is checked against the one that it would replace" {
  var desk = Desk.usual()
  _ = desk.report("wire", 60, 40)
  expect desk.report("county", 40, 60) == "OK 2 held:swapped"
  expect desk.chosen() == "wire"
}

test "a source is checked against its own last report, even if that isn't the chosen one" {
  var desk = Desk.usual()
  _ = desk.report("county", 6, 4)
  _ = desk.report("wire", 60, 40)
  expect desk.report("wire", 40, 60) == "OK 3 held:swapped"
}

test "a typo isn't the baseline for the next report" {
  var desk = Desk.usual()
  _ = desk.report("county", 60, 40)
  _ = desk.report("county", 40, 60)
  expect desk.report("county", 42, 65) == "OK 3 held:swapped"
  expect desk.report("county", 65, 42) == "OK 4 accepted"
}

test "a typo is held, whichever candidate has it" {
  at = each(0..32)
  other = (at + each(1, 16, 31)) % 32
  var desk = Desk.with_32_candidates()
  expect desk.report_32("county", [(at, 60), (other, 40)]) == "OK 1 accepted"
  expect desk.report_32("county", [(at, 600), (other, 40)]) == "OK 2 held:jump"
  expect desk.report_32("county", [(at, 59), (other, 40)]) == "OK 3 held:decrease"
  expect desk.report_32("county", [(at, 45), (other, 60)]) == "OK 4 held:swapped"
  expect desk.report_32("county", [(at, 100), (other, 150)]) == "OK 5 held:swapped"
  expect desk.report_32("county", [(at, 61), (other, 40)]) == "OK 6 accepted"
  desk.run(["FINAL north/1 6"])
  expect desk.report_32("wire", [(at, 62), (other, 40)]) == "OK 7 held:after_final"
}
