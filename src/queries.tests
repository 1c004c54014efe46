import ./desk { Desk }

test "a long listing comes in pages" {
  var desk = Desk()
  for i in 0..=500 { desk.run(["PRECINCT north/{i.zero_pad(3)} 9"]) }

  first_page = desk.ask("PRECINCTS")
  expect first_page.starts_with("OK 500 more\nnorth/000 ")
  expect first_page.lines()[500].starts_with("north/499 ")
  expect desk.ask("PRECINCTS north/499").starts_with("OK 1\nnorth/500 ")
  expect desk.ask("PRECINCTS north/000").starts_with("OK 500\nnorth/001 ")
}

test "disputes come in pages too, which skip the other precincts" {
  var desk = Desk.usual()
  for i in 0..=1_000 {
    place = "east/{i.zero_pad(4)}"
    desk.run(["PRECINCT {place} 9"])
    _ = desk.report("wire", if i % 2 == 0 { 10 } else { 9 }, 0, place)
  }

  expect desk.ask("DISPUTES").starts_with("OK 500 more\neast/0000 ")
  expect desk.ask("DISPUTES east/0000").starts_with("OK 500\neast/0002 ")
  expect desk.ask("DISPUTES east/0998").starts_with("OK 1\neast/1000 ")
}

test "regions come in pages" {
  var desk = Desk()
  desk.run(["OPEN ann bob"])
  for i in 0..=500 {
    desk.run(["PRECINCT r{i.zero_pad(3)}/1 9", "PRECINCT r{i.zero_pad(3)}/2 9"])
  }

  expect desk.ask("REGIONS").starts_with("OK 500 more\nr000 precincts=2 ")
  expect desk.ask("REGIONS r000").starts_with("OK 500\nr001 precincts=2 ")
  expect desk.ask("REGIONS r499").starts_with("OK 1\nr500 precincts=2 ")
}
