import ./desk { Desk }

test "a long listing comes in pages" {
  var desk = Desk()
  for i in 0..=500 { desk.run(["PRECINCT north/{i.zero_pad(3)} 9"]) }

  first_page = desk.ask("PRECINCTS")
  expect first_page.starts_with("OK 500 more\nnorth/000 ")
  expect first_page.lines()[500].starts_with("north/499 ")
  expect desk.ask("PRECINCTS north/499").starts_with("OK 1\nnorth/500 ")
  expect desk.ask("PRECINCTS north/000").starts_with("OK 500\nnorth/001 ")
}
