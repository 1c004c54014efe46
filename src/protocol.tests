expect parse(" PRECINCT  north/1\t500 ") == :command(:set_precinct(("north", "1"), 500))
expect parse("") fails :unknown
expect parse([0xff]) fails :unknown
expect parse("total") fails :unknown
expect parse("PRECINCT north/1") fails :args
expect parse("TRUST") fails :args
expect parse("UNTRUST county wire") fails :args

test "a request with too few arguments or too many is refused for that" {
  too_few = ["REPORT", "DROP", "RANK county", "UNRANK", "REOPEN", "SHOW"]
  no_id = ["ACCEPT north/1", "REJECT north/1", "FINAL north/1"]
  too_many = ["SOURCES x", "TOTAL a b", "REGIONS a b", "PRECINCTS a b", "DISPUTES a b"]
  for line in too_few[..] + no_id + too_many { expect parse(line) fails :args }
}

test "the number of arguments is checked before any of them" {
  verb = each("CAST", "PRECINCT", "RANK", "ACCEPT", "REJECT", "FINAL", "DROP", "TRUST", "TOTAL")
  expect parse("{verb} ? ? ?") fails :args
}

test "a precinct is a region and a name" {
  place = each("north", "north/", "/1", "North/1", "a/b/c", "a/b=c")
  expect parse("PRECINCT {place} 5") fails :bad_name
}

test "a registration is a number in range" {
  number = each("-1", "+1", "1.5", "1,000", "100000001", "99999999999999999999")
  expect parse("PRECINCT north/1 {number}") fails :bad_number
}

test "a figure is one number, and not the 0 that a feed sends when it doesn't know" {
  expect parse("CAST north/1 999999999999") == :report(("north", "1"), :figure(999_999_999_999))
  expect parse("CAST north/1 {each("0", "00", "-1", "1000000000000", "ann=5")}") fails :bad_number
  expect parse(each("CAST", "CAST north/1", "CAST north/1 5 5")) fails :args
}

test "no line makes the parser panic" (line: List<u8>) {
  _ = parse(line) catch _ { return }
}
