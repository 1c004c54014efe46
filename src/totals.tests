import ./desk { Desk }
import ./leads
import ./precincts { Precinct }
import ./ranks { Ranking }
import ./state { State }
import ./values

type CandidateCount = Int where 2 <= it <= values.max_candidates

fn two_regions() -> Desk {
  var desk = Desk.usual()
  desk.run(["PRECINCT north/2 300", "PRECINCT north-east/1 200", "PRECINCT north-east/2 50"])
  _ = desk.report("wire", 90, 60)
  _ = desk.report("county", 60, 40)
  _ = desk.report("wire", 7, 100, "north/2")
  _ = desk.report("rita", 20, 3, "north-east/1")
  _ = desk.report("rita", 50, 1, "north-east/2")
  desk.run(["FINAL north/2 1"])
  desk
}

test "a total has one report from each precinct, and none that's held" {
  var desk = two_regions()
  total = desk.ask("TOTAL")
  expect total.starts_with("OK 1\n* precincts=4 reporting=3 closed=1 disputed=1 counted=230 ")
  expect total.ends_with(" votes ann=87 bob=143")
  expect desk.field("TOTAL", "outstanding") == "{900 + 0 + 177 + 50}"
}

test "a region's total has only its own precincts" {
  var desk = two_regions()
  north = desk.ask("TOTAL north").trim_prefix("OK 1\n")
  north_east = desk.ask("TOTAL north-east").trim_prefix("OK 1\n")
  expect north.starts_with("north precincts=2 ") and north.ends_with(" votes ann=67 bob=140")
  expect north_east.starts_with("north-east precincts=2 ") and north_east.ends_with(" ann=20 bob=3")
  expect desk.ask("REGIONS") == "OK 2\n{north}\n{north_east}"
  expect desk.ask("REGIONS north") == "OK 1\n{north_east}"
  expect desk.ask("TOTAL nor") == "ERR missing"
}

test "there are no totals until the count is opened" {
  var desk = Desk()
  desk.run(["PRECINCT north/1 5"])
  expect desk.ask(each("TOTAL", "TOTAL north", "REGIONS")) == "ERR not_open"
}

test "the totals can be read when a source has sent the largest count from thousands of precincts" {
  var state = State()
  candidates: List<values.Name> = List.filled_by(32, at => "c{at}")
  state.open(candidates)
  state.ranking.set("wire", 1)
  for i in 0..2_300 {
    state.set_precinct(("north", "{i}"), 0)
    _ = state.file(
      "wire",
      ("north", "{i}"),
      :count(candidates.map(name => (name, 999_999_999_999))),
    )
  }

  expect state.totals_in(none).at_stake == 2_300 * 32 * 999_999_999_999
}

// No sum can be larger than when every precinct is like the one that adds the most to it.
test "the largest election has a total and a verdict, whatever its precincts have reported" (
  registered: values.Registered,
  candidate_count: CandidateCount,
  votes: [values.Votes; 2],
) {
  var ranking = Ranking(), precinct = Precinct(registered)
  ranking.set("wire", 1)
  for count in votes {
    _ = precinct.file(
      "wire",
      :count,
      List.filled(candidate_count, count),
      is_resent: false,
      ranking,
    )
  }

  standing = Standing(precinct, ranking)
  one = add_up([standing], candidate_count)
  total = add_up(List.filled(50_000, standing), candidate_count)
  expect total.votes.all(sum => sum == 50_000 * one.votes[0])
  expect total.outstanding == 50_000 * one.outstanding
  expect total.at_stake == 50_000 * one.at_stake
  expect leads.judge(total).verdict == :tied
}
