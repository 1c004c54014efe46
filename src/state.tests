import ./desk { Desk }

test "saved data whose two eras differ remembers and forgets just what other data does" {
  var desk = Desk.of(State { dropped_era: each(0, 1, 5) })
  desk.run(["PRECINCT north/1 1000", "RANK county 1", "OPEN ann bob"])
  _ = desk.report("county", 60, 40)
  _ = desk.report("county", 70, 45)
  desk.run(["REJECT north/1 2", "DROP north/1"])

  (candidates, statuses) = each(("ann bob", "2 rejected, 3 held:resent"), ("ann cy", "3 accepted"))
  desk.run(["OPEN {candidates}", "OPEN ann bob", "PRECINCT north/1 1000"])
  _ = desk.report("county", 60, 40)
  expect desk.statuses() == statuses
}

// ## The rules
// These tests break each rule in `State.rules` on purpose, which the commands never do.

// Returns whether the rules allow this edit, starting from a State that has one report.
fn is_allowed(make_edit: fn(edit State) fails Rejection, registered: Registered = 500) -> Bool {
  var before = State.new()
  before.set_precinct(("north", "1"), registered)
  before.ranking.set("county", 1)
  before.open(["ann", "bob"])
  _ = before.file("county", ("north", "1"), :count([("ann", 6), ("bob", 4)]))

  var after = copy before, tx = saved_state.fake_tx("", Moment.epoch())
  make_edit(edit after)
  saved_state.run_rules(before, after, edit tx)
  tx.broken_rule is none
}

test "the candidates can't change under a report" {
  expect is_allowed(state => state.set_precinct(("north", "2"), 5))
  expect not is_allowed(state => state.candidates.reverse())
}

test "a report can't leave out a candidate" {
  expect not is_allowed(state => {
    state.edit_precinct(("north", "1"), precinct => {
      _ = precinct.file("wire", :count, [900], is_resent: false, Ranking())
    })
  })
}

test "a precinct can't be removed while it has a report that stands or is held" {
  expect not is_allowed(state => state.precincts.remove(("north", "1")))
  expect not is_allowed(state => state.precincts.remove(("north", "1")), registered: 9)
}
