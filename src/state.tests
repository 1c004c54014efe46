// These tests break each rule in `State.rules` on purpose, which the commands never do.

// Returns whether the rules allow this edit, starting from a State that has one report.
fn is_allowed(make_edit: fn(edit State) fails Rejection) -> Bool {
  var before = State.new()
  before.set_precinct(("north", "1"), 500)
  before.ranking.set("county", 1)
  before.open(["ann", "bob"])
  _ = before.file("county", ("north", "1"), [("ann", 6), ("bob", 4)])

  var after = copy before, tx = saved_state.fake_tx("", Moment.epoch())
  make_edit(edit after)
  saved_state.run_rules(before, after, edit tx)
  tx.broken_rule is none
}

test "the candidates can't change under a report" {
  expect is_allowed(state => state.set_precinct(("north", "2"), 5))
  expect not is_allowed(state => state.candidates.reverse())
}

test "a report can't leave out a candidate" {
  expect not is_allowed(state => {
    _ = state.precinct_to_edit(("north", "1")).file("wire", [900], Ranking())
  })
}
