// Where one precinct stands: what it adds to the totals, and how much of that could still change.
import ./choice
import ./precincts { Precinct }
import ./ranks { Ranking }
import ./reports { Report }
import ./typos
import ./values { Registered }

pub type Dispute =
  | held      // A report is waiting for an editor.
  | conflict  // A count that stands can't be true if the chosen one is.
  | cast      // An accepted count has more ballots than the ceiling.

pub type Standing {
  pub readonly registered: Registered,
  pub readonly chosen: Report?,
  pub readonly ceiling: Size?,  // the largest accepted figure from a trusted source
  pub readonly dispute: Dispute?,
  pub readonly largest_held: Size,  // the most ballots in any report that waits for an editor
}
  // What a precinct adds to the totals is a count that stands, and is within its registration.
  claim if @chosen is some(report) {
    report.kind is :count
      and report.status is :accepted | :final
      and report.counts.sum() <= @registered
  }

  claim if @ceiling is some(cast) { cast <= @registered }

  // A count above the ceiling is disputed, unless it's final.
  claim if @ceiling is some(cast) and @chosen is some(report) and @dispute is none {
    report.status is :final or report.counts.sum() <= cast
  }

pub fn Standing.new(precinct: Precinct, ranking: Ranking) -> Standing {
  claim result.registered == precinct.registered
  claim result.chosen == choice.choose(precinct.reports, ranking)

  // The ceiling is the largest accepted figure from a trusted source, if there's any.
  claim every report in precinct.reports {
    if is_good_figure(report, ranking) {
      result.ceiling is some(cast) and report.counts.sum() <= cast
    }
  }

  claim if result.ceiling is some(cast) {
    precinct.reports.any(report => is_good_figure(report, ranking) and report.counts.sum() == cast)
  }

  // No held count from a ranked source is overlooked, nor a held figure from a trusted one.
  claim every report in precinct.reports {
    if waits(report, ranking) {
      result.dispute is not none and report.counts.sum() <= result.largest_held
    }
  }

  // A precinct is disputed exactly when a report waits for an editor, contradicts the chosen
  // one, or is above a ceiling that no final report overrules. It's given the first that applies.
  claim (result.dispute is some(:held)) == precinct.reports.any(report => waits(report, ranking))
  claim (result.dispute is some(:held | :conflict)) == precinct.reports.any(report => {
    waits(report, ranking) or disputes(report, result.chosen, ranking)
  })

  claim if result.dispute is not some(:held | :conflict) {
    (result.dispute is some(:cast))
      == (precinct.reports.all(report => report.status is not :final)
        and precinct.reports.any(report => is_above(report, result.ceiling, ranking)))
  }

  // So a ceiling that's in force has room for every report with a say that hasn't been rejected.
  claim if result.dispute is none and not result.is_closed() and result.ceiling is some(cast) {
    every report in precinct.reports {
      if has_a_say(report, ranking) and report.status is not :rejected {
        report.counts.sum() <= cast
      }
    }
  }

  // What's at stake isn't overstated.
  claim result.largest_held == 0 or any report in precinct.reports {
    waits(report, ranking) and report.counts.sum() == result.largest_held
  }

  chosen = choice.choose(precinct.reports, ranking)
  ceiling = find_ceiling(precinct.reports, ranking)
  dispute = find_dispute(precinct.reports, chosen, ceiling, ranking)

  var largest_held = 0
  for at, report in precinct.reports {
    // The prover can find this for itself, but only by a long search.
    invariant every earlier in precinct.reports[..at] {
      if waits(earlier, ranking) { earlier.counts.sum() <= largest_held }
    }

    if report.status is :held(_) and is_heeded(report, ranking) {
      largest_held = max(largest_held, report.ballots())
    }
  }

  Standing { registered: precinct.registered, chosen, ceiling, dispute, largest_held }
}

fn is_heeded(report: Report, ranking: Ranking) -> Bool {
  match report.kind {
    :count => ranking.rank_of(report.source) is not none
    :figure => ranking.trusts(report.source)
  }
}

fn find_ceiling(reports: [Report], ranking: Ranking) -> Size? {
  var ceiling: Size? = none
  for report in reports {
    if report.kind is :figure and report.stands() and is_heeded(report, ranking) {
      ceiling = max(ceiling else 0, report.ballots())
    }
  }

  ceiling
}

// Returns the first that applies of `held`, `conflict` and `cast`.
fn find_dispute(reports: [Report], chosen: Report?, ceiling: Size?, ranking: Ranking) -> Dispute? {
  claim (result is some(:held)) == reports.any(report => waits(report, ranking))
  claim (result is some(:held | :conflict))
    == reports.any(report => { waits(report, ranking) or disputes(report, chosen, ranking) })

  var has_conflict = false
  for report in reports {
    if not is_heeded(report, ranking) { continue }
    if report.status is :held(_) { return :held }
    if report.kind is :figure { continue }
    if report.stands() and chosen is some(counted) and contradicts(report, counted) {
      has_conflict = true
    }
  }

  if has_conflict { return :conflict }
  if is_ceiling_passed(reports, ceiling, ranking) { :cast } else { none }
}

// Whether a count has more ballots than a ceiling that no final report overrules.
fn is_ceiling_passed(reports: [Report], ceiling: Size?, ranking: Ranking) -> Bool {
  claim result
    == (reports.all(report => report.status is not :final)
      and reports.any(report => is_above(report, ceiling, ranking)))

  cast = ceiling else return false
  reports.all(report => report.status is not :final) and reports.any(report => {
    report.kind is :count
      and report.stands()
      and report.ballots() > cast
      and is_heeded(report, ranking)
  })
}

fn contradicts(report: Report, chosen: Report) -> Bool {
  if chosen.status is :final { return not typos.could_follow(chosen.counts, report.counts) }
  not typos.agree(chosen.counts, report.counts)
}

pub fn Standing.counted(self) -> Int { @chosen?.ballots() else 0 }

pub fn Standing.votes_for(self, candidate: Size) -> Int {
  claim result == @chosen_votes(candidate)

  if @chosen is some(report) { report.counts[candidate] } else { 0 }
}

// A dispute may mean that the editor closed the precinct too soon, so it doesn't count as closed.
pub fn Standing.is_closed(self) -> Bool {
  @chosen is some(report) and report.status is :final and @dispute is none
}

// The most ballots that could remain.
pub fn Standing.outstanding(self) -> Int {
  claim result == @could_remain() and result >= 0

  if @is_closed() { 0 } else { @registered - @ruled_out() - @counted() }
}

// How much the ceiling takes off the outstanding ballots. A dispute may mean that it's wrong, and
// a closed precinct has no need of it.
pub fn Standing.ruled_out(self) -> Int {
  claim result == @could_remain_without_figures() - @could_remain() and result >= 0

  cast = @ceiling else return 0
  if @dispute is none and not @is_closed() { @registered - cast } else { 0 }
}

// How far a dispute could move a lead, on top of the outstanding ballots. A counted vote that goes
// to a rival moves it by two. And if a held count is above registration, it may be the registration
// that's wrong.
pub fn Standing.at_stake(self) -> Int {
  if @dispute is none { 0 } else { 2 * @counted() + max(@largest_held - @registered, 0) }
}

// ## The harm that a figure must never do

// Until a precinct is closed, the desk expects either every registered voter, or a trusted source's
// accepted figure that no report with a say exceeds, unless an editor has rejected it.
pub proof fn no_reported_ballot_is_ruled_out(precinct: Precinct, ranking: Ranking) {
  claim if Standing(precinct, ranking) returns standing {
    standing.is_closed()
      or standing.counted() + standing.outstanding() == precinct.registered
      or is_largest_figure(standing.counted() + standing.outstanding(), precinct.reports, ranking)
  }
}

// Where nobody is trusted, there's no ceiling to show, to dispute or to rule anything out.
pub proof fn nothing_is_ruled_out_without_trust(precinct: Precinct, ranking: Ranking) {
  require precinct.reports.all(report => not ranking.trusts(report.source))

  claim if Standing(precinct, ranking) returns standing {
    standing.ceiling is none and standing.dispute is not some(:cast) and standing.ruled_out() == 0
  }
}

// ## Terms for claims

spec fn is_largest_figure(ballots: Int, reports: [Report], ranking: Ranking) -> Bool {
  reports.any(report => is_good_figure(report, ranking) and report.counts.sum() == ballots)
    and every report in reports {
      if has_a_say(report, ranking) and report.status is not :rejected {
        report.counts.sum() <= ballots
      }
    }
}

// Whether it's a ranked source's count, or a trusted source's figure.
spec fn has_a_say(report: Report, ranking: Ranking) -> Bool {
  ranking.rank_of(report.source) is not none
    and (report.kind is :count or ranking.trusts(report.source))
}

spec fn waits(report: Report, ranking: Ranking) -> Bool {
  report.status is :held(_) and has_a_say(report, ranking)
}

spec fn is_good_figure(report: Report, ranking: Ranking) -> Bool {
  report.kind is :figure and report.status is :accepted and ranking.trusts(report.source)
}

// Whether it's a ranked source's accepted count, with more ballots than the ceiling.
spec fn is_above(report: Report, ceiling: Size?, ranking: Ranking) -> Bool {
  report.kind is :count
    and report.status is :accepted
    and ranking.rank_of(report.source) is not none
    and ceiling is some(cast)
    and report.counts.sum() > cast
}

// Whether the report is a count that stands, and can't be true if the chosen one is.
spec fn disputes(report: Report, chosen: Report?, ranking: Ranking) -> Bool {
  counted = chosen else return false
  if report.kind is :figure or report.status is not :accepted | :final { return false }
  if ranking.rank_of(report.source) is none { return false }
  typos.conflict(report.counts, counted.counts)
    or (counted.status is :final and typos.has_more_for_someone(report.counts, counted.counts))
}

pub spec fn Standing.chosen_votes(self, candidate: Int) -> Int {
  report = @chosen else return 0
  report.counts.get(candidate) else 0
}

// Every ballot that was cast and isn't counted, if an undisputed precinct has a ceiling and no
// final report.
pub spec fn Standing.could_remain(self) -> Int {
  if @ceiling is some(cast) and @dispute is none {
    report = @chosen else return cast
    if report.status is not :final { return cast - report.counts.sum() }
  }

  @could_remain_without_figures()
}

// Every registered voter who isn't counted, unless an editor's final report is undisputed.
pub spec fn Standing.could_remain_without_figures(self) -> Int {
  report = @chosen else return @registered
  if report.status is :final and @dispute is none { 0 } else { @registered - report.counts.sum() }
}
