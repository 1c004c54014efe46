// Finds likely typos, mostly by comparing two cumulative counts of one precinct. The thresholds are
// judgment calls: a false alarm costs an editor a look, and loses nothing.
import ./values { Counts }

const min_votes_for_reversal = 50  // Below this, chance alone often turns a lead around.
const min_votes_for_jump = 20
const jump_factor = 5

// Whether `later` could be `earlier` with more ballots counted.
pub fn could_follow(later: Counts, earlier: Counts) -> Bool {
  require later.size == earlier.size

  claim result == not has_more_for_someone(earlier, later)

  every at in 0..later.size { later[at] >= earlier[at] }
}

// Whether both could be true, at different times of the night.
pub fn agree(first: Counts, second: Counts) -> Bool {
  claim result == not conflict(first, second)

  could_follow(first, second) or could_follow(second, first)
}

pub fn looks_swapped(counts: Counts, known: Counts) -> Bool {
  claim result == seems_swapped(counts, known)
  claim if is_with_two_traded(counts, known) { result }

  conflicts = not agree(counts, known)
  for second in 0..counts.size {
    for first in 0..second {
      if conflicts and agree(with_swap(copy counts, first, second), known) { return true }

      // A large batch can hide a swap, since both counts still rise.
      if is_reversal(counts, known, first, second) { return true }
      if is_reversal(counts, known, second, first) { return true }
    }
  }

  false
}

fn with_swap(take counts: Counts, first: Int, second: Int) -> Counts {
  counts.swap(first, second)
  counts
}

fn is_reversal(counts: Counts, known: Counts, was_ahead: Int, was_behind: Int) -> Bool {
  is_well_ahead(known, was_ahead, was_behind) and is_well_ahead(counts, was_behind, was_ahead)
}

// Whether one candidate leads the other by at least three to two.
fn is_well_ahead(counts: Counts, leader: Int, rival: Int) -> Bool {
  counts[leader] + counts[rival] >= min_votes_for_reversal
    and 2 * counts[leader] >= 3 * counts[rival]
}

// Whether one count leapt, as it does with an extra digit, while the rest didn't even double.
pub fn has_jump(counts: Counts, known: Counts) -> Bool {
  require counts.size == known.size

  claim result == seems_to_jump(counts, known)
  claim if is_with_extra_digit(counts, known) { result }

  any at in 0..counts.size {
    known[at] >= min_votes_for_jump
      and counts[at] >= jump_factor * known[at]
      and not has_doubled(counts.sum() - counts[at], known.sum() - known[at])
  }
}

fn has_doubled(votes: Int, known: Int) -> Bool { votes > 0 and votes >= 2 * known }

// Whether a figure of the ballots cast is as small as a lost digit would make it.
pub fn looks_low(cast: Int, registered: Int) -> Bool { cast <= registered / 10 }

// ## Terms for claims
// These follow README.md, and share no code or constant with the functions above.

pub spec fn has_more_for_someone(counts: [Int], other: [Int]) -> Bool {
  any at in 0..min(counts.size, other.size) { counts[at] > other[at] }
}

// Each gives someone more votes than the other does.
pub spec fn conflict(first: [Int], second: [Int]) -> Bool {
  has_more_for_someone(first, second) and has_more_for_someone(second, first)
}

pub spec fn seems_swapped(now: [Int], was: [Int]) -> Bool {
  any second in 0..min(now.size, was.size) {
    any first in 0..second { pair_seems_swapped(now, was, first, second) }
  }
}

spec fn pair_seems_swapped(now: [Int], was: [Int], a: Int, b: Int) -> Bool {
  if not (0 <= a < b < min(now.size, was.size)) { return false }
  traded = now.with_item_at(a, now[b]).with_item_at(b, now[a])
  if conflict(now, was) and not conflict(traded, was) { return true }

  now[a] + now[b] >= 50
    and was[a] + was[b] >= 50
    and ((2 * was[a] >= 3 * was[b] and 3 * now[a] <= 2 * now[b])
      or (2 * was[b] >= 3 * was[a] and 3 * now[b] <= 2 * now[a]))
}

pub spec fn seems_to_jump(now: [Int], was: [Int]) -> Bool {
  any at in 0..min(now.size, was.size) {
    was[at] >= 20
      and now[at] >= 5 * was[at]
      and now.sum() - now[at] < max(2 * (was.sum() - was[at]), 1)
  }
}

// These two describe what a reporter's slip does to a count, and not how it's spotted.
pub spec fn is_with_extra_digit(now: [Int], was: [Int]) -> Bool {
  any at in 0..min(now.size, was.size) {
    was[at] >= 20 and now[at] >= 10 * was[at] and now == was.with_item_at(at, now[at])
  }
}

pub spec fn is_with_two_traded(now: [Int], was: [Int]) -> Bool {
  any b in 0..was.size {
    any a in 0..b {
      was[a] != was[b] and now == was.with_item_at(a, was[b]).with_item_at(b, was[a])
    }
  }
}
