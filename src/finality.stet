// Proves that a month's winners aren't told they've won while a goal could still take that away.
// Nothing calls this code.
import time { YearMonth }
import ./months
import ./pots { Game, Payout }
import ./standings { exact_scores_in, points_due }

// `before` and `after` are the season on either side of a goal in the match at `at`. A month's
// winners follow from the totals that this compares.
pub proof fn no_goal_changes_a_final_month(
  before: [Game],
  after: [Game],
  paid_before: [Payout],
  paid_after: [Payout],
  at: Int,
  month: YearMonth,
  this_month: YearMonth,
  member_id: Int,
) {
  require differ_in_one_score(before, after, at), before[at].is_live
  require pots.is_in_order(before), pots.is_in_order(after)
  require paid_before == pots.settle(before).payouts, paid_after == pots.settle(after).payouts
  require months.is_final(month, before, this_month)

  // A match's round and month both come from its day.
  require every game in before {
    if game.month < before[at].month { game.round <= before[at].round }
  }

  claim exact_scores_in(after, :month(month), member_id)
    == exact_scores_in(before, :month(month), member_id)
  claim points_due(after, paid_after, :month(month), member_id)
    == points_due(before, paid_before, :month(month), member_id)

  only_later_rounds_change(before, after, paid_before, paid_after, at, before.size)
  prove every i, game in before {
    if game.month == month { i != at and paid_after[i] == paid_before[i] }
  }
}

spec fn differ_in_one_score(before: [Game], after: [Game], at: Int) -> Bool {
  0 <= at < before.size and after.size == before.size and every i, game in before {
    after[i] == if i == at { Game { ..game, score: after[i].score } } else { game }
  }
}

proof fn only_later_rounds_change(
  before: [Game],
  after: [Game],
  paid_before: [Payout],
  paid_after: [Payout],
  at: Int,
  count: Int,
) {
  require differ_in_one_score(before, after, at), 0 <= count <= before.size
  require pots.is_in_order(before), pots.is_in_order(after)
  require paid_before == pots.settle(before).payouts, paid_after == pots.settle(after).payouts
  claim every i in 0..count {
    if i != at and before[i].round <= before[at].round { paid_after[i] == paid_before[i] }
  }

  if count > 0 {
    last = count - 1
    only_later_rounds_change(before, after, paid_before, paid_after, at, last)
    if last < at {
      prove paid_after[..last] == paid_before[..last]
      prove after[..last] == before[..last]
    }
  }
}
