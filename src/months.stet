// Who scored most in each calendar month.
import json { Json }
import time { YearMonth }
import ./pots { Game, Payout }
import ./standings { Member, Standing, exact_scores_in, points_due }

// `winners` are only the leaders until `is_final`.
pub data Month is Json { month: YearMonth, is_final: Bool, winners: List<Standing> }

// Lists the months in which a match has been played.
pub fn list(members: [Member], games: [Game], this_month: YearMonth) -> List<Month> {
  proved require pots.is_in_order(games)

  claim every game in games {
    any entry in result { entry.month == game.month }
  }

  claim every at in 0..result.size {
    every earlier in 0..at { result[earlier].month != result[at].month }
  }

  claim every entry in result {
    any game in games { game.month == entry.month }
  }

  claim every entry in result {
    are_winners(entry.winners, members, games, pots.settle(games).payouts, entry.month)
  }

  claim every entry in result {
    entry.is_final
      == (entry.month < this_month and every game in games {
        if game.is_live { entry.month < game.month }
      })
  }

  payouts = pots.settle(games).payouts
  Set.of(games.map(game => game.month)).keys().map(month => Month {
    month,
    is_final: is_final(month, games, this_month),
    winners: winners_of(members, games, payouts, month),
  })
}

// A month in which nobody scored has no winner.
fn winners_of(
  members: [Member],
  games: [Game],
  payouts: [Payout],
  month: YearMonth,
) -> List<Standing> {
  claim are_winners(result, members, games, payouts, month)

  rows = standings.rank_members(members, games, payouts, :month(month))
  prove every row in rows {
    (row.rank == 1 and row.points > 0) == has_won(row.member_id, members, games, payouts, month)
  } by {
    prove (row.rank == 1) == every other in rows { not standings.is_ahead(other, row) }
  }

  rows.filter(row => row.rank == 1 and row.points > 0)
}

// An earlier month's live match counts too, since its remainder may be carried into this one.
pub fn is_final(month: YearMonth, games: [Game], this_month: YearMonth) -> Bool {
  month.months_until(this_month) > 0
    and not games.any(game => game.is_live and game.month.months_until(month) >= 0)
}

// Just those who won are listed, each with their totals for the month.
spec fn are_winners(
  winners: [Standing],
  members: [Member],
  games: [Game],
  payouts: [Payout],
  month: YearMonth,
) -> Bool {
  (every member in members {
    has_won(member.id, members, games, payouts, month)
      == winners.any(row => row.member_id == member.id)
  })
    and every row in winners {
      members.any(member => member.id == row.member_id and member.name == row.name)
        and row.points == points_due(games, payouts, :month(month), row.member_id)
        and row.exact_scores == exact_scores_in(games, :month(month), row.member_id)
    }
}

// They scored that month, and nobody had more points, or as many and more exact scores.
spec fn has_won(
  id: Int,
  members: [Member],
  games: [Game],
  payouts: [Payout],
  month: YearMonth,
) -> Bool {
  points = points_due(games, payouts, :month(month), id)
  points > 0 and every rival in members {
    points_due(games, payouts, :month(month), rival.id) < points
      or (points_due(games, payouts, :month(month), rival.id) == points
        and exact_scores_in(games, :month(month), rival.id)
          <= exact_scores_in(games, :month(month), id))
  }
}
