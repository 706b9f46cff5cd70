// Who scored most in each calendar month.
import json { Json }
import time { YearMonth }
import ./pots { Match }
import ./standings { Member, Standing }

// `winners` are only the leaders until `is_final`.
pub data Month is Json { month: YearMonth, is_final: Bool, winners: List<Standing> }

// Lists the months in which a match has been played.
pub fn list(members: [Member], games: [Match], this_month: YearMonth) -> List<Month> {
  proved require pots.is_in_order(games)

  payouts = pots.settle(games).payouts
  Set.of(games.map(game => game.month)).keys().map(month => {
    rows = standings.rank_members(members, games, payouts, month)
    Month { month, is_final: is_final(month, games, this_month), winners: winners_among(rows) }
  })
}

// A month in which nobody scored has no winner.
fn winners_among(rows: [Standing]) -> List<Standing> {
  rows.filter(row => row.rank == 1 and row.points > 0)
}

// An earlier month's live match counts too, since its remainder may be carried into this one.
fn is_final(month: YearMonth, games: [Match], this_month: YearMonth) -> Bool {
  month.months_until(this_month) > 0
    and not games.any(game => game.is_live and game.month.months_until(month) >= 0)
}
