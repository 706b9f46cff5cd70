// How the contest went in each round.
import json { Json }
import time { Date }
import ./pots { Points }
import ./season { Season }
import ./standings { Standing, Tally, tally_of }

pub data RoundTable is Json { round: Date, standings: List<Standing> }

// The whole season is settled, since earlier rounds decide what's carried into this one.
pub fn table_of(so_far: Season, round: Date) -> RoundTable {
  payouts = pots.settle(so_far.games).payouts
  RoundTable {
    round,
    standings: standings.rank_members(so_far.members, so_far.games, payouts, :round(round)),
  }
}

// The season's two count this round and all earlier ones.
pub data RoundResult is Json {
  round: Date,
  points: Points,
  exact_scores: Size,
  rank: Int,
  season_points: Points,
  season_rank: Int,
}

pub data History is Json { member_id: Int, rounds: List<RoundResult> }

pub fn history_of(so_far: Season, member_id: Int) -> History {
  (members, games) = (so_far.members, so_far.games)
  payouts = pots.settle(games).payouts

  // The season's totals run on from round to round, since adding them up afresh for each would take
  // as long as dozens of tables.
  var rounds = List<RoundResult>(), in_season = Map<Int, Tally>()
  for at, game in games {
    standings.add_match(edit in_season, game, payouts[at].share)
    if games.get(at + 1)?.round == game.round { continue }

    in_round = standings.add_up(games, payouts, :round(game.round))
    Tally { points, exact_scores } = tally_of(in_round, member_id)
    rounds.push(RoundResult {
      round: game.round,
      points,
      exact_scores,
      rank: standings.rank_of(members, in_round, member_id),
      season_points: tally_of(in_season, member_id).points,
      season_rank: standings.rank_of(members, in_season, member_id),
    })
  }

  History { member_id, rounds }
}
