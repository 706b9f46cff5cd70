// How the contest went in each round.
import json { Json }
import time { Date }
import ./pots { Game, Payout, Points }
import ./season { Season }
import ./standings {
  Member, Period, Standing, Tally, exact_scores_in, points_due, rank_due, tally_of,
}

pub data RoundTable is Json { round: Date, standings: List<Standing> }

// The whole season is settled, since earlier rounds decide what's carried into this one.
pub fn table_of(so_far: Season, round: Date) -> RoundTable {
  spec paid = pots.settle(so_far.games).payouts
  claim result.round == round
  claim result.standings
    == standings.rank_members(so_far.members, so_far.games, paid, :round(round))

  payouts = pots.settle(so_far.games).payouts
  RoundTable {
    round,
    standings: standings.rank_members(so_far.members, so_far.games, payouts, :round(round)),
  }
}

// The season's two count this round and all earlier ones.
pub data RoundResult is Json {
  round: Date,
  points: Points,
  exact_scores: Size,
  rank: Int,
  season_points: Points,
  season_rank: Int,
}

pub data History is Json { member_id: Int, rounds: List<RoundResult> }

pub fn history_of(so_far: Season, member_id: Int) -> History {
  spec paid = pots.settle(so_far.games).payouts
  claim result.member_id == member_id

  // It lists just the rounds that have been played, once each and oldest first.
  claim every game in so_far.games {
    any entry in result.rounds { entry.round == game.round }
  }

  claim every entry in result.rounds {
    any game in so_far.games { game.round == entry.round }
  }

  claim every at in 1..result.rounds.size { result.rounds[at - 1].round < result.rounds[at].round }

  claim every entry in result.rounds {
    is_due(entry, so_far.members, so_far.games, paid, member_id)
  }

  // No point of the season's is missing from the rounds, or is in two of them.
  claim result.rounds.sum(entry => entry.points)
    == points_due(so_far.games, paid, :season, member_id)

  (members, games) = (so_far.members, so_far.games)
  payouts = pots.settle(games).payouts

  // The season's totals run on from round to round, since adding them up afresh for each would take
  // as long as dozens of tables.
  var rounds = List<RoundResult>(), in_season = Map<Int, Tally>()
  spec var opener = 0
  for at, game in games {
    invariant 0 <= opener <= at and rounds.is_empty() == (opener == 0)
    invariant if at == games.size { opener == at } else { games[opener].round == games[at].round }
    invariant if opener > 0 { rounds[rounds.size - 1].round == games[opener - 1].round }
    invariant if 0 < opener < games.size { games[opener - 1].round < games[opener].round }
    invariant every i in 0..opener {
      any entry in rounds { entry.round == games[i].round }
    }

    invariant every entry in rounds {
      any played in games { played.round == entry.round }
    }

    invariant every i in 1..rounds.size { rounds[i - 1].round < rounds[i].round }
    invariant every entry in rounds { is_due(entry, members, games, payouts, member_id) }
    invariant rounds.sum(entry => entry.points) == points_before(opener, games, payouts, member_id)
    invariant every id: Int {
      tally_of(in_season, id).points == points_before(at, games, payouts, id)
    }

    invariant every id: Int {
      tally_of(in_season, id).exact_scores == exact_scores_in(games[..at], :season, id)
    }

    standings.add_match(edit in_season, game, payouts[at].share)
    if games.get(at + 1)?.round == game.round { continue }

    proof totals_of_run(games, payouts, :round(game.round), opener, at + 1)
    proof totals_of_run(games, payouts, :through_round(game.round), 0, at + 1)
    rounds.push(result_of(members, games, payouts, game.round, in_season, member_id))
    spec opener = at + 1
  }

  History { member_id, rounds }
}

fn result_of(
  members: [Member],
  games: [Game],
  payouts: [Payout],
  round: Date,
  in_season: Map<Int, Tally>,
  member_id: Int,
) -> RoundResult {
  proved require games.size == payouts.size
  proved require every id: Int {
    tally_of(in_season, id).points == points_due(games, payouts, :through_round(round), id)
      and tally_of(in_season, id).exact_scores == exact_scores_in(games, :through_round(round), id)
  }

  claim result.round == round and is_due(result, members, games, payouts, member_id)

  in_round = standings.add_up(games, payouts, :round(round))
  Tally { points, exact_scores } = tally_of(in_round, member_id)
  RoundResult {
    round,
    points,
    exact_scores,
    rank: standings.rank_of(members, in_round, member_id),
    season_points: tally_of(in_season, member_id).points,
    season_rank: standings.rank_of(members, in_season, member_id),
  }
}

// ## Proving that the running totals are right

spec fn is_due(
  entry: RoundResult,
  members: [Member],
  games: [Game],
  paid: [Payout],
  id: Int,
) -> Bool {
  games.size == paid.size
    and entry.points == points_due(games, paid, :round(entry.round), id)
    and entry.exact_scores == exact_scores_in(games, :round(entry.round), id)
    and entry.rank == rank_due(members, games, paid, :round(entry.round), id)
    and entry.season_points == points_due(games, paid, :through_round(entry.round), id)
    and entry.season_rank == rank_due(members, games, paid, :through_round(entry.round), id)
}

spec fn points_before(end: Int, games: [Game], paid: [Payout], id: Int) -> Int {
  range_list(0, end).sum(at => standings.points_in(games[at], paid[at].share, id))
}

// If a period's matches are those from `start` to `end`, its totals are theirs.
proof fn totals_of_run(games: [Game], paid: [Payout], period: Period, start: Int, end: Int) {
  require games.size == paid.size, 0 <= start <= end <= games.size
  require every at, game in games { standings.is_in(game, period) == (start <= at < end) }
  claim every id: Int {
    points_due(games, paid, period, id)
      == points_before(end, games, paid, id) - points_before(start, games, paid, id)
  } by {
    run_so_far(games, paid, period, start, end, id, games.size)
  }

  claim every id: Int {
    exact_scores_in(games, period, id)
      == exact_scores_in(games[..end], :season, id) - exact_scores_in(games[..start], :season, id)
  }
}

proof fn run_so_far(
  games: [Game],
  paid: [Payout],
  period: Period,
  start: Int,
  end: Int,
  id: Int,
  count: Int,
) {
  require games.size == paid.size, 0 <= start <= end <= games.size, 0 <= count <= games.size
  require every at, game in games { standings.is_in(game, period) == (start <= at < end) }
  claim range_list(0, count).sum(at => if standings.is_in(games[at], period) {
    standings.points_in(games[at], paid[at].share, id)
  } else {
    0
  })
    == points_before(min(count, end), games, paid, id)
      - points_before(min(count, start), games, paid, id)
  claim exact_scores_in(games[..count], period, id)
    == exact_scores_in(games[..min(count, end)], :season, id)
      - exact_scores_in(games[..min(count, start)], :season, id)

  if count > 0 { run_so_far(games, paid, period, start, end, id, count - 1) }
}
