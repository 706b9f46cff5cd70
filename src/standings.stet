// Adds up each member's points, and ranks the members.
import json { Json }
import sql { Row }
import time { Date, YearMonth }
import ./pots { Game, Payout, Pick, Points }

pub data Member is Row { id: Int, name: Text }

pub data Standing is Json {
  rank: Int,
  member_id: Int,
  name: Text,
  points: Points,
  exact_scores: Size,
}

// The matches that a table counts, each at what it pays in the season. Only claims use
// `through_round`, to say what src/rounds.stet's running totals have to be.
pub type Period = season | month(YearMonth) | round(Date) | through_round(Date) | one_match(Int)

fn Period.has(self, game: Game) -> Bool {
  match self {
    :season => true
    :month(month) => game.month == month
    :round(round) => game.round == round
    :through_round(round) => game.round <= round
    :one_match(id) => game.id == id
  }
}

// Returns a row for each member, best first. Those who are level stay in the order given.
pub fn rank_members(
  members: [Member],
  games: [Game],
  payouts: [Payout],
  period: Period = :season,
) -> List<Standing> {
  require games.size == payouts.size

  claim result.size == members.size
  claim every member in members {
    any row in result { row.member_id == member.id and row.name == member.name }
  }

  claim every row in result {
    any member in members { member.id == row.member_id and member.name == row.name }
  }

  claim every row in result {
    row.points == points_due(games, payouts, period, row.member_id)
  }

  claim every row in result {
    row.exact_scores == exact_scores_in(games, period, row.member_id)
  }

  claim every row in result { row.rank == 1 + result.count(other => is_ahead(other, row)) }
  claim every row in result {
    row.rank == rank_due(members, games, payouts, period, row.member_id)
  }

  claim every at in 1..result.size { not is_ahead(result[at], result[at - 1]) }

  // Nobody is ranked level with, or below, someone who has fewer points. This follows from the
  // claims above, but they restate the rule for ranks. It stays to catch a mistake in that rule,
  // which they'd share with the code.
  claim every a in result {
    every b in result {
      if a.points > b.points { a.rank < b.rank }
    }
  }

  tallies = add_up(games, payouts, period)
  rows = ranked(members.map(member => {
    Tally { points, exact_scores } = tally_of(tallies, member.id)
    Standing { rank: 0, member_id: member.id, name: member.name, points, exact_scores }
  }))

  prove every row in rows {
    row.rank == rank_due(members, games, payouts, period, row.member_id)
  }

  prove every a in rows {
    every b in rows {
      if a.points > b.points { a.rank < b.rank }
    }
  } by {
    fewer_are_ahead(rows, a, b)
  }

  rows
}

// ## Adding up

pub data Tally { points: Points = 0, exact_scores: Size = 0 }

pub fn tally_of(tallies: Map<Int, Tally>, member_id: Int) -> Tally {
  tallies.get(member_id) else Tally {}
}

pub fn add_up(games: [Game], payouts: [Payout], period: Period) -> Map<Int, Tally> {
  require games.size == payouts.size
  claim every id: Int {
    tally_of(result, id).points == points_due(games, payouts, period, id)
  }

  claim every id: Int {
    tally_of(result, id).exact_scores == exact_scores_in(games, period, id)
  }

  var tallies = Map<Int, Tally>()
  for at, game in games {
    // Each tally has the totals of the period's matches so far.
    invariant every id: Int {
      tally_of(tallies, id).points == range_list(0, at).sum(i => if is_in(games[i], period) {
        points_in(games[i], payouts[i].share, id)
      } else {
        0
      })
    }

    invariant every id: Int {
      tally_of(tallies, id).exact_scores == exact_scores_in(games[..at], period, id)
    }

    if period.has(game) { add_match(edit tallies, game, payouts[at].share) }
  }

  tallies
}

pub fn add_match(edit tallies: Map<Int, Tally>, game: Game, share: Points) {
  claim every id: Int {
    tally_of(tallies, id).points == tally_of(old tallies, id).points + points_in(game, share, id)
  }

  claim every id: Int {
    tally_of(tallies, id).exact_scores
      == tally_of(old tallies, id).exact_scores + game.picks.count(pick => is_exact(pick, game, id))
  }

  for at, pick in game.picks {
    invariant every id: Int {
      tally_of(tallies, id).points
        == tally_of(old tallies, id).points
          + game.picks[..at].sum(each => points_for(each, game, share, id))
    }

    invariant every id: Int {
      tally_of(tallies, id).exact_scores
        == tally_of(old tallies, id).exact_scores
          + game.picks[..at].count(each => is_exact(each, game, id))
    }

    edit tally = tallies.get_or_insert(pick.member_id, Tally {})
    tally.points += pick.points(game.score, share)
    if pick.score == game.score { tally.exact_scores += 1 }
  }
}

pub spec fn is_in(game: Game, period: Period) -> Bool {
  match period {
    :season => true
    :month(month) => game.month == month
    :round(round) => game.round == round
    :through_round(round) => game.round <= round
    :one_match(id) => game.id == id
  }
}

pub spec fn points_due(games: [Game], payouts: [Payout], period: Period, member_id: Int) -> Int {
  require games.size == payouts.size

  range_list(0, games.size).sum(at => if is_in(games[at], period) {
    points_in(games[at], payouts[at].share, member_id)
  } else {
    0
  })
}

pub spec fn points_in(game: Game, share: Int, member_id: Int) -> Int {
  game.picks.sum(pick => points_for(pick, game, share, member_id))
}

spec fn points_for(pick: Pick, game: Game, share: Int, member_id: Int) -> Int {
  if pick.member_id != member_id or not pick.score.has_outcome_of(game.score) { return 0 }
  if pick.is_double { 2 * share } else { share }
}

pub spec fn exact_scores_in(games: [Game], period: Period, member_id: Int) -> Int {
  games.sum(game => if is_in(game, period) {
    game.picks.count(pick => is_exact(pick, game, member_id))
  } else {
    0
  })
}

spec fn is_exact(pick: Pick, game: Game, member_id: Int) -> Bool {
  pick.member_id == member_id and pick.score == game.score
}

// ## Ranking

pub spec fn is_ahead(a: Standing, b: Standing) -> Bool {
  a.points > b.points or (a.points == b.points and a.exact_scores > b.exact_scores)
}

// One more than the members who have more points, or as many points and more exact scores.
pub spec fn rank_due(
  members: [Member],
  games: [Game],
  payouts: [Payout],
  period: Period,
  member_id: Int,
) -> Int {
  require games.size == payouts.size

  points = points_due(games, payouts, period, member_id)
  1 + members.count(rival => {
    points_due(games, payouts, period, rival.id) > points
      or (points_due(games, payouts, period, rival.id) == points
        and exact_scores_in(games, period, rival.id) > exact_scores_in(games, period, member_id))
  })
}

// One member's rank, which takes far less work than sorting everyone.
pub fn rank_of(members: [Member], tallies: Map<Int, Tally>, member_id: Int) -> Int {
  own = tally_of(tallies, member_id)
  1 + members.count(rival => {
    theirs = tally_of(tallies, rival.id)
    (theirs.points, theirs.exact_scores) > (own.points, own.exact_scores)
  })
}

proof fn fewer_are_ahead(rows: [Standing], a: Standing, b: Standing) {
  claim if rows.has(a) and is_ahead(a, b) {
    rows.count(other => is_ahead(other, a)) < rows.count(other => is_ahead(other, b))
  }
}

// Sorts the rows, and fills in their ranks.
fn ranked(take rows: List<Standing>) -> List<Standing> {
  claim every row in result {
    row.rank == 1 + (old rows).count(other => is_ahead(other, row))
  }

  rows.sort_by(row => (-row.points, -row.exact_scores))
  ranks = ranks_of(rows)
  numbered = List.filled_by(rows.size, at => Standing { ..rows[at], rank: ranks[at] })
  prove every at, row in numbered {
    numbered.count(other => is_ahead(other, row)) == rows.count(other => is_ahead(other, rows[at]))
  }

  numbered
}

// Those who are level share the best rank among them, as in 1, 2, 2, 4.
fn ranks_of(rows: [Standing]) -> List<Int> {
  proved require every at in 0..rows.size {
    every later in at..rows.size { not is_ahead(rows[later], rows[at]) }
  }

  claim result.size == rows.size
  claim every at, rank in result { rank == 1 + rows.count(other => is_ahead(other, rows[at])) }

  var ranks = List<Int>()
  for at, row in rows {
    invariant ranks.size == at
    invariant every i, rank in ranks { rank == 1 + rows.count(other => is_ahead(other, rows[i])) }

    if at > 0
        and rows[at - 1].points == row.points
        and rows[at - 1].exact_scores == row.exact_scores {
      ranks.push(ranks[at - 1])
    } else {
      prove rows[..at].count(other => is_ahead(other, row)) == at
      ranks.push(at + 1)
    }
  }

  ranks
}
