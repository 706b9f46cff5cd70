// How each match's pot is shared out, and how what's left is carried from round to round.
import json { Json }
import sql { Row }
import time { Date, YearMonth }
import ./score { Score }

pub type Pot = Int where 1 <= it <= 1_000_000
pub type Points = Int where it >= 0

pub data Pick is Row { member_id: Int, score: Score, is_double: Bool }

// A match that has kicked off, with its score as it stands. A round is known by its Monday.
pub data Match {
  id: Int,
  round: Date,
  month: YearMonth,
  pot: Pot,
  score: Score,
  is_live: Bool,
  picks: Frozen<List<Pick>>,
}

pub data Payout is Json { carried_in: Points, winners: Size, share: Points, remainder: Points }

fn share_out(game: Match, carried_in: Points) -> Payout {
  claim result.carried_in == carried_in
  claim result.winners == game.picks.count(pick => pick.score.has_outcome_of(game.score))

  // No point is lost or made up.
  claim result.winners * result.share + result.remainder == game.pot + carried_in

  // No point is held back that could have been shared.
  claim if result.winners > 0 { result.remainder < result.winners } else { result.share == 0 }

  total = game.pot + carried_in
  winners = game.picks.count(pick => pick.score.has_outcome_of(game.score))
  if winners == 0 {
    return Payout { carried_in, winners, share: 0, remainder: total }
  }

  Payout { carried_in, winners, share: total / winners, remainder: total % winners }
}

// A double's second share is a bonus from outside the pot, so it costs the other winners nothing.
pub fn Pick.points(self, score: Score, share: Points) -> Points {
  claim if not @score.has_outcome_of(score) { result == 0 }
  claim if @score.has_outcome_of(score) { result == share + Int(@is_double) * share }

  if not @score.has_outcome_of(score) { 0 } else if @is_double { 2 * share } else { share }
}

// A correct call never pays less because fewer others made it.
pub proof fn lonely_picks_pay_best(lonely: Match, crowded: Match, carried_in: Points) {
  require lonely.pot == crowded.pot
  claim if 0 < share_out(lonely, carried_in).winners <= share_out(crowded, carried_in).winners {
    share_out(lonely, carried_in).share >= share_out(crowded, carried_in).share
  }
}

// `carry` is what waits for a round that hasn't begun.
pub data Ledger { payouts: List<Payout>, carry: Points }

// Returns a payout for each match. They have to be in order of round, and then of kickoff.
//
// A round's first match gets all of the carry, so no payout depends on a later match, and
// postponing one can't change points that have been paid.
pub fn settle(games: [Match]) -> Ledger {
  claim result.payouts.size == games.size
  claim every at, payout in result.payouts { payout == share_out(games[at], payout.carried_in) }
  claim every at, payout in result.payouts {
    payout.carried_in == carry_due(games, result.payouts, at)
  }

  // No point is lost or paid twice.
  claim shared(result.payouts) + result.carry == games.sum(game => game.pot)

  var payouts = List<Payout>(), carry: Points = 0
  for at, game in games {
    invariant shared(payouts) + carry == games[..at].sum(each => each.pot)

    opens_round = at > 0 and games[at - 1].round != game.round
    payout = share_out(game, if opens_round { replace(edit carry, 0) } else { 0 })
    carry += payout.remainder
    payouts.push(payout)
  }

  Ledger { payouts, carry }
}

spec fn shared(payouts: [Payout]) -> Int { payouts.sum(payout => payout.winners * payout.share) }

// A round's first match is due all that the earlier rounds didn't share out, and its others
// nothing.
spec fn carry_due(games: [Match], payouts: [Payout], at: Int) -> Int {
  if at == 0 or games[at - 1].round == games[at].round { return 0 }
  games[..at].sum(game => game.pot) - shared(payouts[..at])
}
