// How each match's pot is shared out, and how what's left is carried from round to round.
import json { Json }
import sql { Row }
import time { Date, YearMonth }
import ./score { Score }

pub type Pot = Int where 1 <= it <= 1_000_000
pub type Points = Int where it >= 0

pub data Pick is Row { member_id: Int, score: Score, is_double: Bool }

// A match as the scoring sees it. It has kicked off and wasn't abandoned, and has its score as it
// stands, and everyone's picks. A round is known by its Monday.
pub data Game {
  id: Int,
  kickoff: Moment,
  round: Date,
  month: YearMonth,
  pot: Pot,
  score: Score,
  is_live: Bool,
  picks: Frozen<List<Pick>>,
}

pub data Payout is Json { carried_in: Points, winners: Size, share: Points, remainder: Points }

fn share_out(game: Game, carried_in: Points) -> Payout {
  claim result.carried_in == carried_in
  claim result.winners == game.picks.count(pick => pick.score.has_outcome_of(game.score))

  // No point is lost or made up.
  claim result.winners * result.share + result.remainder == game.pot + carried_in

  // No point is held back that could have been shared.
  claim if result.winners > 0 { result.remainder < result.winners } else { result.share == 0 }

  total = game.pot + carried_in
  winners = game.picks.count(pick => pick.score.has_outcome_of(game.score))
  if winners == 0 {
    return Payout { carried_in, winners, share: 0, remainder: total }
  }

  Payout { carried_in, winners, share: total / winners, remainder: total % winners }
}

// A double's second share is a bonus from outside the pot, so it costs the other winners nothing.
pub fn Pick.points(self, score: Score, share: Points) -> Points {
  claim if not @score.has_outcome_of(score) { result == 0 }
  claim if @score.has_outcome_of(score) { result == share + Int(@is_double) * share }

  if not @score.has_outcome_of(score) { 0 } else if @is_double { 2 * share } else { share }
}

// A correct call never pays less because fewer others made it.
pub proof fn lonely_picks_pay_best(lonely: Game, crowded: Game, carried_in: Points) {
  require lonely.pot == crowded.pot
  claim if 0 < share_out(lonely, carried_in).winners <= share_out(crowded, carried_in).winners {
    share_out(lonely, carried_in).share >= share_out(crowded, carried_in).share
  }
}

// Matches are settled in order of round, then of kickoff, and then as they were added.
pub spec fn is_before(a: Game, b: Game) -> Bool {
  if a.round != b.round { return a.round < b.round }
  if a.kickoff != b.kickoff { a.kickoff < b.kickoff } else { a.id < b.id }
}

pub spec fn is_in_order(games: [Game]) -> Bool {
  every at in 0..games.size {
    every later in at..games.size { not is_before(games[later], games[at]) }
  }
}

pub fn in_order(take games: List<Game>) -> List<Game> {
  claim is_in_order(result) and is_permutation(result, old games)

  games.sort_by(game => (game.round, game.kickoff, game.id))
  games
}

// `carry` is what waits for a round that hasn't begun.
pub data Ledger { payouts: List<Payout>, carry: Points }

// Returns a payout for each match.
//
// A round's first match gets all of the carry, so no payout depends on a later match, and
// postponing one can't change points that have been paid.
pub fn settle(games: [Game]) -> Ledger {
  proved require is_in_order(games)

  claim result.payouts.size == games.size
  claim every at, payout in result.payouts { payout == share_out(games[at], payout.carried_in) }

  // The carry is stated twice. This way goes by places in the list, so proofs can follow it match
  // by match. The proofs of the other way and of src/finality.stet both need it.
  claim every at, payout in result.payouts {
    payout.carried_in == carry_due(games, result.payouts, at)
  }

  // This way is the club's rule, by rounds and kickoffs, so it would fail if the list's order were
  // the wrong one. A match gets no carry if another opened its round, and the one that did gets all
  // that earlier rounds didn't share out.
  claim every at, payout in result.payouts {
    if any other in games {
      other.round == games[at].round and is_before(other, games[at])
    } {
      payout.carried_in == 0
    }
  }

  claim every at, payout in result.payouts {
    if is_opener(games, at) {
      payout.carried_in == unshared_before(games[at].round, games, result.payouts)
    }
  }

  // No point is lost or paid twice.
  claim shared(result.payouts) + result.carry == games.sum(game => game.pot)

  var payouts = List<Payout>(), carry: Points = 0
  for at, game in games {
    invariant shared(payouts) + carry == games[..at].sum(each => each.pot)

    opens_round = at > 0 and games[at - 1].round != game.round
    payout = share_out(game, if opens_round { replace(edit carry, 0) } else { 0 })
    carry += payout.remainder
    payouts.push(payout)
  }

  prove every at, payout in payouts {
    if is_opener(games, at) {
      payout.carried_in == unshared_before(games[at].round, games, payouts)
    }
  } by {
    earlier_rounds_come_first(games, payouts, at)
  }

  Ledger { payouts, carry }
}

spec fn shared(payouts: [Payout]) -> Int { payouts.sum(payout => payout.winners * payout.share) }

// A round's first match is due all that the earlier rounds didn't share out, and its others
// nothing.
spec fn carry_due(games: [Game], payouts: [Payout], at: Int) -> Int {
  if at == 0 or games[at - 1].round == games[at].round { return 0 }
  games[..at].sum(game => game.pot) - shared(payouts[..at])
}

spec fn is_opener(games: [Game], at: Int) -> Bool {
  every other_at, other in games {
    if other_at != at and other.round == games[at].round { is_before(games[at], other) }
  }
}

spec fn unshared_before(round: Date, games: [Game], payouts: [Payout]) -> Int {
  range_list(0, games.size).sum(at => if games[at].round < round {
    games[at].pot - payouts[at].winners * payouts[at].share
  } else {
    0
  })
}

proof fn earlier_rounds_come_first(games: [Game], payouts: [Payout], opener: Int) {
  require games.size == payouts.size, 0 <= opener < games.size
  require is_in_order(games), is_opener(games, opener)
  claim unshared_before(games[opener].round, games, payouts) == carry_due(games, payouts, opener)

  unshared_so_far(games, payouts, opener, games.size)
}

proof fn unshared_so_far(games: [Game], payouts: [Payout], opener: Int, count: Int) {
  require games.size == payouts.size, 0 <= opener < games.size, 0 <= count <= games.size
  require every at in 0..games.size { (games[at].round < games[opener].round) == (at < opener) }
  claim range_list(0, count).sum(at => if games[at].round < games[opener].round {
    games[at].pot - payouts[at].winners * payouts[at].share
  } else {
    0
  }) == games[..min(count, opener)].sum(game => game.pot) - shared(payouts[..min(count, opener)])

  if count > 0 { unshared_so_far(games, payouts, opener, count - 1) }
}
