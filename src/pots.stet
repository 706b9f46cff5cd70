// How a match's pot is shared out.
import ./score { Score }

pub type Pot = Int where 1 <= it <= 1_000_000
pub type Points = Int where it >= 0

pub data Pick { member_id: Int, score: Score, is_double: Bool }

// A match that has kicked off, with its score as it stands.
pub data Match { id: Int, pot: Pot, score: Score, picks: List<Pick> }

pub data Payout { carried_in: Points, winners: Size, share: Points, remainder: Points }

pub fn share_out(game: Match, carried_in: Points) -> Payout {
  claim result.carried_in == carried_in
  claim result.winners == game.picks.count(pick => pick.score.has_outcome_of(game.score))

  // No point is lost or made up.
  claim result.winners * result.share + result.remainder == game.pot + carried_in

  // No point is held back that could have been shared.
  claim if result.winners > 0 { result.remainder < result.winners } else { result.share == 0 }

  total = game.pot + carried_in
  winners = game.picks.count(pick => pick.score.has_outcome_of(game.score))
  if winners == 0 {
    return Payout { carried_in, winners, share: 0, remainder: total }
  }

  Payout { carried_in, winners, share: total / winners, remainder: total % winners }
}

// A double's second share is a bonus from outside the pot, so it costs the other winners nothing.
pub fn Pick.points(self, score: Score, share: Points) -> Points {
  claim if not @score.has_outcome_of(score) { result == 0 }
  claim if @score.has_outcome_of(score) { result == share + Int(@is_double) * share }

  if not @score.has_outcome_of(score) { 0 } else if @is_double { 2 * share } else { share }
}

// A correct call never pays less because fewer others made it.
pub proof fn lonely_picks_pay_best(lonely: Match, crowded: Match, carried_in: Points) {
  require lonely.pot == crowded.pot
  claim if 0 < share_out(lonely, carried_in).winners <= share_out(crowded, carried_in).winners {
    share_out(lonely, carried_in).share >= share_out(crowded, carried_in).share
  }
}
