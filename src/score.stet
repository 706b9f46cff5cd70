// A score, whether it's a match's or a member's prediction of one.
import json { Json }
import sql { Row }

pub type Goals = Int where 0 <= it <= 999
pub data Score is Json, Row { home: Goals, away: Goals }

type Outcome = home_win | draw | away_win

fn Score.outcome(self) -> Outcome {
  if @home > @away { :home_win } else if @home < @away { :away_win } else { :draw }
}

pub fn Score.has_outcome_of(self, other: Score) -> Bool {
  claim result == ((@home - @away).sign() == (other.home - other.away).sign())

  @outcome() == other.outcome()
}

expect Score { home: 1, away: 0 }.has_outcome_of(Score { home: 4, away: 2 })
expect Score { home: 0, away: 0 }.has_outcome_of(Score { home: 2, away: 2 })
expect not Score { home: 1, away: 0 }.has_outcome_of(Score { home: each(0, 1), away: 1 })
